import ./fixtures { gsm, gsm_json_with }

fn fitted(message: Str) -> (Encoding, List<Int>) {
  fit = gsm().fit(message.char_list())
  (fit.encoding, fit.parts.map(part => part.units))
}

test "the sample has the 127 characters of GSM 03.38, and the 10 of its extension" {
  expect gsm().tables.count((_, width) => width == 1) == 127
  expect gsm().tables.count((_, width) => width == 2) == 10
}

test "one curly apostrophe doubles the parts" {
  expect fitted("'" + "a".repeat(99)) == (:standard, [100])
  expect fitted("’" + "a".repeat(99)) == (:unicode, [67, 33])
}

test "a euro sign takes two units in the standard encoding, and one in Unicode" {
  expect fitted("€5") == (:standard, [3])
  expect fitted("€5’") == (:unicode, [3])
}

test "an emoji takes two units, which stay together" {
  expect fitted("a".repeat(68) + "🌉") == (:unicode, [70])
  expect fitted("a".repeat(66) + "🌉" + "a".repeat(66)) == (:unicode, [66, 67, 1])
}

test "a cost is exact, however small the price" {
  expect gsm().money_text(gsm().cost(16)) == "KES 12.80"
  expect gsm().money_text(gsm().cost(0)) == "KES 0.00"
  cheap = Carrier.from_json(gsm_json_with("0.80", "0.00645"))
  expect cheap.money_text(cheap.cost(3)) == "KES 0.01935"
}

test "a file that makes no sense is refused" {
  expect Carrier.from_json(gsm_json_with("|€", "|€a")) fails BadTables.in_both('a')
  (from, to) = each(
    ("0.80", "-1"),
    ("0.80", "0.0000001"),
    ("153", "161"),
    ("67", "1"),
    ("two_units", "two_unit"),
  )
  expect Carrier.from_json(gsm_json_with(from, to)) fails json.Error { .. }
}
