import ./fixtures { Outcome, after_offers, gsm, gsm_json_with, mailing_to, tail }

fn with_every_candidate(typed: Str, rates: Carrier = gsm()) -> Text {
  pieces = mailing_to(["Amina"]).read_draft(typed)
  draft.typed_text(apply(pieces, candidates(rates, pieces)))
}

test "a word processor's punctuation has plain substitutes" {
  expect with_every_candidate("“It’s 8–9\u{a0}am…”\u{200b}") == `"It's 8-9 am..."`
}

test "an accent goes only if the tables lack the letter" {
  expect with_every_candidate("fête café cafe\u{301} cœur") == "fete café café coeur"
}

test "a character with no cheaper substitute stays" {
  expect with_every_candidate("€5 1½ 🌉 👩\u{200d}🔧 мой") == "€5 1½ 🌉 👩\u{200d}🔧 мой"
}

test "substitutes follow the carrier's tables" {
  expect with_every_candidate("€5", Carrier.from_json(gsm_json_with("€", ""))) == "EUR5"
  expect with_every_candidate("it’s", Carrier.from_json(gsm_json_with("@", "@’"))) == "it’s"
  expect with_every_candidate("it’s", Carrier.from_json(gsm_json_with("'", ""))) == "it’s"
}

test "brackets change as a pair" {
  expect candidates(gsm(), draft.parse(["name"], "[a]")).size == 1
    and with_every_candidate("[a]") == "(a)"
}

test "a web address is changed like any other text, unless it's kept by hand" {
  expect after_offers("See https://example.org/día–2{tail}")
    == Outcome { text: "See https://example.org/dia-2{tail}", totals: [2, 1] }
  kept = `See {=https://example.org/día–2}` + tail
  expect after_offers(kept) == Outcome { text: kept, totals: [2] }
}

test "a mark is replaced even where it's an arrow, or comes before a number" {
  expect after_offers("Kisumu » Siaya › north, •5 bags{tail}")
    == Outcome { text: `Kisumu " Siaya ' north, -5 bags` + tail, totals: [2, 1] }
}

test "a thin space has a substitute, and some rarer ones don't" {
  expect after_offers("It’s 7\u{2009}am{tail}")
    == Outcome { text: "It's 7 am{tail}", totals: [2, 1] }
  typed = "It’s 7{each("\u{2005}", "\u{200a}")}am{tail}"
  expect after_offers(typed) == Outcome { text: typed, totals: [2] }
}

test "a character changes in ordinary words, and not in names" {
  expect with_every_candidate(`{name}’s noël with O’Neil, Noël and {=noël}`)
    == `{name}'s noel with O’Neil, Noël and {=noël}`
}

test "whatever would become a straight apostrophe elsewhere is kept in a name" {
  for code in 0..0x1_0000 {
    mark = Char.of(u32(code)) else continue
    if not stand_ins("{mark}").has("'") { continue }
    typed = "{mark}Ali, Sa{mark}id, Achieng{mark}"
    expect with_every_candidate(typed) == typed
  }
}

test "whatever would become a hyphen elsewhere is kept in a listed name" {
  for code in 0..0x1_0000 {
    mark = Char.of(u32(code)) else continue
    if not stand_ins("{mark}").has("-") { continue }
    pieces = mailing_to(["Smith{mark}Jones, Anne"]).read_draft("Smith{mark}Jones")
    expect candidates(gsm(), pieces).is_empty()
  }
}

test "a name in a script with no capitals keeps its vowels" {
  hindi = Carrier.from_json(gsm_json_with("@", "@सतकबलओाीुो"))
  expect with_every_candidate("सीता को बुलाओ", hindi) == "सीता को बुलाओ"
}

test "whatever the tables hold, only a Latin letter may lose a mark" {
  mark = each("", "\u{301}", "\u{64e}", "\u{93f}", "\u{200d}")
  for code in 0x80..0x1_0000 {
    letter = Char.of(u32(code)) else continue
    if not unicode.is_letter(letter) or unicode.script(letter) is :latin | :common { continue }
    if unicode.is_default_ignorable(letter) { continue }
    character = "{letter}{mark}"
    for other in stand_ins(character) { expect unicode.nfd(other) == unicode.nfd(character) }
  }
}
