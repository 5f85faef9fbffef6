const gsm = Sizes { single: 160, part: 153 }

fn ones(count: Size) -> List<Width> { List.filled(count, Width(1)) }

fn units_by_part(widths: [Width]) -> List<Int> { split(widths, gsm).map(part => part.units) }

test "an empty message has no parts" { expect units_by_part([]).is_empty() }

test "a message that passes the single size is cut at the smaller part size" {
  expect units_by_part(ones(160)) == [160]
  expect units_by_part(ones(161)) == [153, 8]
  expect units_by_part(ones(306)) == [153, 153]
  expect units_by_part(ones(307)) == [153, 153, 1]
}

test "a character of two units counts twice" {
  expect units_by_part(ones(158) + [2]) == [160]
  expect units_by_part(ones(159) + [2]) == [153, 8]
}

test "a character of two units moves whole to the next part, even if that adds a part" {
  expect units_by_part(ones(151) + [2] + ones(153)) == [153, 153]
  expect units_by_part(ones(152) + [2] + ones(152)) == [152, 153, 1]
}
