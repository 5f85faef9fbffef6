import ./fixtures

fn gaps_in(typed: Str) -> Gaps? {
  crews = fixtures.mailing_of("name,day,place,note\nAmina,1,Siaya,\nJuma,,,\nHalima,1,\u{200b} ,")
  find(crews.people, crews.read_draft(typed))
}

test "people are counted once each, and their first gap goes by the list's order" {
  expect gaps_in(`{place} {day} {place}`) == Gaps { people: 2, first_person: 1, first_column: 1 }
  expect gaps_in(`{day} {note}`) == Gaps { people: 3, first_person: 0, first_column: 3 }
}

test "an empty cell in an unused column is no gap" { expect gaps_in(`{name} {=day}`) is none }

test "a fallback fills the gap only in its own field" {
  expect gaps_in(`{day|} {note|none}`) is none and gaps_in(`{day|soon} {day}`)?.people == 1
}
