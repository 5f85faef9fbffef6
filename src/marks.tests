import ./crew_model { Items, People }
import ./fixtures { Tokens, spell, tiny }

// The tiny carrier's parts hold 9 standard units, or 4 in Unicode.
fn marked_for(typed: Str, name: Str) -> Marked {
  pieces = draft.parse(["name"], typed)
  mark(pieces, [name], tiny().fit(draft.message_for(pieces, [name])).parts, _ => Style {})
}

test "a mark stands before the first character of each later part" {
  expect marked_for("123456789abc", "Al").text == "123456789abc"
  expect marked_for("123456789abcdefghiA", "Al").text == "123456789┃2┃abcdefghi┃3┃A"
  expect marked_for("12345678€abc", "Al").text == "12345678┃2┃€abc"
}

test "the marks move with the name, and may fall inside it" {
  typed = `12345{name}abcdefg`
  expect marked_for(typed, "Al").text == `12345{name}ab┃2┃cdefg`
  expect marked_for(typed, "Alex").text == `12345{name}┃2┃abcdefg`
  expect marked_for(typed, "Alexa").text == `12345{na┃2┃me}abcdefg`
}

test "the braces around kept text take no room" {
  expect marked_for(`{=12345}6789abcd`, "Al").text == `{=12345}6789┃2┃abcd`
}

test "an invisible character is shown" {
  expect marked_for("a\u{200b}b\t\n", "Al").text == "a◌b◌\n"
}

test "the cursor steps over a mark when it changes rows" {
  marked = marked_for("abcd\nefg\nhijklmn", "Al")
  expect marked.text == "abcd\nefg\n┃2┃hijklmn"
  expect marked.cursor_after_row_move(6, true, 40) == 9
  expect marked.cursor_after_row_move(9, false, 40) == 8
}

test "every split is marked, and the cursor stays in the text" (tokens: Tokens, is_down: Bool) {
  typed = spell(tokens)
  marked = marked_for(typed, "Alexandra")
  expect marked.text.count("┃") == 2 * max(fixtures.model_parts(typed, "Alexandra").size - 1, 0)
  for stop in marked.stops {
    expect marked.cursor_after_row_move(stop.typed, is_down, 5) <= typed.size
  }
}

test "the marks cut the text just where a model's parts end" (tokens: Tokens) {
  // The other tokens aren't drawn as they're sent, or may be cut inside what's drawn as one
  // character.
  typed = spell(
    tokens.filter(token => token is not :name_field | :kept_name | :invisible | :loose_accent)
  )
  var expected = ""
  for i, part in fixtures.model_parts(typed, "Al") {
    expected.add(if i == 0 { part } else { "┃{i + 1}┃{part}" })
  }

  expect marked_for(typed, "Al").text == expected
}

fn marks_with_cell(typed: Str, cell: Str) -> Text {
  pieces = draft.parse(["x"], typed)
  mark(pieces, [cell], tiny().fit(draft.message_for(pieces, [cell])).parts, _ => Style {}).text
}

test "every part that begins inside a cell is marked inside its field, however short that is" {
  expect marks_with_cell(`{x}!`, "a".repeat(20)) == `{x┃2┃┃3┃}!`
}

test "a mark is in a fallback only if its part begins there" {
  expect marks_with_cell(`{x|none}abcd`, "123456789") == `{x|none}┃2┃abcd`
  expect marks_with_cell(`{x|none}abcd`, "1234567890") == `{x┃2┃|none}abcd`
  expect marks_with_cell(`{x|123456789}abcd`, "") == `{x|123456789}┃2┃abcd`
  expect marks_with_cell(`{x|1234567890}abcd`, "") == `{x|123456789┃2┃0}abcd`
}

test "every split is marked, whatever the fields" (items: Items, people: People) {
  crews = crew_model.mailing_for(people)
  pieces = crews.read_draft(crew_model.typed(items))
  marked = mark(pieces, crews.people[0].row, crews.fit(pieces, 0).parts, _ => Style {})
  expect marked.text.count("┃") == 2 * max(people[0].parts(items).size - 1, 0)
}

test "a part that begins with a cell is marked at that field, and not at an empty one before it" {
  pieces = draft.parse(["x", "y"], `123456789{x}{x|}{y}`)
  row: Row = ["", "abcd"]
  expect mark(pieces, row, tiny().fit(draft.message_for(pieces, row)).parts, _ => Style {}).text
    == `123456789{x}{x|}┃2┃{y}`
}
