fn parsed(typed: Str) -> Draft { parse(["name", "Work place", "=sum", ""], typed) }

fn sent(typed: Str, name: Str, place: Str = "Siaya") -> Text {
  text_of(message_for(parsed(typed), [name, place, "1", "2"]))
}

test "each name field becomes the recipient's name" {
  expect sent(`Hi {name}! Thanks, {name}`, "Zoë") == "Hi Zoë! Thanks, Zoë"
}

test "any column is filled in, any number of times, whatever its capitals and outer spaces" {
  expect sent(`{Name}: { work PLACE }, {Work place}`, "Zoë", " Bondo") == "Zoë:  Bondo,  Bondo"
}

test "a name that looks like a field is sent as it is" {
  expect sent(`Hi {name}`, `{name} {=x}`) == `Hi {name} {=x}`
}

test "kept text is sent without its braces" {
  expect parsed(`{=ë}a`) == [:keep_start, :kept("ë", :everyone), :keep_end, :plain("a", :everyone)]
  expect sent(`Ask {=zoë}`, "Ann") == "Ask zoë"
  expect sent(`{={}a}`, "Ann") == `{a}` and not has_stray_brace(parsed(`{={}a}`))
}

test "a mistyped field is noticed" {
  expect has_stray_brace(
    parsed(each(`{nmae}`, `{}`, `{ =sum}`, `{name`, `{{name}}`, `{=Zoë`, `a {`))
  )
}

test "a fallback is all that follows the first bar, and is sent only for an empty cell" {
  typed = `at {work place | a|b }.`
  expect sent(typed, "Ann", "Bondo") == "at Bondo." and sent(typed, "Ann", "") == "at  a|b ."
  expect sent(`{=a|b}`, "Ann") == "a|b"
}

test "a fallback doesn't make up for an unknown heading, and can't hold a brace" {
  typed = each(`{village}`, `{village|here}`, `{work place`, `{work place|{name}}`, `{name|{=a}}`)
  expect has_stray_brace(parsed(typed))
}

type Snippet = field | keep | open | close | other(Text)

fn spell(snippets: [Snippet]) -> Text {
  var typed = ""
  for snippet in snippets {
    typed.add(match snippet {
      :field => `{name}`
      :keep => `{=`
      :open => `{`
      :close => `}`
      :other(text) => text
    })
  }

  typed
}

test "parsing loses nothing that was typed" (snippets: List<Snippet>) {
  typed = spell(snippets)
  expect typed_text(parsed(typed)) == typed
}

test "with no warning, every name is filled in and no brace is sent unasked" (
  snippets: List<Snippet>,
) {
  typed = spell(snippets.first_items(6))
  if has_stray_brace(parsed(typed)) { return }
  expect sent(typed, "NN").size - sent(typed, "N").size == name_fields(typed)
  expect sent(typed, "").count(`{`) == typed.count(`{={}`)
}

// Counts {name} in any of its spellings, with or without a fallback.
fn name_fields(typed: Str) -> Int {
  typed.split('{').list()[1..].count(rest => unicode.name_key(rest.cut('}').0.cut('|').0) == "name")
}

test "a name is filled in whatever its field's capitals, spaces or fallback" {
  typed = each(`{name}`, `{name|}`, `{ Name |friend}`)
  expect sent(typed, "N") == "N" and name_fields(typed) == 1
}
