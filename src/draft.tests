fn sent(typed: Str, name: Str) -> Text { text_of(message_for(parse(typed), name)) }

test "each name field becomes the recipient's name" {
  expect sent(`Hi {name}! Thanks, {name}`, "Zoë") == "Hi Zoë! Thanks, Zoë"
}

test "a name that looks like a field is sent as it is" {
  expect sent(`Hi {name}`, `{name} {=x}`) == `Hi {name} {=x}`
}

test "kept text is sent without its braces" {
  expect parse(`{=ë}a`) == [:keep_start, :kept("ë"), :keep_end, :plain("a")]
  expect sent(`Ask {=zoë}`, "Ann") == "Ask zoë"
  expect sent(`{={}a}`, "Ann") == `{a}` and not has_stray_brace(parse(`{={}a}`))
}

test "a mistyped field is noticed" {
  expect has_stray_brace(parse(each(`{nmae}`, `{Name}`, `{name`, `{{name}}`, `{=Zoë`, `a {`)))
}

type Snippet = field | keep | open | close | other(Text)

fn spell(snippets: [Snippet]) -> Text {
  var typed = ""
  for snippet in snippets {
    typed.add(match snippet {
      :field => `{name}`
      :keep => `{=`
      :open => `{`
      :close => `}`
      :other(text) => text
    })
  }

  typed
}

test "parsing loses nothing that was typed" (snippets: List<Snippet>) {
  typed = spell(snippets)
  expect typed_text(parse(typed)) == typed
}

test "with no warning, every name is filled in and no brace is sent unasked" (
  snippets: List<Snippet>,
) {
  typed = spell(snippets.first_items(6))
  if has_stray_brace(parse(typed)) { return }
  expect sent(typed, "N").size - sent(typed, "").size == typed.count(`{name}`)
  expect sent(typed, "").count(`{`) == typed.count(`{={}`)
}
