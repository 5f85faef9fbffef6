// The characters outside ASCII that a substitution may still change.
fn changeable(typed: Str, listed: [Text] = []) -> Text {
  pieces = Names.of(listed.map(name => Recipient { name })).protect(draft.parse(typed))
  expect draft.typed_text(pieces) == typed
  var found = ""
  for piece in pieces {
    if piece is :plain(text) and not text.is_ascii() { found.add(text) }
  }

  found
}

test "a word with a capital is taken for a name" {
  name = each(
    "Zoë",
    "Zoe\u{308}",
    "O’Brien",
    "Ng’ang’a",
    "d’Arcy",
    "Sa’d",
    "Anne\u{2011}Marie",
    "ʻIolani",
    "Mu\u{ad}ñoz",
  )
  expect changeable("ask {name} today") == ""
}

test "the punctuation around a name isn't part of it" {
  expect changeable("‘Zoë’–Zoë’s crêpe…") == "‘’–’ê…"
  expect changeable(`{name}’s`) == "’"
}

test "a contraction at the start of a sentence isn't a name" {
  expect changeable(each("Don’t", "We’ll", "I’m", "It’s", "YOU’RE", "They’ve")) == "’"
}

test "a recipient's name is found however it's typed" {
  expect changeable("ask ng’ang’a", ["Peter Ng'ang'a"]) == ""
  expect changeable("ask zoe\u{308}’s crew", ["ZOË"]) == "’"
  expect changeable("ask ‘Aisha or Ong’", ["‘Aisha Ong’"]) == ""
  expect changeable("Mary\u{a0}Ann", ["Mary\u{a0}Ann"]) == ""
}

test "a recipient's name doesn't protect other words" {
  expect changeable("prêt – rê", ["Rê – foreman"]) == "ê–"
}

test "any other name can be kept by hand" {
  expect changeable("ask zoë") == "ë" and changeable(`ask {=zoë}`) == ""
}
