import ../desk { desk_with_list }
import ../fixtures { after_offers, tail }
import ../keys { ctrl_r }
import ../names { changeable }

// Words and their endings

test "a word with a capital is taken for a name" {
  name = each(
    "Zoë",
    "Zoe\u{308}",
    "O’Brien",
    "Ng’ang’a",
    "d’Arcy",
    "Sa’d",
    "Anne\u{2011}Marie",
    "ʻIolani",
    "Mu\u{ad}ñoz",
  )
  expect changeable("ask {name} today") == ""
}

test "the punctuation around a name isn't part of it" {
  expect changeable("“Zoë”–Zoë’s crêpe…") == "“”–’ê…"
  expect changeable(`{name}’s`) == "’"
}

test "a contraction at the start of a sentence isn't a name" {
  expect changeable(each("Don’t", "CAN’T", "We’ll", "I’m", "It’s", "YOU’RE", "They’ve")) == "’"
}

test "a name that ends like a contraction isn't changed" {
  typed = each("Ask Van’t Hoff", "Ask In’t Veld")
  expect after_offers(typed + tail).text == typed + tail
}

// Apostrophes at either end

test "an apostrophe at either end of a name is part of it" {
  apostrophe = each("’", "‘", "ʼ", "´", "′")
  expect changeable("Ask Achieng{apostrophe} for the key") == ""
  expect changeable("Ask {apostrophe}Aisha for the key") == ""
  expect changeable("{apostrophe}Aisha") == "" and changeable("Achieng{apostrophe}") == ""
}

test "a name keeps a reversed apostrophe" {
  typed = each("Ask ‛Ali", "Ask Sa‛id")
  expect after_offers(typed + tail).text == typed + tail
}

test "Ctrl-R leaves a name that ends in an apostrophe" {
  typed = "Ask Achieng’ for the key the crew meets at the bridge on the day with gloves and boots "
    + "and a packed lunch please"
  var desk = desk_with_list("name\nAmina", typed)
  expect desk.press(ctrl_r).contains("×1 in a name, and kept")
  expect desk.app.editor.text() == typed
}

test "a quotation mark may change only if it touches no name" {
  expect changeable("‘bring gloves’") == "‘’"
  expect changeable("‘Bring gloves’") == "’" and changeable("‘ask Zoë’ or ann") == "‘"
  expect changeable("say ‘we’ll see Ann’.") == "‘’"
  expect changeable("‘now’ ask Achieng’") == "‘’"
  expect changeable("‘Zoë’ or ‘Zoë’") == ""
}

test "only the apostrophe that's nearest to a name is kept with it" {
  expect changeable("‘ask Achieng’ for it’") == "‘’"
  expect changeable("‘ask Achieng’’") == "‘’"
  expect changeable("‘ask ‘Aisha for it’") == "‘’"
  expect changeable("ask ‘Aisha or Achieng’") == ""
}

test "an apostrophe before a capital is kept, whether or not the word is a name" {
  expect changeable(each("‘Aisha day –’", "‘Bring water –’")) == "–’"
  expect changeable("‘Aisha day –’", ["‘Aisha"]) == "–’"
  expect changeable(`{=‘Aisha} day –’`) == "–’"
}

test "a capitalized word and a listed name each keep their own apostrophe" {
  expect changeable("ask ‘Aisha or ong’", ["Ong’"]) == ""
  expect changeable("ask ‘aisha or Achieng’", ["‘Aisha"]) == ""
}

test "a straight apostrophe elsewhere makes no difference to a name's" {
  expect changeable(each("‘go now' and ask Achieng’", "‘ask Achieng’ for it'")) == "‘"
  expect changeable(each("‘Aisha said 'go now’", "'ask ‘Aisha for it’")) == "’"
  expect changeable(each("‘Aisha has the crews' tools", "'til Achieng’ comes")) == ""
}

test "an apostrophe that stands for missing letters may change, while a name's is kept" {
  expect changeable("tell ’em to ask Achieng’") == "’"
  expect changeable("the ‘90s, says Achieng’") == "‘"
  expect changeable("‘Aisha, in the ’90s") == "’"
}

test "offers leave a name's apostrophe, whatever others the message has" {
  expect after_offers("‘Aisha has the crews’ tools{tail}").text.contains("‘Aisha")
  expect after_offers("‘til Achieng’ comes{tail}").text.contains("Achieng’")
}
