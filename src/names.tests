import unicode
import ./recipients { Recipient }

// The characters outside ASCII that a substitution may still change.
pub fn changeable(typed: Str, listed: [Text] = []) -> Text {
  spellings = Spellings.of(listed.map(name => Recipient { name, row: [name] }))
  pieces = protect(spellings, draft.parse(["name"], typed))
  expect draft.typed_text(pieces) == typed
  var found = ""
  for piece in pieces {
    if piece is :plain(text, _) and not text.is_ascii() { found.add(text) }
  }

  found
}

test "a recipient's name doesn't protect other words" {
  expect changeable("Rose–Marie or Anne–Marie", ["Anne –Marie"]) == "–"
  expect changeable("It’s", ["Ann ‘Do It’"]) == "’"
  expect changeable("don’t\u{200b}go", ["van ’t Hoff"]) == "’\u{200b}"
  expect changeable("prêt – rê", ["Rê – foreman"]) == "ê–"
}

test "any other name can be kept by hand" {
  expect changeable("ask zoë") == "ë" and changeable(`ask {=zoë}`) == ""
}

// What a list may have beside a word of a name.
pub table Neighbor | text: Str {
  space            | " "
  hard_space       | "\u{a0}"
  other_word       | " Ann "
  comma            | ","
  bracket          | "("
  straight         | "'"
  opening          | "‘"
  closing          | "’"
  modifier         | "ʼ"
  digit            | "2"
  direction        | "\u{200e}"
  zero_width       | "\u{200b}"
  emoji            | "❤\u{fe0f}"
}

pub const every_apostrophe = ["'", "’", "‘", "‚", "‛", "ʼ", "´", "`", "′", "‹", "›"]

// One of each sort: those that stand alone, those that cling to the character before them, and one
// that Unicode calls a letter.
table Invisible | text: Str {
  soft_hyphen   | "\u{ad}"
  zero_width    | "\u{200b}"
  direction     | "\u{200e}"
  order_mark    | "\u{feff}"
  non_joiner    | "\u{200c}"
  joiner        | "\u{200d}"
  selector      | "\u{fe0f}"
  tag           | "\u{e0041}"
  filler        | "\u{3164}"
}

// Each goes between two of a name's code points.
type Hidden = List<(u8, Invisible)> where it.size <= 8

fn with_hidden(name: Str, hidden: Hidden) -> Text {
  var chars = name.char_list().map(char => "{char}")
  for (place, invisible) in hidden { chars.insert(1 + place % (chars.size - 1), invisible.text) }
  chars.join("")
}

test "a name is kept whole whatever invisible characters it has, and those outside it aren't" (
  hidden: Hidden,
) {
  listed: List<Text> = ["Zoë’s crew", "Ong'", "‘Ali", "Mary\u{a0}Ann", "\u{200e}Noël\u{200b}"]
  lower_case = ["zoë", "zoe\u{308}", "ong’", "‘ali", "mary\u{a0}ann", "noël"]
  capitalized = [
    "Achieng’",
    "‘Aisha",
    "’Ama’",
    "d’Arcy",
    "Ng’áng’á",
    "Anne\u{2011}loë",
    "Ine\u{302}sê",
  ]
  for name in lower_case[..] + capitalized {
    typed = "ask \u{200b}{with_hidden(name, hidden)}\u{200b} or th\u{ad}em"
    expect changeable(typed, listed) == "\u{200b}\u{200b}\u{ad}"
  }
}

test "one invisible character may part two words while another is inside a name" {
  listed = each("Zoë", "Z\u{200d}oë", "Ann\u{200b}Z\u{ad}oë")
  expect changeable("ask\u{200b}zo\u{ad}ë\u{200b}now", [listed]) == ""
}

test "invisible characters beside a listed name are kept just where they alone part it from a letter" {
  gap = each(Invisible.all).text + each("", "\u{200b}")
  expect changeable("ask{gap}zoë{gap}now", ["Zoë"]) == ""
  expect changeable("ask{gap} zoë {gap}now", ["Zoë"]).count(gap) == 2
  expect changeable("7{gap}zoë\u{200b}{gap}!", ["Zoë"]).count(gap) >= 2
}

test "a name is found however many invisible characters it has" {
  gap = "\u{200b}".repeat(500)
  expect changeable("z{gap}o{gap}ë or ‘{gap}Ama{gap}’", ["Zoë"]) == ""
}

test "every apostrophe protects just what the curly one does" {
  mark = each(every_apostrophe.filter(other => not other.is_ascii()))
  for typed in ["zoë’s", "’zoë’", "d’zoë", "Zoë’s’", "’’Ama’’", "Don’t", "O’Neil", "crêpe’s"] {
    expect changeable(typed.replace("’", mark), ["Zoë"])
      == changeable(typed, ["Zoë"]).replace("’", mark)
  }
}

// What may be left of a listed name between its spaces and punctuation, and a word that has it.
const scraps = [
  ("’t", "Don’t"),
  ("’t", "can’t"),
  ("’s", "It’s"),
  ("’s", "crew’s"),
  ("’s", "1990’s"),
  ("’s", "ltd.’s"),
  ("’s", `{name}’s`),
  ("’s", `{=zoe}’s`),
  ("’ll", "We’ll"),
  ("’d", "he’d"),
  ("’n’", "rock’n’roll"),
  ("O’", "o’clock"),
  ("d’", "d’accord"),
  ("Dell’", "dell’anno"),
  ("Ng’", "ng’ombe"),
  ("Don’", "Don’t"),
]

test "a scrap of a listed name protects itself, and no other word that has it" (
  before: Neighbor?,
  after: Neighbor?,
  mark: u8,
) {
  for (scrap, word) in scraps {
    spelled = scrap.replace("’", every_apostrophe[mark % every_apostrophe.size])
    listed: List<Text> = ["Jan van {before?.text else ""} {spelled} {after?.text else ""} Hoff"]
    expect changeable("a {word} b", listed) == "’".repeat(word.count("’"))
    expect changeable("a {unicode.lower(scrap)} b", listed) == ""
  }
}
