// What holds for a name of any kind. The tests in names/ each cover one way of finding them, and
// hidden_names.tests covers a run of offers.
import system { FakeDisk }
import ./app { App }
import ./fixtures { Tokens, after_offers, mailing_to, spell, tail, tiny }
import ./outbox { Outbox }
import ./recipients { Recipient }

// The characters outside ASCII that a substitution may still change.
pub fn changeable(typed: Str, listed: [Text] = []) -> Text {
  spellings = Spellings.of(listed.map(name => Recipient { name, row: [name] }))
  pieces = protect(spellings, draft.parse(["name"], typed))
  expect draft.typed_text(pieces) == typed
  var found = ""
  for piece in pieces {
    if piece is :plain(text, _) and not text.is_ascii() { found.add(text) }
  }

  found
}

// What a list may have beside a word of a name.
pub table Neighbor | text: Str {
  space            | " "
  hard_space       | "\u{a0}"
  other_word       | " Ann "
  comma            | ","
  bracket          | "("
  straight         | "'"
  opening          | "‘"
  closing          | "’"
  modifier         | "ʼ"
  digit            | "2"
  direction        | "\u{200e}"
  zero_width       | "\u{200b}"
  emoji            | "❤\u{fe0f}"
}

pub const every_apostrophe = ["'", "’", "‘", "‚", "‛", "ʼ", "´", "`", "′", "‹", "›"]

// One of each sort: those that stand alone, those that cling to the character before them, and one
// that Unicode calls a letter.
pub table Invisible | text: Str {
  soft_hyphen       | "\u{ad}"
  zero_width        | "\u{200b}"
  direction         | "\u{200e}"
  order_mark        | "\u{feff}"
  non_joiner        | "\u{200c}"
  joiner            | "\u{200d}"
  selector          | "\u{fe0f}"
  tag               | "\u{e0041}"
  filler            | "\u{3164}"
}

with Fs, Disk, FileInfo, FileControl = FakeDisk.new()

// Names of every kind

test "any other name can be kept by hand" {
  expect changeable("ask zoë") == "ë" and changeable(`ask {=zoë}`) == ""
}

test "every apostrophe protects just what the curly one does" {
  mark = each(every_apostrophe.filter(other => not other.is_ascii()))
  for typed in ["zoë’s", "’zoë’", "d’zoë", "Zoë’s’", "’’Ama’’", "Don’t", "O’Neil", "crêpe’s"] {
    expect changeable(typed.replace("’", mark), ["Zoë"])
      == changeable(typed, ["Zoë"]).replace("’", mark)
  }
}

// Each has a character with a cheaper substitute. The lower-case ones are on the list.
table Person   | name: Str {
  accent       | "Zoë"
  loose_accent | "Zoe\u{308}"
  inside       | "Ng’ang’a"
  trailing     | "Achieng’"
  leading      | "‘Aisha"
  both_ends    | "’Ama’"
  particle     | "d’Arcy"
  listed       | "noël"
  listed_word  | "ong’"
}

// What comes before a name.
table Lead | typed: Str {
  space    | " "
  dash     | " – "
  ellipsis | "…"
  quote    | " “"
  quoted   | " ‘go now’ "
  opening  | " ‘til "
  closing  | " crews’ "
  ending   | " it’s "
  bracket  | " ["
  field    | ` {name}’s `
  new_line | "\n"
}

type Mentions = List<(Lead, Person)> where it.size <= 6

test "taking every offer leaves each name in the saved messages" (
  mentions: Mentions,
  rest: Tokens,
) {
  var typed = ""
  for (lead, person) in mentions { typed.add(lead.typed + person.name) }
  var app = App.new(mailing_to(["Noël, Jean", "Ong'"], tiny()), "{typed} day {spell(rest)}")
  before = Outbox.of(app.mailing.value, app.review.pieces)
  while not app.review.offers.is_empty() { app.accept_offer() }
  app.save("out.json")

  saved = outbox.read_saved("out.json") else panic("it was saved")
  names = Person.all.map(person => person.name)
  for i, message in saved.messages {
    for name in names + [message.name] {
      expect message.text.count(name) >= before.messages[i].text.count(name)
    }
  }
}

// Invisible characters

test "an invisible character doesn't hide a name" {
  expect after_offers("ask zo\u{ad}ë{tail}", mailing_to(["Zoë"])).totals == [2]
  expect after_offers("Ask Achieng\u{200b}’{tail}").totals == [2]
  expect after_offers("Ask ‘\u{200b}Aisha{tail}").totals == [2]
}

test "an invisible character that's in no name may be removed" {
  expect after_offers(each("Ask Amina\u{200b}", "ask th\u{ad}em") + tail).totals == [2, 1]
}

// Each goes between two of a name's code points.
type Hidden = List<(u8, Invisible)> where it.size <= 8

fn with_hidden(name: Str, hidden: Hidden) -> Text {
  var chars = name.char_list().map(char => "{char}")
  for (place, invisible) in hidden { chars.insert(1 + place % (chars.size - 1), invisible.text) }
  chars.join("")
}

test "a name is kept whole whatever invisible characters it has, and those outside it aren't" (
  hidden: Hidden,
) {
  listed: List<Text> = ["Zoë’s crew", "Ong'", "‘Ali", "Mary\u{a0}Ann", "\u{200e}Noël\u{200b}"]
  lower_case = ["zoë", "zoe\u{308}", "ong’", "‘ali", "mary\u{a0}ann", "noël"]
  capitalized = [
    "Achieng’",
    "‘Aisha",
    "’Ama’",
    "d’Arcy",
    "Ng’áng’á",
    "Anne\u{2011}loë",
    "Ine\u{302}sê",
  ]
  for name in lower_case[..] + capitalized {
    typed = "ask \u{200b}{with_hidden(name, hidden)}\u{200b} or th\u{ad}em"
    expect changeable(typed, listed) == "\u{200b}\u{200b}\u{ad}"
  }
}

test "a name is found however many invisible characters it has" {
  gap = "\u{200b}".repeat(500)
  expect changeable("z{gap}o{gap}ë or ‘{gap}Ama{gap}’", ["Zoë"]) == ""
}
