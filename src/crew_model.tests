// Generated lists and messages with fields, and what each person should be sent, by README.md's
// rules for fields. The model never parses a text, and shares no code with the program.
import ./fixtures { Token }
import ./mailing { Mailing }

pub table Heading | listed: Str | typed: Str {
  day             | "Work date" | " work DATE "
  person          | "Name"      | "name"
  site            | "fête’s"    | "Fête’s"
}

pub type Phrase = List<Token> where it.size <= 3
pub type Item = text(Phrase) | field(Heading) | with_fallback(Heading, Phrase)
pub type Items = List<Item> where it.size <= 6

pub data Person { day: Phrase?, name: Phrase, site: Phrase? }
pub type People = List<Person> where 1 <= it.size <= 5

pub fn Person.cell(self, heading: Heading) -> Text {
  match heading {
    :day => fixtures.spell(@day else [])
    :person => "B" + fixtures.spell(@name)
    :site => fixtures.spell(@site else [])
  }
}

// Only these two tokens are a space or invisible.
pub fn Person.lacks(self, heading: Heading) -> Bool {
  @cell(heading).replace("\n", "").replace("\u{200b}", "").is_empty()
}

pub fn Person.has_gap(self, items: [Item]) -> Bool {
  items.any(item => item is :field(heading) and @lacks(heading))
}

// A cell may have braces, but a fallback can't.
fn words(phrase: Phrase) -> Text { fixtures.spell(phrase).replace(`{`, "|").replace(`}`, "") }

pub fn typed(items: [Item]) -> Text {
  texts: List<Text> = items.map(item => match item {
    :text(phrase) => words(phrase)
    :field(heading) => "\{{heading.typed}}"
    :with_fallback(heading, phrase) => "\{{heading.typed}|{words(phrase)}}"
  })

  texts.join("")
}

pub fn Person.message(self, items: [Item]) -> Text {
  @message_with(items, heading => @cell(heading))
}

// The message, if each cell that isn't empty were what `cell` returns.
pub fn Person.message_with(self, items: [Item], cell: fn(Heading) -> Text) -> Text {
  var text = ""
  for item in items {
    match item {
      :text(phrase) => text.add(words(phrase))
      :field(heading) => if not @lacks(heading) { text.add(cell(heading)) }
      :with_fallback(heading, phrase) => {
        text.add(if @lacks(heading) { words(phrase) } else { cell(heading) })
      }
    }
  }

  text
}

pub fn Person.parts(self, items: [Item]) -> List<Text> { fixtures.model_split(@message(items)) }

pub fn mailing_for(people: People) -> Mailing {
  headings: List<Text> = Heading.all.map(heading => heading.listed)
  rows = people.map(person => Heading.all.map(heading => person.cell(heading)))
  fixtures.mailing_of(fixtures.csv_of(headings, rows), fixtures.tiny())
}
