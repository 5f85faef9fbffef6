// The list of people to text, as a spreadsheet saves it.
import csv
import unicode

// Both are exactly as the list has them. `phone` is none if the list has no such column.
pub data Recipient { name: Text, phone: Text? = none }

pub type Recipients = List<Recipient> where not it.is_empty()

pub type BadList = no_name_column | blank_name(line: Int) | nobody

pub BadList is Shown {
  fn text(self) -> Text {
    match self {
      :no_name_column => "the first line has no heading called name"
      :blank_name(line) => "line {line} has no name"
      :nobody => "there's nobody on the list"
    }
  }
}

pub fn from_csv(text: Str) -> Recipients {
  var reader = csv.named_reader(text, csv.guess_separator(text))
  reader.rename_columns(heading => unicode.name_key(heading))
  if not reader.names.has("name") { fail BadList.no_name_column }

  var people = List<Recipient>()
  while reader.next() {
    // A spreadsheet saves an empty row as a line of commas.
    if reader.row.all(cell => looks_empty(cell)) { continue }
    name = reader.get("name") else panic("every row has a cell for each heading")
    if looks_empty(name) { fail BadList.blank_name(reader.line) }
    people.push(Recipient { name, phone: reader.get("phone") })
  }

  if people.is_empty() { fail BadList.nobody }
  people
}

// Such a list is accepted, since staff price a message before they have every number.
pub type MissingPhones = no_column | empty_cells(people: Int)

pub MissingPhones is Shown {
  fn text(self) -> Text {
    match self {
      :no_column => "The list has no column called phone."
      :empty_cells(people) => "{people.with_noun("person has", "people have")} no phone number."
    }
  }
}

pub fn missing_phones(people: Recipients) -> MissingPhones? {
  // No message is left with nowhere to go and no warning, and a complete list gets none.
  claim (result is none)
    == every person in people { person.phone is some(cell) and not looks_empty(cell) }

  if people.all(person => person.phone is none) { return :no_column }
  count = people.count(person => looks_empty(person.phone else ""))
  if count == 0 { none } else { :empty_cells(count) }
}

fn looks_empty(cell: Str) -> Bool {
  cell.chars.all(char => char.is_space() or unicode.is_default_ignorable(char))
}
