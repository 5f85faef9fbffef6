// The list of people to text, as a spreadsheet saves it.
import csv
import unicode

// A place among the list's headings, and in each row.
pub type Column = Size

// One person's cells, exactly as listed, except that a cell that looks empty has no text at all.
pub type Row = List<Text>

// `name` and `phone` are exactly as the list has them. `phone` is none if it has no such column.
pub data Recipient { name: Text, phone: Text? = none, row: Row }

pub type Recipients = List<Recipient> where not it.is_empty()

// The headings are as the list has them, without their outer spaces.
pub type Roster { pub readonly headings: List<Text>, pub readonly people: Recipients }
  claim has_names(@headings, @people)

// The cell that {name} stands for is each person's name.
pub spec fn has_names(headings: List<Text>, people: [Recipient]) -> Bool {
  column_called(headings, "name") is some(column) and every person in people {
    column < person.row.size and person.row[column] == person.name
  }
}

pub fn is_usable(heading: Str) -> Bool {
  not looks_empty(heading)
    and not heading.starts_with("=")
    and not heading.bytes.any(byte => byte is '{' | '}' | '|')
}

pub fn column_called(headings: [Text], typed: Str) -> Column? {
  key = unicode.name_key(typed)
  headings.find_where(heading => is_usable(heading) and unicode.name_key(heading) == key)
}

pub type BadList = no_name_column | blank_name(line: Int) | nobody

pub BadList is Shown {
  fn text(self) -> Text {
    match self {
      :no_name_column => "the first line has no heading called name"
      :blank_name(line) => "line {line} has no name"
      :nobody => "there's nobody on the list"
    }
  }
}

const separators: [csv.Separator; 4] = [',', ';', '\t', '|']

// The first that gives a heading called name. The rows have no say, since a cell may hold anything.
fn separator_of(text: Str) -> csv.Separator {
  var is_readable = false
  for separator in separators {
    var reader = csv.reader(text, separator)
    _ = reader.next() catch _ { continue }
    if column_called(reader.row, "name") is not none { return separator }
    is_readable = true
  }

  if is_readable { fail BadList.no_name_column }
  ','  // The first line is broken with any separator, and reading it will say how.
}

pub fn from_csv(text: Str) -> Roster {
  var reader = csv.named_reader(text, separator_of(text))
  headings = reader.names.map(heading => copy unicode.trim(heading))
  reader.rename_columns(heading => unicode.name_key(heading))
  name_column = column_called(headings, "name") else fail BadList.no_name_column

  var people = List<Recipient>()
  while reader.next() {
    // A spreadsheet saves an empty row as a line of commas.
    if reader.row.all(cell => looks_empty(cell)) { continue }
    row: Row = reader.row.map(cell => if looks_empty(cell) { "" } else { cell })
    name = row[name_column]
    if name.is_empty() { fail BadList.blank_name(reader.line) }
    people.push(Recipient { name, phone: reader.get("phone"), row })
  }

  if people.is_empty() { fail BadList.nobody }
  Roster { headings, people }
}

// None for someone with no phone cell, or one that looks empty.
pub fn number_in(phone: Text?) -> Str? {
  if phone is some(cell) and not looks_empty(cell) { cell } else { none }
}

// Such a list is accepted, since staff price a message before they have every number.
pub type MissingPhones = no_column | empty_cells(people: Int)

pub MissingPhones is Shown {
  fn text(self) -> Text {
    match self {
      :no_column => "The list has no column called phone."
      :empty_cells(people) => "{people.with_noun("person has", "people have")} no phone number."
    }
  }
}

pub fn missing_phones(people: Recipients) -> MissingPhones? {
  // No message is left with nowhere to go and no warning, and a complete list gets none.
  claim (result is none)
    == every person in people { person.phone is some(cell) and not looks_empty(cell) }

  if people.all(person => person.phone is none) { return :no_column }
  count = people.count(person => number_in(person.phone) is none)
  if count == 0 { none } else { :empty_cells(count) }
}

pub fn looks_empty(cell: Str) -> Bool {
  cell.chars.all(char => char.is_space() or unicode.is_default_ignorable(char))
}
