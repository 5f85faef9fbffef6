import system { FakeDisk }
import ./fixtures { phone_list, sheet_with }

fn messages_for(list: Str, typed: Str) -> Outbox {
  crews = fixtures.mailing_of(list)
  Outbox.of(crews, crews.read_draft(typed))
}

test "each person has a row, with their number as listed" {
  expect text_of(messages_for(phone_list, `Hi {name}`))
    == "phone,message\r\n+254700000101,Hi Amina\r\n0700 000 103,Hi Wanjirũ\r\n,Hi Halima\r\n"
}

test "someone with no phone column, or a cell that looks empty, gets an empty first cell" {
  list = each("name,Mobile\nAmina,0701", "name,phone\nAmina, \u{200b}")
  expect text_of(messages_for(list, "Hi")) == sheet_with([",Hi"])
}

test "a text that a spreadsheet would take for a formula is left as it is" {
  typed = each("=1+1", "-5 today", "@Amina", " Hi ")
  expect text_of(messages_for("name\nAmina", typed)) == sheet_with([",{typed}"])
}

table Snippet | text: Str | needs_quotes: Bool {
  number      | "+254 7"  | false
  accent      | "ũ🌉"     | false
  semicolon   | ";\t'"    | false
  space       | " "       | false
  comma       | ","       | true
  quote       | "\""      | true
  line_feed   | "\n"      | true
  line_return | "\r"      | true
}

type Cell = List<Snippet> where it.size <= 4
type PhonesAndNotes = List<(Cell, Cell)> where 1 <= it.size <= 4

fn spell(cell: Cell) -> Text { cell.map(snippet => snippet.text).join("") }

// The ticket's rule for a cell, without the library.
fn model_cell(cell: Cell) -> Text {
  if not cell.any(snippet => snippet.needs_quotes) { return spell(cell) }
  "\"" + spell(cell).replace("\"", "\"\"") + "\""
}

test "any numbers and texts are quoted just where they have to be" (people: PhonesAndNotes) {
  var listed = List<recipients.Row>(), expected = List<Text>()
  for (phone, note) in people {
    text: Cell = note.first_items(3) + [Snippet.accent]
    has_phone = not phone.all(snippet => snippet is :space | :line_feed | :line_return)
    listed.push(["Amina", spell(phone), spell(text)])
    expected.push("{if has_phone { model_cell(phone) } else { "" }},{model_cell(text)}")
  }

  list = fixtures.csv_of(["name", "phone", "note"], listed)
  expect text_of(messages_for(list, `{note}`)) == sheet_with(expected)
}

test "no sheet is written for messages that the file no longer holds"
    with Fs, Disk, FileInfo, FileControl = FakeDisk.new() {
  io.save("may.json", each(messages_for(phone_list, "Monday").to_json(), "eggs"))
  expect save(messages_for(phone_list, "Friday"), "may.json") fails :superseded
  expect not Fs.files.has("may.csv")
}
