import sim
import system { FakeDisk }
import ./app { App }
import ./desk { Desk, desk_with_list, draft_in_file, no_sheet, sheet_in_file }
import ./fixtures { after_saving, greetings, phone_list, sheet_saying, sheet_with }
import ./keys { backspace, ctrl_q, ctrl_s, enter }

with Fs, Disk, FileInfo, FileControl = FakeDisk.new()

// What it holds

fn messages_for(list: Str, typed: Str) -> Outbox {
  crews = fixtures.mailing_of(list)
  Outbox.of(crews, crews.read_draft(typed))
}

test "each person has a row, with their number as listed" {
  expect text_of(messages_for(phone_list, `Hi {name}`))
    == "phone,message\r\n+254700000101,Hi Amina\r\n0700 000 103,Hi Wanjirũ\r\n,Hi Halima\r\n"
}

test "someone with no phone column, or a cell that looks empty, gets an empty first cell" {
  list = each("name,Mobile\nAmina,0701", "name,phone\nAmina, \u{200b}")
  expect text_of(messages_for(list, "Hi")) == sheet_with([",Hi"])
}

test "a text that a spreadsheet would take for a formula is left as it is" {
  typed = each("=1+1", "-5 today", "@Amina", " Hi ")
  expect text_of(messages_for("name\nAmina", typed)) == sheet_with([",{typed}"])
}

table Snippet | text: Str | needs_quotes: Bool {
  number      | "+254 7"  | false
  accent      | "ũ🌉"     | false
  semicolon   | ";\t'"    | false
  space       | " "       | false
  comma       | ","       | true
  quote       | "\""      | true
  line_feed   | "\n"      | true
  line_return | "\r"      | true
}

type Cell = List<Snippet> where it.size <= 4
type PhonesAndNotes = List<(Cell, Cell)> where 1 <= it.size <= 4

fn spell(cell: Cell) -> Text { cell.map(snippet => snippet.text).join("") }

// The rule for quoting a cell, written out without the library.
fn model_cell(cell: Cell) -> Text {
  if not cell.any(snippet => snippet.needs_quotes) { return spell(cell) }
  "\"" + spell(cell).replace("\"", "\"\"") + "\""
}

test "any numbers and texts are quoted just where they have to be" (people: PhonesAndNotes) {
  var listed = List<recipients.Row>(), expected = List<Text>()
  for (phone, note) in people {
    text: Cell = note.first_items(3) + [Snippet.accent]
    has_phone = not phone.all(snippet => snippet is :space | :line_feed | :line_return)
    listed.push(["Amina", spell(phone), spell(text)])
    expected.push("{if has_phone { model_cell(phone) } else { "" }},{model_cell(text)}")
  }

  list = fixtures.csv_of(["name", "phone", "note"], listed)
  expect text_of(messages_for(list, `{note}`)) == sheet_with(expected)
}

// When it's written

fn after_greeting() -> Desk {
  var desk = desk_with_list(phone_list, `Hi {name}`)
  screen = desk.press(ctrl_s)
  expect screen.contains("3 people: 3 parts") and screen.contains("Saved")
  expect sheet_in_file() == greetings and not screen.contains(no_sheet)
  desk
}

const erase_greeting = backspace.repeat(9)

test "each save brings the sheet up to date with no question, in that run or a later one" {
  var desk = after_greeting()
  if each(false, true) {
    desk.app =
      App.resume(fixtures.mailing_of(phone_list), Outbox.from_json(io.read("out.json")), "out.json")
  }

  expect desk.press(erase_greeting + `Meet at {place|the "old" ford}` + ctrl_s).contains("Saved")
  expect sheet_in_file() == sheet_with([
    "+254700000101,Meet at Kisumu",
    `0700 000 103,"Meet at Siaya, north bank"`,
    `,"Meet at the ""old"" ford"`,
  ])
}

test "a save on quitting writes the sheet, with each long message whole" {
  var desk = desk_with_list(phone_list)
  expect desk.press("Hi{enter}" + "a".repeat(200)).contains("3 people: 6 parts")
  _ = desk.press("{ctrl_q}s")
  expect desk.session.has_quit() and sheet_in_file() == sheet_saying("\"Hi\n{"a".repeat(200)}\"")
}

test "a refused save leaves both files alone, and makes neither" {
  expect desk_with_list(phone_list, `Meet at {place}`)
    .press(ctrl_s)
    .contains("Can't save: 1 person")
  expect Fs.files.is_empty()

  var desk = after_greeting()
  before = copy Fs.files
  expect desk.press(erase_greeting + `Meet at {place}` + ctrl_s).contains("Can't save: 1 person")
  expect Fs.files == before
}

test "a save that fails leaves the sheet alone" {
  var desk = after_greeting()
  if each(false, true) { Fs.denied = ["out.json"] } else { io.save("out.json", "eggs") }
  expect desk.press("!{ctrl_s}").contains("Can't save") and sheet_in_file() == greetings
}

test "no sheet is written for messages that the file no longer holds" {
  io.save("may.json", each(messages_for(phone_list, "Monday").to_json(), "eggs"))
  expect save(messages_for(phone_list, "Friday"), "may.json") fails :superseded
  expect not Fs.files.has("may.csv")
}

// The sheet's text for Amina, who has no phone, after the power has failed.
fn lasting_sheet() -> Text? {
  Disk.restart(Sim.below(9))
  Fs.files.get("out.csv")?.utf8_lossy()
}

test "whatever the disk does, the sheet is whole, and it's the new one or the screen says not" {
  (earlier, later) = (fixtures.sheet_with([",Friday"]), fixtures.sheet_with([",Friday!"]))
  var state = after_saving("Friday")
  _ = state.type_in(:paste("!"))
  simulate(() => state.save("out.json"))
  held = lasting_sheet()
  if not state.is_saved() {
    // The sheet gets a line only if the messages were written, and then couldn't be read again.
    expect held == earlier
    if state.saving.problem is some(problem) and problem is not :not_saved(_) {
      expect problem is :sheet_not_written(why)
        and why.starts_with(`"out.json"`)
        and draft_in_file() == "Friday!"
    }
  } else {
    expect held == later
      or (held == earlier and state.saving.problem is some(:sheet_not_written(_)))
  }
}

// What it may replace

test "another kind of file with the sheet's name isn't saved over" {
  other = each("eggs", "", "phone,message,name\r\n0701,Hi,Amina\r\n", "name\nphone,message\r\n")
  io.save("out.csv", other)
  screen = Desk.new("Hi").press(ctrl_s)
  expect screen.contains(no_sheet + "out.csv holds something other than a sheet")
  expect screen.contains("Saved") and draft_in_file() == "Hi" and sheet_in_file() == other
}

test "a sheet that another program has saved again is still brought up to date" {
  io.save(
    "out.csv",
    each("\u{feff}phone,message\r\n1,a\r\n", "phone,message\n1,a", "phone,message"),
  )
  _ = after_greeting()
}
