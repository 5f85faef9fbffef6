// The line that says that the sheet can't be relied on.
import io
import ./app { App }
import ./desk {
  Desk, desk_with_list, draft_in_file, no_sheet, old_sheet, quit_question, replace_question,
  unaligned,
}
import ./draft
import ./fixtures { disk_with_inputs, just_amina, phone_list, sheet_saying, tail }
import ./keys { back_tab, ctrl_g, ctrl_q, ctrl_r, ctrl_s, ctrl_z, left, page_down, page_up, tab }
import ./outbox { Outbox }

with Fs, Disk, FileInfo, FileControl = disk_with_inputs()

// After a save

test "a save on quitting that writes no sheet goes back to the text, and says why" {
  answers = each("s", "sr")
  if answers == "sr" { _ = Desk.new("Friday").press(ctrl_s) }
  io.remove("out.csv")
  io.make_folders("out.csv")
  var desk = desk_with_list(phone_list)
  screen = desk.press("Hi{ctrl_q}{answers}")
  expect not desk.session.has_quit() and draft_in_file() == "Hi"
  expect not screen.contains(quit_question) and not screen.contains(replace_question)
  expect screen.contains("Saved") and screen.contains(no_sheet + `"out.csv": it's a folder`)
  _ = desk.press(ctrl_q)
  expect desk.session.has_quit()
}

test "the screen says that the sheet wasn't written until the next edit or save" {
  var desk = desk_with_list(phone_list, "it’s" + tail)
  Fs.denied = ["out.csv"]
  expect desk.press("!{ctrl_s}").contains(no_sheet + `"out.csv": access is denied`)
  expect desk.press(page_down + left + ctrl_g + ctrl_s).contains(no_sheet)
  Fs.denied = []
  expect desk.press(page_up + left + tab).contains(no_sheet)
  keys = each(back_tab + "a", ctrl_z, ctrl_r, ctrl_s)
  expect not desk.press(keys).contains(no_sheet) and Fs.files.has("out.csv") == (keys == ctrl_s)
}

test "another name is suggested if the sheet's is taken, and not for other failures" {
  cause = each("list", "folder", "denied")
  match cause {
    "list" => io.save("out.csv", "name\nAmina\n")
    "folder" => io.make_folders("out.csv")
    else => Fs.denied = ["out.csv"]
  }

  screen = unaligned(Desk.new("Hi").press(ctrl_s))
  expect screen.contains(no_sheet)
  expect screen.contains("Try saving under another name.") == (cause != "denied")
}

// On reopening

test "reopened messages say so if another day's have replaced their sheet" {
  expect not Desk.open("may.14").press("").contains("sheet")
  _ = Desk.open("may.14").press("Friday{ctrl_s}")
  _ = Desk.open("may.21").press("Monday{ctrl_s}")
  monday = Desk.open("may.21").press("")
  expect monday.contains("Saved") and not monday.contains("sheet")

  friday = Desk.open("may.14").press("")
  expect friday.contains("Saved") and friday.contains(old_sheet)
  expect io.read_text("may.csv") == sheet_saying("Monday")
  expect not Desk.open("may.14").press(ctrl_s).contains("sheet")
  expect io.read_text("may.csv") == sheet_saying("Friday")

  io.remove("may.csv")
  if each(false, true) { io.make_folders("may.csv") }
  expect Desk.open("may.14").press("").contains(old_sheet)
}

test "undoing an edit doesn't bring back the line about the sheet, but reopening does" {
  io.save("crews.csv", just_amina)
  _ = Desk.open("may.json").press("Hi{ctrl_s}{ctrl_q}")
  io.remove("may.csv")

  var desk = Desk.open("may.json")
  opened = desk.press("")
  expect opened.contains("Saved") and opened.contains(old_sheet)
  edited = desk.press("!")
  expect edited.contains("Not saved") and not edited.contains("sheet")
  undone = desk.press(ctrl_z)
  expect undone.contains("Saved") and not undone.contains("sheet") and not Fs.files.has("may.csv")
  expect Desk.open("may.json").press("").contains(old_sheet)
}

// What may happen between two runs. Both saved files have may.csv for their sheet.
type Happening =
  | save_in_first
  | save_in_second
  | remove_sheet
  | deny_sheet
  | change_byte(u8)
  | cut_short(u8)
  | add_row
  | other_line_endings

fn Happening.happen(self) {
  held = copy Fs.files.get("may.csv") else []
  match self {
    :save_in_first => _ = Desk.open("may.14").press("a{ctrl_s}")
    :save_in_second => _ = Desk.open("may.21").press("a{ctrl_s}")
    :remove_sheet => _ = Fs.files.swap_remove("may.csv")
    :deny_sheet => Fs.denied = if Fs.denied.is_empty() { ["may.csv"] } else { [] }
    :change_byte(at) => if at < held.size { Fs.files["may.csv"][at] = '!' }
    :cut_short(size) => Fs.files["may.csv"] = copy held.first_items(size)
    :add_row => Fs.files["may.csv"] = concat([held, "0703,a\r\n"])
    :other_line_endings => Fs.files["may.csv"] = held.replace("\r", "")
  }
}

type Happenings = List<Happening> where it.size <= 6

test "whatever has happened, a reopening says just when the sheet is wrong, and writes nothing" (
  happenings: Happenings,
) {
  _ = Desk.open("may.14").press("a{ctrl_s}")
  for happening in happenings {
    happening.happen()
    expected = sheet_saying(Outbox.from_json(io.read("may.14")).draft)
    is_right = Fs.denied.is_empty() and Fs.files.get("may.csv")?.utf8_lossy() == expected
    changes = Fs.changes_tried
    screen = Desk.open("may.14").press("")
    expect screen.contains("Saved") and screen.contains(old_sheet) == not is_right
    expect Fs.changes_tried == changes
  }
}

// In a small window

test "a sheet that wasn't written is reported in a small window, and again after a restart" {
  size: (Size, Size) = each((80, 24), (80, 8), (40, 4))
  io.save("crews.csv", "name\nAmina\n")
  for (keys, line) in [("Hi{ctrl_s}", no_sheet.trim()), ("", old_sheet)] {
    var desk = Desk.open("crews.json")
    desk.session.resize(size)
    expect desk.press(keys).contains(line)
  }

  expect io.read_text("crews.csv") == "name\nAmina\n"
}

type Columns = Int where 40 <= it <= 120
type Rows = Int where 4 <= it <= 30

test "what's wrong with a save is seen in any window from 40 by 4, whatever else is shown" (
  columns: Columns,
  rows: Rows,
  has_phone: Bool,
  costly_cells: u8,
) {
  letters = List.filled_by(costly_cells, i => Char.of(u32(0x100 + i)) else panic("it's a letter"))
  list = "name,phone,place\nAmina,{if has_phone { "0701" } else { "" }},a{draft.text_of(letters)}"
  var desk = desk_with_list(list, `{place}` + tail)
  desk.session.resize((columns, rows))
  io.save("out.csv", "eggs")
  expect desk.press(ctrl_s).contains(no_sheet.trim())

  saved = Outbox.from_json(io.read("out.json"))
  desk.app = App.resume(fixtures.mailing_of(list), saved, "out.json")
  screen = desk.press("")
  expect screen.contains("The sheet doesn't have these messages")
  expect screen.contains("no phone number") != has_phone
  expect desk.press("\{{ctrl_s}").contains("Can't save")
}
