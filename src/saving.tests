// Saving, quitting and reopening in one window. two_windows.tests has what happens with more.
import io
import sim
import system { FakeDisk }
import ./app { App }
import ./carrier { Carrier }
import ./desk { Desk, draft_in_file, quit_question, replace_question }
import ./fixtures {
  after_saving, crew_list, gsm_json, gsm_json_with, just_amina, mailing_of, mailing_to, sheet_with,
  tail,
}
import ./keys { backspace, ctrl_c, ctrl_q, ctrl_r, ctrl_s, ctrl_z, escape }
import ./outbox { Outbox }

with Fs, Disk, FileInfo, FileControl = FakeDisk.new()

// Saved and Not saved

test "the screen says whether this text is the one that's saved" {
  var desk = Desk.new("")
  expect desk.press("Hi").contains("Not saved")
  expect desk.press(ctrl_s).contains("Saved")
  expect desk.press("!").contains("Not saved")
  expect desk.press(backspace).contains("Saved")
}

test "a save that's refused or fails says why" {
  var desk = Desk.new("")
  expect desk.press(ctrl_s).contains("Can't save: the message is empty")
  expect not desk.press("Hi").contains("Can't save")
  Fs.free_bytes = 0
  screen = desk.press(ctrl_s)
  expect screen.contains("Can't save") and screen.contains("Not saved")
  expect not Fs.files.has("out.json")
}

test "another kind of file that has since taken the name isn't saved over" {
  var desk = Desk.new("Hi")
  expect desk.press(ctrl_s).contains("Saved")
  other = each("name\nAmina\n", `{}`, "")
  Fs.files["out.json"] = copy other.bytes
  screen = desk.press(ctrl_s)
  expect screen.contains("Can't save: the file holds something other than saved messages")
  expect screen.contains("Not saved") and Fs.files.get("out.json") == copy other.bytes
}

test "whatever the disk does, the file is whole, and it's the new one if the screen says so" {
  var state = after_saving("Friday")
  _ = state.type_in(:paste("!"))
  simulate(() => state.save("out.json"))
  Disk.restart(Sim.below(9))
  expect draft_in_file() == "Friday!" or (draft_in_file() == "Friday" and not state.is_saved())
  _ = state.type_in(:key(:backspace, :plain))
  expect not state.is_saved() or draft_in_file() == "Friday"
}

// Quitting

test "Esc, or a save that fails, goes back to the text instead of quitting" {
  var desk = Desk.new("Hi")
  Fs.free_bytes = 0
  expect desk.press(ctrl_q).contains("The messages aren't saved")
  expect not desk.press(each(escape, "s")).contains("The messages aren't saved")
  _ = desk.press("!")
  expect not desk.session.has_quit() and desk.app.editor.text() == "Hi!"
}

test "quitting asks if the file was deleted, and s writes it again" {
  var desk = Desk.new("Hi")
  _ = desk.press(ctrl_s)
  _ = Fs.files.swap_remove("out.json")
  screen = desk.press(each(ctrl_q, ctrl_c))
  expect screen.contains(quit_question) and screen.contains("Not saved")
  _ = desk.press("s")
  expect desk.session.has_quit() and draft_in_file() == "Hi"
}

test "quitting asks if the file can't be read, or has the same text for other people" {
  var desk = Desk.new("Hi")
  _ = desk.press(ctrl_s)
  match each(0..3) {
    0 => Fs.denied = ["out.json"]
    1 => Fs.files["out.json"] = copy "eggs".bytes
    else => Fs.files["out.json"] = io.read("out.json").replace("Amina", "Baraka")
  }

  screen = desk.press(ctrl_q)
  expect screen.contains(quit_question) and screen.contains("Not saved")
}

table Press  | keys: Str {
  letter     | "a"
  erase      | backspace
  brace      | `{`
  take_back  | ctrl_z
  take_offer | ctrl_r
  save_key   | ctrl_s
  quit       | ctrl_q
  interrupt  | ctrl_c
  yes        | "s"
  go_back    | escape
  fill_disk  | ""
}

type Presses = List<Press> where it.size <= 12

test "unless it's discarded, the text is in the file on quitting, and when it says Saved" (
  presses: Presses,
) {
  var desk = Desk.new("it’s " + "a".repeat(70))
  for press in presses {
    if press is :fill_disk { Fs.free_bytes = 0 }
    says_saved = desk.press(press.keys).contains("Saved")
    is_in_file = outbox.read_saved("out.json")?.draft == desk.app.editor.text()
    expect is_in_file or not (says_saved or desk.session.has_quit())
    if desk.session.has_quit() { return }
  }
}

// Reopening

test "reopened messages are saved ones only at the same price and sizes" {
  crews = mailing_to(["Amina"])
  saved = Outbox.of(crews, crews.read_draft("a".repeat(100)))
  expect App.resume(crews, saved, "out.json").is_saved()
  (from, to) = each(("0.80", "0.81"), ("KES", "UGX"), (`160, "part": 153`, `90, "part": 83`))
  app = App.resume(
    mailing_to(["Amina"], Carrier.from_json(gsm_json_with(from, to))),
    saved,
    "out.json",
  )
  expect app.has_unsaved_work() and app.editor.text() == saved.draft
}

test "a file whose draft was given a mistake by hand is opened, and isn't called saved" {
  crews = mailing_to(["Amina"])
  saved = Outbox { ..Outbox.of(crews, crews.read_draft("Hi")), draft: `Hi {nmae}` }
  expect App.resume(crews, saved, "out.json").has_unsaved_work()
}

test "reopened messages are saved ones unless a changed cell or a lost column changes them" {
  typed = `{Name}, come on { work date }` + tail
  crews = mailing_of(crew_list)
  saved = Outbox.of(crews, crews.read_draft(typed))
  expect App.resume(
    mailing_of(crew_list.replace("Kisumu,Otieno", "Kisumu,Juma")),
    saved,
    "out.json",
  ).is_saved()
  expect not App.resume(mailing_of(crew_list.replace("Friday 14", "Friday 21")), saved, "out.json")
    .is_saved()

  var app = App.resume(mailing_of(crew_list.replace("Work date", "day")), saved, "out.json")
  expect app.editor.text() == typed and not app.is_saved()
  app.save("out.json")
  expect app.saving.problem == :not_saved(`a { doesn't begin a field or {=text}`)
  expect not Fs.files.has("out.json")
}

test "the list is read only at the start, and a save with another list asks nothing" {
  io.save("carrier.json", gsm_json)
  io.save("crews.csv", just_amina)
  var desk = Desk.open("may.json")
  _ = desk.press("Hi")
  io.save("crews.csv", "name,phone\nJuma,0702\n")
  expect desk.press(ctrl_s).contains("Saved") and io.read_text("may.csv") == sheet_with(["0701,Hi"])

  desk = Desk.open("may.json")
  reopened = desk.press("")
  expect reopened.contains("Not saved") and not reopened.contains("sheet")
  saved = desk.press(ctrl_s)
  expect saved.contains("Saved") and not saved.contains(replace_question)
  expect io.read_text("may.csv") == sheet_with(["0702,Hi"])
  expect not io.read_text("may.json").contains("Amina")
}
