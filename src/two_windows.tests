// Two windows that save in one file.
import system { FakeDisk }
import tasks
import ./desk {
  Desk, desk_with_list, draft_in_file, no_sheet, quit_question, replace_question, sheet_in_file,
}
import ./fixtures { after_saving, phone_list, sheet_saying }
import ./keys { backspace, ctrl_c, ctrl_q, ctrl_s, escape }
import ./outbox { Outbox }

with Fs, Disk, FileInfo, FileControl = FakeDisk.new()

// In turn

// Two windows on one file. The first has saved, and the second has just tried to.
fn friday_and_monday() -> (Desk, Desk) {
  var first = Desk.new(""), second = Desk.new("")
  expect first.press("Meet on Friday{ctrl_s}").contains("Saved")
  expect second.press("Meet on Monday{ctrl_s}").contains(replace_question)
  (first, second)
}

test "two windows on one file each ask before replacing the other's messages" {
  var (first, second) = friday_and_monday()
  screen = second.press(escape)
  expect screen.contains("Not saved") and not screen.contains(replace_question)
  expect draft_in_file() == "Meet on Friday"
  expect second.press("{ctrl_s}r").contains("Saved") and draft_in_file() == "Meet on Monday"
  expect not second.session.has_quit()

  expect first.press(ctrl_q).contains(quit_question)
  expect first.press("s").contains(replace_question) and not first.session.has_quit()
  expect draft_in_file() == "Meet on Monday"
  _ = first.press("r")
  expect first.session.has_quit() and draft_in_file() == "Meet on Friday"
}

test "r covers only the messages that were asked about" {
  var (first, second) = friday_and_monday()
  expect first.press(" at 7{ctrl_s}").contains("Saved")
  screen = second.press("r")
  expect screen.contains(replace_question) and screen.contains("Meet on Friday at 7")
  expect draft_in_file() == "Meet on Friday at 7"
  expect second.press("r").contains("Saved") and draft_in_file() == "Meet on Monday"
}

test "r doesn't replace another kind of file" {
  var (_, second) = friday_and_monday()
  Fs.files["out.json"] = copy "eggs, milk".bytes
  expect second.press("r").contains("Can't save: the file holds something other than")
  expect Fs.files.get("out.json") == copy "eggs, milk".bytes
}

test "Esc at the second question, or an r that fails, calls off the quitting" {
  var (_, second) = friday_and_monday()
  _ = second.press(escape)
  expect second.press("{ctrl_q}s").contains(replace_question)
  Fs.free_bytes = 0
  screen = second.press(each(escape, "r"))
  expect not screen.contains(replace_question) and not screen.contains(quit_question)
  Fs.free_bytes = 1_000_000
  expect second.press(ctrl_s).contains(replace_question) and draft_in_file() == "Meet on Friday"
  expect second.press("r").contains("Saved") and not second.session.has_quit()
}

test "the keys stay in view when the other messages are long" {
  _ = Desk.new("Meet on Friday\n".repeat(40)).press(ctrl_s)
  screen = Desk.new("Hi").press(ctrl_s)
  expect screen.contains("r replace them") and screen.contains("go back")
}

test "another window's sheet is replaced only along with its messages" {
  var first = desk_with_list(phone_list), second = desk_with_list(phone_list)
  _ = first.press("Friday{ctrl_s}")
  expect second.press("Monday{ctrl_s}").contains(replace_question)
  _ = second.press(escape)
  expect sheet_in_file() == sheet_saying("Friday")
  _ = second.press("{ctrl_s}r")
  expect sheet_in_file() == sheet_saying("Monday")
}

table Move    | keys: Str {
  type_letter | "a"
  erase       | backspace
  save_now    | ctrl_s
  save_new    | "b{ctrl_s}"
  quit        | ctrl_q
  interrupt   | ctrl_c
  answer_s    | "s"
  answer_r    | "r"
  go_back     | escape
  delete_file | ""
  other_file  | ""
}

// Each move is made in the first window or the second. One that quits gives way to a new one.
type Moves = [(Bool, Move); 24]

// A window, with the drafts that it last saved and that it's being asked about.
data Window { desk: Desk, own: Text? = none, asked_about: Text? = none }

test "whatever two windows do, no message is lost unasked, and no question is needless" (
  moves: Moves,
) {
  var windows = [
    Window { desk: Desk.new("Meet at the bridge on Friday") },
    Window { desk: Desk.new("Meet at the bridge on Monday") },
  ]
  for (is_second, move) in moves {
    if move is :delete_file { _ = Fs.files.swap_remove("out.json") }
    if move is :other_file { Fs.files["out.json"] = copy "eggs".bytes }
    edit window = windows[if is_second { 1 } else { 0 }]
    (before, was_other_file) = (draft_in_file(), Fs.files.get("out.json") == copy "eggs".bytes)
    said_saved = window.desk.press("").contains("Saved")
    screen = window.desk.press(move.keys)
    (text, after) = (copy window.desk.app.editor.text(), draft_in_file())

    // Messages are replaced only if they're this window's own, or it said so of just those.
    is_free = before is none or before == text or before == window.own
    is_agreed = move is :answer_r and before == window.asked_about
    expect after == before or (after == text and not was_other_file and (is_free or is_agreed))
    if screen.contains("Saved") and after == text { window.own = after }

    if not screen.contains(replace_question) {
      window.asked_about = none
    } else if window.asked_about is none or move is :answer_r {
      expect not is_free and not is_agreed and screen.contains("Not saved")
      window.asked_about = before
    }

    if move is :quit | :interrupt {
      is_asked = screen.contains(quit_question) or screen.contains(replace_question)
      if after != text { expect is_asked and screen.contains("Not saved") }
      if after == text and said_saved { expect not is_asked }
      if not is_asked { window = Window { desk: Desk.new(text) } }
    } else if window.desk.session.has_quit() {
      expect after == text
      window = Window { desk: Desk.new(text) }
    }
  }
}

// At the same moment

test "of two windows that save at once, one that finds the other's messages says Not saved" {
  (friday, monday) = tasks.all(() => after_saving("Friday"), () => after_saving("Monday"))
  var loser = Desk.of(if draft_in_file() == "Monday" { friday } else { monday })
  screen = loser.press("")
  expect screen.contains(no_sheet + "something else has just changed the saved messages")
  expect screen.contains("Not saved")
  expect loser.press(ctrl_q).contains(quit_question) and not loser.session.has_quit()
}

test "whatever the disk and another window do, a save says Saved only if its last look agreed" {
  simulate(() => {
    (friday, monday) = tasks.all(() => after_saving("Friday"), () => after_saving("Monday"))
    for app in [friday, monday] {
      screen = Desk.of(app).press("")

      // Each of these is about the saved file, and not the sheet.
      if screen.contains("something else has just changed") or screen.contains("out.json") {
        expect not app.is_saved() and screen.contains("Not saved")
      }
    }
  })
}

test "if two windows save at the same time, only the one whose text is in the file may quit" {
  simulate(() => {
    (first, second) = tasks.all(() => after_saving("Friday"), () => after_saving("Monday"))
    var windows = [first, second]
    for edit window in windows { window.check_file("out.json") }
    for window in windows {
      if window.has_unsaved_work() { continue }
      held = Outbox.from_json(Fs.files.get("out.json") else panic("it was saved"))
      expect held.draft == window.editor.text()
    }
  })
}

test "if two windows save at the same time, the one whose text is in the file has its sheet" {
  simulate(() => {
    (first, second) = tasks.all(() => after_saving("Friday"), () => after_saving("Monday"))
    var windows = [first, second]
    for edit window in windows { window.check_file("out.json") }
    for window in windows {
      if window.has_unsaved_work() or window.saving.problem is not none { continue }
      expect Fs.files.get("out.csv")?.utf8_lossy()
        == fixtures.sheet_with([",{window.editor.text()}"])
    }
  })
}
