// The warning about people who have no phone number.
import system { FakeDisk }
import ./desk { Desk, desk_with_list, draft_in_file, no_column_warning, sheet_in_file }
import ./fixtures { sample_list, sheet_with }
import ./keys { ctrl_q, ctrl_s, escape, tab }

with Fs, Disk, FileInfo, FileControl = FakeDisk.new()

test "a list with no phone column is saved, with a warning before and after" {
  var desk = desk_with_list("name,Mobile\nAmina,+254700000101\n")
  expect desk.press("").contains(no_column_warning)
  screen = desk.press(`Hello {name}` + ctrl_s)
  expect screen.contains(no_column_warning) and screen.contains("Saved")
  expect screen.contains("1 part, KES 0.80") and draft_in_file() == `Hello {name}`
}

test "people with no number are counted in a warning" {
  screen = desk_with_list("name,phone\nAmina,\nBaraka, \nHalima,0701\n").press("")
  expect screen.contains(" 2 people have no phone number.")
  expect not desk_with_list(sample_list.utf8_lossy()).press("").contains("phone")
}

test "a phone that's plainly no number gets no warning, and goes in the sheet as it is" {
  var desk = desk_with_list("name,phone\nAmina,2.547E+11\nJuma,n/a\n")
  expect not desk.press("").contains("phone")
  _ = desk.press("Hi{ctrl_s}")
  expect sheet_in_file() == sheet_with(["2.547E+11,Hi", "n/a,Hi"])
}

table PhoneCell | text: Str           | has_number: Bool {
  number        | "0701"              | true
  padded        | " \u{200e}+254 701" | true
  empty         | ""                  | false
  spaces        | " \t\u{a0}"         | false
  invisible     | "\u{200b} \u{ad}"   | false
}

type PhoneCells = List<PhoneCell> where 1 <= it.size <= 12

test "whatever the list and the keys, the screen says just who has no number" (
  cells: PhoneCells,
  has_column: Bool,
  keys: List<u8>,
) {
  rows = cells.map(cell => "Amina,{cell.text}\n").join("")
  var desk = desk_with_list(if has_column { "name,Phone\n{rows}" } else { "name,phone no\n{rows}" })
  warnings: List<Text> = match cells.count(cell => not cell.has_number) {
    _ if not has_column => [no_column_warning]
    0 => []
    1 => ["1 person has no phone number."]
    count => ["{count} people have no phone number."]
  }

  // These bring up the tallest question, the other question and a save's failure.
  _ = Desk.new("Friday\n".repeat(40)).press(ctrl_s)
  choices = ["Hi{ctrl_s}", ctrl_q, escape, "\{{ctrl_s}", tab, "work day ".repeat(9)]
  for key in [u8(0)] + keys.first_items(4) {
    lines = desk.press(choices[key % choices.size]).lines().map(line => "{line.trim()}")
    expect lines.filter(line => line.replace(`{phone`, "").contains("phone")) == warnings
  }
}
