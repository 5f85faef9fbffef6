// The sheet for the gateway's bulk upload: each person's number and whole text, as CSV.
import csv
import io
import json
import system { Setting }
import ./outbox { Message, Outbox }
import ./recipients

// How long a save waits for another window to finish writing the sheet.
const time_for_turn = 5s

pub fn text_of(saved: Outbox) -> Text {
  // The writer for spreadsheets would put a ' before +254…, and so change the number.
  var writer = csv.Writer.for_programs(',')
  writer.write_row(["phone", "message"])
  for message in saved.messages { writer.write_row(row_for(message)) }
  writer.take_text()
}

fn row_for(message: Message) -> List<Text> {
  phone = message.phone else ""
  [if recipients.looks_empty(phone) { "" } else { phone }, message.text]
}

// `file` is the one that the messages are saved in.
pub fn path_beside(file: Setting) -> Path {
  if file.with_extension("csv") is some(name) { "{name}" } else { "{file}.csv" }
}

// No list passes, since a list has a column called name.
fn is_sheet(contents: [u8]) -> Bool {
  (first_line, _) = (contents.strip_prefix("\u{feff}") else contents).cut('\n')
  first_line == "phone,message" or first_line == "phone,message\r"
}

type Refusal = other_file(path: Text) | superseded

Refusal is Shown {
  fn text(self) -> Text {
    match self {
      :other_file(path) => "{path} holds something other than a sheet"
      :superseded => "something else has just changed the saved messages"
    }
  }
}

// Call this once `saved` has been written to `file`.
pub fn save(saved: Outbox, file: Setting) {
  io.update(path_beside(file), wait: time_for_turn, held => replacement(held, saved, file))
}

// What to write in place of `held`, which is what's now at the sheet's name.
fn replacement(held: [u8]?, saved: Outbox, file: Setting) -> List<u8> {
  // Nobody chose the sheet's name, so it may be that of the list, or of the saved file itself.
  if held is some(contents) and not is_sheet(contents) {
    fail Refusal.other_file(path_beside(file).display())
  }

  // Windows take turns here, so a slow one can't put its sheet beside another's later messages.
  in_file = outbox.read_saved("{file}") catch json.Error(_) { none }
  if in_file != saved { fail Refusal.superseded }
  text_of(saved).into_bytes()
}
