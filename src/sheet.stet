// The sheet for the gateway's bulk upload: each person's number and whole text, as CSV.
import csv
import io
import json
import system { Setting }
import ./outbox { Message, Outbox }
import ./recipients

// How long a save waits for another window to finish writing the sheet.
const time_for_turn = 5s

// The message's number, or nothing if it has none, and then its whole text.
spec fn is_row_of(cells: [List<u8>], message: Message) -> Bool {
  cells.size == 2
    and cells[1] == message.text.bytes
    and if message.phone is some(phone) and not recipients.looks_empty(phone) {
      cells[0] == phone.bytes
    } else {
      cells[0].is_empty()
    }
}

pub fn text_of(saved: Outbox) -> Text {
  // Read as CSV, it has the headings and then one row for each message, whatever is in them.
  claim csv.is_table(result, ',', system.no_limit) and not result.starts_with("\u{feff}")
  claim {
    rows = csv.table_of(result, ',')
    rows.size == saved.messages.size + 1
      and rows[0].size == 2
      and rows[0][0] == "phone".bytes
      and rows[0][1] == "message".bytes
      and every i, message in saved.messages { is_row_of(rows[i + 1], message) }
  }

  // The writer for spreadsheets would put a ' before +254…, and so change the number.
  var writer = csv.Writer.for_programs(',')
  headings: List<Text> = ["phone", "message"]
  rows = [headings] + saved.messages.map(row_for)
  for at, row in rows {
    // What's been written so far reads back as the rows so far.
    invariant csv.is_written_table(writer.pending_text(), rows[..at], ',', false)

    spec before = writer
    writer.write_row(row)
    proof csv.written_table_grows(writer.pending_text(), before.pending_text(), rows, at, before)
  }

  proof csv.written_table_reads_back(writer.pending_text(), rows, ',', false)
  writer.take_text()
}

fn row_for(message: Message) -> List<Text> {
  [recipients.number_in(message.phone) else "", message.text]
}

// `file` is the one that the messages are saved in.
pub fn path_beside(file: Setting) -> Path {
  if file.with_extension("csv") is some(name) { "{name}" } else { "{file}.csv" }
}

// Whether the sheet has just what a save would write. One that can't be read doesn't.
pub fn is_up_to_date(saved: Outbox, file: Setting) -> Bool {
  claim if result {
    any io.read(path, _) returned held {
      path == path_beside(file) and held == text_of(saved).bytes
    }
  }

  (path, expected) = (path_beside(file), text_of(saved))

  // Reading a pipe could wait for ever.
  (io.stat(path)?.kind == :file
      and io.read(path, max_bytes: expected.size) == expected.bytes) catch _ {
    false
  }
}

// No list passes, since a list has a column called name.
fn is_sheet(contents: [u8]) -> Bool {
  (first_line, _) = (contents.strip_prefix("\u{feff}") else contents).cut('\n')
  first_line == "phone,message" or first_line == "phone,message\r"
}

type NameTaken { why: Text }

NameTaken is Shown {
  fn text(self) -> Text { "{@why}. Try saving under another name." }
}

// The saved file was read again, and wasn't found to have the messages.
pub type Unconfirmed = superseded | unreadable(why: Text)

pub Unconfirmed is Shown {
  fn text(self) -> Text {
    match self {
      :superseded => "something else has just changed the saved messages"
      :unreadable(why) => why
    }
  }
}

// Call this once `saved` has been written to `file`.
pub fn save(saved: Outbox, file: Setting) {
  claim never uses files except [files.read, io.update]
  claim before io.update(path, _, _, _) { path == path_beside(file) }
  claim before replacement(_, written, beside) { written == saved and beside == file }
  claim if succeeds { io.update returned _ }

  io.update(
    path_beside(file),
    wait: time_for_turn,
    held => replacement(held, saved, file),
  ) catch io.Error(e) {
    if e.reason is :is_folder | :not_file { fail NameTaken { why: "{e}" } }
    fail e
  }
}

// What to write in place of `held`, which is what's now at the sheet's name.
fn replacement(held: [u8]?, saved: Outbox, file: Setting) -> List<u8> {
  claim if succeeds { result == text_of(saved).bytes }
  claim if succeeds and held is some(contents) { is_sheet(contents) }
  claim if succeeds {
    last outbox.read_saved(file) returned found and found == saved
  }

  // Nobody chose the sheet's name, so it may be that of the list, or of the saved file itself.
  if held is some(contents) and not is_sheet(contents) {
    fail NameTaken { why: "{path_beside(file).display()} holds something other than a sheet" }
  }

  // Windows take turns here, so a slow one can't put its sheet beside another's later messages.
  in_file = outbox.read_saved(file) catch e {
    match e {
      json.Error(_) => none
      io.Error(_) => fail Unconfirmed.unreadable("{e}")
    }
  }

  if in_file != saved { fail Unconfirmed.superseded }
  text_of(saved).into_bytes()
}
