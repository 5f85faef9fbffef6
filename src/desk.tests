// One window of the program, with no terminal, and ways to read its screen and its files.
import io
import system { FakeDisk, Setting }
import unicode
import extra/term_ui as ui
import extra/tui
import ./app { App }
import ./draft
import ./fixtures
import ./main
import ./outbox { Outbox }
import ./view

with Fs, Disk, FileInfo, FileControl = FakeDisk.new()

pub const quit_question = "The messages aren't saved"
pub const replace_question = "The file has other messages"
pub const no_sheet = "The sheet wasn't written: "
pub const old_sheet = "The sheet doesn't have these messages"
pub const no_column_warning = "The list has no column called phone."
pub const gap_for_halima = "1 person has a gap. Halima has nothing in place."

pub data Desk { app: App, file: Setting = "out.json", session: ui.Session }

pub fn Desk.of(take app: App) -> Desk { Desk { app, session: ui.Session.new((80, 24)) } }

pub fn Desk.new(text: Str) -> Desk {
  Desk.of(App.new(fixtures.mailing_to(["Amina", "Christabel", "Wanjirũ"]), text))
}

pub fn desk_with_list(list: Str, text: Str = "") -> Desk {
  Desk.of(App.new(fixtures.mailing_of(list), text))
}

// Starts as main does, from the disk's carrier.json and crews.csv.
pub fn Desk.open(file: Setting) -> Desk { Desk { ..Desk.of(main.loaded(file)), file } }

pub fn Desk.frame(edit self) -> tui.Frame {
  @session.render((edit provider) => with ui.View = edit provider { view.show(edit @app, @file) })
}

// Types the keys, and returns the text that's then on the screen.
pub fn Desk.press(edit self, keys: Str) -> Text {
  @session.send_keys(keys)
  @frame().text()
}

// The screen without the spaces that line up its columns.
pub fn unaligned(screen: Str) -> Text { screen.words().list().join(" ") }

// The words in the panels on the left of the screen, however they're wrapped.
pub fn left_side(screen: Str) -> Text {
  rows = screen.lines().map(line => draft.text_of(line.char_list().first_items(40)))
  unaligned(unicode.split_where(rows.join(" "), char => char is '\u{2500}'..='\u{259f}').join(" "))
}

// What was typed for the messages in the file, if it holds any.
pub fn draft_in_file() -> Text? {
  (outbox.read_saved("out.json") catch _ { none })?.draft
}

pub fn texts_in_file() -> List<Text> {
  Outbox.from_json(io.read("out.json")).messages.map(message => message.text)
}

pub fn sheet_in_file() -> Text? { Fs.files.get("out.csv")?.utf8_lossy() }
