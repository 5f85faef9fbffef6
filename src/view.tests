// A Session runs the view with no terminal.
import extra/tui

const up = "\x1b[A"
const undo = "\x1a"

type Desk { app: App, session: ui.Session }

fn Desk.new(text: Str) -> Desk {
  Desk { app: App.new(text), session: ui.Session.new((80, 24)) }
}

fn Desk.frame(edit self) -> tui.Frame {
  @session.render((edit provider) => with ui.View = edit provider { show(edit @app) })
}

// Types the keys, and returns the text that's then on the screen.
fn Desk.press(edit self, keys: Str) -> Text {
  @session.send_keys(keys)
  @frame().text()
}

test "typed text is shown, and Enter starts a new line" {
  var desk = Desk.new("")
  expect desk.press("Work day\rFriday").contains("Work day")
  expect desk.app.editor.text() == "Work day\nFriday"
}

test "Up moves to the row above" {
  var desk = Desk.new("ab\ncd")
  _ = desk.press("{up}!")
  expect desk.app.editor.text() == "ab!\ncd"
}

test "Ctrl-Z undoes typing" {
  var desk = Desk.new("Work")
  _ = desk.press("day{undo}")
  expect desk.app.editor.text() == "Work"
}
