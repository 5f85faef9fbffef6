// What the screen shows, and what each key does.
import extra/term_ui as ui
import ./app { App }

// This runs again after every key, so it changes the state only inside a handler.
pub fn show(edit app: App) {
  ui.panel("Message", height: :fill, () => message_editor(edit app))
  if ui.is_pressed(:char('z'), mods: :ctrl, help: "undo") { app.undo() }
  if ui.is_pressed(:char('q'), mods: :ctrl, help: "quit") { ui.quit() }
  ui.key_help()
}

fn message_editor(edit app: App) {
  ui.control("message", height: :fill, has_focus => ui.with_size((columns, rows) => {
    if ui.is_pressed(:up) { app.move_by_row(false, columns) }
    if ui.is_pressed(:down) { app.move_by_row(true, columns) }
    ui.on_event(event => app.type_in(event))
    ui.canvas((edit frame) => {
      (lines, cursor) = app.editor.visible_rows(columns, rows)
      for row, line in lines { frame.put_row(0, row, line) }
      if has_focus { frame.cursor = cursor }
    })
  }))
}
