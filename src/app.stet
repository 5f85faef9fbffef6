// What the composer holds, and what the user can do to it. This module draws nothing.
import extra/tui

pub type App { pub readonly editor: tui.Editor }

pub fn App.new(text: Str) -> App { App { editor: tui.Editor.with_text(text, []) } }

// Applies a key or a paste to the message. Returns false if it isn't one that edits or moves.
pub fn App.type_in(edit self, event: tui.Event) -> Bool {
  match event {
    :key(:enter, :plain) => @editor.handle_event(:paste("\n"))
    // Left to the editor, these would look through a history that it doesn't have.
    :key(:up | :down, _) => false
    else => @editor.handle_event(event)
  }
}

pub fn App.move_by_row(edit self, is_down: Bool, columns: Size) {
  _ = @editor.move_by_row(is_down, columns)
}

pub fn App.undo(edit self) { _ = @editor.undo() }
