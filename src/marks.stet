// The draft as the editor draws it, with a mark such as ┃2┃ where each later part begins.
import unicode
import extra/tui { Style, StyledRange }
import ./draft { Piece }
import ./parts { Part }
import ./recipients { Row }

const mark_style = Style { color: :cyan, bold: true }

// A split inside a cell is drawn this many characters into its field, if that's long enough.
const middle_of_field = 3

// A place for the cursor, as a byte offset in what was typed and in what's shown.
data Stop { typed: Size, shown: Size }

pub type Marked {
  pub readonly text: Text = "",
  pub readonly styles: List<StyledRange> = [],
  stops: List<Stop> = [],
  typed_size: Size = 0,
  next_part: Size = 1,
}

// `splits` are the parts of the message that's sent to someone with this row.
pub fn mark(pieces: [Piece], row: Row, splits: [Part], style_of: fn(Piece) -> Style) -> Marked {
  var marked = Marked {}, sent = 0
  for piece in pieces {
    // A mark passes over an empty cell or an unused fallback, to where its part really begins.
    size = piece.sent(row).char_count()
    if size > 0 or piece is :keep_start | :keep_end { marked.add_marks_through(splits, sent) }
    sent += size
    characters = unicode.graphemes(piece.typed()).list()
    for at, character in characters {
      if piece is :field(_) | :fallback_start(_)
          and at == min(middle_of_field, characters.size - 1) {
        marked.add_marks_through(splits, sent - 1)
      }

      marked.add_typed(character, style_of(piece))
    }
  }

  marked.add_marks_through(splits, sent)
  marked.add_typed("", Style {})  // The cursor can also be at the end.
  marked
}

// Adds a mark for each part that starts at or before this character, unless it has one.
fn Marked.add_marks_through(edit self, splits: [Part], character: Int) {
  while splits.get(@next_part) is some(part) and part.start <= character {
    @next_part += 1
    @add_shown("┃{@next_part}┃", mark_style)
  }
}

fn Marked.add_typed(edit self, character: Str, style: Style) {
  @stops.push(Stop { typed: @typed_size, shown: @text.size })
  @typed_size += character.size
  @add_shown(if character == "\n" { character } else { revealed(character) }, style)
}

fn Marked.add_shown(edit self, text: Str, style: Style) {
  start = @text.size
  @text.add(text)
  if style != Style {} { @styles.push(StyledRange { start, end: @text.size, style }) }
}

// A character that would show as nothing can still double the bill, so it gets a stand-in.
pub fn revealed(character: Str) -> Str {
  is_hidden = character.char_list().all(char => {
    unicode.is_default_ignorable(char) or char.is_unsafe_to_print() or char is '\t' | '\n'
  })

  if is_hidden and not character.is_empty() { "◌" } else { character }
}

// An editor that holds the marked text, for laying it out. `cursor` is an offset in what was typed.
pub fn Marked.layout(self, cursor: Size) -> tui.Editor {
  stop = @stops.first_where(stop => stop.typed >= cursor) else panic("the last stop is the end")
  var editor = tui.Editor.with_text(@text, [])
  editor.set_cursor(stop.shown)
  editor
}

// Where the cursor goes in what was typed, if it's moved up or down a row of the marked text.
pub fn Marked.cursor_after_row_move(self, cursor: Size, is_down: Bool, columns: Size) -> Size {
  var editor = @layout(cursor)
  _ = editor.move_by_row(is_down, columns)
  shown = editor.before_cursor.size

  // The cursor can't rest in a mark, so it carries on in the way that it was going.
  stop = if is_down {
    @stops.first_where(stop => stop.shown >= shown)
  } else {
    @stops.last_where(stop => stop.shown <= shown)
  }

  (stop else panic("the text's two ends are stops")).typed
}
