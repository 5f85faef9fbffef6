// The message as staff type it, where a field such as {place} stands for each person's cell in that
// column, and {=Zoë} is sent as Zoë and never changed.
part proofs/draft, proofs/retyping

import unicode
import ./recipients { Column, Row }

// `typed` is the heading as it was spelled, with the marks on each side of it.
pub data Field { column: Column, typed: Text }

// Each `plain` or `kept` piece holds what a reader sees as one character.
pub type Piece =
  // Ordinary text, which is all that a substitution may change.
  | plain(Text)
  // Part of a name that's typed in the message.
  | kept(Text)
  | field(Field)
  | keep_start
  | keep_end
  // {={}, which is the one way to send a brace.
  | kept_brace
  // A brace that begins no field. It's most likely a mistyped heading, or a {= that's left open.
  | stray_brace

pub type Draft = List<Piece>

// What someone with this row should read, going only by what was typed.
pub spec fn meant_for(headings: List<Text>, typed: [u8], row: Row) -> [u8] {
  decreases typed.size

  (ordinary, after_brace) = typed.cut('{')
  rest = after_brace else return ordinary
  if rest.starts_with(`={}`) {
    return ordinary + ['{'] + meant_for(headings, rest[3..], row)
  }

  if rest.cut('}') is (inside, some(after)) and not inside.has('{') {
    if inside.starts_with("=") {
      return ordinary + inside[1..] + meant_for(headings, after, row)
    }

    if column_spelled(headings, inside) is some(column) {
      return ordinary + cell_text(row, column) + meant_for(headings, after, row)
    }
  }

  ordinary + ['{'] + meant_for(headings, rest, row)
}

spec fn column_spelled(headings: List<Text>, heading: [u8]) -> Column? {
  if heading.size > Size.max_items() { return none }
  recipients.column_called(headings, try heading.utf8())
}

pub spec fn cell_text(row: Row, column: Column) -> [u8] {
  if column < row.size { row[column].bytes } else { [] }
}

pub spec fn cell_characters(row: Row, column: Column) -> [Char] {
  if column < row.size { row[column].chars.remaining() } else { [] }
}

pub spec fn as_typed(draft: [Piece]) -> [u8] { draft.flat_map(piece => piece.typed().bytes) }

// All that's between {= and } is kept.
pub spec fn keeps_what_is_marked(draft: [Piece]) -> Bool {
  every i in 0..draft.size {
    if draft[i] is :keep_start | :kept(_) {
      i + 1 < draft.size and draft[i + 1] is :kept(_) | :keep_end
    }
  }
}

// Whether the draft ends between a {= and its }.
pub spec fn is_open(draft: [Piece]) -> Bool {
  last = draft.last() else return false
  match last {
    :keep_start => true
    :keep_end => false
    else => is_open(draft[..draft.size - 1])
  }
}

// The braces pair up, and no piece of text has one that would begin or end a field.
pub spec fn is_well_formed(headings: List<Text>, draft: [Piece]) -> Bool {
  last = draft.last() else return true
  earlier = draft[..draft.size - 1]
  is_well_formed(headings, earlier) and match last {
    :plain(text) => not is_open(earlier) and not text.has('{')
    :kept(text) => not text.has('{') and not (is_open(earlier) and text.has('}'))
    :keep_end => is_open(earlier)
    :field(field) => not is_open(earlier) and field.is_spelled_right(headings, '}')
    :keep_start | :kept_brace | :stray_brace => not is_open(earlier)
  }
}

spec fn Field.is_spelled_right(self, headings: List<Text>, last_mark: u8) -> Bool {
  if @typed.size < 2 { return false }
  heading = @typed.bytes[1..@typed.size - 1]
  @typed == ['{'] + heading + [last_mark]
    and not (heading.has('{') or heading.has('}') or heading.starts_with("="))
    and column_spelled(headings, heading) == @column
}

pub spec fn is_whole(headings: List<Text>, draft: [Piece]) -> Bool {
  is_well_formed(headings, draft) and not is_open(draft)
}

pub fn parse(headings: List<Text>, typed: Str) -> Draft {
  claim as_typed(result) == typed
  claim every row: Row { filled_in(result, row) == meant_for(headings, typed, row) }
  claim keeps_what_is_marked(result) and is_whole(headings, result)

  var draft = Draft(), rest = typed
  loop {
    invariant as_typed(draft) + rest == typed
    invariant every row: Row {
      filled_in(draft, row) + meant_for(headings, rest, row) == meant_for(headings, typed, row)
    }

    invariant keeps_what_is_marked(draft) and is_whole(headings, draft)

    (ordinary, after_brace) = rest.cut('{')
    add_characters(edit draft, ordinary, is_kept: false)
    rest = after_brace else return draft
    if rest.strip_prefix(`={}`) is some(after) {
      draft.push(:kept_brace)
      rest = after
    } else if rest.cut('}') is (inside, some(after))
        and not inside.has('{')
        and add_braced(headings, edit draft, inside) {
      rest = after
    } else {
      draft.push(:stray_brace)
    }
  }
}

// Adds a pair of braces and what's inside, or returns false if that's neither kept text nor a
// field.
fn add_braced(headings: List<Text>, edit draft: Draft, inside: Str) -> Bool {
  if inside.strip_prefix("=") is some(text) {
    draft.push(:keep_start)
    add_characters(edit draft, text, is_kept: true)
    draft.push(:keep_end)
    return true
  }

  column = recipients.column_called(headings, inside) else return false
  draft.push(:field(Field { column, typed: "\{{inside}}" }))
  true
}

fn add_characters(edit draft: Draft, text: Str, is_kept: Bool) {
  proved require is_open(draft) == is_kept
  proved require not text.has('{') and not (is_kept and text.has('}'))
  claim is_open(draft) == is_kept
  claim every headings: List<Text> {
    if is_well_formed(headings, old draft) { is_well_formed(headings, draft) }
  }

  claim as_typed(draft) == as_typed(old draft) + text
  claim every row: Row { filled_in(draft, row) == filled_in(old draft, row) + text }
  claim (old draft).is_prefix_of(draft)
  claim every i in (old draft).size..draft.size {
    if is_kept { draft[i] is :kept(_) } else { draft[i] is :plain(_) }
  }

  var rest = text
  while not rest.is_empty() {
    size = unicode.first_graphemes(rest, 1).size
    draft.push(if is_kept { :kept(rest[..size]) } else { :plain(rest[..size]) })
    rest = rest[size..]
  }
}

pub fn Piece.typed(self) -> Str {
  match self {
    :plain(text) | :kept(text) => text
    :field(field) => field.typed
    :keep_start => `{=`
    :keep_end => `}`
    :kept_brace => `{={}`
    :stray_brace => `{`
  }
}

pub fn Piece.character(self) -> Str? {
  match self {
    :plain(text) | :kept(text) => text
    :kept_brace => `{`
    :field(_) | :keep_start | :keep_end | :stray_brace => none
  }
}

pub fn Piece.sent(self, row: Row) -> Str {
  claim if self is :field(field) { result == cell_text(row, field.column) }
  claim if self is :kept(text) { result == text }

  match self {
    :plain(text) | :kept(text) => text
    :field(field) => row[field.column]
    :keep_start | :keep_end => ""
    :kept_brace | :stray_brace => `{`
  }
}

pub fn typed_text(draft: [Piece]) -> Text {
  claim result == as_typed(draft)

  var typed = ""
  for piece in draft { typed.add(piece.typed()) }
  typed
}

// How many pieces end at or before this byte of the typed text.
pub fn pieces_before(draft: [Piece], offset: Size) -> Size {
  var end = 0
  for count, piece in draft {
    end += piece.typed().size
    if end > offset { return count }
  }

  draft.size
}

// What someone with this row should read: the draft's own text, with their cell in each field.
pub spec fn filled_in(draft: [Piece], row: Row) -> [u8] {
  draft.flat_map(piece => piece.filled_in(row))
}

pub spec fn Piece.filled_in(self, row: Row) -> [u8] {
  match self {
    :plain(text) | :kept(text) => text.bytes
    :field(field) => cell_text(row, field.column)
    :keep_start | :keep_end => []
    :kept_brace | :stray_brace => ['{']
  }
}

// The same message, a character at a time.
pub spec fn characters_for(draft: [Piece], row: Row) -> [Char] {
  draft.flat_map(piece => piece.characters_for(row))
}

pub spec fn Piece.characters_for(self, row: Row) -> [Char] {
  match self {
    :plain(text) | :kept(text) => text.chars.remaining()
    :field(field) => cell_characters(row, field.column)
    :keep_start | :keep_end => []
    :kept_brace | :stray_brace => `{`.chars.remaining()
  }
}

// The text that these characters spell.
pub spec fn spelled(chars: [Char]) -> [u8] { chars.flat_map(char => "{char}".bytes) }

// The message that's sent to someone with this row.
pub fn message_for(draft: [Piece], row: Row) -> List<Char> {
  claim result == characters_for(draft, row)
  claim spelled(result) == filled_in(draft, row) by { message_is_spelled(draft, row) }

  var message = List<Char>()
  for at, piece in draft {
    invariant message == characters_for(draft[..at], row)

    for char in piece.sent(row).chars {
      invariant message + _rest.chars.remaining()
        == characters_for(draft[..at], row) + piece.characters_for(row)

      message.push(char)
    }
  }

  message
}

pub fn has_stray_brace(draft: [Piece]) -> Bool { draft.any(piece => piece is :stray_brace) }

pub fn text_of(chars: [Char]) -> Text {
  claim result == spelled(chars)

  var text = ""
  for char in chars { text.push_char(char) }
  text
}
