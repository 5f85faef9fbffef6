// The message as staff type it, where a field such as {place} stands for each person's cell in that
// column, {place|the camp} has a fallback for those whose cell is empty, and {=Zoë} is sent as Zoë
// and never changed.
part proofs/draft, proofs/retyping

import unicode
import ./recipients { Column, Row }

// `typed` is the heading as it was spelled, with the marks on each side of it.
pub data Field { column: Column, typed: Text }

// Who is sent some typed text. A fallback is only for those who lack its field's cell.
pub type Readers = everyone | lacking(Column)

pub spec fn Readers.take_in(self, row: Row) -> Bool {
  if self is :lacking(column) { cell_text(row, column).is_empty() }
}

pub fn Readers.include(self, row: Row) -> Bool {
  claim result == @take_in(row)

  match self {
    :everyone => true
    :lacking(column) => row[column].is_empty()
  }
}

// Each `plain` or `kept` piece holds what a reader sees as one character.
pub type Piece =
  // Ordinary text, which is all that a substitution may change.
  | plain(Text, Readers)
  // Part of a name that's typed in the message.
  | kept(Text, Readers)
  // {heading}, which has no fallback.
  | field(Field)
  // {heading|, which stands for the cell. The fallback's characters follow it.
  | fallback_start(Field)
  | fallback_end
  | keep_start
  | keep_end
  // {={}, which is the one way to send a brace.
  | kept_brace
  // A brace that begins no field. It's most likely a mistyped heading, or a {= that's left open.
  | stray_brace

pub type Draft = List<Piece>

// What someone with this row should read, going only by what was typed.
pub spec fn meant_for(headings: List<Text>, typed: [u8], row: Row) -> [u8] {
  decreases (typed.size, 0)

  (ordinary, after_brace) = typed.cut('{')
  rest = after_brace else return ordinary
  ordinary + meant_after_brace(headings, rest, row)
}

spec fn meant_after_brace(headings: List<Text>, rest: [u8], row: Row) -> [u8] {
  decreases (rest.size, 1)

  if rest.starts_with(`={}`) { return ['{'] + meant_for(headings, rest[3..], row) }
  if rest.cut('}') is (inside, some(after))
      and not inside.has('{')
      and meant_by_braces(headings, inside, row) is some(text) {
    return text + meant_for(headings, after, row)
  }

  ['{'] + meant_for(headings, rest, row)
}

// None if what's between a pair of braces is neither kept text nor a field.
spec fn meant_by_braces(headings: List<Text>, inside: [u8], row: Row) -> [u8]? {
  opaque

  if inside.starts_with("=") { return inside[1..] }
  (heading, fallback) = inside.cut('|')
  cell = cell_text(row, try column_spelled(headings, heading))
  if cell.is_empty() and fallback is some(text) { text } else { cell }
}

spec fn column_spelled(headings: List<Text>, heading: [u8]) -> Column? {
  if heading.size > Size.max_items() { return none }
  recipients.column_called(headings, try heading.utf8())
}

pub spec fn cell_text(row: Row, column: Column) -> [u8] {
  if column < row.size { row[column].bytes } else { [] }
}

pub spec fn cell_characters(row: Row, column: Column) -> [Char] {
  if column < row.size { row[column].chars.remaining() } else { [] }
}

pub spec fn as_typed(draft: [Piece]) -> [u8] { draft.flat_map(piece => piece.typed().bytes) }

// All that's between {= and } is kept.
pub spec fn keeps_what_is_marked(draft: [Piece]) -> Bool {
  every i in 0..draft.size {
    if draft[i] is :keep_start | :kept(_, _) {
      i + 1 < draft.size and draft[i + 1] is :kept(_, _) | :keep_end
    }
  }
}

// Which braces a place in the text is inside.
pub type Scope = outside | keeping | fallback(Column)

fn Scope.readers(self) -> Readers {
  if self is :fallback(column) { :lacking(column) } else { :everyone }
}

pub spec fn scope_after(draft: [Piece]) -> Scope {
  last = draft.last() else return :outside
  match last {
    :keep_start => :keeping
    :fallback_start(field) => :fallback(field.column)
    :keep_end | :fallback_end => :outside
    else => scope_after(draft[..draft.size - 1])
  }
}

// The braces pair up, no piece of text has one that would begin or end a field, and each piece has
// the column or the readers that it would get if it were typed.
pub spec fn is_well_formed(headings: List<Text>, draft: [Piece]) -> Bool {
  last = draft.last() else return true
  earlier = draft[..draft.size - 1]
  is_well_formed(headings, earlier) and last.can_be_in(headings, scope_after(earlier))
}

spec fn Piece.can_be_in(self, headings: List<Text>, scope: Scope) -> Bool {
  match self {
    :plain(text, readers) => scope is not :keeping and scope.can_hold(text, readers)
    :kept(text, readers) => scope.can_hold(text, readers)
    :keep_end => scope is :keeping
    :fallback_end => scope is :fallback(_)
    :field(field) => scope is :outside and field.is_spelled_right(headings, '}')
    :fallback_start(field) => scope is :outside and field.is_spelled_right(headings, '|')
    :keep_start | :kept_brace | :stray_brace => scope is :outside
  }
}

spec fn Scope.can_hold(self, text: [u8], readers: Readers) -> Bool {
  readers == @readers() and not text.has('{') and (self is :outside or not text.has('}'))
}

spec fn Field.is_spelled_right(self, headings: List<Text>, last_mark: u8) -> Bool {
  if @typed.size < 2 { return false }
  heading = @typed.bytes[1..@typed.size - 1]
  @typed == ['{'] + heading + [last_mark]
    and not (heading.has('{') or heading.has('}') or heading.has('|') or heading.starts_with("="))
    and column_spelled(headings, heading) == @column
}

pub spec fn is_whole(headings: List<Text>, draft: [Piece]) -> Bool {
  is_well_formed(headings, draft) and scope_after(draft) is :outside
}

pub fn parse(headings: List<Text>, typed: Str) -> Draft {
  claim as_typed(result) == typed
  claim every row: Row { filled_in(result, row) == meant_for(headings, typed, row) }
  claim keeps_what_is_marked(result) and is_whole(headings, result)

  var draft = Draft(), rest = typed
  loop {
    invariant as_typed(draft) + rest == typed
    invariant every row: Row {
      filled_in(draft, row) + meant_for(headings, rest, row) == meant_for(headings, typed, row)
    }

    invariant keeps_what_is_marked(draft) and is_whole(headings, draft)

    (ordinary, after_brace) = rest.cut('{')
    add_characters(edit draft, ordinary, :outside)
    rest = after_brace else return draft
    prove every row: Row {
      filled_in(draft, row) + meant_after_brace(headings, rest, row)
        == meant_for(headings, typed, row)
    }

    if rest.strip_prefix(`={}`) is some(after) {
      draft.push(:kept_brace)
      rest = after
    } else if rest.cut('}') is (inside, some(after))
        and not inside.has('{')
        and add_braced(headings, edit draft, inside) {
      rest = after
    } else {
      draft.push(:stray_brace)
    }
  }
}

// Adds a pair of braces and what's inside, or returns false if that's neither kept text nor a
// field.
fn add_braced(headings: List<Text>, edit draft: Draft, inside: Str) -> Bool {
  proved require keeps_what_is_marked(draft) and is_whole(headings, draft)
  proved require not inside.has('{') and not inside.has('}')
  claim keeps_what_is_marked(draft) and is_whole(headings, draft)
  claim if result {
    as_typed(draft) == as_typed(old draft) + ['{'] + inside + ['}']
  } else {
    draft == old draft
  }

  claim every row: Row {
    if meant_by_braces(headings, inside, row) is some(text) {
      result and filled_in(draft, row) == filled_in(old draft, row) + text
    } else {
      not result
    }
  }

  if inside.strip_prefix("=") is some(text) {
    draft.push(:keep_start)
    add_characters(edit draft, text, :keeping)
    draft.push(:keep_end)
    return true
  }

  (heading, fallback) = inside.cut('|')
  column = recipients.column_called(headings, heading) else return false
  if fallback is some(text) {
    draft.push(:fallback_start(Field { column, typed: "\{{heading}|" }))
    add_characters(edit draft, text, :fallback(column))
    draft.push(:fallback_end)
  } else {
    draft.push(:field(Field { column, typed: "\{{heading}}" }))
  }

  true
}

fn add_characters(edit draft: Draft, text: Str, scope: Scope) {
  proved require scope_after(draft) == scope
  proved require not text.has('{') and (scope is :outside or not text.has('}'))
  claim scope_after(draft) == scope
  claim every headings: List<Text> {
    if is_well_formed(headings, old draft) { is_well_formed(headings, draft) }
  }

  claim as_typed(draft) == as_typed(old draft) + text
  claim every row: Row {
    filled_in(draft, row) == filled_in(old draft, row) + meant_in(scope, text, row)
  }

  claim (old draft).is_prefix_of(draft)
  claim every i in (old draft).size..draft.size {
    if scope is :keeping { draft[i] is :kept(_, _) } else { draft[i] is :plain(_, _) }
  }

  readers = scope.readers()
  var rest = text
  while not rest.is_empty() {
    size = unicode.first_graphemes(rest, 1).size
    first = rest[..size]
    draft.push(if scope is :keeping { :kept(first, readers) } else { :plain(first, readers) })
    rest = rest[size..]
  }
}

pub fn Piece.typed(self) -> Str {
  match self {
    :plain(text, _) | :kept(text, _) => text
    :field(field) | :fallback_start(field) => field.typed
    :keep_start => `{=`
    :keep_end | :fallback_end => `}`
    :kept_brace => `{={}`
    :stray_brace => `{`
  }
}

pub fn Piece.character(self) -> Str? {
  match self {
    :plain(text, _) | :kept(text, _) => text
    :kept_brace => `{`
    :field(_) | :fallback_start(_) | :fallback_end | :keep_start | :keep_end | :stray_brace => none
  }
}

pub fn Piece.readers(self) -> Readers {
  if self is :plain(_, readers) | :kept(_, readers) { readers } else { :everyone }
}

pub fn Piece.sent(self, row: Row) -> Str {
  claim if self is :field(field) | :fallback_start(field) { result == cell_text(row, field.column) }
  claim if self is :kept(text, readers) and readers.take_in(row) { result == text }

  match self {
    :plain(text, readers) | :kept(text, readers) => if readers.include(row) { text } else { "" }
    :field(field) | :fallback_start(field) => row[field.column]
    :keep_start | :keep_end | :fallback_end => ""
    :kept_brace | :stray_brace => `{`
  }
}

pub fn typed_text(draft: [Piece]) -> Text {
  claim result == as_typed(draft)

  var typed = ""
  for piece in draft { typed.add(piece.typed()) }
  typed
}

// How many pieces end at or before this byte of the typed text.
pub fn pieces_before(draft: [Piece], offset: Size) -> Size {
  var end = 0
  for count, piece in draft {
    end += piece.typed().size
    if end > offset { return count }
  }

  draft.size
}

// What someone with this row should read: the draft's own text, with their cell in each field.
pub spec fn filled_in(draft: [Piece], row: Row) -> [u8] {
  draft.flat_map(piece => piece.filled_in(row))
}

pub spec fn Piece.filled_in(self, row: Row) -> [u8] {
  match self {
    :plain(text, readers) | :kept(text, readers) => if readers.take_in(row) {
      text.bytes
    } else {
      []
    }
    :field(field) | :fallback_start(field) => cell_text(row, field.column)
    :keep_start | :keep_end | :fallback_end => []
    :kept_brace | :stray_brace => ['{']
  }
}

// The same message, a character at a time.
pub spec fn characters_for(draft: [Piece], row: Row) -> [Char] {
  draft.flat_map(piece => piece.characters_for(row))
}

pub spec fn Piece.characters_for(self, row: Row) -> [Char] {
  match self {
    :plain(text, readers) | :kept(text, readers) => if readers.take_in(row) {
      text.chars.remaining()
    } else {
      []
    }
    :field(field) | :fallback_start(field) => cell_characters(row, field.column)
    :keep_start | :keep_end | :fallback_end => []
    :kept_brace | :stray_brace => `{`.chars.remaining()
  }
}

// The text that these characters spell.
pub spec fn spelled(chars: [Char]) -> [u8] { chars.flat_map(char => "{char}".bytes) }

// The message that's sent to someone with this row.
pub fn message_for(draft: [Piece], row: Row) -> List<Char> {
  claim result == characters_for(draft, row)
  claim spelled(result) == filled_in(draft, row) by { message_is_spelled(draft, row) }

  var message = List<Char>()
  for at, piece in draft {
    invariant message == characters_for(draft[..at], row)

    for char in piece.sent(row).chars {
      invariant message + _rest.chars.remaining()
        == characters_for(draft[..at], row) + piece.characters_for(row)

      message.push(char)
    }
  }

  message
}

pub fn has_stray_brace(draft: [Piece]) -> Bool { draft.any(piece => piece is :stray_brace) }

pub fn text_of(chars: [Char]) -> Text {
  claim result == spelled(chars)

  var text = ""
  for char in chars { text.push_char(char) }
  text
}
