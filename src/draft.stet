// The message as staff type it, where {name} stands for each recipient's name, and {=Zoë} is sent
// as Zoë and never changed.
part proofs/draft, proofs/retyping

import unicode

// Each `plain` or `kept` piece holds what a reader sees as one character.
pub type Piece =
  // Ordinary text, which is all that a substitution may change.
  | plain(Text)
  // Part of a name that's typed in the message.
  | kept(Text)
  | name_field
  | keep_start
  | keep_end
  // {={}, which is the one way to send a brace.
  | kept_brace
  // A brace that begins no field. It's most likely a mistyped {name}, or a {= that's left open.
  | stray_brace

pub type Draft = List<Piece>

// What someone with this name should read, going only by what was typed.
pub spec fn meant_for(typed: [u8], name: Str) -> [u8] {
  decreases typed.size

  (ordinary, after_brace) = typed.cut('{')
  rest = after_brace else return ordinary
  if rest.starts_with("name}") { return ordinary + name.bytes + meant_for(rest[5..], name) }
  if rest.starts_with(`={}`) { return ordinary + ['{'] + meant_for(rest[3..], name) }
  if rest.starts_with("=") and rest[1..].cut('}') is (inside, some(after)) and not inside.has('{') {
    return ordinary + inside + meant_for(after, name)
  }

  ordinary + ['{'] + meant_for(rest, name)
}

pub spec fn as_typed(draft: [Piece]) -> [u8] { draft.flat_map(piece => piece.typed().bytes) }

// All that's between {= and } is kept.
pub spec fn keeps_what_is_marked(draft: [Piece]) -> Bool {
  every i in 0..draft.size {
    if draft[i] is :keep_start | :kept(_) {
      i + 1 < draft.size and draft[i + 1] is :kept(_) | :keep_end
    }
  }
}

// Whether the draft ends between a {= and its }.
pub spec fn is_open(draft: [Piece]) -> Bool {
  last = draft.last() else return false
  match last {
    :keep_start => true
    :keep_end => false
    else => is_open(draft[..draft.size - 1])
  }
}

// The braces pair up, and no piece of text has one that would begin or end a field.
pub spec fn is_well_formed(draft: [Piece]) -> Bool {
  last = draft.last() else return true
  earlier = draft[..draft.size - 1]
  is_well_formed(earlier) and match last {
    :plain(text) => not is_open(earlier) and not text.has('{')
    :kept(text) => not text.has('{') and not (is_open(earlier) and text.has('}'))
    :keep_end => is_open(earlier)
    :name_field | :keep_start | :kept_brace | :stray_brace => not is_open(earlier)
  }
}

pub spec fn is_whole(draft: [Piece]) -> Bool { is_well_formed(draft) and not is_open(draft) }

pub fn parse(typed: Str) -> Draft {
  claim as_typed(result) == typed
  claim every name: Text { filled_in(result, name) == meant_for(typed, name) }
  claim keeps_what_is_marked(result) and is_whole(result)

  var draft = Draft(), rest = typed
  loop {
    invariant as_typed(draft) + rest == typed
    invariant every name: Text {
      filled_in(draft, name) + meant_for(rest, name) == meant_for(typed, name)
    }

    invariant keeps_what_is_marked(draft) and is_whole(draft)

    (ordinary, after_brace) = rest.cut('{')
    add_characters(edit draft, ordinary, is_kept: false)
    rest = after_brace else return draft
    if rest.strip_prefix("name}") is some(after) {
      draft.push(:name_field)
      rest = after
    } else if rest.strip_prefix(`={}`) is some(after) {
      draft.push(:kept_brace)
      rest = after
    } else if rest.strip_prefix("=") is some(field)
        and field.cut('}') is (inside, some(after))
        and not inside.has('{') {
      draft.push(:keep_start)
      add_characters(edit draft, inside, is_kept: true)
      draft.push(:keep_end)
      rest = after
    } else {
      draft.push(:stray_brace)
    }
  }
}

fn add_characters(edit draft: Draft, text: Str, is_kept: Bool) {
  proved require is_well_formed(draft) and is_open(draft) == is_kept
  proved require not text.has('{') and not (is_kept and text.has('}'))
  claim is_well_formed(draft) and is_open(draft) == is_kept
  claim as_typed(draft) == as_typed(old draft) + text
  claim every name: Text { filled_in(draft, name) == filled_in(old draft, name) + text }
  claim (old draft).is_prefix_of(draft)
  claim every i in (old draft).size..draft.size {
    if is_kept { draft[i] is :kept(_) } else { draft[i] is :plain(_) }
  }

  var rest = text
  while not rest.is_empty() {
    size = unicode.first_graphemes(rest, 1).size
    draft.push(if is_kept { :kept(rest[..size]) } else { :plain(rest[..size]) })
    rest = rest[size..]
  }
}

pub fn Piece.typed(self) -> Str {
  match self {
    :plain(text) | :kept(text) => text
    :name_field => `{name}`
    :keep_start => `{=`
    :keep_end => `}`
    :kept_brace => `{={}`
    :stray_brace => `{`
  }
}

pub fn Piece.character(self) -> Str? {
  match self {
    :plain(text) | :kept(text) => text
    :kept_brace => `{`
    :name_field | :keep_start | :keep_end | :stray_brace => none
  }
}

pub fn Piece.sent(self, name: Str) -> Str {
  claim if self is :name_field { result == name }
  claim if self is :kept(text) { result == text }

  match self {
    :plain(text) | :kept(text) => text
    :name_field => name
    :keep_start | :keep_end => ""
    :kept_brace | :stray_brace => `{`
  }
}

pub fn typed_text(draft: [Piece]) -> Text {
  claim result == as_typed(draft)

  var typed = ""
  for piece in draft { typed.add(piece.typed()) }
  typed
}

// How many pieces end at or before this byte of the typed text.
pub fn pieces_before(draft: [Piece], offset: Size) -> Size {
  var end = 0
  for count, piece in draft {
    end += piece.typed().size
    if end > offset { return count }
  }

  draft.size
}

// What someone with this name should read: the draft's own text, with their name in each field.
pub spec fn filled_in(draft: [Piece], name: Str) -> [u8] {
  draft.flat_map(piece => piece.filled_in(name))
}

pub spec fn Piece.filled_in(self, name: Str) -> [u8] {
  match self {
    :plain(text) | :kept(text) => text.bytes
    :name_field => name.bytes
    :keep_start | :keep_end => []
    :kept_brace | :stray_brace => ['{']
  }
}

// The same message, a character at a time.
pub spec fn characters_for(draft: [Piece], name: Str) -> [Char] {
  draft.flat_map(piece => piece.sent(name).chars.remaining())
}

// The text that these characters spell.
pub spec fn spelled(chars: [Char]) -> [u8] { chars.flat_map(char => "{char}".bytes) }

// The message that's sent to someone with this name.
pub fn message_for(draft: [Piece], name: Str) -> List<Char> {
  claim result == characters_for(draft, name)
  claim spelled(result) == filled_in(draft, name) by { message_is_spelled(draft, name) }

  var message = List<Char>()
  for at, piece in draft {
    invariant message == characters_for(draft[..at], name)

    for char in piece.sent(name).chars {
      invariant message + _rest.chars.remaining()
        == characters_for(draft[..at], name) + piece.sent(name).chars.remaining()

      message.push(char)
    }
  }

  message
}

pub fn has_stray_brace(draft: [Piece]) -> Bool { draft.any(piece => piece is :stray_brace) }

pub fn text_of(chars: [Char]) -> Text {
  claim result == spelled(chars)

  var text = ""
  for char in chars { text.push_char(char) }
  text
}
