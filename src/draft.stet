// The message as staff type it, where {name} stands for each recipient's name, and {=Zoë} is sent
// as Zoë and never changed.
import unicode

// Each `plain` or `kept` piece holds what a reader sees as one character.
pub type Piece =
  // Ordinary text, which is all that a substitution may change.
  | plain(Text)
  // Part of a name that's typed in the message.
  | kept(Text)
  | name_field
  | keep_start
  | keep_end
  // A brace that begins neither field. It's most likely a mistyped {name}.
  | stray_brace

pub type Draft = List<Piece>

pub fn parse(typed: Str) -> Draft {
  var draft = Draft(), rest = typed
  loop {
    (ordinary, after_brace) = rest.cut('{')
    for character in unicode.graphemes(ordinary) { draft.push(:plain(character)) }
    rest = after_brace else return draft
    if rest.strip_prefix("name}") is some(after) {
      draft.push(:name_field)
      rest = after
    } else if rest.strip_prefix("=") is some(field) and field.cut('}') is (inside, some(after)) {
      draft.push(:keep_start)
      for character in unicode.graphemes(inside) { draft.push(:kept(character)) }
      draft.push(:keep_end)
      rest = after
    } else {
      draft.push(:stray_brace)
    }
  }
}

pub fn Piece.typed(self) -> Str {
  match self {
    :plain(text) | :kept(text) => text
    :name_field => `{name}`
    :keep_start => `{=`
    :keep_end => `}`
    :stray_brace => `{`
  }
}

pub fn Piece.character(self) -> Str? {
  if self is :plain(text) | :kept(text) { text } else { none }
}

pub fn Piece.sent(self, name: Str) -> Str {
  claim if self is :name_field { result == name }
  claim if self is :kept(text) { result == text }

  match self {
    :plain(text) | :kept(text) => text
    :name_field => name
    :keep_start | :keep_end => ""
    :stray_brace => `{`
  }
}

pub fn typed_text(draft: [Piece]) -> Text {
  var typed = ""
  for piece in draft { typed.add(piece.typed()) }
  typed
}

// How many pieces end at or before this byte of the typed text.
pub fn pieces_before(draft: [Piece], offset: Size) -> Size {
  var end = 0
  for count, piece in draft {
    end += piece.typed().size
    if end > offset { return count }
  }

  draft.size
}

// The message that's sent to someone with this name.
pub fn message_for(draft: [Piece], name: Str) -> List<Char> {
  var message = List<Char>()
  for piece in draft {
    for char in piece.sent(name).chars { message.push(char) }
  }

  message
}

pub fn has_stray_brace(draft: [Piece]) -> Bool { draft.any(piece => piece is :stray_brace) }

pub fn text_of(chars: [Char]) -> Text {
  var text = ""
  for char in chars { text.push_char(char) }
  text
}
