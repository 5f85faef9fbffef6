part of draft

proof fn message_is_spelled(draft: [Piece], row: Row) {
  claim spelled(characters_for(draft, row)) == filled_in(draft, row)

  if draft.last() is some(last) {
    earlier = draft[..draft.size - 1]
    message_is_spelled(earlier, row)

    // A piece sends typed text, a cell, a brace or nothing.
    prove spelled(last.characters_for(row)) == last.filled_in(row) by {
      if last is :plain(text, _) | :kept(text, _) { text_is_spelled(text) }
    }

    // So the earlier pieces and the last one spell the whole message between them.
    spelled_join(characters_for(earlier, row), last.characters_for(row))
  }
}

pub proof fn spelled_join(a: [Char], b: [Char]) { claim spelled(a + b) == spelled(a) + spelled(b) }

proof fn text_is_spelled(text: Str) {
  claim spelled(text.chars.remaining()) == text

  chars = text.char_list()
  spelled_reads_back(chars)
  utf8_back(spelled(chars), text)
}

proof fn spelled_reads_back(chars: [Char]) {
  claim is_utf8(spelled(chars)) and utf8_chars(spelled(chars)) == chars.map(char => Int(char))

  if chars.last() is some(last) {
    spelled_reads_back(chars[..chars.size - 1])
    utf8_push(spelled(chars[..chars.size - 1]), Int(last))
  }
}
