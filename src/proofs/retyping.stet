// Why a changed draft can go back in the editor as text, and still mean the same.
part of draft

pub proof fn reads_back(draft: [Piece], name: Str) {
  require is_whole(draft), not draft.has(:stray_brace)
  claim meant_for(as_typed(draft), name) == filled_in(draft, name)

  reads_back_before(draft, [], name)
}

// What the rest of the text means, if it may begin between a {= and its }.
spec fn meant_by_rest(rest: [u8], is_inside: Bool, name: Str) -> [u8] {
  if is_inside and rest.cut('}') is (inside, some(after)) {
    inside + meant_for(after, name)
  } else {
    meant_for(rest, name)
  }
}

// The text has a } before any {.
spec fn closes(rest: [u8]) -> Bool { rest.cut('}') is (inside, some(_)) and not inside.has('{') }

proof fn reads_back_before(draft: [Piece], rest: [u8], name: Str) {
  require is_well_formed(draft), not draft.has(:stray_brace), not is_open(draft) or closes(rest)
  claim meant_for(as_typed(draft) + rest, name)
    == filled_in(draft, name) + meant_by_rest(rest, is_open(draft), name)
  decreases draft.size

  if draft.last() is some(last) {
    earlier = draft[..draft.size - 1]
    longer = last.typed().bytes + rest
    reads_back_before(earlier, longer, name)
    prove meant_by_rest(longer, is_open(earlier), name)
        == last.filled_in(name) + meant_by_rest(rest, is_open(draft), name) by {
      cases last
      if last is :plain(text) | :kept(text) {
        text_is_read_as_it_is(text, rest, is_open(earlier), name)
      }
    }
  }
}

proof fn text_is_read_as_it_is(text: [u8], rest: [u8], is_inside: Bool, name: Str) {
  require if is_inside { not text.has('}') and rest.has('}') } else { not text.has('{') }
  claim meant_by_rest(text + rest, is_inside, name) == text + meant_by_rest(rest, is_inside, name)
}

// Each piece is as it was, or was plain and is now some other text with no brace.
pub spec fn only_rewords(before: [Piece], after: [Piece]) -> Bool {
  after.size == before.size and every i, piece in before {
    after[i] == piece
      or (piece is :plain(was)
        and after[i] is :plain(text) | :kept(text)
        and (text == was or not text.has('{')))
  }
}

pub proof fn stays_well_formed(before: [Piece], after: [Piece]) {
  require is_well_formed(before), only_rewords(before, after)
  claim is_well_formed(after) and is_open(after) == is_open(before)

  if before.size > 0 {
    stays_well_formed(before[..before.size - 1], after[..after.size - 1])
  }
}

pub proof fn same_text_same_characters(a: [Piece], b: [Piece], name: Str) {
  require filled_in(a, name) == filled_in(b, name)
  claim characters_for(a, name) == characters_for(b, name)

  // Each list of characters spells the text, and a text can be spelled in only one way.
  message_is_spelled(a, name)
  message_is_spelled(b, name)
  spelled_reads_back(characters_for(a, name))
  spelled_reads_back(characters_for(b, name))
}
