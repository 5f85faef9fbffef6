// Why a changed draft can go back in the editor as text, and still mean the same.
part of draft

pub proof fn reads_back(headings: List<Text>, draft: [Piece], row: Row) {
  require is_whole(headings, draft), not draft.has(:stray_brace)
  claim meant_for(headings, as_typed(draft), row) == filled_in(draft, row)

  reads_back_before(headings, draft, [], row)
}

// What the rest of the text means, if it may begin between a {= and its }.
spec fn meant_by_rest(headings: List<Text>, rest: [u8], is_inside: Bool, row: Row) -> [u8] {
  if is_inside and rest.cut('}') is (inside, some(after)) {
    inside + meant_for(headings, after, row)
  } else {
    meant_for(headings, rest, row)
  }
}

// The text has a } before any {.
spec fn closes(rest: [u8]) -> Bool { rest.cut('}') is (inside, some(_)) and not inside.has('{') }

proof fn reads_back_before(headings: List<Text>, draft: [Piece], rest: [u8], row: Row) {
  require is_well_formed(headings, draft),
    not draft.has(:stray_brace),
    not is_open(draft) or closes(rest)
  claim meant_for(headings, as_typed(draft) + rest, row)
    == filled_in(draft, row) + meant_by_rest(headings, rest, is_open(draft), row)
  decreases draft.size

  if draft.last() is some(last) {
    earlier = draft[..draft.size - 1]
    longer = last.typed().bytes + rest
    reads_back_before(headings, earlier, longer, row)
    prove meant_by_rest(headings, longer, is_open(earlier), row)
        == last.filled_in(row) + meant_by_rest(headings, rest, is_open(draft), row) by {
      cases last
      if last is :plain(text) | :kept(text) {
        text_is_read_as_it_is(headings, text, rest, is_open(earlier), row)
      }
    }
  }
}

proof fn text_is_read_as_it_is(
  headings: List<Text>,
  text: [u8],
  rest: [u8],
  is_inside: Bool,
  row: Row,
) {
  require if is_inside { not text.has('}') and rest.has('}') } else { not text.has('{') }
  claim meant_by_rest(headings, text + rest, is_inside, row)
    == text + meant_by_rest(headings, rest, is_inside, row)
}

// Each piece is as it was, or was plain and is now some other text with no brace.
pub spec fn only_rewords(before: [Piece], after: [Piece]) -> Bool {
  after.size == before.size and every i, piece in before {
    after[i] == piece
      or (piece is :plain(was)
        and after[i] is :plain(text) | :kept(text)
        and (text == was or not text.has('{')))
  }
}

pub proof fn stays_well_formed(headings: List<Text>, before: [Piece], after: [Piece]) {
  require is_well_formed(headings, before), only_rewords(before, after)
  claim is_well_formed(headings, after) and is_open(after) == is_open(before)

  if before.size > 0 {
    stays_well_formed(headings, before[..before.size - 1], after[..after.size - 1])
  }
}

pub proof fn same_text_same_characters(a: [Piece], b: [Piece], row: Row) {
  require filled_in(a, row) == filled_in(b, row)
  claim characters_for(a, row) == characters_for(b, row)

  // Each list of characters spells the text, and a text can be spelled in only one way.
  message_is_spelled(a, row)
  message_is_spelled(b, row)
  spelled_reads_back(characters_for(a, row))
  spelled_reads_back(characters_for(b, row))
}
