// Why a changed draft can go back in the editor as text, and still mean the same.
part of draft

pub proof fn reads_back(headings: List<Text>, draft: [Piece], row: Row) {
  require is_whole(headings, draft), not draft.has(:stray_brace)
  claim meant_for(headings, as_typed(draft), row) == filled_in(draft, row)

  reads_back_before(headings, draft, [], row)
}

// What the rest of the text means, if it may begin inside a pair of braces.
spec fn meant_by_rest(headings: List<Text>, rest: [u8], scope: Scope, row: Row) -> [u8] {
  if scope is not :outside and rest.cut('}') is (inside, some(after)) {
    meant_in(scope, inside, row) + meant_for(headings, after, row)
  } else {
    meant_for(headings, rest, row)
  }
}

spec fn meant_in(scope: Scope, text: [u8], row: Row) -> [u8] {
  if scope.readers().take_in(row) { text } else { [] }
}

// The text has a } before any {.
spec fn closes(rest: [u8]) -> Bool { rest.cut('}') is (inside, some(_)) and not inside.has('{') }

proof fn reads_back_before(headings: List<Text>, draft: [Piece], rest: [u8], row: Row) {
  require is_well_formed(headings, draft), not draft.has(:stray_brace)
  require scope_after(draft) is :outside or closes(rest)
  claim meant_for(headings, as_typed(draft) + rest, row)
    == filled_in(draft, row) + meant_by_rest(headings, rest, scope_after(draft), row)
  decreases draft.size

  if draft.last() is some(last) {
    earlier = draft[..draft.size - 1]
    longer = last.typed().bytes + rest
    reads_back_before(headings, earlier, longer, row)
    prove meant_by_rest(headings, longer, scope_after(earlier), row)
        == last.filled_in(row) + meant_by_rest(headings, rest, scope_after(draft), row) by {
      cases last
      match last {
        :plain(text, _) | :kept(text, _) =>
          text_is_read_as_it_is(headings, text, rest, scope_after(earlier), row)
        :field(field) => field_is_read(headings, field, rest, row)
        :fallback_start(field) => fallback_is_read(headings, field, rest, row)
        :keep_start => kept_text_is_read(headings, rest, row)
        else => {}
      }
    }
  }
}

proof fn braces_are_read(headings: List<Text>, inside: [u8], after: [u8], row: Row) {
  require not inside.has('{'), not inside.has('}')
  claim if meant_by_braces(headings, inside, row) is some(text) {
    meant_for(headings, ['{'] + inside + ['}'] + after, row)
      == text + meant_for(headings, after, row)
  }

  cuts_at_first([], '{', inside + ['}'] + after)
  cuts_at_first(inside, '}', after)
}

proof fn cuts_at_first(before: [u8], mark: u8, after: [u8]) {
  require not before.has(mark)
  claim (before + [mark] + after).cut(mark) is (left, some(right))
    and left == before
    and right == after
}

proof fn field_is_read(headings: List<Text>, field: Field, rest: [u8], row: Row) {
  require field.is_spelled_right(headings, '}')
  claim meant_for(headings, field.typed.bytes + rest, row)
    == cell_text(row, field.column) + meant_for(headings, rest, row)

  heading = field.typed.bytes[1..field.typed.size - 1]
  braces_are_read(headings, heading, rest, row)
}

proof fn fallback_is_read(headings: List<Text>, field: Field, rest: [u8], row: Row) {
  require field.is_spelled_right(headings, '|'), closes(rest)
  claim meant_for(headings, field.typed.bytes + rest, row)
    == cell_text(row, field.column) + meant_by_rest(headings, rest, :fallback(field.column), row)

  heading = field.typed.bytes[1..field.typed.size - 1]
  if rest.cut('}') is (fallback, some(after)) {
    inside = heading + ['|'] + fallback
    cuts_at_first(heading, '|', fallback)
    braces_are_read(headings, inside, after, row)
  }
}

proof fn kept_text_is_read(headings: List<Text>, rest: [u8], row: Row) {
  require closes(rest)
  claim meant_for(headings, `{=`.bytes + rest, row) == meant_by_rest(headings, rest, :keeping, row)

  if rest.cut('}') is (kept, some(after)) {
    inside = ['='] + kept
    braces_are_read(headings, inside, after, row)  // Kept text is read just as a field is.
  }
}

proof fn text_is_read_as_it_is(
  headings: List<Text>,
  text: [u8],
  rest: [u8],
  scope: Scope,
  row: Row,
) {
  require if scope is :outside { not text.has('{') } else { not text.has('}') and rest.has('}') }
  claim meant_by_rest(headings, text + rest, scope, row)
    == meant_in(scope, text, row) + meant_by_rest(headings, rest, scope, row)
}

// Each piece is as it was, or was plain and is now some other text with no brace, for the same
// readers.
pub spec fn only_rewords(before: [Piece], after: [Piece]) -> Bool {
  after.size == before.size and every i, piece in before {
    after[i] == piece
      or (piece is :plain(was, readers)
        and after[i] is :plain(text, same) | :kept(text, same)
        and same == readers
        and (text == was or not (text.has('{') or text.has('}'))))
  }
}

pub proof fn stays_well_formed(headings: List<Text>, before: [Piece], after: [Piece]) {
  require is_well_formed(headings, before), only_rewords(before, after)
  claim is_well_formed(headings, after) and scope_after(after) == scope_after(before)

  if before.size > 0 {
    stays_well_formed(headings, before[..before.size - 1], after[..after.size - 1])
  }
}

pub proof fn same_text_same_characters(a: [Piece], b: [Piece], row: Row) {
  require filled_in(a, row) == filled_in(b, row)
  claim characters_for(a, row) == characters_for(b, row)

  // Each list of characters spells the text, and a text can be spelled in only one way.
  message_is_spelled(a, row)
  message_is_spelled(b, row)
  spelled_reads_back(characters_for(a, row))
  spelled_reads_back(characters_for(b, row))
}
