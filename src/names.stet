// Finds the people's names that are typed in a message, so that no substitution touches them. It
// errs towards keeping a word, since a missed saving does less harm than a misspelled name.
part proofs/names

import ./draft { Draft, Piece }
import ./names/capitalized { is_in_capitalized_name }
import ./names/characters { Span, is_inside, characters_of }
import ./names/listed { is_in_listed_name }
import ./names/spellings { Spellings }
import ./recipients { Row }

// Nothing differs, except that some plain pieces are now kept.
pub spec fn only_keeps(before: [Piece], after: [Piece]) -> Bool {
  after.size == before.size and every i, piece in before {
    after[i] == piece or (piece is :plain(text, readers) and after[i] == :kept(text, readers))
  }
}

pub spec fn reads_the_same(before: [Piece], after: [Piece]) -> Bool {
  draft.as_typed(after) == draft.as_typed(before)
    and every row: Row { draft.filled_in(after, row) == draft.filled_in(before, row) }
}

// Turns each plain piece that's part of a name into a kept one.
pub fn protect(spellings: Spellings, take pieces: Draft) -> Draft {
  claim only_keeps(old pieces, result)
  claim every headings: List<Text> {
    if draft.is_whole(headings, old pieces) { draft.is_whole(headings, result) }
  } by {
    draft.stays_well_formed(headings, old pieces, result)
  }

  claim reads_the_same(old pieces, result) by { keeping_changes_no_text(old pieces, result) }
  claim every at, piece in result {
    if is_in_capitalized_name(characters_of(old pieces), at) { piece is not :plain(_, _) }
  }

  claim every at, piece in result {
    if is_in_listed_name(spellings, characters_of(old pieces), at) { piece is not :plain(_, _) }
  }

  characters = characters_of(pieces)
  keep(pieces, listed.find(spellings, characters) + capitalized.find(characters))
}

fn keep(take pieces: Draft, spans: [Span]) -> Draft {
  claim only_keeps(old pieces, result)
  claim every at in 0..result.size {
    if is_inside(spans, at) { result[at] is not :plain(_, _) }
  }

  for span in spans {
    for at in span.start..span.end {
      if pieces[at] is :plain(text, readers) { pieces[at] = :kept(text, readers) }
    }
  }

  pieces
}
