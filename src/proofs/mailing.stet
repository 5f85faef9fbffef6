// Why one count serves for everyone in a group.
part of mailing

spec fn Group.parts_charged(self, rates: Carrier, people: [Recipient], pieces: [Piece]) -> Int {
  first = people.get(@first_person) else return 0
  @people * own_parts(rates, pieces, first.row)
}

spec fn has_shapes(rates: Carrier, row: Row, cells: [Shape]) -> Bool {
  cells.size == row.size and every i, cell in row { cells[i] == Shape.of(rates, cell) }
}

// Either text could stand for the other in any message, and no split would move.
spec fn are_alike(rates: Carrier, a: [Char], b: [Char]) -> Bool {
  rates.has_all(a) == rates.has_all(b)
    and rates.widths_charged(:unicode, a) == rates.widths_charged(:unicode, b)
    and if rates.has_all(a) {
      rates.widths_charged(:standard, a) == rates.widths_charged(:standard, b)
    }
}

proof fn same_shape_same_parts(rates: Carrier, a: Row, b: Row, cells: [Shape]) {
  require has_shapes(rates, a, cells), has_shapes(rates, b, cells)
  claim every pieces: Draft { own_parts(rates, pieces, a) == own_parts(rates, pieces, b) } by {
    messages_are_alike(rates, pieces, a, b)
  }
}

proof fn messages_are_alike(rates: Carrier, pieces: [Piece], a: Row, b: Row) {
  require a.size == b.size
  require every i, cell in a {
    are_alike(rates, cell.chars.remaining(), b[i].chars.remaining())
  }

  claim are_alike(rates, draft.characters_for(pieces, a), draft.characters_for(pieces, b))

  if pieces.last() is some(last) {
    earlier = pieces[..pieces.size - 1]
    messages_are_alike(rates, earlier, a, b)
    joins_up(rates, draft.characters_for(earlier, a), last.characters_for(a))
    joins_up(rates, draft.characters_for(earlier, b), last.characters_for(b))
  }
}

proof fn joins_up(rates: Carrier, a: [Char], b: [Char]) {
  claim rates.has_all(a + b) == (rates.has_all(a) and rates.has_all(b))
  claim rates.widths_charged(:standard, a + b)
    == rates.widths_charged(:standard, a) + rates.widths_charged(:standard, b)
  claim rates.widths_charged(:unicode, a + b)
    == rates.widths_charged(:unicode, a) + rates.widths_charged(:unicode, b)
}

pub proof fn same_messages_same_total(rates: Carrier, people: [Recipient], a: [Piece], b: [Piece]) {
  require every row: Row { draft.filled_in(a, row) == draft.filled_in(b, row) }
  claim everyones_parts(rates, people, a) == everyones_parts(rates, people, b)

  prove every person in people {
    own_parts(rates, a, person.row) == own_parts(rates, b, person.row)
  } by {
    draft.same_text_same_characters(a, b, person.row)
  }
}
