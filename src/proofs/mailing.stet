// Why one count serves for everyone in a group.
part of mailing

spec fn Group.parts_charged(self, rates: Carrier, people: [Recipient], pieces: [Piece]) -> Int {
  first = people.get(@first_person) else return 0
  @people * own_parts(rates, pieces, first.row)
}

spec fn Group.is_measured(self, rates: Carrier, people: [Recipient]) -> Bool {
  @first_person < people.size and shapes.are_of(@cells, rates, people[@first_person].row)
}

proof fn same_shape_same_parts(rates: Carrier, a: Row, b: Row, cells: [Shape]) {
  require shapes.are_of(cells, rates, a), shapes.are_of(cells, rates, b)
  claim every pieces: Draft { own_parts(rates, pieces, a) == own_parts(rates, pieces, b) } by {
    shapes.same_shapes_same_parts(rates, pieces, a, b, cells)
  }
}

pub proof fn same_messages_same_total(rates: Carrier, people: [Recipient], a: [Piece], b: [Piece]) {
  require every person in people {
    draft.filled_in(a, person.row) == draft.filled_in(b, person.row)
  }

  claim everyones_parts(rates, people, a) == everyones_parts(rates, people, b)

  prove every person in people {
    own_parts(rates, a, person.row) == own_parts(rates, b, person.row)
  } by {
    draft.same_text_same_characters(a, b, person.row)
  }
}
