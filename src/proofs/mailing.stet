// Why one count serves for everyone in a group.
part of mailing

spec fn Group.parts_charged(self, rates: Carrier, people: [Recipient], pieces: [Piece]) -> Int {
  first = people.get(@first_person) else return 0
  @people * own_parts(rates, pieces, first.name)
}

spec fn has_shape(rates: Carrier, name: Str, shape: Shape) -> Bool {
  chars = name.chars.remaining()
  (shape.0 is :standard) == rates.has_all(chars)
    and shape.1 == rates.widths_charged(shape.0, chars)
    and shape.2 == rates.widths_charged(:unicode, chars)
}

// Either text could stand for the other in any message, and no split would move.
spec fn are_alike(rates: Carrier, a: [Char], b: [Char]) -> Bool {
  rates.has_all(a) == rates.has_all(b)
    and rates.widths_charged(:unicode, a) == rates.widths_charged(:unicode, b)
    and if rates.has_all(a) {
      rates.widths_charged(:standard, a) == rates.widths_charged(:standard, b)
    }
}

proof fn same_shape_same_parts(rates: Carrier, a: Str, b: Str, shape: Shape) {
  require has_shape(rates, a, shape), has_shape(rates, b, shape)
  claim every pieces: Draft { own_parts(rates, pieces, a) == own_parts(rates, pieces, b) } by {
    messages_are_alike(rates, pieces, a, b)
  }
}

proof fn messages_are_alike(rates: Carrier, pieces: [Piece], a: Str, b: Str) {
  require are_alike(rates, a.chars.remaining(), b.chars.remaining())
  claim are_alike(rates, draft.characters_for(pieces, a), draft.characters_for(pieces, b))

  if pieces.last() is some(last) {
    earlier = pieces[..pieces.size - 1]
    messages_are_alike(rates, earlier, a, b)
    joins_up(rates, draft.characters_for(earlier, a), last.sent(a).chars.remaining())
    joins_up(rates, draft.characters_for(earlier, b), last.sent(b).chars.remaining())
  }
}

proof fn joins_up(rates: Carrier, a: [Char], b: [Char]) {
  claim rates.has_all(a + b) == (rates.has_all(a) and rates.has_all(b))
  claim rates.widths_charged(:standard, a + b)
    == rates.widths_charged(:standard, a) + rates.widths_charged(:standard, b)
  claim rates.widths_charged(:unicode, a + b)
    == rates.widths_charged(:unicode, a) + rates.widths_charged(:unicode, b)
}

pub proof fn same_messages_same_total(rates: Carrier, people: [Recipient], a: [Piece], b: [Piece]) {
  require every name: Text { draft.filled_in(a, name) == draft.filled_in(b, name) }
  claim everyones_parts(rates, people, a) == everyones_parts(rates, people, b)

  prove every person in people {
    own_parts(rates, a, person.name) == own_parts(rates, b, person.name)
  } by {
    draft.same_text_same_characters(a, b, person.name)
  }
}
