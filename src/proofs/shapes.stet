// Why counting by shapes gives what the carrier charges.
part of shapes

spec fn units_in(rates: Carrier, encoding: Encoding, chars: [Char]) -> [Bool] {
  chars.flat_map(char => units_of(rates.units_charged(encoding, char)))
}

spec fn units_of(width: Int) -> [Bool] {
  if width == 2 { [false, true] } else { [false] }
}

spec fn Shape.is_of(self, rates: Carrier, chars: [Char]) -> Bool {
  @is_standard == rates.has_all(chars)
    and @standard == units_in(rates, :standard, chars)
    and @unicode == units_in(rates, :unicode, chars)
}

spec fn Shape.extends(self, earlier: Shape, rates: Carrier, chars: [Char]) -> Bool {
  @is_standard == (earlier.is_standard and rates.has_all(chars))
    and @standard == earlier.standard + units_in(rates, :standard, chars)
    and @unicode == earlier.unicode + units_in(rates, :unicode, chars)
}

spec fn is_sent(readers: Readers, cells: [Shape]) -> Bool {
  if readers is :lacking(column) and column < cells.size { cells[column].unicode.is_empty() }
}

spec fn Stretch.units_sent(self, encoding: Encoding, cells: [Shape]) -> [Bool] {
  match self {
    :cell(column) => if column < cells.size { cells[column].units(encoding) } else { [] }
    :typed(shape, readers) => if is_sent(readers, cells) { shape.units(encoding) } else { [] }
  }
}

spec fn Stretch.stays_standard(self, cells: [Shape]) -> Bool {
  match self {
    :cell(column) => column >= cells.size or cells[column].is_standard
    :typed(shape, readers) => not is_sent(readers, cells) or shape.is_standard
  }
}

spec fn units_sent(stretches: [Stretch], encoding: Encoding, cells: [Shape]) -> [Bool] {
  stretches.flat_map(stretch => stretch.units_sent(encoding, cells))
}

spec fn stays_standard(stretches: [Stretch], cells: [Shape]) -> Bool {
  every stretch in stretches { stretch.stays_standard(cells) }
}

// With these cells, the stretches add up to the shape of this message.
spec fn describes(stretches: [Stretch], cells: [Shape], rates: Carrier, message: [Char]) -> Bool {
  stays_standard(stretches, cells) == rates.has_all(message)
    and units_sent(stretches, :standard, cells) == units_in(rates, :standard, message)
    and units_sent(stretches, :unicode, cells) == units_in(rates, :unicode, message)
}

// With these cells, the later stretches send just these characters more.
spec fn sends_more(
  before: [Stretch],
  after: [Stretch],
  cells: [Shape],
  rates: Carrier,
  more: [Char],
) -> Bool {
  stays_standard(after, cells) == (stays_standard(before, cells) and rates.has_all(more))
    and units_sent(after, :standard, cells)
      == units_sent(before, :standard, cells) + units_in(rates, :standard, more)
    and units_sent(after, :unicode, cells)
      == units_sent(before, :unicode, cells) + units_in(rates, :unicode, more)
}

// The number of parts, and the units in the last, after adding these units one at a time.
spec fn poured(start: (Int, Int), units: [Bool], room: Int) -> (Int, Int) {
  is_second = units.last() else return start
  (count, in_last) = poured(start, units[..units.size - 1], room)
  if in_last < room {
    (count, in_last + 1)
  } else {
    (count + 1, if is_second { 2 } else { 1 })
  }
}

spec fn Tally.filled(self) -> (Int, Int) { (@parts, @units_in_last) }

spec fn parts_filled(units: [Bool], sizes: Sizes) -> Int {
  if units.is_empty() { return 0 }
  if units.size <= sizes.single { 1 } else { poured((1, 0), units, sizes.part).0 }
}

spec fn parts_counted(rates: Carrier, stretches: [Stretch], cells: [Shape]) -> Int {
  if stays_standard(stretches, cells) {
    parts_filled(units_sent(stretches, :standard, cells), rates.standard)
  } else {
    parts_filled(units_sent(stretches, :unicode, cells), rates.unicode)
  }
}

proof fn pours_in_turn(start: (Int, Int), a: [Bool], b: [Bool], room: Int) {
  claim poured(start, a + b, room) == poured(poured(start, a, room), b, room)

  if b.size > 0 { pours_in_turn(start, a, b[..b.size - 1], room) }
}

// Units that fit in the last part needn't be looked at.
proof fn skips_ahead(start: (Int, Int), units: [Bool], from: Int, to: Int, room: Int) {
  require 0 <= from <= to <= units.size
  require poured(start, units[..from], room).1 + to - from <= room
  claim poured(start, units[..to], room).0 == poured(start, units[..from], room).0
  claim poured(start, units[..to], room).1 == poured(start, units[..from], room).1 + to - from
  decreases to

  if to > from { skips_ahead(start, units, from, to - 1, room) }
}

proof fn pouring_packs(rates: Carrier, encoding: Encoding, chars: [Char], room: Int) {
  require room >= 2, encoding is :unicode or rates.has_all(chars)

  spec units = units_in(rates, encoding, chars)
  spec widths = rates.widths_charged(encoding, chars)
  claim units.size == widths.sum() and units.size >= chars.size
  claim poured((1, 0), units, room) == parts.packed(widths, room)

  if chars.last() is some(last) {
    earlier = chars[..chars.size - 1]
    pouring_packs(rates, encoding, earlier, room)
  }
}

proof fn units_give_the_charge(rates: Carrier, message: [Char]) {
  claim rates.parts_charged(message)
    == if rates.has_all(message) {
      parts_filled(units_in(rates, :standard, message), rates.standard)
    } else {
      parts_filled(units_in(rates, :unicode, message), rates.unicode)
    }

  if rates.has_all(message) {
    pouring_packs(rates, :standard, message, rates.standard.part)
  } else {
    pouring_packs(rates, :unicode, message, rates.unicode.part)
  }
}

// A cell is empty just when its shape is.
proof fn shapes_tell_who_reads(rates: Carrier, row: Row, cells: [Shape], readers: Readers) {
  require are_of(cells, rates, row)
  claim is_sent(readers, cells) == readers.take_in(row)
}

// Either text could stand for the other in any message, and no split would move.
spec fn are_alike(rates: Carrier, a: [Char], b: [Char]) -> Bool {
  rates.has_all(a) == rates.has_all(b)
    and units_in(rates, :standard, a) == units_in(rates, :standard, b)
    and units_in(rates, :unicode, a) == units_in(rates, :unicode, b)
}

pub proof fn same_shapes_same_parts(
  rates: Carrier,
  pieces: [Piece],
  a: Row,
  b: Row,
  cells: [Shape],
) {
  require are_of(cells, rates, a), are_of(cells, rates, b)
  claim rates.parts_charged(draft.characters_for(pieces, a))
    == rates.parts_charged(draft.characters_for(pieces, b))

  messages_are_alike(rates, pieces, a, b, cells)
  units_give_the_charge(rates, draft.characters_for(pieces, a))
  units_give_the_charge(rates, draft.characters_for(pieces, b))
}

proof fn messages_are_alike(rates: Carrier, pieces: [Piece], a: Row, b: Row, cells: [Shape]) {
  require are_of(cells, rates, a), are_of(cells, rates, b)
  claim are_alike(rates, draft.characters_for(pieces, a), draft.characters_for(pieces, b))

  if pieces.last() is some(last) {
    earlier = pieces[..pieces.size - 1]
    messages_are_alike(rates, earlier, a, b, cells)

    // Both get the same fallbacks.
    shapes_tell_who_reads(rates, a, cells, last.readers())
    shapes_tell_who_reads(rates, b, cells, last.readers())
  }
}
