// Counts a message's parts without putting its text together. Each key counts several dozen drafts
// for the whole list, so the cells and the typed text are measured first, and a count then takes a
// step for each field and each part.
part proofs/shapes

import ./carrier { Carrier, Encoding }
import ./draft { Piece, Readers }
import ./parts { Capacity, Sizes }
import ./recipients { Column, Row }

// All that decides where some text splits. Each list has an item for each unit, which is true if
// that's the second unit of a character.
pub data Shape { is_standard: Bool = true, standard: List<Bool> = [], unicode: List<Bool> = [] }

pub spec fn are_of(cells: [Shape], rates: Carrier, row: Row) -> Bool {
  cells.size == row.size and every i, cell in row { cells[i].is_of(rates, cell.chars.remaining()) }
}

pub fn Shape.of(rates: Carrier, text: Str) -> Shape {
  claim result.is_of(rates, text.chars.remaining())

  var shape = Shape {}
  shape.add(rates, text)
  shape
}

fn Shape.add(edit self, rates: Carrier, text: Str) {
  claim @extends(old self, rates, text.chars.remaining())

  spec var done: [Char] = []
  for char in text.chars {
    invariant done + _rest.chars.remaining() == text.chars.remaining()
    invariant @extends(old self, rates, done)

    @add_character(rates, char)
    spec done = done + [char]
  }
}

fn Shape.add_character(edit self, rates: Carrier, char: Char) {
  claim @extends(old self, rates, [char])

  width = rates.tables.get(char)
  if width is none { @is_standard = false }
  @standard.push(false)
  if width == 2 { @standard.push(true) }
  @unicode.push(false)
  if carrier.unicode_width(char) == 2 { @unicode.push(true) }
}

fn Shape.units(self, encoding: Encoding) -> [Bool] {
  if encoding is :standard { @standard } else { @unicode }
}

// A cell, or a run of typed text that's all for the same people.
pub type Stretch = cell(Column) | typed(Shape, Readers)

pub fn outline(rates: Carrier, pieces: [Piece]) -> List<Stretch> {
  // Counting these stretches gives what the carrier charges for anyone's own message.
  claim every row: Row {
    every cells: List<Shape> {
      if are_of(cells, rates, row) {
        parts_counted(rates, result, cells)
          == rates.parts_charged(draft.characters_for(pieces, row))
      }
    }
  } by {
    units_give_the_charge(rates, draft.characters_for(pieces, row))
  }

  var stretches = List<Stretch>()
  for at, piece in pieces {
    invariant every row: Row {
      every cells: List<Shape> {
        if are_of(cells, rates, row) {
          describes(stretches, cells, rates, draft.characters_for(pieces[..at], row))
        }
      }
    }

    add_piece(edit stretches, rates, piece)
  }

  stretches
}

fn add_piece(edit stretches: List<Stretch>, rates: Carrier, piece: Piece) {
  claim every row: Row {
    every cells: List<Shape> {
      if are_of(cells, rates, row) {
        sends_more(old stretches, stretches, cells, rates, piece.characters_for(row))
      }
    }
  } by {
    shapes_tell_who_reads(rates, row, cells, piece.readers())
  }

  match piece {
    :field(field) | :fallback_start(field) => stretches.push(:cell(field.column))
    :plain(text, readers) | :kept(text, readers) => add_text(edit stretches, rates, text, readers)
    :kept_brace | :stray_brace => add_text(edit stretches, rates, `{`, :everyone)
    :keep_start | :keep_end | :fallback_end => {}
  }
}

fn add_text(edit stretches: List<Stretch>, rates: Carrier, text: Str, readers: Readers) {
  claim every cells: List<Shape> {
    sends_more(
      old stretches,
      stretches,
      cells,
      rates,
      if is_sent(readers, cells) { text.chars.remaining() } else { [] },
    )
  }

  if edit stretches.last() is some(:typed(shape, earlier)) and earlier == readers {
    shape.add(rates, text)
  } else {
    stretches.push(:typed(Shape.of(rates, text), readers))
  }
}

// None if it isn't sent to someone with these cells.
fn Stretch.shape_for(self, cells: [Shape]) -> read Shape? {
  match self {
    :cell(column) => cells[column]
    :typed(_, :lacking(column)) if not cells[column].unicode.is_empty() => none
    :typed(shape, _) => shape
  }
}

pub fn count_parts(rates: Carrier, stretches: [Stretch], cells: [Shape]) -> Int {
  claim result == parts_counted(rates, stretches, cells)

  is_standard = stretches.all(stretch => stretch.shape_for(cells)?.is_standard else true)
  encoding: Encoding = if is_standard { :standard } else { :unicode }
  sizes = rates.sizes(encoding)
  var tally = Tally {}
  for at, stretch in stretches {
    invariant tally.units == units_sent(stretches[..at], encoding, cells).size
    invariant tally.filled()
      == poured((1, 0), units_sent(stretches[..at], encoding, cells), sizes.part)

    proof pours_in_turn(
      (1, 0),
      units_sent(stretches[..at], encoding, cells),
      stretch.units_sent(encoding, cells),
      sizes.part,
    )
    if stretch.shape_for(cells) is some(shape) { tally.add(shape.units(encoding), sizes.part) }
  }

  if tally.units == 0 { 0 } else if tally.units <= sizes.single { 1 } else { tally.parts }
}

// The units so far, and the parts that they fill if the message is too long to be sent whole.
data Tally { units: Int = 0, parts: Int = 1, units_in_last: Int = 0 }

fn Tally.add(edit self, units: [Bool], room: Capacity) {
  proved require 0 <= @units_in_last <= room
  claim 0 <= @units_in_last <= room and @units == old @units + units.size
  claim @filled() == poured((old self).filled(), units, room)

  spec start = @filled()
  var at = 0
  while units.size - at > room - @units_in_last {
    invariant @filled() == poured(start, units[..at], room)

    proof skips_ahead(start, units, at, at + room - @units_in_last, room)

    // This unit doesn't fit. If it's a character's second, the first moves to the new part too.
    at += room - @units_in_last
    @parts += 1
    @units_in_last = if units[at] { 2 } else { 1 }
    at += 1
  }

  proof skips_ahead(start, units, at, units.size, room)
  @units_in_last += units.size - at
  @units += units.size
}
