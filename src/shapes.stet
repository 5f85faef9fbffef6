// Counts a message's parts without putting its text together. Each key counts several dozen drafts
// for the whole list, so the cells and the typed text are measured first, and a count then takes a
// step for each field and each part.
import ./carrier { Carrier, Encoding }
import ./draft { Piece, Readers }
import ./parts { Capacity }
import ./recipients { Column }

// All that decides where some text splits. Each list has an item for each unit, which is true if
// that's the second unit of a character.
pub data Shape { is_standard: Bool = true, standard: List<Bool> = [], unicode: List<Bool> = [] }

pub fn Shape.of(rates: Carrier, text: Str) -> Shape {
  var shape = Shape {}
  shape.add(rates, text)
  shape
}

fn Shape.add(edit self, rates: Carrier, text: Str) {
  for char in text.chars { @add_character(rates, char) }
}

fn Shape.add_character(edit self, rates: Carrier, char: Char) {
  width = rates.tables.get(char)
  if width is none { @is_standard = false }
  @standard.push(false)
  if width == 2 { @standard.push(true) }
  @unicode.push(false)
  if carrier.unicode_width(char) == 2 { @unicode.push(true) }
}

fn Shape.units(self, encoding: Encoding) -> [Bool] {
  if encoding is :standard { @standard } else { @unicode }
}

// A cell, or a run of typed text that's all for the same people.
pub type Stretch = cell(Column) | typed(Shape, Readers)

pub fn outline(rates: Carrier, pieces: [Piece]) -> List<Stretch> {
  var stretches = List<Stretch>()
  for piece in pieces { add_piece(edit stretches, rates, piece) }
  stretches
}

fn add_piece(edit stretches: List<Stretch>, rates: Carrier, piece: Piece) {
  match piece {
    :field(field) | :fallback_start(field) => stretches.push(:cell(field.column))
    :plain(text, readers) | :kept(text, readers) => add_text(edit stretches, rates, text, readers)
    :kept_brace | :stray_brace => add_text(edit stretches, rates, `{`, :everyone)
    :keep_start | :keep_end | :fallback_end => {}
  }
}

fn add_text(edit stretches: List<Stretch>, rates: Carrier, text: Str, readers: Readers) {
  if edit stretches.last() is some(:typed(shape, earlier)) and earlier == readers {
    shape.add(rates, text)
  } else {
    stretches.push(:typed(Shape.of(rates, text), readers))
  }
}

// None if it isn't sent to someone with these cells.
fn Stretch.shape_for(self, cells: [Shape]) -> read Shape? {
  match self {
    :cell(column) => cells[column]
    :typed(_, :lacking(column)) if not cells[column].unicode.is_empty() => none
    :typed(shape, _) => shape
  }
}

pub fn count_parts(rates: Carrier, stretches: [Stretch], cells: [Shape]) -> Int {
  is_standard = stretches.all(stretch => stretch.shape_for(cells)?.is_standard else true)
  encoding: Encoding = if is_standard { :standard } else { :unicode }
  sizes = rates.sizes(encoding)
  var tally = Tally {}
  for stretch in stretches {
    if stretch.shape_for(cells) is some(shape) { tally.add(shape.units(encoding), sizes.part) }
  }

  if tally.units == 0 { 0 } else if tally.units <= sizes.single { 1 } else { tally.parts }
}

// The units so far, and the parts that they fill if the message is too long to be sent whole.
data Tally { units: Int = 0, parts: Int = 1, units_in_last: Int = 0 }

fn Tally.add(edit self, units: [Bool], room: Capacity) {
  var at = 0
  while units.size - at > room - @units_in_last {
    // This unit doesn't fit. If it's a character's second, the first moves to the new part too.
    at += room - @units_in_last
    @parts += 1
    @units_in_last = if units[at] { 2 } else { 1 }
    at += 1
  }

  @units_in_last += units.size - at
  @units += units.size
}
