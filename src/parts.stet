// Where a message splits into parts. This module sees only how many units each character takes.
import json { Json }

pub type Width = Int where 1 <= it <= 2

// Every part has to have room for a character of two units.
pub type Capacity = Int where it >= 2

// A message of up to `single` units is sent whole. A longer one is sent in parts of up to `part`
// units, which is less because each part carries a header.
pub data Sizes is Json { single: Capacity, part: Capacity }
  where part <= single, "part can't be more than single"

// The characters from `start` up to `end`, which take `units` in all.
pub data Part { start: Size, end: Size, units: Int }

// The parts hold every character once, whole and in order, and none of them is empty.
pub spec fn covers(parts: [Part], character_count: Int) -> Bool {
  (every part in parts { part.start < part.end <= character_count })
    and (every i in 1..parts.size { parts[i - 1].end == parts[i].start })
    and if parts.is_empty() {
      character_count == 0
    } else {
      parts[0].start == 0 and parts[parts.size - 1].end == character_count
    }
}

// How many units each part has room for, in a message that has this many parts.
pub fn Sizes.room(self, part_count: Int) -> Int {
  if part_count > 1 { @part } else { @single }
}

// How many parts the carrier charges for, if a message's characters take these units.
pub spec fn count_charged(widths: [Int], sizes: Sizes) -> Int {
  if widths.is_empty() { return 0 }
  if widths.sum() <= sizes.single { 1 } else { packed(widths, sizes.part).0 }
}

// The number of parts, and the units in the last, if each is filled before the next begins.
pub spec fn packed(widths: [Int], room: Int) -> (Int, Int) {
  last = widths.last() else return (1, 0)
  (count, units) = packed(widths[..widths.size - 1], room)
  if units + last > room { (count + 1, last) } else { (count, units + last) }
}

pub fn split(widths: [Width], sizes: Sizes) -> List<Part> {
  claim result.size == count_charged(widths, sizes)
  claim covers(result, widths.size)
  claim every part in result { part.units == widths[part.start..part.end].sum() }
  claim (result.size <= 1) == (widths.sum() <= sizes.single)
  claim if result.size > 1 {
    every part in result { part.units <= sizes.part }
  }

  // A part ends only where the next character doesn't fit.
  claim every part in result {
    if part.end < widths.size { part.units + widths[part.end] > sizes.part }
  }

  if widths.is_empty() { return [] }
  total = widths.sum(width => Int(width))
  if total <= sizes.single { return [Part { start: 0, end: widths.size, units: total }] }

  var parts = List<Part>(), start = 0, units = 0
  for at, width in widths {
    invariant units == widths[start..at].sum() and units <= sizes.part
    invariant packed(widths[..at], sizes.part) == (parts.size + 1, units)

    if width > sizes.part - units {
      parts.push(Part { start, end: at, units })
      (start, units) = (at, 0)
    }

    units += width
  }

  parts.push(Part { start, end: widths.size, units })
  parts
}

// Nobody pays for a part that wasn't needed: no other way to cut a message into parts that fit has
// fewer of them.
pub proof fn no_split_is_cheaper(widths: [Width], sizes: Sizes, other: [Part]) {
  require widths.size <= Size.max_items() and covers(other, widths.size)
  require every part in other { widths[part.start..part.end].sum() <= sizes.room(other.size) }
  claim split(widths, sizes).size <= other.size

  ours = split(widths, sizes)
  if 1 < other.size < ours.size {
    full_parts_stay_ahead(widths, sizes.part, ours, other, other.size - 1)
  }
}

// After any number of parts, a split that fills each part has got at least as far as another.
proof fn full_parts_stay_ahead(widths: [Width], room: Int, full: [Part], other: [Part], i: Int) {
  require covers(full, widths.size) and covers(other, widths.size)
  require 0 <= i < other.size < full.size
  require every part in other { widths[part.start..part.end].sum() <= room }
  require every part in full {
    if part.end < widths.size { widths[part.start..part.end].sum() + widths[part.end] > room }
  }

  claim other[i].end <= full[i].end

  if i > 0 { full_parts_stay_ahead(widths, room, full, other, i - 1) }
  if other[i].end > full[i].end {
    longer_run_takes_more(widths, other[i].start, full[i].start, full[i].end, other[i].end)
  }
}

proof fn longer_run_takes_more(widths: [Width], from: Int, start: Int, end: Int, to: Int) {
  require 0 <= from <= start <= end < to <= widths.size
  claim widths[start..end].sum() + widths[end] <= widths[from..to].sum()
}
