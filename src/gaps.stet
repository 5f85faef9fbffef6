// Who would be sent a message with something missing, because a field's cell is empty.
import ./draft { Piece }
import ./recipients { Column, Recipient, Row }

// `people` counts those with a gap. The first person and their first column go by the list's order.
pub data Gaps { people: Int, first_person: Size, first_column: Column }

pub Gaps is Shown {
  fn text(self) -> Text { "{@people.with_noun("person has", "people have")} a gap" }
}

spec fn is_needed(pieces: [Piece], column: Int) -> Bool {
  any piece in pieces { piece is :field(field) and field.column == column }
}

spec fn is_first_gap(pieces: [Piece], row: Row, first: Column) -> Bool {
  is_needed(pieces, first) and draft.cell_text(row, first).is_empty() and every column in 0..first {
    not (is_needed(pieces, column) and draft.cell_text(row, column).is_empty())
  }
}

pub spec fn has_gap(pieces: [Piece], row: Row) -> Bool {
  any piece in pieces {
    piece is :field(field) and draft.cell_text(row, field.column).is_empty()
  }
}

pub spec fn are_found(people: [Recipient], pieces: [Piece], answer: Gaps?) -> Bool {
  found = answer else return every person in people { not has_gap(pieces, person.row) }
  found.people == people.count(person => has_gap(pieces, person.row))
    and found.first_person < people.size
    and is_first_gap(pieces, people[found.first_person].row, found.first_column)
    and every i in 0..found.first_person { not has_gap(pieces, people[i].row) }
}

pub fn find(people: [Recipient], pieces: [Piece]) -> Gaps? {
  claim are_found(people, pieces, result)

  needed = needed_columns(pieces)
  var found: Gaps? = none
  for index, person in people {
    // The answer is right for the people so far.
    invariant are_found(people[..index], pieces, found)

    column = first_empty(person.row, needed)
    prove (column is not none) == has_gap(pieces, person.row)
    first_column = column else continue
    if edit found is some(earlier) {
      earlier.people += 1
    } else {
      found = Gaps { people: 1, first_person: index, first_column }
    }
  }

  found
}

// Those of the fields that have no fallback.
fn needed_columns(pieces: [Piece]) -> List<Column> {
  claim every column: Column { result.has(column) == is_needed(pieces, column) }

  pieces.filter_map(piece => if piece is :field(field) { field.column } else { none })
}

fn first_empty(row: Row, columns: [Column]) -> Column? {
  claim if result is some(first) {
    columns.has(first) and draft.cell_text(row, first).is_empty()
  }

  claim every column in columns {
    if draft.cell_text(row, column).is_empty() { result is some(first) and first <= column }
  }

  columns.filter(column => row[column].is_empty()).min()
}
