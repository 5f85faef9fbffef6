// Who would be sent a message with something missing, because a field's cell is empty.
import ./draft { Piece }
import ./recipients { Column, Recipient, Row }

// `people` counts those with a gap. The first person and their first column go by the list's order.
pub data Gaps { people: Int, first_person: Size, first_column: Column }

pub Gaps is Shown {
  fn text(self) -> Text { "{@people.with_noun("person has", "people have")} a gap" }
}

pub spec fn is_gap(pieces: [Piece], row: Row, column: Column) -> Bool {
  draft.cell_text(row, column).is_empty()
    and any piece in pieces { piece is :field(field) and field.column == column }
}

pub spec fn has_gap(pieces: [Piece], row: Row) -> Bool {
  any piece in pieces {
    piece is :field(field) and draft.cell_text(row, field.column).is_empty()
  }
}

pub fn find(people: [Recipient], pieces: [Piece]) -> Gaps? {
  claim (result is none) == every person in people { not has_gap(pieces, person.row) }
  claim if result is some(found) {
    found.people == people.count(person => has_gap(pieces, person.row))
      and people.find_where(person => has_gap(pieces, person.row)) == found.first_person
      and is_gap(pieces, people[found.first_person].row, found.first_column)
      and every column in 0..found.first_column {
        not is_gap(pieces, people[found.first_person].row, column)
      }
  }

  needed = pieces.filter_map(piece => if piece is :field(field) { field.column } else { none })
  var found: Gaps? = none
  for index, person in people {
    column = needed.filter(column => person.row[column].is_empty()).min() else continue
    if edit found is some(earlier) {
      earlier.people += 1
    } else {
      found = Gaps { people: 1, first_person: index, first_column: column }
    }
  }

  found
}
