// What the costly characters in inserted cells add, compared with an ordinary letter for each.
import unicode
import ./carrier { Carrier }
import ./culprits
import ./draft { Piece }
import ./mailing { Mailing }
import ./recipients { Column, Row }
import ./shapes { Shape }

// `characters` has each column that's concerned, in the list's order.
pub data CellCost { parts: Int, characters: List<(Column, List<Text>)> }

// A row as it is, and as it would be without its costly characters. Each list goes by column.
data Comparison { listed: List<Shape>, ordinary: List<Shape>, characters: List<List<Text>> }

// The rows that have a costly character, with how many people have each.
pub type CostlyRows { people: Map<Comparison, Int> = Map() }

// This doesn't depend on the draft, so it's worked out once. Names are left as they are.
pub fn CostlyRows.of_list(crews: Mailing) -> CostlyRows {
  var rows = CostlyRows {}
  name_column = crews.name_column()
  for person in crews.people { rows.add(crews.carrier, person.row, except: name_column) }
  rows
}

// What one person's name and other cells add together.
pub fn for_person(crews: Mailing, pieces: [Piece], person: Size) -> CellCost? {
  var rows = CostlyRows {}
  rows.add(crews.carrier, crews.people[person].row, except: none)
  rows.cost(crews.carrier, pieces)
}

fn CostlyRows.add(edit self, rates: Carrier, row: Row, except: Column?) {
  characters = List.filled_by(row.size, column => {
    if column == except { List<Text>() } else { costly_characters(rates, row[column]) }
  })

  if characters.all(found => found.is_empty()) { return }
  listed = row.map(cell => Shape.of(rates, cell))
  ordinary = List.filled_by(row.size, column => {
    if characters[column].is_empty() { return listed[column] }
    Shape.of(rates, made_ordinary(rates, row[column]))
  })

  @people.increment(Comparison { listed, ordinary, characters })
}

fn is_costly(rates: Carrier, text: Str) -> Bool { culprits.reason_for(rates, text) is not none }

fn costly_characters(rates: Carrier, cell: Str) -> List<Text> {
  if not is_costly(rates, cell) { return [] }  // Most cells needn't be cut into characters.
  unicode.graphemes(cell).filter_map(text => if is_costly(rates, text) { copy text } else { none })
}

// This is only ever counted, and never offered or sent.
fn made_ordinary(rates: Carrier, cell: Str) -> Text {
  var ordinary = ""
  for text in unicode.graphemes(cell) {
    if is_costly(rates, text) { ordinary.push_char(rates.cheapest) } else { ordinary.add(text) }
  }

  ordinary
}

// None unless the cells add a part.
pub fn CostlyRows.cost(self, rates: Carrier, pieces: [Piece]) -> CellCost? {
  stretches = shapes.outline(rates, pieces)
  inserted = stretches.filter_map(stretch => if stretch is :cell(column) { column } else { none })
  var parts = 0, blamed = Set.of(inserted.sorted()).map(column => (column, Set<Text>()))
  for row, people in @people {
    added = shapes.count_parts(rates, stretches, row.listed)
      - shapes.count_parts(rates, stretches, row.ordinary)
    parts += people * added
    if added <= 0 { continue }
    for edit entry in blamed { entry.1.extend(row.characters[entry.0]) }
  }

  if parts <= 0 { return none }
  blamed.retain(((_, found)) => not found.is_empty())
  CellCost { parts, characters: blamed.map(((column, found)) => (column, found.keys())) }
}
