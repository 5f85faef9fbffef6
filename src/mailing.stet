// A carrier and a list of people, and how many parts a draft takes for them.
part proofs/mailing

import ./carrier { Carrier, Fit }
import ./draft { Draft, Piece, Readers }
import ./names
import ./names/capitalized { is_in_capitalized_name }
import ./names/characters { characters_of }
import ./names/listed { is_in_listed_name }
import ./names/spellings { Spellings }
import ./recipients { Column, Recipient, Recipients, Roster, Row }
import ./shapes { Shape }

// People whose cells take the same units, character by character, so that any draft splits the same
// way for them all. A long list of just names has few groups.
data Group { first_person: Size, people: Int, cells: List<Shape> }

pub type Mailing {
  pub readonly carrier: Carrier,
  pub readonly headings: List<Text>,
  pub readonly people: Recipients,
  groups: List<Group>,
  spellings: Spellings,
}
  claim @spellings.knows_all(@people)
  claim recipients.has_names(@headings, @people)
  claim every group in @groups { group.is_measured(@carrier, @people) }

  // Whatever the draft, counting by groups is the same as counting for each person.
  claim every pieces: Draft {
    @groups.sum(group => group.parts_charged(@carrier, @people, pieces))
      == everyones_parts(@carrier, @people, pieces)
  }

// How many parts the carrier charges for one person's own message.
pub spec fn own_parts(rates: Carrier, pieces: [Piece], row: Row) -> Int {
  rates.parts_charged(draft.characters_for(pieces, row))
}

pub spec fn everyones_parts(rates: Carrier, people: [Recipient], pieces: [Piece]) -> Int {
  people.sum(person => own_parts(rates, pieces, person.row))
}

pub fn Mailing.new(take rates: Carrier, roster: Roster) -> Mailing {
  claim identical(result.carrier, rates)
  claim result.headings == roster.headings and result.people == roster.people

  (headings, people) = (roster.headings, roster.people)
  var groups = Map<List<Shape>, Group>()
  for index, person in people {
    invariant every cells, group in groups {
      group.cells == cells and group.is_measured(rates, people)
    }

    invariant every pieces: Draft {
      groups.values().sum(group => group.parts_charged(rates, people, pieces))
        == everyones_parts(rates, people[..index], pieces)
    }

    cells = person.row.map(cell => Shape.of(rates, cell))
    spec first = groups.get(cells)?.first_person else index
    proof same_shape_same_parts(rates, people[first].row, person.row, cells)
    groups.get_or_insert_by(cells, () => Group {
      first_person: index,
      people: 0,
      cells,
    }).people += 1
  }

  Mailing {
    carrier: rates,
    spellings: Spellings.of(people),
    headings,
    people,
    groups: groups.values(),
  }
}

pub fn Mailing.name_column(self) -> Column {
  recipients.column_called(@headings, "name") else panic("every list has names")
}

// Parses what was typed, and protects the names in it.
pub fn Mailing.read_draft(self, typed: Str) -> Draft {
  claim draft.as_typed(result) == typed and draft.is_whole(@headings, result)
  claim every row: Row {
    draft.filled_in(result, row) == draft.meant_for(@headings, typed, row)
  }

  claim names.only_keeps(draft.parse(@headings, typed), result)
  claim every at, piece in result {
    characters = characters_of(draft.parse(@headings, typed))
    if is_in_capitalized_name(characters, at) or is_in_listed_name(@spellings, characters, at) {
      piece is not :plain(_, _)
    }
  }

  names.protect(@spellings, draft.parse(@headings, typed))
}

pub fn Mailing.fit(self, pieces: [Piece], person: Size) -> Fit {
  claim result.parts.size == own_parts(@carrier, pieces, @people[person].row)

  @carrier.fit(draft.message_for(pieces, @people[person].row))
}

pub fn Mailing.total_parts(self, pieces: [Piece]) -> Int {
  claim result == everyones_parts(@carrier, @people, pieces)

  @parts_for(:everyone, pieces)
}

// The total for just these people's messages.
pub fn Mailing.parts_for(self, readers: Readers, pieces: [Piece]) -> Int {
  claim if readers is :everyone { result == everyones_parts(@carrier, @people, pieces) }

  stretches = shapes.outline(@carrier, pieces)
  @groups.sum(group => {
    if not readers.include(@people[group.first_person].row) { return 0 }
    group.people * shapes.count_parts(@carrier, stretches, group.cells)
  })
}

// The first person on the list whose message has the most parts.
pub fn Mailing.costliest_person(self, pieces: [Piece]) -> Size {
  stretches = shapes.outline(@carrier, pieces)
  costliest = @groups.min_by(group => -shapes.count_parts(@carrier, stretches, group.cells))
    else panic("there's someone on the list")
  costliest.first_person
}
