// A carrier and a list of people, and how many parts a draft takes for them.
import ./carrier { Carrier, Encoding, Fit }
import ./draft { Draft, Piece }
import ./names { Names }
import ./parts { Width }
import ./recipients { Recipients }

// People whose names take the same units, character by character, so that any draft splits the same
// way for them all. A long list has few groups, which lets a draft be counted many times for a key.
data Group { first_person: Size, people: Int }

pub type Mailing {
  pub readonly carrier: Carrier,
  pub readonly people: Recipients,
  groups: List<Group>,
  names: Names,
}

pub fn Mailing.new(take rates: Carrier, take people: Recipients) -> Mailing {
  var groups = Map<(Encoding, List<Width>, List<Width>), Group>()
  for index, person in people {
    name = person.name.char_list()
    (encoding, widths) = rates.encode(name)
    shape = (encoding, widths, name.map(carrier.unicode_width))
    groups.get_or_insert(shape, Group { first_person: index, people: 0 }).people += 1
  }

  Mailing { carrier: rates, names: Names.of(people), people, groups: groups.values() }
}

// Parses what was typed, and protects the names in it.
pub fn Mailing.read_draft(self, typed: Str) -> Draft { @names.protect(draft.parse(typed)) }

pub fn Mailing.fit(self, pieces: [Piece], person: Size) -> Fit {
  @carrier.fit(draft.message_for(pieces, @people[person].name))
}

pub fn Mailing.total_parts(self, pieces: [Piece]) -> Int {
  @groups.sum(group => group.people * @fit(pieces, group.first_person).parts.size)
}

// The first person on the list whose message has the most parts.
pub fn Mailing.costliest_person(self, pieces: [Piece]) -> Size {
  costliest = @groups.min_by(group => -@fit(pieces, group.first_person).parts.size)
    else panic("there's someone on the list")
  costliest.first_person
}
