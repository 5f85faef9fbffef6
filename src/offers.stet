// Which substitutions are worth suggesting. One alone often saves nothing, as when a message has
// two kinds of curly quote, so an offer is a set of them.
import ./carrier { unicode_units }
import ./draft { Piece }
import ./hidden_names
import ./mailing { Mailing }
import ./substitutes { Substitution }

// `total_parts` is the count for everyone once the substitutions are made.
pub data Offer { substitutions: List<Substitution>, total_parts: Int }

// The total is what the carrier would charge, person by person.
pub spec fn Offer.is_exact(self, crews: Mailing, pieces: [Piece]) -> Bool {
  @total_parts == mailing.everyones_parts(
    crews.carrier,
    crews.people,
    substitutes.apply(pieces, @substitutions),
  )
}

// The offers for a draft, with the greatest saving first.
pub fn find(crews: Mailing, pieces: [Piece]) -> List<Offer> {
  claim every offer in result {
    offer.is_exact(crews, pieces)
      and offer.total_parts < mailing.everyones_parts(crews.carrier, crews.people, pieces)
  }

  claim if pieces.has(:stray_brace) { result.is_empty() }

  // No offer leaves a name for a later one to change.
  claim every offer in result {
    not hidden_names.would_hide_one(crews, pieces, offer.substitutions)
  }

  // No substitution rides along: leave out any one, and the offer saves less.
  claim every offer in result {
    every i in 0..offer.substitutions.size {
      total_with(crews, pieces, without(offer.substitutions, i)) > offer.total_parts
    }
  }

  // A substitution could turn a stray brace into a field.
  if draft.has_stray_brace(pieces) { return [] }

  total = crews.total_parts(pieces)
  var offers = List<Offer>()
  for trial in trials(crews, pieces) {
    if total_with(crews, pieces, trial) < total {
      offers.push_unique(trimmed(crews, pieces, trial))
    }
  }

  offers.retain(offer => not hidden_names.would_hide_one(crews, pieces, offer.substitutions))
  offers.sorted_by(offer => offer.total_parts)
}

// The sets to try. Making every substitution in the text that they get is best for people who can
// then have the standard encoding, and making those that add no length is best for the rest. The
// others give a choice of smaller changes.
fn trials(crews: Mailing, pieces: [Piece]) -> Set<List<Substitution>> {
  all = substitutes.candidates(crews.carrier, pieces)
  var sets = Set.of([all, all.filter(adds_no_length)])
  for readers in Set.of(pieces.map(piece => piece.readers())) {
    theirs =
      substitutes.candidates(crews.carrier, pieces.filter(piece => piece.readers() == readers))
    for earlier in sets.keys() {
      sets.add(all.filter(next => earlier.has(next) or theirs.has(next)))
    }
  }

  for substitution in all { sets.add([substitution]) }
  sets
}

fn adds_no_length(substitution: Substitution) -> Bool {
  substitution.swaps.all(swap => unicode_units(swap.to) <= unicode_units(swap.from))
}

// Drops substitutions until each that's left is needed.
fn trimmed(crews: Mailing, pieces: [Piece], trial: [Substitution]) -> Offer {
  claim result.total_parts == total_with(crews, pieces, result.substitutions)
  claim result.is_exact(crews, pieces)
  claim result.total_parts <= total_with(crews, pieces, trial)
  claim every i in 0..result.substitutions.size {
    total_with(crews, pieces, without(result.substitutions, i)) > result.total_parts
  }

  var offer = Offer { substitutions: trial, total_parts: total_with(crews, pieces, trial) }
  while with_one_fewer(crews, pieces, offer) is some(smaller) { offer = smaller }

  offer
}

// The offer without one of its substitutions, if that saves as much.
fn with_one_fewer(crews: Mailing, pieces: [Piece], offer: Offer) -> Offer? {
  claim if result is some(smaller) {
    smaller.total_parts == total_with(crews, pieces, smaller.substitutions)
      and smaller.total_parts <= offer.total_parts
      and smaller.is_exact(crews, pieces)
  } else {
    every i in 0..offer.substitutions.size {
      total_with(crews, pieces, without(offer.substitutions, i)) > offer.total_parts
    }
  }

  for i in 0..offer.substitutions.size {
    rest = without(offer.substitutions, i)
    total_parts = total_with(crews, pieces, rest)
    if total_parts <= offer.total_parts { return Offer { substitutions: rest, total_parts } }
  }

  none
}

fn without(substitutions: [Substitution], index: Int) -> List<Substitution> {
  substitutions[..index] + substitutions[index + 1..]
}

fn total_with(crews: Mailing, pieces: [Piece], substitutions: [Substitution]) -> Int {
  crews.total_parts(substitutes.apply(pieces, substitutions))
}
