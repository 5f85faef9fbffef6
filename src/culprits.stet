// Which characters take more than one standard unit, and whether that's raising the count.
import unicode
import ./carrier { Carrier }
import ./draft { Draft, Piece }
import ./mailing { Mailing }

pub table Reason | label: Str {
  not_in_tables  | "forces Unicode"
  two_units      | "takes 2 units"
}

// `uses` counts all its places in the draft, and `uses_in_names` those that can't be substituted.
pub data Culprit { reason: Reason, is_costing: Bool, uses: Int = 0, uses_in_names: Int = 0 }

pub type Culprits = Map<Text, Culprit>

pub fn reason_for(rates: Carrier, character: Str) -> Reason? {
  chars = character.char_list()
  if chars.any(char => not rates.tables.has(char)) { return :not_in_tables }
  if chars.any(char => rates.tables.get(char) == 2) { :two_units } else { none }
}

// The draft's culprits, in the order that they first appear.
pub fn find(crews: Mailing, pieces: [Piece]) -> Culprits {
  costing = costing_reasons(crews, pieces)
  var found = Culprits()
  for piece in pieces {
    character = piece.character() else continue
    reason = reason_for(crews.carrier, character) else continue
    edit culprit =
      found.get_or_insert(character, Culprit { reason, is_costing: costing.has(reason) })
    culprit.uses += 1
    if piece is :kept(_) { culprit.uses_in_names += 1 }
  }

  found
}

// Characters are judged a kind at a time, since taking out one curly quote of two saves nothing. A
// kind is costing if the count would be lower without it, now or once the other kind had gone.
fn costing_reasons(crews: Mailing, pieces: [Piece]) -> List<Reason> {
  total = crews.total_parts(pieces)
  ideal = crews.total_parts(made_cheap(crews.carrier, pieces, Reason.all))
  Reason.all.filter(reason => {
    others = Reason.all.filter(other => other != reason)
    crews.total_parts(made_cheap(crews.carrier, pieces, [reason])) < total
      or ideal < crews.total_parts(made_cheap(crews.carrier, pieces, others))
  })
}

// The draft as if each character with one of these reasons took one unit, or none if it's unseen.
// This is only ever counted, and never offered or sent.
fn made_cheap(rates: Carrier, pieces: [Piece], reasons: [Reason]) -> Draft {
  pieces.map(piece => {
    character = piece.character() else return piece
    reason = reason_for(rates, character) else return piece
    if not reasons.has(reason) { return piece }
    :plain(if character.chars.all(unicode.is_default_ignorable) { "" } else { "{rates.cheapest}" })
  })
}

// How many more parts a person's message takes than for a name as long with no culprit in it.
pub fn parts_added_by_name(rates: Carrier, pieces: [Piece], name: Str) -> Int {
  cheap_name = "{rates.cheapest}".repeat(unicode.grapheme_count(name))
  rates.fit(draft.message_for(pieces, name)).parts.size
    - rates.fit(draft.message_for(pieces, cheap_name)).parts.size
}
