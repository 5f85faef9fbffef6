// Which characters take more than one standard unit, and whether that's raising the count.
import unicode
import ./carrier { Carrier }
import ./draft { Draft, Piece, Readers }
import ./mailing { Mailing }

pub table Reason | label: Str {
  not_in_tables  | "forces Unicode"
  two_units      | "takes 2 units"
}

// `uses` counts all its places in the draft, and `uses_in_names` those that can't be substituted.
// It may be costing in the text for everyone and not in a fallback, or the other way round.
pub data Culprit {
  reason: Reason,
  costing_for: List<Readers> = [],
  uses: Int = 0,
  uses_in_names: Int = 0,
}

pub fn Culprit.is_costing(self) -> Bool { not @costing_for.is_empty() }

pub type Culprits = Map<Text, Culprit>

pub fn reason_for(rates: Carrier, character: Str) -> Reason? {
  chars = character.char_list()
  if chars.any(char => not rates.tables.has(char)) { return :not_in_tables }
  if chars.any(char => rates.tables.get(char) == 2) { :two_units } else { none }
}

// Culprits that cost in the same way. A long one, such as an emoji or an invisible character, would
// also cost in a message that needed Unicode anyway.
data Kind { reason: Reason, is_long: Bool }

fn kind_of(rates: Carrier, character: Str) -> Kind? {
  units = carrier.unicode_units(character)
  Kind { reason: try reason_for(rates, character), is_long: units > ordinary_size(character) }
}

// How many ordinary letters would stand for a character.
fn ordinary_size(character: Str) -> Size {
  if character.chars.all(unicode.is_default_ignorable) { 0 } else { 1 }
}

// The draft's culprits, in the order that they first appear.
pub fn find(crews: Mailing, pieces: [Piece]) -> Culprits {
  var found = Culprits(), judged = Map<Readers, List<Kind>>()
  for piece in pieces {
    character = piece.character() else continue
    kind = kind_of(crews.carrier, character) else continue
    readers = piece.readers()
    costing = judged.get_or_insert_by(readers, () => costing_kinds(crews, pieces, readers))
    edit culprit = found.get_or_insert(character, Culprit { reason: kind.reason })
    if costing.has(kind) { culprit.costing_for.push_unique(readers) }
    culprit.uses += 1
    if piece is :kept(_, _) { culprit.uses_in_names += 1 }
  }

  found
}

// Characters are judged a kind at a time, since taking out one curly quote of two saves nothing. A
// kind is costing if these readers' count would be lower without it, now or once some other kinds
// had gone.
fn costing_kinds(crews: Mailing, pieces: [Piece], readers: Readers) -> List<Kind> {
  kinds = Set.of(pieces.filter_map(piece => kind_of(crews.carrier, try piece.character()))).keys()
  var choices: List<List<Kind>> = [[]]
  for kind in kinds { choices += choices.map(gone => gone + [kind]) }
  totals =
    choices.map(gone => (gone, crews.parts_for(readers, made_cheap(crews.carrier, pieces, gone))))
  kinds.filter(kind => totals.any(((gone, total)) => {
    others = gone.filter(other => other != kind)
    totals.any(((fewer, earlier)) => fewer == others and total < earlier)
  }))
}

// The draft as if each character of these kinds took one unit, or none if it's unseen. This is only
// ever counted, and never offered or sent.
fn made_cheap(rates: Carrier, pieces: [Piece], kinds: [Kind]) -> Draft {
  pieces.map(piece => {
    character = piece.character() else return piece
    kind = kind_of(rates, character) else return piece
    if kinds.has(kind) {
      :plain("{rates.cheapest}".repeat(ordinary_size(character)), piece.readers())
    } else {
      piece
    }
  })
}
