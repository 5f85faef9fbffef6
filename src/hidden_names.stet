// Whether an offer would hide a name. No offer changes a name itself, but a name is found by what's
// beside it. Once zoë×2 has become zoëx2, the next offer could take the accent from zoë.
import ./carrier { Carrier }
import ./draft { Piece }
import ./mailing { Mailing }
import ./substitutes { Substitution }

pub fn would_hide_one(crews: Mailing, pieces: [Piece], substitutions: [Substitution]) -> Bool {
  changed = substitutes.apply(pieces, substitutions)
  if not swaps_near_a_name(crews.carrier, pieces, changed) { return false }

  // These two drafts have the same text. `changed` still keeps the names that were found before the
  // swaps, and `read_again` keeps those that would be found after them. So a character that only
  // the first one spares has lost its name.
  read_again = crews.read_draft(draft.typed_text(changed))
  not spared_places(crews.carrier, read_again).has_all(spared_places(crews.carrier, changed))
}

// Only being in a name keeps this character from a substitute.
fn is_spared(rates: Carrier, piece: Piece) -> Bool {
  piece is :kept(text, _) and substitutes.has_cheaper(rates, text)
}

// A place is a byte of the typed text, since two drafts may cut one text into different pieces. The
// ... that replaces … is one piece until it's read again, and then it's three.
fn spared_places(rates: Carrier, pieces: [Piece]) -> Set<Size> {
  var places = Set<Size>(), offset: Size = 0
  for piece in pieces {
    if is_spared(rates, piece) { places.add(offset) }
    offset += piece.typed().size
  }

  places
}

// Whether some swap has no ordinary space between it and a spared character. Reading a long draft
// again is slow, and a swap has no bearing on a name past a space.
fn swaps_near_a_name(rates: Carrier, pieces: [Piece], changed: [Piece]) -> Bool {
  var has_spared = false, has_swap = false
  for at, piece in pieces {
    if piece is :plain(" ", _) { (has_spared, has_swap) = (false, false) }
    if is_spared(rates, piece) { has_spared = true }
    if changed[at] != piece { has_swap = true }
    if has_spared and has_swap { return true }
  }

  false
}
