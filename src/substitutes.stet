// Cheaper characters that read the same, and putting them in a draft.
import unicode
import ./carrier { Carrier }
import ./draft { Draft, Piece }
import ./names/characters { is_apostrophe }
import ./recipients { Row }

// A brace would begin or end a field.
pub type Substitute = Text where not it.has('{') and not it.has('}')

pub data Swap { from: Text, to: Substitute }

// Swaps that are made together. There's only one, except for a pair of brackets.
pub data Substitution { swaps: List<Swap> }

// Fractions are left out, since 1½ would become 11/2.
table lookalike(character: Str) -> Str? {
  "“" or "”" or "„" or "\u{201f}" or "\u{2033}" or "«" or "»" => "\""
  "–" or "—" or "―" or "‒" or "−" or "\u{2010}" or "\u{2011}" or "•" => "-"
  "\t" or "\u{a0}" or "\u{2002}" or "\u{2003}" or "\u{2007}" or "\u{2009}" or "\u{202f}" => " "
  "\u{2028}" or "\u{2029}" => "\n"
  "…"                      => "..."
  "×"                      => "x"
  "|"                      => "/"
  "["                      => "("
  "]"                      => ")"
  "€"                      => "EUR"
  "ß"                      => "ss"
  "æ"                      => "ae"
  "œ"                      => "oe"
  "ø"                      => "o"
  "ł"                      => "l"
  "đ"                      => "d"
  "ı"                      => "i"
  else                     => none
}

// What could stand for a character, the closest first.
fn stand_ins(character: Str) -> List<Text> {
  if is_apostrophe(character) { return ["'"] }
  if lookalike(character) is some(other) { return [other] }
  if character.chars.all(unicode.is_default_ignorable) { return [""] }
  base = unicode.nfd(character).chars.first() else panic("a character isn't empty")
  if not unicode.is_letter(base) { return [] }

  // In other scripts a mark may be a vowel, as in सी, or make another letter, as in й.
  composed = unicode.nfc(character)
  if unicode.script(base) is :latin { [composed, "{base}"] } else { [composed] }
}

// None if the tables lack any of the text.
fn standard_units(rates: Carrier, text: Str) -> Int? {
  (:standard, widths) = rates.encode(text.char_list()) else return none
  widths.sum(width => Int(width))
}

fn cheaper_swap(rates: Carrier, character: Str) -> Swap? {
  now = standard_units(rates, character)
  for to in stand_ins(character) {
    units = standard_units(rates, to) else continue
    if now is some(current) and current <= units { continue }
    return Swap { from: character, to }
  }

  none
}

pub fn has_cheaper(rates: Carrier, character: Str) -> Bool {
  cheaper_swap(rates, character) is not none
}

// Every substitution that this draft has a use for, whether or not it would save a part.
pub fn candidates(rates: Carrier, pieces: [Piece]) -> List<Substitution> {
  characters =
    Set.of(pieces.filter_map(piece => if piece is :plain(text, _) { text } else { none }))
  swaps = characters.filter_map(character => cheaper_swap(rates, character))
  brackets = swaps.filter(swap => swap.from is "[" | "]")
  var found =
    swaps.filter(swap => not brackets.has(swap)).map(swap => Substitution { swaps: [swap] })
  if not brackets.is_empty() { found.push(Substitution { swaps: brackets }) }
  found
}

pub fn apply(pieces: [Piece], substitutions: [Substitution]) -> Draft {
  // Fields and kept names stay as they are, and where they are.
  claim result.size == pieces.size
  claim every i, piece in pieces {
    if piece is :plain(_, _) { result[i] is :plain(_, _) } else { result[i] == piece }
  }

  claim draft.only_rewords(pieces, result)

  // Ordinary text changes only as one of the swaps says.
  claim every i, piece in pieces {
    result[i] == piece or any substitution in substitutions {
      any swap in substitution.swaps {
        piece is :plain(was, _)
          and was == swap.from
          and result[i] is :plain(now, _)
          and now == swap.to
      }
    }
  }

  swaps = substitutions.flat_map(substitution => substitution.swaps)
  pieces.map(piece => {
    if piece is :plain(text, readers)
        and swaps.first_where(swap => swap.from == text) is some(found) {
      :plain(found.to, readers)
    } else {
      piece
    }
  })
}

// Whatever is substituted around a name or a cell, each person is sent it just as it was, in its
// place.
pub proof fn names_are_sent_unchanged(
  pieces: [Piece],
  substitutions: [Substitution],
  start: Size,
  end: Size,
  row: Row,
) {
  require start <= end <= pieces.size
  require every piece in pieces[start..end] { piece is not :plain(_, _) }

  spec changed = apply(pieces, substitutions)
  claim draft.filled_in(changed, row)
    == draft.filled_in(changed[..start], row)
      + draft.filled_in(pieces[start..end], row)
      + draft.filled_in(changed[end..], row)
}
