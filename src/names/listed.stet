// Finds the recipients' own names in a draft, however they're typed.
import unicode
import ../draft { Piece }
import ./characters {
  can_be_in_word, is_apostrophe, is_gap, is_inside, is_letter, is_letter_at, is_visible,
}
import ./spellings { Spellings }

// This character is in one of the known names, typed with no letter joined to either end, and
// any invisible characters inside. Or it's invisible, and only such ones part the name from a
// letter.
pub spec fn is_in_listed_name(
  spellings: Spellings,
  pieces: [Piece],
  characters: [Text],
  at: Int,
) -> Bool {
  any start in 0..characters.size {
    any end in start + 1..=characters.size {
      is_listed(spellings, pieces, characters, start, end) and any letter in 0..characters.size {
        start <= at < end or is_parting(characters, at, start, end, letter)
      }
    }
  }
}

// This character is in a gap between the name and the letter at `letter`.
spec fn is_parting(characters: [Text], at: Int, start: Int, end: Int, letter: Int) -> Bool {
  is_before = letter < at < start and is_gap(characters, letter + 1, start)
  is_after = end <= at < letter and is_gap(characters, end, letter)
  is_letter_at(characters, letter) and (is_before or is_after)
}

spec fn is_listed(
  spellings: Spellings,
  pieces: [Piece],
  characters: [Text],
  start: Size,
  end: Size,
) -> Bool {
  start < end <= characters.size
    and pieces.size == characters.size
    and is_visible(characters[start])
    and is_visible(characters[end - 1])
    and characters[start..end].count(is_visible) <= spellings.longest
    and not follows_letter(pieces, characters, start)
    and not runs_into_letter(pieces, characters, end)
    and not is_possessive(characters, start, end)
    and spellings.has(characters[start..end].join(""))
}

spec fn takes_in_partings(characters: [Text], name: (Int, Int), wider: (Int, Int)) -> Bool {
  wider.0 <= name.0 and name.1 <= wider.1 and every letter in 0..characters.size {
    if is_letter(characters[letter]) {
      (if is_gap(characters, name.1, letter) { letter <= wider.1 })
        and (if is_gap(characters, letter + 1, name.0) { wider.0 <= letter + 1 })
    }
  }
}

pub fn find(spellings: Spellings, pieces: [Piece], characters: [Text]) -> List<(Int, Int)> {
  claim every at in 0..characters.size {
    if is_in_listed_name(spellings, pieces, characters, at) { is_inside(result, at) }
  }

  listed_names(spellings, pieces, characters).map(name => with_partings(pieces, characters, name))
}

fn listed_names(spellings: Spellings, pieces: [Piece], characters: [Text]) -> List<(Int, Int)> {
  claim every start in 0..characters.size {
    every end in start + 1..=characters.size {
      if is_listed(spellings, pieces, characters, start, end) { result.has((start, end)) }
    }
  }

  var found = List<(Int, Int)>()
  for start in 0..characters.size {
    invariant every from in 0..start {
      every to in from + 1..=characters.size {
        if is_listed(spellings, pieces, characters, from, to) { found.has((from, to)) }
      }
    }

    if not is_visible(characters[start]) or follows_letter(pieces, characters, start) { continue }
    spec earlier = found
    var length = 0
    for end in start + 1..characters.size + 1 {
      invariant length == characters[start..end - 1].count(is_visible)
      invariant earlier.is_prefix_of(found)
      invariant every to in start + 1..end {
        if is_listed(spellings, pieces, characters, start, to) { found.has((start, to)) }
      }

      if not is_visible(characters[end - 1]) { continue }
      length += 1
      if length > spellings.longest {
        // Every later span is too long as well.
        prove every to in end..=characters.size {
          not is_listed(spellings, pieces, characters, start, to)
        }

        break
      }

      if runs_into_letter(pieces, characters, end) or is_possessive(characters, start, end) {
        continue
      }

      if spellings.has(characters[start..end].join("")) { found.push((start, end)) }
    }
  }

  found
}

// Takes in the invisible characters that alone part a name from a letter.
fn with_partings(pieces: [Piece], characters: [Text], name: (Int, Int)) -> (Int, Int) {
  claim takes_in_partings(characters, name, result)

  var (start, end) = name
  if characters[..start].find_last_where(is_visible) is some(before)
      and is_letter(characters[before]) {
    start = if ends_unseen(pieces[before]) { before } else { before + 1 }
  }

  if characters[end..].find_where(is_visible) is some(gap) and is_letter(characters[end + gap]) {
    end += gap
  }

  (start, end)
}

// What begins here is the rest of a longer word, as ’t is of Don’t.
fn follows_letter(pieces: [Piece], characters: [Text], start: Size) -> Bool {
  is_letter_at(characters, start - 1)
    and can_be_in_word(characters[start])
    and not ends_unseen(pieces[start - 1])
}

// What ends here is the start of a longer word, as o’ is of o’clock.
fn runs_into_letter(pieces: [Piece], characters: [Text], end: Size) -> Bool {
  is_letter_at(characters, end)
    and can_be_in_word(characters[end - 1])
    and not ends_unseen(pieces[end - 1])
}

// This is the ’s of a word that doesn't end in a letter, as in {name}’s, 1990’s and Ltd.’s.
fn is_possessive(characters: [Text], start: Size, end: Size) -> Bool {
  start > 0
    and end == start + 2
    and is_apostrophe(characters[start])
    and characters[start + 1] is "s" | "S"
    and characters[start - 1].bytes.last() is some('0'..='9' | '.' | ')' | ']' | '}')
}

// Some invisible characters, such as a joiner, share a piece with the character before them.
fn ends_unseen(piece: Piece) -> Bool {
  typed = piece.typed()
  not typed.is_ascii()
    and typed.char_list().last() is some(char)
    and unicode.is_default_ignorable(char)
}
