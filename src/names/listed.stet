// Finds the recipients' own names in a draft, however they're typed.
import ./characters { Character, Span, is_gap, is_inside, is_letter_at, seen_text }
import ./spellings { Spellings }

// This character is in one of the known names, typed with no letter joined to either end, and
// any invisible characters inside. Or it's invisible, and only such ones part the name from a
// letter.
pub spec fn is_in_listed_name(spellings: Spellings, characters: [Character], at: Int) -> Bool {
  any start in 0..characters.size {
    any end in start + 1..=characters.size {
      is_listed(spellings, characters, start, end) and any letter in 0..characters.size {
        start <= at < end or is_parting(characters, at, start, end, letter)
      }
    }
  }
}

// This character is in a gap between the name and the letter at `letter`.
spec fn is_parting(characters: [Character], at: Int, start: Int, end: Int, letter: Int) -> Bool {
  is_before = letter < at < start and is_gap(characters, letter + 1, start)
  is_after = end <= at < letter and is_gap(characters, end, letter)
  is_letter_at(characters, letter) and (is_before or is_after)
}

spec fn is_listed(spellings: Spellings, characters: [Character], start: Size, end: Size) -> Bool {
  start < end <= characters.size
    and characters[start].is_visible()
    and characters[end - 1].is_visible()
    and characters[start..end].count(Character.is_visible) <= spellings.longest
    and not follows_letter(characters, start)
    and not runs_into_letter(characters, end)
    and not is_possessive(characters, start, end)
    and is_spelled(spellings, characters[start..end])
}

spec fn takes_in_partings(characters: [Character], name: Span, wider: Span) -> Bool {
  wider.start <= name.start and name.end <= wider.end and every letter in 0..characters.size {
    if characters[letter].is_letter() {
      (if is_gap(characters, name.end, letter) { letter <= wider.end })
        and (if is_gap(characters, letter + 1, name.start) { wider.start <= letter + 1 })
    }
  }
}

pub fn find(spellings: Spellings, characters: [Character]) -> List<Span> {
  claim every at in 0..characters.size {
    if is_in_listed_name(spellings, characters, at) { is_inside(result, at) }
  }

  listed_names(spellings, characters).map(name => with_partings(characters, name))
}

fn listed_names(spellings: Spellings, characters: [Character]) -> List<Span> {
  claim every start in 0..characters.size {
    every end in start + 1..=characters.size {
      if is_listed(spellings, characters, start, end) { result.has(Span { start, end }) }
    }
  }

  var found = List<Span>()
  for start in 0..characters.size {
    invariant every from in 0..start {
      every to in from + 1..=characters.size {
        if is_listed(spellings, characters, from, to) { found.has(Span { start: from, end: to }) }
      }
    }

    if not characters[start].is_visible() or follows_letter(characters, start) { continue }
    spec earlier = found
    var length = 0
    for end in start + 1..characters.size + 1 {
      invariant length == characters[start..end - 1].count(Character.is_visible)
      invariant earlier.is_prefix_of(found)
      invariant every to in start + 1..end {
        if is_listed(spellings, characters, start, to) { found.has(Span { start, end: to }) }
      }

      if not characters[end - 1].is_visible() { continue }
      length += 1
      if length > spellings.longest {
        // Every later span is too long as well.
        prove every to in end..=characters.size { not is_listed(spellings, characters, start, to) }

        break
      }

      if runs_into_letter(characters, end) or is_possessive(characters, start, end) { continue }

      if is_spelled(spellings, characters[start..end]) { found.push(Span { start, end }) }
    }
  }

  found
}

fn is_spelled(spellings: Spellings, name: [Character]) -> Bool { spellings.has(seen_text(name)) }

// Takes in the invisible characters that alone part a name from a letter.
fn with_partings(characters: [Character], name: Span) -> Span {
  claim takes_in_partings(characters, name, result)

  var start = name.start, end = name.end
  if characters[..start].find_last_where(Character.is_visible) is some(before)
      and characters[before].is_letter() {
    start = if characters[before].ends_unseen { before } else { before + 1 }
  }

  if characters[end..].find_where(Character.is_visible) is some(gap)
      and characters[end + gap].is_letter() {
    end += gap
  }

  Span { start, end }
}

// What begins here is the rest of a longer word, as ’t is of Don’t.
fn follows_letter(characters: [Character], start: Size) -> Bool {
  is_letter_at(characters, start - 1)
    and characters[start].can_be_in_word()
    and not characters[start - 1].ends_unseen
}

// What ends here is the start of a longer word, as o’ is of o’clock.
fn runs_into_letter(characters: [Character], end: Size) -> Bool {
  is_letter_at(characters, end)
    and characters[end - 1].can_be_in_word()
    and not characters[end - 1].ends_unseen
}

// This is the ’s of a word that doesn't end in a letter, as in {name}’s, 1990’s and Ltd.’s.
fn is_possessive(characters: [Character], start: Size, end: Size) -> Bool {
  start > 0
    and end == start + 2
    and characters[start].is_apostrophe()
    and characters[start + 1].seen is "s" | "S"
    and characters[start - 1].seen.bytes.last() is some('0'..='9' | '.' | ')' | ']' | '}')
}
