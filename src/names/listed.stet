// Finds the recipients' own names in a draft, however they're typed.
import ./characters { Character, Span, is_gap, is_inside, is_letter_at, neighbors, seen_text }
import ./endings
import ./spellings { Spellings }

// This character is in one of the known names, typed with no letter joined to either end, and
// any invisible characters inside. Or it's invisible, and only such ones part the name from a
// letter.
pub spec fn is_in_listed_name(spellings: Spellings, characters: [Character], at: Int) -> Bool {
  any start in 0..characters.size {
    any end in start + 1..=characters.size {
      is_listed(spellings, characters, start, end) and any letter in 0..characters.size {
        start <= at < end or is_parting(characters, at, start, end, letter)
      }
    }
  }
}

// This character is in a gap between the name and the letter at `letter`.
spec fn is_parting(characters: [Character], at: Int, start: Int, end: Int, letter: Int) -> Bool {
  is_before = letter < at < start and is_gap(characters, letter + 1, start)
  is_after = end <= at < letter and is_gap(characters, end, letter)
  is_letter_at(characters, letter) and (is_before or is_after)
}

spec fn is_listed(spellings: Spellings, characters: [Character], start: Size, end: Size) -> Bool {
  start < end <= characters.size
    and characters[start].is_visible()
    and characters[end - 1].is_visible()
    and characters[start..end].count(Character.is_visible) <= spellings.longest
    and not is_end_of_word(characters, Span { start, end })
    and not is_start_of_word(characters, Span { start, end })
    and is_spelled(spellings, characters, Span { start, end })
}

spec fn takes_in_partings(characters: [Character], name: Span, wider: Span) -> Bool {
  wider.start <= name.start and name.end <= wider.end and every letter in 0..characters.size {
    if characters[letter].is_letter() {
      (if is_gap(characters, name.end, letter) { letter <= wider.end })
        and (if is_gap(characters, letter + 1, name.start) { wider.start <= letter + 1 })
    }
  }
}

pub fn find(spellings: Spellings, characters: [Character]) -> List<Span> {
  claim every at in 0..characters.size {
    if is_in_listed_name(spellings, characters, at) { is_inside(result, at) }
  }

  listed_names(spellings, characters).map(name => with_partings(characters, name))
}

fn listed_names(spellings: Spellings, characters: [Character]) -> List<Span> {
  claim every start in 0..characters.size {
    every end in start + 1..=characters.size {
      if is_listed(spellings, characters, start, end) { result.has(Span { start, end }) }
    }
  }

  var found = List<Span>()
  for start in 0..characters.size {
    invariant every from in 0..start {
      every to in from + 1..=characters.size {
        if is_listed(spellings, characters, from, to) { found.has(Span { start: from, end: to }) }
      }
    }

    // If the first character alone carries on a word, so does every span that begins with it.
    first = Span { start, end: start + 1 }
    if not characters[start].is_visible() or is_end_of_word(characters, first) { continue }

    spec earlier = found
    var length = 0
    for end in start + 1..characters.size + 1 {
      invariant length == characters[start..end - 1].count(Character.is_visible)
      invariant earlier.is_prefix_of(found)
      invariant every to in start + 1..end {
        if is_listed(spellings, characters, start, to) { found.has(Span { start, end: to }) }
      }

      if not characters[end - 1].is_visible() { continue }
      length += 1
      if length > spellings.longest {
        // Every later span is too long as well.
        prove every to in end..=characters.size { not is_listed(spellings, characters, start, to) }

        break
      }

      span = Span { start, end }
      if is_start_of_word(characters, span) or is_end_of_word(characters, span) { continue }
      if is_spelled(spellings, characters, span) { found.push(span) }
    }
  }

  found
}

// The span is only the end of a longer word, as ’t is of Don’t, and ’s of 1990’s.
fn is_end_of_word(characters: [Character], span: Span) -> Bool {
  if span.start == 0 { return false }
  match characters[span.start - 1].sequel() {
    :rest_of_word => characters[span.start].can_be_in_word()
    :possessive => endings.is_possessive(characters[span.start..span.end])
    // A name may follow an apostrophe or a dash, as in d’zoë.
    :letter | :nothing => false
  }
}

// The span is only the start of a longer word, as o’ is of o’clock.
fn is_start_of_word(characters: [Character], span: Span) -> Bool {
  is_letter_at(characters, span.end)
    and characters[span.end - 1].sequel() is :rest_of_word | :letter
}

fn is_spelled(spellings: Spellings, characters: [Character], span: Span) -> Bool {
  spellings.has(seen_text(characters[span.start..span.end]))
}

// Takes in the invisible characters that alone part a name from a letter.
fn with_partings(characters: [Character], name: Span) -> Span {
  claim takes_in_partings(characters, name, result)

  (before, after) = neighbors(characters, name)
  var wider = name
  if before is some(at) and characters[at].is_letter() {
    // If its word can't go on, a parting clings to the letter, and they're kept together.
    wider.start = if characters[at].sequel() is :rest_of_word { at + 1 } else { at }
  }

  if after is some(at) and characters[at].is_letter() { wider.end = at }
  wider
}
