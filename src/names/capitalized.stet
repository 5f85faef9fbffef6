// Finds the words that have a capital, since any of them may be a name.
part proofs/capitalized

import ./characters { Character, Span, is_gap, is_inside, is_letter_at, neighbors }
import ./endings { is_before_letter, is_ending, is_in_ending, stem_size }

// This character is in a word that has a capital, or is an apostrophe that touches one, whatever
// else the message holds. Invisible characters may come between the two, and count as well. English
// endings are left out.
pub spec fn is_in_capitalized_name(characters: [Character], at: Int) -> Bool {
  0 <= at < characters.size
    and not is_in_ending(characters, at)
    and any start in 0..characters.size {
      any end in start + 1..=characters.size {
        is_capitalized(characters, start, end) and any mark in 0..characters.size {
          start <= at < end or is_at_edge(characters, at, start, end, mark)
        }
      }
    }
}

// This character is an apostrophe beside the word, at `mark`, or is between the two.
spec fn is_at_edge(characters: [Character], at: Int, start: Int, end: Int, mark: Int) -> Bool {
  is_before = mark <= at < start and is_gap(characters, mark + 1, start)
  is_after =
    end <= at <= mark and is_gap(characters, end, mark) and not is_in_ending(characters, end - 1)
  0 <= mark < characters.size and characters[mark].is_apostrophe() and (is_before or is_after)
}

// Letters, with perhaps some apostrophes, hyphens and invisible characters between them.
spec fn is_run(characters: [Character], start: Int, end: Int) -> Bool {
  0 <= start < end <= characters.size
    and characters[start].is_letter()
    and characters[end - 1].is_letter()
    and every at in start..end { characters[at].is_letter() or characters[at].joins_letters() }
}

spec fn is_capitalized(characters: [Character], start: Int, end: Int) -> Bool {
  is_run(characters, start, end) and any at in start..end { characters[at].has_capital() }
}

// Each capitalized word, with an apostrophe at either end. That may be a quotation mark, but
// nothing tells ‘Bring water’ from ‘Aisha has the crews’.
pub fn find(characters: [Character]) -> List<Span> {
  claim every at in 0..characters.size {
    if is_in_capitalized_name(characters, at) { is_inside(result, at) }
  }

  words = capitalized_words(characters)
  found = words.map(word => with_apostrophes(characters, word))

  prove every at in 0..characters.size {
    every start in 0..characters.size {
      every end in start + 1..=characters.size {
        every mark in 0..characters.size {
          if is_capitalized(characters, start, end)
              and not is_in_ending(characters, at)
              and (start <= at < end or is_at_edge(characters, at, start, end, mark)) {
            is_inside(found, at)
          }
        }
      }
    }
  } by {
    name_is_found(characters, words, found, at, start, end, mark)
  }

  found
}

fn with_apostrophes(characters: [Character], word: Span) -> Span {
  claim takes_in_apostrophes(characters, word, result)

  (before, after) = neighbors(characters, word)
  var name = word
  if before is some(at) and is_outer_apostrophe(characters, at) { name.start = at }
  if after is some(at) and is_outer_apostrophe(characters, at) { name.end = at + 1 }
  name
}

fn is_outer_apostrophe(characters: [Character], at: Int) -> Bool {
  0 <= at < characters.size
    and characters[at].is_apostrophe()
    and not (is_letter_at(characters, at - 1) and is_letter_at(characters, at + 1))
}

// Each word that has a capital anywhere, as d’Arcy does, without an ending such as ’s.
fn capitalized_words(characters: [Character]) -> List<Span> {
  claim has_every_word(characters, result)

  var found = List<Span>(), start = 0
  while start < characters.size {
    invariant not is_between_letters(characters, start)
    invariant every from in 0..start {
      every end in from + 1..=characters.size {
        if is_capitalized(characters, from, end) { is_found(characters, found, from, end) }
      }
    }

    word = characters[start..word_end(characters, start)]
    if word.any(Character.has_capital) { found.push(Span { start, end: start + stem_size(word) }) }
    start += max(word.size, 1)
  }

  found
}

// A word runs from a letter to a letter, and may have whatever joins letters inside.
fn word_end(characters: [Character], start: Int) -> Int {
  proved require 0 <= start < characters.size
  claim start <= result <= characters.size
  claim (result > start) == characters[start].is_letter()
  claim if result > start {
    not is_letter_at(characters, result) and not is_before_letter(characters, result)
  }

  claim every from in start..result {
    every later in result + 1..=characters.size { not is_run(characters, from, later) }
  }

  var end = start
  for at in start..characters.size {
    invariant start <= end <= at and (at > start) == (end > start)
    invariant every skipped in end..at { not characters[skipped].is_letter() }

    if characters[at].is_letter() {
      end = at + 1
    } else if at == start or not characters[at].joins_letters() {
      break
    }
  }

  end
}

fn is_between_letters(characters: [Character], at: Int) -> Bool {
  is_letter_at(characters, at - 1) and is_letter_at(characters, at)
}
