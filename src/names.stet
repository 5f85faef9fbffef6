// Finds the people's names that are typed in a message, so that no substitution touches them. It
// errs towards keeping a word, since a missed saving does less harm than a misspelled name.
part proofs/names

import unicode
import ./draft { Draft, Piece }
import ./names/characters {
  apostrophes, can_be_in_word, dashes, has_capital, has_letter, is_apostrophe, is_gap, is_letter,
  is_letter_at, is_visible, joins_letters, visible_characters, without_invisible,
}
import ./names/endings {
  is_before_letter, is_ending, is_in_ending, stem_size, with_endings, without_possessive,
}
import ./names/spellings { Spellings }
import ./recipients { Row }

// Nothing differs, except that some plain pieces are now kept.
pub spec fn only_keeps(before: [Piece], after: [Piece]) -> Bool {
  after.size == before.size and every i, piece in before {
    after[i] == piece or (piece is :plain(text, readers) and after[i] == :kept(text, readers))
  }
}

pub spec fn reads_the_same(before: [Piece], after: [Piece]) -> Bool {
  draft.as_typed(after) == draft.as_typed(before)
    and every row: Row { draft.filled_in(after, row) == draft.filled_in(before, row) }
}

// This character is in one of the known names, typed with no letter joined to either end, and
// any invisible characters inside. Or it's invisible, and only such ones part the name from a
// letter.
pub spec fn is_in_listed_name(
  spellings: Spellings,
  pieces: [Piece],
  characters: [Text],
  at: Int,
) -> Bool {
  any start in 0..characters.size {
    any end in start + 1..=characters.size {
      is_listed(spellings, pieces, characters, start, end) and any letter in 0..characters.size {
        start <= at < end or is_parting(characters, at, start, end, letter)
      }
    }
  }
}

// This character is in a gap between the name and the letter at `letter`.
spec fn is_parting(characters: [Text], at: Int, start: Int, end: Int, letter: Int) -> Bool {
  is_before = letter < at < start and is_gap(characters, letter + 1, start)
  is_after = end <= at < letter and is_gap(characters, end, letter)
  is_letter_at(characters, letter) and (is_before or is_after)
}

spec fn is_listed(
  spellings: Spellings,
  pieces: [Piece],
  characters: [Text],
  start: Size,
  end: Size,
) -> Bool {
  start < end <= characters.size
    and pieces.size == characters.size
    and is_visible(characters[start])
    and is_visible(characters[end - 1])
    and characters[start..end].count(is_visible) <= spellings.longest
    and not follows_letter(pieces, characters, start)
    and not runs_into_letter(pieces, characters, end)
    and not is_possessive(characters, start, end)
    and spellings.has(characters[start..end].join(""))
}

// This character is in a word that has a capital, or is an apostrophe that touches one, whatever
// else the message holds. Invisible characters may come between the two, and count as well. English
// endings are left out.
pub spec fn is_in_capitalized_name(characters: [Text], at: Int) -> Bool {
  0 <= at < characters.size
    and not is_in_ending(characters, at)
    and any start in 0..characters.size {
      any end in start + 1..=characters.size {
        is_capitalized(characters, start, end) and any mark in 0..characters.size {
          start <= at < end or is_at_edge(characters, at, start, end, mark)
        }
      }
    }
}

// This character is an apostrophe beside the word, at `mark`, or is between the two.
spec fn is_at_edge(characters: [Text], at: Int, start: Int, end: Int, mark: Int) -> Bool {
  is_before = mark <= at < start and is_gap(characters, mark + 1, start)
  is_after =
    end <= at <= mark and is_gap(characters, end, mark) and not is_in_ending(characters, end - 1)
  0 <= mark < characters.size and is_apostrophe(characters[mark]) and (is_before or is_after)
}

// Letters, with perhaps some apostrophes, hyphens and invisible characters between them.
spec fn is_run(characters: [Text], start: Int, end: Int) -> Bool {
  0 <= start < end <= characters.size
    and is_letter(characters[start])
    and is_letter(characters[end - 1])
    and every at in start..end { is_letter(characters[at]) or joins_letters(characters[at]) }
}

spec fn is_capitalized(characters: [Text], start: Int, end: Int) -> Bool {
  is_run(characters, start, end) and any at in start..end { has_capital(characters[at]) }
}

// Turns each plain piece that's part of a name into a kept one.
pub fn protect(spellings: Spellings, take pieces: Draft) -> Draft {
  claim only_keeps(old pieces, result)
  claim every headings: List<Text> {
    if draft.is_whole(headings, old pieces) { draft.is_whole(headings, result) }
  } by {
    draft.stays_well_formed(headings, old pieces, result)
  }

  claim reads_the_same(old pieces, result) by { keeping_changes_no_text(old pieces, result) }
  claim every at, piece in result {
    if is_in_capitalized_name(visible_characters(old pieces), at) { piece is not :plain(_, _) }
  }

  claim every at, piece in result {
    if is_in_listed_name(spellings, old pieces, visible_characters(old pieces), at) {
      piece is not :plain(_, _)
    }
  }

  characters = visible_characters(pieces)
  keep(pieces, listed_with_partings(spellings, pieces, characters) + capitalized_names(characters))
}

fn keep(take pieces: Draft, spans: [(Int, Int)]) -> Draft {
  claim only_keeps(old pieces, result)
  claim every at in 0..result.size {
    if is_inside(spans, at) { result[at] is not :plain(_, _) }
  }

  for (start, end) in spans {
    for at in start..end {
      if pieces[at] is :plain(text, readers) { pieces[at] = :kept(text, readers) }
    }
  }

  pieces
}

fn listed_with_partings(
  spellings: Spellings,
  pieces: [Piece],
  characters: [Text],
) -> List<(Int, Int)> {
  claim every at in 0..characters.size {
    if is_in_listed_name(spellings, pieces, characters, at) { is_inside(result, at) }
  }

  listed_names(spellings, pieces, characters).map(name => with_partings(pieces, characters, name))
}

fn listed_names(spellings: Spellings, pieces: [Piece], characters: [Text]) -> List<(Int, Int)> {
  claim every start in 0..characters.size {
    every end in start + 1..=characters.size {
      if is_listed(spellings, pieces, characters, start, end) { result.has((start, end)) }
    }
  }

  var found = List<(Int, Int)>()
  for start in 0..characters.size {
    invariant every from in 0..start {
      every to in from + 1..=characters.size {
        if is_listed(spellings, pieces, characters, from, to) { found.has((from, to)) }
      }
    }

    if not is_visible(characters[start]) or follows_letter(pieces, characters, start) { continue }
    spec earlier = found
    var length = 0
    for end in start + 1..characters.size + 1 {
      invariant length == characters[start..end - 1].count(is_visible)
      invariant earlier.is_prefix_of(found)
      invariant every to in start + 1..end {
        if is_listed(spellings, pieces, characters, start, to) { found.has((start, to)) }
      }

      if not is_visible(characters[end - 1]) { continue }
      length += 1
      if length > spellings.longest {
        // Every later span is too long as well.
        prove every to in end..=characters.size {
          not is_listed(spellings, pieces, characters, start, to)
        }

        break
      }

      if runs_into_letter(pieces, characters, end) or is_possessive(characters, start, end) {
        continue
      }

      if spellings.has(characters[start..end].join("")) { found.push((start, end)) }
    }
  }

  found
}

// Takes in the invisible characters that alone part a name from a letter.
fn with_partings(pieces: [Piece], characters: [Text], name: (Int, Int)) -> (Int, Int) {
  claim takes_in_partings(characters, name, result)

  var (start, end) = name
  if characters[..start].find_last_where(is_visible) is some(before)
      and is_letter(characters[before]) {
    start = if ends_unseen(pieces[before]) { before } else { before + 1 }
  }

  if characters[end..].find_where(is_visible) is some(gap) and is_letter(characters[end + gap]) {
    end += gap
  }

  (start, end)
}

// What begins here is the rest of a longer word, as ’t is of Don’t.
fn follows_letter(pieces: [Piece], characters: [Text], start: Size) -> Bool {
  is_letter_at(characters, start - 1)
    and can_be_in_word(characters[start])
    and not ends_unseen(pieces[start - 1])
}

// What ends here is the start of a longer word, as o’ is of o’clock.
fn runs_into_letter(pieces: [Piece], characters: [Text], end: Size) -> Bool {
  is_letter_at(characters, end)
    and can_be_in_word(characters[end - 1])
    and not ends_unseen(pieces[end - 1])
}

// This is the ’s of a word that doesn't end in a letter, as in {name}’s, 1990’s and Ltd.’s.
fn is_possessive(characters: [Text], start: Size, end: Size) -> Bool {
  start > 0
    and end == start + 2
    and is_apostrophe(characters[start])
    and characters[start + 1] is "s" | "S"
    and characters[start - 1].bytes.last() is some('0'..='9' | '.' | ')' | ']' | '}')
}

// Some invisible characters, such as a joiner, share a piece with the character before them.
fn ends_unseen(piece: Piece) -> Bool {
  typed = piece.typed()
  not typed.is_ascii()
    and typed.char_list().last() is some(char)
    and unicode.is_default_ignorable(char)
}

// Each capitalized word, with an apostrophe at either end. That may be a quotation mark, but
// nothing tells ‘Bring water’ from ‘Aisha has the crews’.
fn capitalized_names(characters: [Text]) -> List<(Int, Int)> {
  claim every at in 0..characters.size {
    if is_in_capitalized_name(characters, at) { is_inside(result, at) }
  }

  words = capitalized_words(characters)
  found = words.map(word => with_apostrophes(characters, word))

  prove every at in 0..characters.size {
    every start in 0..characters.size {
      every end in start + 1..=characters.size {
        every mark in 0..characters.size {
          if is_capitalized(characters, start, end)
              and not is_in_ending(characters, at)
              and (start <= at < end or is_at_edge(characters, at, start, end, mark)) {
            is_inside(found, at)
          }
        }
      }
    }
  } by {
    name_is_found(characters, words, found, at, start, end, mark)
  }

  found
}

fn with_apostrophes(characters: [Text], word: (Int, Int)) -> (Int, Int) {
  claim takes_in_apostrophes(characters, word, result)

  var (start, end) = word
  if characters[..start].find_last_where(is_visible) is some(before)
      and is_outer_apostrophe(characters, before) {
    start = before
  }

  if characters[end..].find_where(is_visible) is some(gap)
      and is_outer_apostrophe(characters, end + gap) {
    end += gap + 1
  }

  (start, end)
}

fn is_outer_apostrophe(characters: [Text], at: Int) -> Bool {
  0 <= at < characters.size
    and is_apostrophe(characters[at])
    and not (is_letter_at(characters, at - 1) and is_letter_at(characters, at + 1))
}

// Each word that has a capital anywhere, as d’Arcy does, without an ending such as ’s.
fn capitalized_words(characters: [Text]) -> List<(Int, Int)> {
  claim has_every_word(characters, result)

  var found = List<(Int, Int)>(), start = 0
  while start < characters.size {
    invariant not is_between_letters(characters, start)
    invariant every from in 0..start {
      every end in from + 1..=characters.size {
        if is_capitalized(characters, from, end) { is_found(characters, found, from, end) }
      }
    }

    word = characters[start..word_end(characters, start)]
    if word.any(has_capital) { found.push((start, start + stem_size(word))) }
    start += max(word.size, 1)
  }

  found
}

// A word runs from a letter to a letter, and may have whatever joins letters inside.
fn word_end(characters: [Text], start: Int) -> Int {
  proved require 0 <= start < characters.size
  claim start <= result <= characters.size
  claim (result > start) == is_letter(characters[start])
  claim if result > start {
    not is_letter_at(characters, result) and not is_before_letter(characters, result)
  }

  claim every from in start..result {
    every later in result + 1..=characters.size { not is_run(characters, from, later) }
  }

  var end = start
  for at in start..characters.size {
    invariant start <= end <= at and (at > start) == (end > start)
    invariant every skipped in end..at { not is_letter(characters[skipped]) }

    if is_letter(characters[at]) {
      end = at + 1
    } else if at == start or not joins_letters(characters[at]) {
      break
    }
  }

  end
}

fn is_between_letters(characters: [Text], at: Int) -> Bool {
  is_letter_at(characters, at - 1) and is_letter_at(characters, at)
}
