part of capitalized

// One of the spans begins by `start`, and reaches `end` or else an English ending that does.
spec fn is_found(characters: [Character], spans: [Span], start: Int, end: Int) -> Bool {
  any span in spans {
    span.start <= start
      and (end <= span.end
        or any last in end..=characters.size { is_ending(characters, span.end, last) })
  }
}

spec fn has_every_word(characters: [Character], words: [Span]) -> Bool {
  every start in 0..characters.size {
    every end in start + 1..=characters.size {
      if is_capitalized(characters, start, end) { is_found(characters, words, start, end) }
    }
  }
}

spec fn takes_in_apostrophes(characters: [Character], word: Span, name: Span) -> Bool {
  name.start <= word.start and word.end <= name.end and every mark in 0..characters.size {
    if is_outer_apostrophe(characters, mark) {
      (if is_gap(characters, word.end, mark) { mark < name.end })
        and (if is_gap(characters, mark + 1, word.start) { name.start <= mark })
    }
  }
}

proof fn name_is_found(
  characters: [Character],
  words: [Span],
  found: [Span],
  at: Int,
  start: Int,
  end: Int,
  mark: Int,
) {
  require has_every_word(characters, words), found.size == words.size
  require every i, word in words { takes_in_apostrophes(characters, word, found[i]) }
  require is_capitalized(characters, start, end), not is_in_ending(characters, at)
  require start <= at < end or is_at_edge(characters, at, start, end, mark)
  claim is_inside(found, at)

  // An apostrophe between two letters is inside a longer word.
  from = if at < start and is_letter_at(characters, mark - 1) { mark - 1 } else { start }
  to = if at >= end and is_letter_at(characters, mark + 1) { mark + 2 } else { end }
  prove is_found(characters, words, from, to)

  // So it's in a word that was found, or is an apostrophe that the word takes in.
  prove from <= at < to or is_outer_apostrophe(characters, mark)
}
