// English endings after an apostrophe, as in Zoë’s, Don’t and We’ll, which are no part of a name.
import ./characters { Character, apostrophes, has_letter, is_gap, is_letter_at, seen_text }

// What may follow a pronoun's apostrophe. Any word takes the s.
const pronoun_endings = ["s", "d", "ll", "m", "re", "ve"]

// Words that a capital doesn't make a name, though they're built like O’Neil and Sa’d.
const pronouns = ["i", "we", "you", "he", "she", "it", "they", "who", "that", "there", "what"]

// The words that take n’t, without its ’t.
const negatives = [
  "ain", "aren", "can", "couldn", "didn", "doesn", "don", "hadn", "hasn", "haven", "isn", "mightn",
  "mustn", "needn", "oughtn", "shan", "shouldn", "wasn", "weren", "won", "wouldn",
]

// This character is in an English ending: the ’s of any word, or the end of a known contraction.
pub spec fn is_in_ending(characters: [Character], at: Int) -> Bool {
  any apostrophe in 0..characters.size {
    any end in apostrophe + 1..=characters.size {
      apostrophe <= at < end and is_ending(characters, apostrophe, end)
    }
  }
}

pub spec fn is_ending(characters: [Character], start: Int, end: Int) -> Bool {
  0 <= start < end <= characters.size
    and characters[start].is_apostrophe()
    and not is_before_letter(characters, end)
    and any first in 0..=start {
      not is_letter_at(characters, first - 1)
        and takes_ending(characters[first..start], characters[start + 1..end])
    }
}

pub spec fn is_before_letter(characters: [Character], at: Int) -> Bool {
  any next in 0..characters.size {
    is_gap(characters, at, next) and characters[next].is_letter()
  }
}

fn takes_ending(stem: [Character], ending: [Character]) -> Bool {
  match seen_text(ending).lower_ascii() {
    "s" => true
    "t" => negatives.has(seen_text(stem).lower_ascii())
    other => pronoun_endings.has(other) and pronouns.has(seen_text(stem).lower_ascii())
  }
}

// How much of a word is left without an English ending, as in Zoë’s, Don’t and We’ll.
pub fn stem_size(word: [Character]) -> Int {
  claim 0 <= result <= word.size
  claim result == word.size or is_ending(word, result, word.size)

  apostrophe = word.find_last_where(Character.is_apostrophe) else return word.size
  if takes_ending(word[..apostrophe], word[apostrophe + 1..]) { apostrophe } else { word.size }
}

// A name that ends in an apostrophe shares it with an English ending, as in Achieng’s.
pub fn with_endings(name: Str) -> List<Text> {
  var stem: Text = name
  is_open = stem.pop() is some(last) and apostrophes.has(last)
  if not is_open or not has_letter(stem) or pronouns.has(stem.lower_ascii()) { return [] }
  pronoun_endings.map(ending => name + ending)
}

pub fn is_possessive(ending: [Character]) -> Bool {
  ending is [mark, letter] and mark.is_apostrophe() and letter.seen is "s" | "S"
}

// None if the word doesn't end in ’s.
pub fn without_possessive(word: Str) -> Text? {
  var rest: Text = try (word.strip_suffix("s") else word.strip_suffix("S"))
  if apostrophes.has(try rest.pop()) { rest } else { none }
}
