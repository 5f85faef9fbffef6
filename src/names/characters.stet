// A draft as names are looked for in it, with one Character for each of its pieces.
import unicode
import ../draft { Piece }

// The straight apostrophe, and every mark that it may be substituted for.
pub const apostrophes: [Char; 11] = ['\'', '’', '‘', '‚', '‛', 'ʼ', '´', '`', '′', '‹', '›']

// The hyphen, and every mark that it may be substituted for.
pub const dashes: [Char; 9] = ['-', '–', '—', '―', '‒', '−', '\u{2010}', '\u{2011}', '•']

// `seen` is what can be seen of a piece, so it's empty for an invisible character. Some invisible
// ones, such as a joiner, have no piece of their own, and cling to the end of the one before them.
pub type Character { pub readonly seen: Text, ends_unseen: Bool }

// The characters from `start` up to `end`.
pub data Span { start: Size, end: Size }

pub spec fn is_inside(spans: [Span], at: Int) -> Bool {
  any span in spans { span.start <= at < span.end }
}

// There's nothing to be seen from `start` up to `end`.
pub spec fn is_gap(characters: [Character], start: Int, end: Int) -> Bool {
  0 <= start <= end <= characters.size
    and every at in start..end { not characters[at].is_visible() }
}

pub fn characters_of(pieces: [Piece]) -> List<Character> {
  claim result.size == pieces.size
    and every i, piece in pieces { result[i].seen == without_invisible(piece.typed()) }

  pieces.map(piece => {
    typed = piece.typed()
    Character {
      seen: without_invisible(typed),
      ends_unseen: not typed.is_ascii()
        and typed.char_list().last() is some(last)
        and unicode.is_default_ignorable(last),
    }
  })
}

pub fn without_invisible(text: Str) -> Text {
  unicode.split_where(text, unicode.is_default_ignorable).join("")
}

pub fn seen_text(characters: [Character]) -> Text {
  var text = ""
  for character in characters { text.add(character.seen) }
  text
}

// Where the nearest visible character is, before a span and after it.
pub fn neighbors(characters: [Character], span: Span) -> (Size?, Size?) {
  before = characters[..span.start].find_last_where(Character.is_visible)
  gap = characters[span.end..].find_where(Character.is_visible) else return (before, none)
  (before, span.end + gap)
}

pub fn Character.is_visible(self) -> Bool { not @seen.is_empty() }

// A field such as {name} is one piece, and starts with a brace, so it's no letter. An accent counts
// as one, since an invisible character may have parted it from its own. Unicode calls ʼ a letter,
// but here it's an apostrophe like the rest.
pub fn Character.is_letter(self) -> Bool {
  @seen.chars.first() is some(char)
    and not @is_apostrophe()
    and (unicode.is_letter(char) or unicode.category(char) is :nonspacing_mark | :spacing_mark)
}

pub fn is_letter_at(characters: [Character], at: Int) -> Bool {
  0 <= at < characters.size and characters[at].is_letter()
}

pub fn Character.has_capital(self) -> Bool { @seen != unicode.lower(@seen) }

pub fn Character.is_apostrophe(self) -> Bool { is_apostrophe(@seen) }

pub fn is_apostrophe(text: Str) -> Bool {
  text.chars.first() is some(char) and text.size == char.utf8_size() and apostrophes.has(char)
}

pub fn Character.joins_letters(self) -> Bool {
  @is_apostrophe() or @seen is "-" | "\u{2010}" | "\u{2011}" or not @is_visible()
}

fn Character.is_dash(self) -> Bool { @seen.chars.first() is some(char) and dashes.has(char) }

pub fn Character.can_be_in_word(self) -> Bool { @is_letter() or @is_apostrophe() or @is_dash() }

// What may come straight after a character as more of the same word.
pub type Sequel =
  // After a letter, whatever can be in a word.
  | rest_of_word
  // After an apostrophe or a dash, as in o’clock.
  | letter
  // After a number, an abbreviation, a bracket or a field, as in 1990’s, Ltd.’s and {name}’s.
  | possessive
  | nothing

pub fn Character.sequel(self) -> Sequel {
  // An invisible character parts two words, whether or not it has a piece of its own.
  if not @ends_unseen {
    if @is_letter() { return :rest_of_word }
    if @is_apostrophe() or @is_dash() { return :letter }
  }

  if @seen.bytes.last() is some('0'..='9' | '.' | ')' | ']' | '}') { :possessive } else { :nothing }
}

pub fn has_letter(name: Str) -> Bool { name.char_list().any(unicode.is_letter) }
