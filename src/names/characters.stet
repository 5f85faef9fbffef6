// What counts as a letter, an apostrophe or a dash, and what can't be seen.
//
// Names are looked for in `characters`, which is what can be seen of each piece of the draft. So an
// invisible character is an empty text there.
import unicode
import ../draft { Piece }

// The straight apostrophe, and every mark that it may be substituted for.
pub const apostrophes: [Char; 11] = ['\'', '’', '‘', '‚', '‛', 'ʼ', '´', '`', '′', '‹', '›']

// The hyphen, and every mark that it may be substituted for.
pub const dashes: [Char; 9] = ['-', '–', '—', '―', '‒', '−', '\u{2010}', '\u{2011}', '•']

// There's nothing to be seen from `start` up to `end`.
pub spec fn is_gap(characters: [Text], start: Int, end: Int) -> Bool {
  0 <= start <= end <= characters.size and every at in start..end { not is_visible(characters[at]) }
}

pub spec fn is_inside(spans: [(Int, Int)], at: Int) -> Bool {
  any span in spans { span.0 <= at < span.1 }
}

pub fn visible_characters(pieces: [Piece]) -> List<Text> {
  claim result.size == pieces.size
    and every i, piece in pieces { result[i] == without_invisible(piece.typed()) }

  pieces.map(piece => without_invisible(piece.typed()))
}

pub fn without_invisible(text: Str) -> Text {
  unicode.split_where(text, unicode.is_default_ignorable).join("")
}

pub fn is_visible(character: Str) -> Bool { not character.is_empty() }

// A field such as {name} is one piece, and starts with a brace, so it's no letter. An accent counts
// as one, since an invisible character may have parted it from its own. Unicode calls ʼ a letter,
// but here it's an apostrophe like the rest.
pub fn is_letter(character: Str) -> Bool {
  character.chars.first() is some(char)
    and not is_apostrophe(character)
    and (unicode.is_letter(char) or unicode.category(char) is :nonspacing_mark | :spacing_mark)
}

pub fn is_letter_at(characters: [Text], at: Int) -> Bool {
  0 <= at < characters.size and is_letter(characters[at])
}

pub fn has_capital(character: Str) -> Bool { character != unicode.lower(character) }

pub fn is_apostrophe(character: Str) -> Bool {
  character.chars.first() is some(char)
    and character.size == char.utf8_size()
    and apostrophes.has(char)
}

pub fn joins_letters(character: Str) -> Bool {
  is_apostrophe(character)
    or character is "-" | "\u{2010}" | "\u{2011}"
    or not is_visible(character)
}

pub fn can_be_in_word(character: Str) -> Bool {
  is_letter(character)
    or is_apostrophe(character)
    or (character.chars.first() is some(char) and dashes.has(char))
}

pub fn has_letter(name: Str) -> Bool { name.char_list().any(unicode.is_letter) }
