// The spellings of the recipients' names, which are worked out once from the list.
import unicode
import ../recipients { Recipient }
import ./characters { apostrophes, dashes, has_letter, without_invisible }
import ./endings { with_endings, without_possessive }

// Every spelling that a name on the list may have in a message, each stored as its `key`. `longest`
// counts the code points of a key, which is the most visible characters that it can be typed in.
pub type Spellings { keys: Set<Text> = Set(), pub readonly longest: Int = 0 }

// A name with no letter isn't looked for, or a list's dash would protect every dash.
pub spec fn Spellings.knows(self, name: Str) -> Bool {
  if has_letter(name) { @has(name) and key(name).char_count() <= @longest }
}

pub spec fn Spellings.knows_all(self, people: [Recipient]) -> Bool {
  every person in people {
    every name in spellings_of(person.name) { @knows(name) }
  }
}

pub fn Spellings.of(people: [Recipient]) -> Spellings {
  claim result.knows_all(people)

  var spellings = Spellings {}
  for done, person in people {
    for name in spellings_of(person.name) {
      invariant spellings.knows_all(people[..done])

      spellings.add(name)
    }
  }

  spellings
}

pub fn Spellings.has(self, typed: Str) -> Bool { @keys.has(key(typed)) }

fn Spellings.add(edit self, name: Str) {
  claim @knows(name)
  claim @keys.has_all(old @keys) and @longest >= old @longest

  if not has_letter(name) { return }
  added = key(name)
  @longest = max(@longest, added.char_count())
  @keys.add(added)
}

// The same for every way to type a name, in capitals or not, and with any apostrophe.
fn key(name: Str) -> Text {
  // This runs for nearly every span of the message, and most are ASCII.
  if name.is_ascii() and not name.has('`') { return name.lower_ascii() }

  var folded = ""
  for char in unicode.nfd(unicode.fold_full(unicode.nfd(name))).chars {
    folded.push_char(if apostrophes.has(char) { '\'' } else { char })
  }

  // Turkish pairs I with ı and İ with i, so all four count as one letter.
  folded.replace("ı", "i").replace("i\u{307}", "i")
}

// A whole name, and each word or joined pair of words in it, with and without its punctuation or an
// English ending. A list may have "Noël, Jean", "Ann ‘Zoë’" or "Zoë’s crew", and a message just
// "noël" or "zoë".
fn spellings_of(name: Str) -> List<Text> {
  var forms = List<Text>()
  joined = without_invisible(name)
  for form in unicode.words(joined) + [unicode.trim(joined)] { forms.push_unique(form) }

  // An invisible character may be inside a word or between two, and a zero-width space is the
  // likeliest to part them.
  parted = unicode.split_where(name, unicode.is_default_ignorable).join(" ")
  for spelling in Set.of([joined, parted, without_invisible(name.replace("\u{200b}", " "))]) {
    for word in words_and_pairs(spelling) {
      forms.push_unique(word)

      // The t of ’t is no name, and would be found in every don’t.
      bare = trim_apostrophes(word)
      if bare.size > 1 { forms.push_unique(bare) }
    }
  }

  for owner in forms.filter_map(form => without_possessive(form)) {
    forms.push_unique(owner)
    forms.push_unique(trim_apostrophes(owner))
  }

  forms + forms.flat_map(form => with_endings(form))
}

// Each word, and each two that a dash or an apostrophe joins, with and without any spaces between
// them. So there's Smith–Jones, and O’Brien as well as O’ Brien.
fn words_and_pairs(name: Str) -> List<Text> {
  separators = name.char_list().filter(separates_words)
  var found = List<Text>(), previous = "", gap = ""
  for at, word in unicode.split_where(name, separates_words) {
    if not word.is_empty() {
      found.push(word)
      if are_joined(previous, gap, word) {
        found += [previous + gap + word, previous + unicode.words(gap).join("") + word]
      }

      (previous, gap) = (word, "")
    }

    if separators.get(at) is some(char) { gap.push_char(char) }
  }

  found
}

fn are_joined(first: Str, gap: Str, second: Str) -> Bool {
  last = first.char_list().last() else return false
  gap.chars.any(char => dashes.has(char))
    or apostrophes.has(last)
    or (second.chars.first() is some(next) and apostrophes.has(next))
}

fn trim_apostrophes(word: Str) -> Str { unicode.trim_where(word, char => apostrophes.has(char)) }

fn separates_words(char: Char) -> Bool {
  char.is_space()
    or unicode.is_digit(char)
    or (unicode.is_punctuation_or_symbol(char) and not apostrophes.has(char))
}
