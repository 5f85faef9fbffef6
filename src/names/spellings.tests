import ../fixtures { after_offers, mailing_to, tail }
import ../names { Neighbor, changeable, every_apostrophe }

// Capitals, accents and apostrophes

test "a recipient's name is found however it's typed" {
  expect changeable("ask ng’ang’a", ["Peter Ng'ang'a"]) == ""
  expect changeable("ask zoe\u{308}’s crew", ["ZOË"]) == "’"
  expect changeable("ask ‘Aisha or Ong’", ["‘Aisha Ong’"]) == ""
  expect changeable("Mary\u{a0}Ann", ["Mary\u{a0}Ann"]) == ""
}

test "a recipient's name is found with any apostrophe" {
  (typed, listed) = (each("’", "‘", "ʼ", "´", "′"), each("'", "’", "‘", "`"))
  expect changeable("ask ng{typed}ang{typed}a", ["Ng{listed}ang{listed}a"]) == ""
}

// The ways that a list may write a name whose lower case is `name`.
fn casings(name: Str) -> List<Text> {
  [name, unicode.upper(name), unicode.upper(name.replace("i", "İ"))]
}

test "a recipient's name is found in lower case, whatever its letters" {
  for code in 0xc0..0x2000 {
    letter = Char.of(u32(code)) else continue
    if unicode.script(letter) is not :latin or not unicode.is_lower(letter) { continue }
    name = "{letter}iê{letter}"
    for listed in casings(name) { expect changeable("ask {name}", [listed]) == "" }
  }
}

test "a recipient's name is found even if it's typed in more letters than the list has" {
  expect changeable("ask weissë", ["Weißë"]) == ""
}

test "a recipient's name isn't changed when it's typed in lower case" {
  (typed, listed) = each(
    ("ask ışık", "Işık"),
    ("ask çiğdem", "ÇİĞDEM"),
    ("ask zoë", "Ann ‘Zoë’ Otieno"),
    ("ask zoë", "\u{200e}Zoë"),
  )
  expect after_offers(typed + tail, mailing_to([listed])).text == typed + tail
}

// Words of a name, and words that a dash joins

test "a word of a recipient's name is found without the punctuation beside it" {
  expect changeable("ask zoë", [each("Zoë, Ann", "Ann (Zoë)", "Ann-Zoë", "A.Zoë", "Ann/Zoë")]) == ""
  expect changeable("ask achieng’", ["Achieng’, Ann"]) == ""
}

test "a word of a recipient's name is found, whatever the list has beside it" (
  before: List<Neighbor>,
  after: List<Neighbor>,
) {
  (word, typed) =
    each(("Zoë", "zoë"), ("Zoe\u{308}", "zoë"), ("Ng’ang’a", "ng’ang’a"), ("Mu\u{ad}ñôz", "muñôz"))
  listed = before.map(beside => beside.text) + [word] + after.map(beside => beside.text)
  expect changeable("ask {typed}", [listed.join("")]) == ""
}

const every_dash = ["–", "—", "―", "‒", "−", "\u{2010}", "\u{2011}", "•", " – "]

test "words that a dash joins in a listed name keep it, whatever else is in the cell" (
  before: List<Neighbor>,
  after: List<Neighbor>,
  choice: u8,
) {
  dash = every_dash[choice % every_dash.size]
  words: List<Text> = ["Ng’ang’a", "Achieng’", "J.", "Zoë"]
  ending = each("", "’s")
  listed = before.map(beside => beside.text)
    + [words.join(dash) + ending]
    + after.map(beside => beside.text)
  for (first, end) in [(0, 2), (2, 4), (1, 4), (0, 4)] {
    name = words[first..end].join(dash)
    for typed in [name, unicode.lower(name)] {
      expect changeable("ask {typed} at 7{dash}9", [listed.join("")]) == dash.trim()
    }
  }
}

test "a double surname keeps its dash, however the list has it" {
  crews = mailing_to([
    each("Anne Smith–Jones", "Smith–Jones, Anne", "Anne Smith–Jones, Jr.", "Anne (Smith–Jones)"),
  ])
  expect after_offers("Ask Smith–Jones for the key{tail}", crews).totals == [2]
  expect after_offers("Come 7–9{tail}", crews).totals == [2, 1]
}

// Endings

test "a name that's listed only with ’s keeps its accent" {
  expect after_offers("ask zoë{tail}", mailing_to(["Zoë’s crew"])).totals == [2]
  expect after_offers("it’s time{tail}", mailing_to(["Zoë’s crew"])).totals == [2, 1]
}

test "a listed word protects as much with ’s as it does without" (
  before: Neighbor?,
  after: Neighbor?,
  mark: u8,
  is_upper: Bool,
) {
  ending = every_apostrophe[mark % every_apostrophe.size] + if is_upper { "S" } else { "s" }
  (lead, trail) = (before?.text else "", after?.text else "")
  for word in ["Zoë", "Ng’ang’a", "Achieng’", "‘Aisha", "‘Zoë’", "Anne\u{2011}Zoë", "Inês"] {
    typed = "it’s {unicode.lower(word)} or zoë’s crêpe"
    with_ending = changeable(typed, ["{lead}{word}{ending}{trail} crew"])
    without = changeable(typed, ["{lead}{word}{trail} crew"])
    expect with_ending.chars.all(char => with_ending.count("{char}") <= without.count("{char}"))
    expect with_ending.starts_with("’") and with_ending.ends_with("ê")
  }
}

test "a listed word that ends in a plain s doesn't protect a shorter one" {
  expect changeable("inê zoë", ["Inês", "Zoëls"]) == "êë"
}

test "a listed name keeps its apostrophe with an English ending, or with the space beside it left out" {
  (listed, typed) = each(
    ("Achieng’", "achieng’s"),
    ("Achieng’, Ann", "achieng’ll"),
    ("Mary O’ Brien", "o’brien"),
    ("Gerard van ’t Hoff", "van’t hoff"),
    ("Abdul ‘Aziz", "abdul‘aziz"),
    ("Otieno Jr.’s, north bank", "jr.’s"),
    ("Jan van ’s Gravesande", "(’s gravesande)"),
    ("‘Aisha", "1.‘aisha"),
  )
  expect changeable("ask {typed}", [listed]) == ""
}

test "a listed name keeps its apostrophe when a letter follows" {
  (listed, typed) = each(("Mary O’ Brien", "Ask O’Brien"), ("Achieng’", "Use Achieng’s rope"))
  expect after_offers(typed + tail, mailing_to([listed])).totals == [2]
}
