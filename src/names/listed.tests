import unicode
import ../fixtures { after_offers, mailing_of, mailing_to, sample_list, tail }
import ../names { Invisible, Neighbor, changeable, every_apostrophe }

// Names inside other words

test "a recipient's name doesn't protect other words" {
  expect changeable("Rose–Marie or Anne–Marie", ["Anne –Marie"]) == "–"
  expect changeable("It’s", ["Ann ‘Do It’"]) == "’"
  expect changeable("don’t\u{200b}go", ["van ’t Hoff"]) == "’\u{200b}"
  expect changeable("prêt – rê", ["Rê – foreman"]) == "ê–"
}

test "a listed name keeps its accent before ʼs" {
  expect after_offers("ask zoëʼs crew{tail}", mailing_to(["Zoë"])).totals == [2]
}

// What may be left of a listed name between its spaces and punctuation, and a word that has it.
const scraps = [
  ("’t", "Don’t"),
  ("’t", "can’t"),
  ("’s", "It’s"),
  ("’s", "crew’s"),
  ("’s", "1990’s"),
  ("’s", "ltd.’s"),
  ("’s", `{name}’s`),
  ("’s", `{=zoe}’s`),
  ("’ll", "We’ll"),
  ("’d", "he’d"),
  ("’n’", "rock’n’roll"),
  ("O’", "o’clock"),
  ("d’", "d’accord"),
  ("Dell’", "dell’anno"),
  ("Ng’", "ng’ombe"),
  ("Don’", "Don’t"),
]

test "a scrap of a listed name protects itself, and no other word that has it" (
  before: Neighbor?,
  after: Neighbor?,
  mark: u8,
) {
  for (scrap, word) in scraps {
    spelled = scrap.replace("’", every_apostrophe[mark % every_apostrophe.size])
    listed: List<Text> = ["Jan van {before?.text else ""} {spelled} {after?.text else ""} Hoff"]
    expect changeable("a {word} b", listed) == "’".repeat(word.count("’"))
    expect changeable("a {unicode.lower(scrap)} b", listed) == ""
  }
}

test "a scrap of a listed name doesn't protect another word" {
  (listed, typed) =
    each(("Otieno Jr.’s crew", "It’s time"), ("Mary O’ Brien", "Come at six o’clock"))
  expect after_offers(typed + tail, mailing_to([listed])).totals == [2, 1]
}

test "one person's ’t doesn't stop the offer for everyone's Don’t" {
  crews = mailing_of(sample_list.utf8_lossy() + "Gerard van {each("’", "'")}t Hoff,0709\n")
  expect after_offers(
    "Don’t forget your gloves. The crew meets on Friday at seven by the old ford.",
    crews,
  ).totals == [18, 9]
  expect after_offers("Ask van ’t Hoff{tail}", crews).totals == [18]
}

// Invisible characters that part a name from a letter

test "one invisible character may part two words while another is inside a name" {
  listed = each("Zoë", "Z\u{200d}oë", "Ann\u{200b}Z\u{ad}oë")
  expect changeable("ask\u{200b}zo\u{ad}ë\u{200b}now", [listed]) == ""
}

test "invisible characters beside a listed name are kept just where they alone part it from a letter" {
  gap = each(Invisible.all).text + each("", "\u{200b}")
  expect changeable("ask{gap}zoë{gap}now", ["Zoë"]) == ""
  expect changeable("ask{gap} zoë {gap}now", ["Zoë"]).count(gap) == 2
  expect changeable("7{gap}zoë\u{200b}{gap}!", ["Zoë"]).count(gap) >= 2
}

test "an invisible character stays if it alone parts a listed name from a letter" {
  crews = mailing_to(["Zoë"])
  typed = each("ask zoë\u{200b}for ", "ask\u{200b}zoë for ")
  expect after_offers(typed + "a".repeat(123), crews).totals == [3]
  expect after_offers("ask zoë\u{200b} for " + "a".repeat(122), crews).totals == [3, 2]
}
