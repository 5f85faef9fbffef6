import system { FakeDisk }
import ./crew_model { Items, People }
import ./fixtures { Tokens, after_offers, mailing_of, mailing_to, sample_list, spell, tail, tiny }

with Fs, Disk, FileInfo, FileControl = FakeDisk.new()

// Each has a character with a cheaper substitute. The lower-case ones are on the list.
table Person   | name: Str {
  accent       | "Zoë"
  loose_accent | "Zoe\u{308}"
  inside       | "Ng’ang’a"
  trailing     | "Achieng’"
  leading      | "‘Aisha"
  both_ends    | "’Ama’"
  particle     | "d’Arcy"
  listed       | "noël"
  listed_word  | "ong’"
}

// What comes before a name.
table Lead | typed: Str {
  space    | " "
  dash     | " – "
  ellipsis | "…"
  quote    | " “"
  quoted   | " ‘go now’ "
  opening  | " ‘til "
  closing  | " crews’ "
  ending   | " it’s "
  bracket  | " ["
  field    | ` {name}’s `
  new_line | "\n"
}

type Mentions = List<(Lead, Person)> where it.size <= 6

test "taking every offer leaves each name in the saved messages" (
  mentions: Mentions,
  rest: Tokens,
) {
  var typed = ""
  for (lead, person) in mentions { typed.add(lead.typed + person.name) }
  var app = App.new(mailing_to(["Noël, Jean", "Ong'"], tiny()), "{typed} day {spell(rest)}")
  before = Outbox.of(app.mailing.value, app.review.pieces)
  while not app.review.offers.is_empty() { app.accept_offer() }
  app.save("out.json")

  saved = outbox.read_saved("out.json") else panic("it was saved")
  names = Person.all.map(person => person.name)
  for i, message in saved.messages {
    for name in names + [message.name] {
      expect message.text.count(name) >= before.messages[i].text.count(name)
    }
  }
}

test "a listed name keeps its accent before ʼs" {
  expect after_offers("ask zoëʼs crew{tail}", mailing_to(["Zoë"])).totals == [2]
}

test "an invisible character doesn't hide a name" {
  expect after_offers("ask zo\u{ad}ë{tail}", mailing_to(["Zoë"])).totals == [2]
  expect after_offers("Ask Achieng\u{200b}’{tail}").totals == [2]
  expect after_offers("Ask ‘\u{200b}Aisha{tail}").totals == [2]
}

test "an invisible character that's in no name may be removed" {
  expect after_offers(each("Ask Amina\u{200b}", "ask th\u{ad}em") + tail).totals == [2, 1]
}

test "no offer changes a heading or a cell" {
  var app = App.new(mailing_of("name,chief’s fête,x\nAmina,1,2\nJuma,it’s,2"), "")
  _ = app.type_in(:paste(`it’s {chief’s fête}` + tail))
  app.accept_offer()
  expect app.editor.text() == `it's {chief’s fête}` + tail and app.review.offers.is_empty()
  expect Outbox.of(app.mailing.value, app.review.pieces).messages[1].text.starts_with("it's it’s")
}

test "with any fields, each offer saves what it said and leaves every cell" (
  items: Items,
  people: People,
) {
  var app = App.new(crew_model.mailing_for(people), crew_model.typed(items))
  while app.review.offers.first()?.total_parts is some(promised) {
    app.accept_offer()
    var charged = 0
    for i, person in people {
      text = draft.text_of(draft.message_for(app.review.pieces, app.mailing.people[i].row))
      charged += fixtures.model_split(text).size
      for item in items {
        if item is :field(heading) | :with_fallback(heading, _) and not person.lacks(heading) {
          expect text.contains(person.cell(heading))
        }
      }
    }

    expect charged == promised and app.review.total_parts == promised
  }
}

test "an invisible character stays if it alone parts a listed name from a letter" {
  crews = mailing_to(["Zoë"])
  typed = each("ask zoë\u{200b}for ", "ask\u{200b}zoë for ")
  expect after_offers(typed + "a".repeat(123), crews).totals == [3]
  expect after_offers("ask zoë\u{200b} for " + "a".repeat(122), crews).totals == [3, 2]
}

// What may come between a name and the next word. An offer can remove or change most of these.
table Divider | typed: Str {
  zero_width  | "\u{200b}"
  soft_hyphen | "\u{ad}"
  non_joiner  | "\u{200c}"
  selector    | "\u{fe0f}"
  times       | "×"
  hard_space  | "\u{a0}"
  dash        | "–"
  ellipsis    | "…"
  quote       | "”"
  toned       | "\u{200b}🏻"
}

type Dividers = List<Divider> where 1 <= it.size <= 3

test "no run of offers changes a listed name, whatever parts it from the words beside it" (
  before: Dividers,
  after: Dividers,
) {
  name = each("zoë", "ong’", "‘aisha", "smith–jones")
  crews = mailing_of("name,place\nZoë,\nOng’,x\n‘Aisha,x\n\"Smith–Jones, Anne\",x", tiny())
  (lead, trail) = (before.map(mark => mark.typed).join(""), after.map(mark => mark.typed).join(""))

  // What saves a part for those who don't get the fallback is changed in it too.
  for typed in ["ask{lead}{name}{trail}for", "\{place|ask{lead}{name}{trail}for}a{lead}a{trail}a"] {
    for padding in 0..4 {
      var app = App.new(crews, typed + " ".repeat(padding) + "day day")
      while not app.review.offers.is_empty() {
        app.chosen_offer = padding % app.review.offers.size
        app.accept_offer()
        expect app.editor.text().contains(name)
      }
    }
  }
}

test "one person's ’t doesn't stop the offer for everyone's Don’t" {
  crews = mailing_of(sample_list.utf8_lossy() + "Gerard van {each("’", "'")}t Hoff,0709\n")
  expect after_offers(
    "Don’t forget your gloves. The crew meets on Friday at seven by the old ford.",
    crews,
  ).totals == [18, 9]
  expect after_offers("Ask van ’t Hoff{tail}", crews).totals == [18]
}

test "a scrap of a listed name doesn't protect another word" {
  (listed, typed) =
    each(("Otieno Jr.’s crew", "It’s time"), ("Mary O’ Brien", "Come at six o’clock"))
  expect after_offers(typed + tail, mailing_to([listed])).totals == [2, 1]
}
