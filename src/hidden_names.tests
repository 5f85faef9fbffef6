import ./app { App }
import ./fixtures { mailing_of, tiny }
import ./offers

test "a swap that would hide a name is offered only if the name has nothing to lose" {
  crews = mailing_of("name,place\nZoë,\nAmina,x")
  (name, count) = each(("zoë", 0), ("amina", 1))
  pieces = crews.read_draft("\{place|{name}×2} 3×4 " + "a".repeat(99))
  expect offers.find(crews, pieces).size == count
}

// What may come between a name and the next word. An offer can remove or change most of these.
table Divider | typed: Str {
  zero_width  | "\u{200b}"
  soft_hyphen | "\u{ad}"
  non_joiner  | "\u{200c}"
  selector    | "\u{fe0f}"
  times       | "×"
  hard_space  | "\u{a0}"
  dash        | "–"
  ellipsis    | "…"
  quote       | "”"
  toned       | "\u{200b}🏻"
}

type Dividers = List<Divider> where 1 <= it.size <= 3

test "no run of offers changes a listed name, whatever parts it from the words beside it" (
  before: Dividers,
  after: Dividers,
) {
  name = each("zoë", "ong’", "‘aisha", "smith–jones")
  crews = mailing_of("name,place\nZoë,\nOng’,x\n‘Aisha,x\n\"Smith–Jones, Anne\",x", tiny())
  (lead, trail) = (before.map(mark => mark.typed).join(""), after.map(mark => mark.typed).join(""))

  // What saves a part for those who don't get the fallback is changed in it too.
  for typed in ["ask{lead}{name}{trail}for", "\{place|ask{lead}{name}{trail}for}a{lead}a{trail}a"] {
    for padding in 0..4 {
      var app = App.new(crews, typed + " ".repeat(padding) + "day day")
      while not app.review.offers.is_empty() {
        app.chosen_offer = padding % app.review.offers.size
        app.accept_offer()
        expect app.editor.text().contains(name)
      }
    }
  }
}
