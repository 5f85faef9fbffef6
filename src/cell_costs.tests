import ./crew_model { Heading, Items, People, Person }
import ./fixtures { mailing_of, mailing_to, tail }

fn for_list(crews: Mailing, typed: Str) -> CellCost? {
  CostlyRows.of_list(crews).cost(crews.carrier, crews.read_draft(typed))
}

test "a name is blamed only for what its characters add" {
  pieces = draft.parse(["name"], `{name}` + "a".repeat(150))
  expect for_person(mailing_to(["Wanjirũ"]), pieces, 0)?.parts == 2
  expect for_person(mailing_to(["Christabel Nekesa"]), pieces, 0) is none
}

test "the list's note leaves out unused columns, and people whose count isn't raised" {
  crews = mailing_of("name,day,note\nAmina,1–2–3,ë\nAmina,1–2–3,ë\nWanjirũ,1—2,ë")
  expect for_list(crews, `{name} {day} {day}` + tail)
    == CellCost { parts: 2, characters: [(1, ["–"])] }
  expect for_list(crews, each(`{day}`, `{name}` + tail)) is none
}

const costly = ["e\u{301}", "€", "[", "~", "’", "–", "…", "ê", "\u{200b}", "🌉", "ë", "ô", `{`, `}`]

fn model_added(person: Person, items: Items, with_name: Bool) -> Int {
  ordinary = person.message_with(items, heading => {
    var cell = person.cell(heading)
    if heading is :person and not with_name { return cell }
    for character in costly { cell = cell.replace(character, "a") }
    cell
  })

  person.parts(items).size - fixtures.model_split(ordinary).size
}

fn expect_model(cost: CellCost?, people: [Person], items: Items, with_name: Bool) {
  added = people.sum(person => model_added(person, items, with_name))
  expect cost?.parts == if added > 0 { added } else { none }
  found = cost else return
  raised = people.filter(person => model_added(person, items, with_name) > 0)
  for heading in Heading.all {
    is_compared = (with_name or heading is not :person)
      and items.any(item => item is :field(used) | :with_fallback(used, _) and used == heading)
    for character in costly {
      is_given =
        found.characters.any(((column, given)) => column == Int(heading) and given.has(character))
      expect is_given
        == (is_compared and raised.any(person => {
          not person.lacks(heading) and person.cell(heading).contains(character)
        }))
    }
  }
}

test "both notes match a model's" (items: Items, people: People) {
  (crews, typed) = (crew_model.mailing_for(people), crew_model.typed(items))
  expect_model(for_list(crews, typed), people, items, with_name: false)
  for i, person in people {
    expect_model(for_person(crews, crews.read_draft(typed), i), [person], items, with_name: true)
  }
}
