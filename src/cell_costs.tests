import system { FakeDisk }
import ./crew_model { Heading, Items, People, Person }
import ./desk { Desk, desk_with_list, left_side }
import ./fixtures { crew_list, mailing_of, mailing_to, tail }
import ./keys { ctrl_g, ctrl_r, page_down }

with Fs, Disk, FileInfo, FileControl = FakeDisk.new()

fn for_list(crews: Mailing, typed: Str) -> CellCost? {
  CostlyRows.of_list(crews).cost(crews.carrier, crews.read_draft(typed))
}

test "a name is blamed only for what its characters add" {
  pieces = draft.parse(["name"], `{name}` + "a".repeat(150))
  expect for_person(mailing_to(["Wanjirũ"]), pieces, 0)?.parts == 2
  expect for_person(mailing_to(["Christabel Nekesa"]), pieces, 0) is none
}

test "the list's note leaves out unused columns, and people whose count isn't raised" {
  crews = mailing_of("name,day,note\nAmina,1–2–3,ë\nAmina,1–2–3,ë\nWanjirũ,1—2,ë")
  expect for_list(crews, `{name} {day} {day}` + tail)
    == CellCost { parts: 2, characters: [(1, ["–"])] }
  expect for_list(crews, each(`{day}`, `{name}` + tail)) is none
}

const costly = ["e\u{301}", "€", "[", "~", "’", "–", "…", "ê", "\u{200b}", "🌉", "ë", "ô", `{`, `}`]

fn model_added(person: Person, items: Items, with_name: Bool) -> Int {
  ordinary = person.message_with(items, heading => {
    var cell = person.cell(heading)
    if heading is :person and not with_name { return cell }
    for character in costly { cell = cell.replace(character, "a") }
    cell
  })

  person.parts(items).size - fixtures.model_split(ordinary).size
}

fn expect_model(cost: CellCost?, people: [Person], items: Items, with_name: Bool) {
  added = people.sum(person => model_added(person, items, with_name))
  expect cost?.parts == if added > 0 { added } else { none }
  found = cost else return
  raised = people.filter(person => model_added(person, items, with_name) > 0)
  for heading in Heading.all {
    is_compared = (with_name or heading is not :person)
      and items.any(item => item is :field(used) | :with_fallback(used, _) and used == heading)
    for character in costly {
      is_given =
        found.characters.any(((column, given)) => column == Int(heading) and given.has(character))
      expect is_given
        == (is_compared and raised.any(person => {
          not person.lacks(heading) and person.cell(heading).contains(character)
        }))
    }
  }
}

test "both notes match a model's" (items: Items, people: People) {
  (crews, typed) = (crew_model.mailing_for(people), crew_model.typed(items))
  expect_model(for_list(crews, typed), people, items, with_name: false)
  for i, person in people {
    expect_model(for_person(crews, crews.read_draft(typed), i), [person], items, with_name: true)
  }
}

// On the screen

test "a costly character in a name is explained" {
  var desk = Desk.new(`{name} ` + "a".repeat(100))
  expect not desk.press("").contains("in the name")
  expect desk.press(ctrl_g).contains("ũ in the name adds 1 part.")
  expect desk.press(" Zoë").contains("×1 in a name, and kept")
}

test "the notes say what the cells add, for one person and for the list" {
  var desk = desk_with_list(crew_list, `{Name}, come on { work date }` + tail)
  screen = desk.press("")
  expect screen.contains("– in Work date adds 1 part to the list.")
  expect left_side(screen).contains("To Amina Part 1")
  expect left_side(desk.press(page_down)).contains("To Baraka – in Work date adds 1 part. Part 1")
  expect left_side(desk.press(page_down + page_down))
    .contains("To Wanjirũ ũ in the name and – in Work date add 1 part. Part 1")
}

test "a foreman's name is left as listed, and the screen says what it adds" {
  var desk = desk_with_list(crew_list, `it’s {foreman}` + tail)
  before = desk.press("")
  expect before.contains("4 people: 8 parts") and before.contains("Save 2 parts")
  expect not before.contains("to the list")
  after = desk.press(ctrl_r + page_down)
  expect after.contains("it's Zoë. The") and after.contains("None would save a part.")
  expect after.contains("ë in foreman adds 2 parts to the list.")
}

test "a note shows a cell's invisible character or costly space" {
  screen = desk_with_list("name,day\nAmina,14\u{a0}May\u{200b}", `{day}` + tail).press("")
  expect screen.contains("U+00A0 ◌ in day adds 1 part to the list.")
}
