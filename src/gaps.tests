import system { FakeDisk }
import ./desk { desk_with_list, gap_for_halima, quit_question, unaligned }
import ./fixtures { crew_list, tail }
import ./keys { back_tab, backspace, ctrl_q, ctrl_r, ctrl_s, down, page_down }

with Fs, Disk, FileInfo, FileControl = FakeDisk.new()

fn gaps_in(typed: Str) -> Gaps? {
  crews = fixtures.mailing_of("name,day,place,note\nAmina,1,Siaya,\nJuma,,,\nHalima,1,\u{200b} ,")
  find(crews.people, crews.read_draft(typed))
}

test "people are counted once each, and their first gap goes by the list's order" {
  expect gaps_in(`{place} {day} {place}`) == Gaps { people: 2, first_person: 1, first_column: 1 }
  expect gaps_in(`{day} {note}`) == Gaps { people: 3, first_person: 0, first_column: 3 }
}

test "an empty cell in an unused column is no gap" { expect gaps_in(`{name} {=day}`) is none }

test "a fallback fills the gap only in its own field" {
  expect gaps_in(`{day|} {note|none}`) is none and gaps_in(`{day|soon} {day}`)?.people == 1
}

test "a gap counts as no text, keeps a warning in view and stops a save" {
  var desk = desk_with_list(crew_list.replace(",,", each(",,", ", ,")), `Meet at {place}`)
  expect desk.press("").contains(gap_for_halima) and desk.app.review.total_parts == 4
  expect desk.press(page_down + page_down).contains("Part 1: 8 of 160")
  screen = desk.press(each(ctrl_s, "{ctrl_q}s"))
  expect screen.contains("Can't save: 1 person has a gap") and screen.contains(gap_for_halima)
  expect not screen.contains(quit_question) and not desk.session.has_quit()
  expect not Fs.files.has("out.json")
  expect not desk.press(backspace.repeat(7)).contains("gap")
}

test "offers go on while there's a gap" {
  var desk = desk_with_list(crew_list.replace("Siaya", ""), `it’s {place}` + tail)
  screen = desk.press(ctrl_r)
  expect screen.contains("3 people have a gap. The first is Baraka, who has nothing in place.")
  expect screen.contains("Total for 4 people: 4 parts")
}

test "a long gap warning scrolls, and the typing still starts in the message" {
  var desk = desk_with_list("name,place\n{"Amina ".repeat(99)},", `At {place}`)
  expect desk.press("!").contains(`At {place}!`)
  expect unaligned(desk.press(back_tab + down.repeat(9))).contains("nothing in place.")
}
