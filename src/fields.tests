// Fields as the user meets them. draft.tests has how they're parsed, and gaps.tests the empty
// cells.
import system { FakeDisk }
import extra/term_ui as ui
import ./desk { Desk, desk_with_list, left_side, texts_in_file, unaligned }
import ./fixtures { crew_list, tail }
import ./keys { ctrl_g, ctrl_r, ctrl_s }

with Fs, Disk, FileInfo, FileControl = FakeDisk.new()

// Cells

test "each person gets their own crew's date" {
  var desk = desk_with_list(crew_list, `{Name}, come on { work date }` + tail)
  screen = desk.press(ctrl_s)
  expect screen.contains("6 parts, KES 4.80") and screen.contains("Saved")
  for row in ["Amina standard 1", "Baraka Unicode 2", "Halima standard 1", "Wanjirũ Unicode 2"] {
    expect unaligned(screen).contains(row)
  }

  expect texts_in_file()[1] == "Baraka, come on 14–15 May{tail}"
  expect desk.press(ctrl_g).contains("Baraka, come on 14–15 May. The")
}

test "a cell that looks like a field is sent as it is" {
  var desk = desk_with_list("name,note\nAmina,\{name}", `{note}`)
  expect desk.press(ctrl_s).contains("Part 1: 8 of 160") and texts_in_file() == [`{name}`]
}

test "the parts that begin inside a long cell are all marked at its field" {
  var desk = desk_with_list("name,note\nAmina,{"a".repeat(152)}€{"b".repeat(152)}", `{note}`)
  expect desk.press("").contains(`{no┃2┃┃3┃te}`) and desk.app.review.total_parts == 3
  fit = desk.app.mailing.fit(desk.app.review.pieces, 0)
  expect fit.parts.map(part => part.units) == [152, 153, 1]
}

// Fallbacks

test "a fallback is saved for those whose cell is empty" {
  (typed, for_amina, for_halima) = each(
    (`Meet at {place|the usual site}`, "Meet at Kisumu", "Meet at the usual site"),
    (`Meet{place|}`, "MeetKisumu", "Meet"),
  )
  screen = desk_with_list(crew_list, typed).press(ctrl_s)
  expect screen.contains("Saved") and not screen.contains("gap")
  expect texts_in_file()[0] == for_amina and texts_in_file()[2] == for_halima
}

test "nothing is saved if one person's message is blank" {
  screen = desk_with_list(crew_list, each(`{place|}`, ` {place| }`)).press(ctrl_s)
  expect screen.contains("Can't save: the message is blank for Halima")
  expect not Fs.files.has("out.json")
}

test "an offer changes a fallback, apart from the names in it" {
  var desk = desk_with_list(crew_list, `Meet at {place|the chief’s camp}` + tail)
  expect desk.press("").contains("Save 1 part,") and desk.app.review.total_parts == 5
  expect desk.press(ctrl_r).contains("Total for 4 people: 4 parts")
  expect desk.app.editor.text() == `Meet at {place|the chief's camp}` + tail

  name = each("Murang’a", "Achieng’", "wanjirũ")
  review = desk_with_list(crew_list, "Meet at \{place|{name}}{tail}").app.review
  expect review.total_parts == 5 and review.offers.is_empty()
}

test "a fallback that nobody gets costs nothing, and nothing in it is red" {
  typed = `Meet at {place|the chief’s camp}` + tail
  expect ui.highlighted_text(desk_with_list(crew_list, typed).frame()).count("’") == 2
  var desk = desk_with_list(crew_list.replace(",,", ",Bondo,"), typed)
  expect desk.app.review.total_parts == 4 and desk.app.review.offers.is_empty()
  expect ui.highlighted_text(desk.frame()) == ""

  // The new one is red in the editor and in the list of costly characters.
  _ = desk.press("’")
  expect ui.highlighted_text(desk.frame()).count("’") == 2
}

test "a fallback isn't blamed for what the same kind of character costs other people" {
  var desk = desk_with_list("name,day\nAmina,1\nWanjirũ,", `{name}, it’s {day|1–2}` + tail)
  red = ui.highlighted_text(desk.frame())
  expect red.contains("’") and not red.contains("–")
}

// Stray braces

test "a mistyped field is pointed out" {
  expect Desk.new("").press(`Hi {nmae}`).contains(`must begin {name}`)
}

test "a stray brace stops offers and saving, with or without a fallback" {
  typed = each(`{village}`, `{village|here}`, `{place`, `{place|{name}}`)
  screen = desk_with_list(crew_list, "it’s {typed}{tail}").press(ctrl_s)
  expect screen.contains("None would save") and screen.contains(`Can't save: a { doesn't begin`)
}

test "the hint for a stray brace lists the usable headings" {
  screen = desk_with_list("name,=sum, Work date ,,a|b\nAmina,1,2,3,4", `{village}`).press("")
  expect left_side(screen).contains(`A { must begin {name}, {Work date} or {=text to keep}.`)
}

test "the hint lists as many headings as fit, and leaves the text in view" {
  headings = ["name", "long ".repeat(40)] + List.filled_by(40, i => "day{i}")
  screen = desk_with_list(fixtures.csv_of(headings, [headings]), `Meet at {village}`).press("")
  expect left_side(screen).contains(`Meet at {village} A { must begin {name}, {day0}, {day1},`)
  expect left_side(screen).contains(`{day10}, … or {=text to keep}.`)
}
