import system { FakeDisk }
import tasks
import ./desk { Desk, desk_with_list, gap_for_halima, left_side, no_column_warning, unaligned }
import ./fixtures { crew_list, tail }
import ./keys {
  back_tab, ctrl_g, ctrl_r, ctrl_s, ctrl_z, down, enter, left, page_down, page_up, tab, up,
}

with Fs, Disk, FileInfo, FileControl = FakeDisk.new()

// Typing

test "typed text is shown, and Enter starts a new line" {
  var desk = Desk.new("")
  expect desk.press("Work day{enter}Friday").contains("Work day")
  expect desk.app.editor.text() == "Work day\nFriday"
}

test "Up moves to the row above" {
  var desk = Desk.new("ab\ncd")
  _ = desk.press("{up}!")
  expect desk.app.editor.text() == "ab!\ncd"
}

test "Ctrl-Z undoes typing" {
  var desk = Desk.new("Work")
  _ = desk.press("day{ctrl_z}")
  expect desk.app.editor.text() == "Work"
}

// Counts, marks and costly characters

test "each person's count, and the total, follow the typing" {
  var desk = Desk.new(`{name} ` + "a".repeat(149))
  expect desk.press("").contains("Total for 3 people: 5 parts, KES 4.00")
  screen = desk.press("a")
  expect screen.contains("Total for 3 people: 6 parts, KES 4.80")
  expect unaligned(screen).contains("│Amina standard 1")
  expect unaligned(screen).contains("│Christabel standard 2")
  expect unaligned(screen).contains("│Wanjirũ Unicode 3")
  expect desk.press(ctrl_z).contains("5 parts, KES 4.00")
}

test "any person's message can be read, part by part" {
  var desk = Desk.new(`Hi {name} ` + "a".repeat(60))
  expect desk.press("").contains("Part 1: 69 of 160 standard units")
  expect desk.press(page_down).contains("Hi Christabel")
  expect desk.press(page_up + page_up).contains("Hi Wanjirũ")
  expect desk.press(page_down + ctrl_g).contains("Part 2: 4 of 67 Unicode units")
  expect desk.press("{back_tab}{up}{up}{down}").contains("Hi Christabel")
}

test "the editor marks the split for the chosen person, and typing goes on around the mark" {
  var desk = Desk.new(`{name} ` + "work ".repeat(29) + "ABCDEFGHI")
  expect not desk.press("").contains("┃")
  expect desk.press("J").contains("AB┃2┃CDEFGHIJ")
  expect desk.press(left.repeat(9) + "-").contains("A-┃2┃BCDEFGHIJ")
  expect desk.press(page_down).contains("wo┃2┃rk A-B")
}

test "a character is listed when it's typed, and highlighted once it costs a part" {
  var desk = Desk.new("a".repeat(67))
  expect desk.press("").contains("None in the message.")
  expect desk.press("’s ").contains("’  U+2019 ×1 no extra cost now")
  expect ui.highlighted_text(desk.frame()) == ""
  expect desk.press("x").contains("’  U+2019 ×1 forces Unicode")
  expect ui.highlighted_text(desk.frame()).count("’") == 2
}

// Offers

test "Ctrl-R takes an offer, the cursor stays in place, and Ctrl-Z takes it back" {
  typed = `{name}, it’s on… ` + "a".repeat(100)
  var desk = Desk.new(typed)
  screen = desk.press(left.repeat(100))
  expect screen.contains("Save 2 parts, KES 1.60") and screen.contains("’ → '   … → ...")
  expect desk.press(ctrl_r).contains("Total for 3 people: 4 parts")
  expect desk.app.editor.before_cursor == `{name}, it's on... `
  expect desk.press(ctrl_r).contains("None would save a part.")
  expect desk.press(ctrl_z).contains("Total for 3 people: 6 parts")
  expect desk.app.editor.text() == typed
}

test "a smaller offer can be chosen from the list" {
  var desk = Desk.new("’[] " + "a".repeat(156))
  _ = desk.press(tab.repeat(3) + down + enter)
  expect desk.app.editor.text().starts_with("'[] ")
}

test "an offer names the characters that can't be seen" {
  (character, shown) = each(
    ("\u{200b}", "U+200B → nothing"),
    ("\u{a0}", "U+00A0 → space"),
    ("\u{2028}", "U+2028 → new line"),
  )
  expect Desk.new("a{character}" + "a".repeat(100)).press("").contains(shown)
}

test "the end of a long offer can be read before it's taken" {
  var desk = Desk.new("“a” ‘b’ – — … • × ê â î ô û ë ï á í ó ú ã õ ç š ž č ř œ " + "a".repeat(70))
  expect desk.press(tab.repeat(4) + down.repeat(9)).contains("œ → oe")
}

test "every substitution of an offer can be read, however many it has" (count: u8) {
  letters = "êâîôûëïáíóúãõçšžčřœăąćďęěğıłńňőśşťůűźżýÿ".char_list().first_items(count % 40 + 1)
  var desk = Desk.new(draft.text_of(letters) + "a".repeat(70))
  var seen = desk.press(tab.repeat(4))
  for _ in 0..12 { seen += desk.press(down) }
  for swap in desk.app.review.offers[0].substitutions.flat_map(substitution => substitution.swaps) {
    expect seen.contains("{swap.from} → {swap.to}")
  }
}

// Fitting the window

test "the keys fit on one row, so the screen doesn't jump when an offer appears" {
  screen = Desk.new("’" + "a".repeat(70)).press("")
  expect screen.lines()[23].starts_with("ctrl+s save") and screen.lines()[23].contains("ctrl+r")
}

test "both notes and both warnings can be read together at 80 by 24" {
  typed = `{name} {work date} {place} {foreman}` + tail
  screen = desk_with_list(crew_list.replace("+254700000101", ""), typed).press(page_up + ctrl_s)
  expect screen.contains("1 person has no phone number.") and screen.contains(gap_for_halima)
  expect screen.contains("– in Work date and ë in foreman add 1 part to the list.")
  expect left_side(screen).contains("ũ in the name, – in Work date and ë in foreman add 1 part.")
}

test "long notes scroll, and leave the warnings and the message in view" {
  letters = List.filled_by(330, i => Char.of(u32(0x100 + i)) else panic("it's a Latin letter"))
  list = "name,place\nAmina,{draft.text_of(letters)}\nHalima,"
  var desk = desk_with_list(list, `At {place}`), seen = ""
  for keys in ["", tab][..] + [down; 20] + [back_tab; 2] + [down; 9] {
    screen = desk.press(keys)
    expect screen.contains(no_column_warning) and screen.contains(gap_for_halima)
    expect screen.contains(`At {pl`) and screen.contains("Part 1: 67 of 67")
    seen += left_side(screen) + unaligned(screen)
  }

  expect letters.all(letter => seen.contains("{letter}"))
  expect seen.contains("in place adds 2 parts.") and seen.contains("adds 2 parts to the list.")
}

test "the notes, the warnings and the hint can be drawn on a screen of any size" {
  var desk = desk_with_list(crew_list, `{work date} {place} {` + tail)
  desk.session.resize((each(0, 1, 40, 42, 43, 200), each(0, 1, 5, 60)))
  _ = desk.press("{page_down}!")
  expect desk.app.editor.text().ends_with("!") and desk.app.person == 1
}

test "any keys, on a screen of any size, leave the total right" (
  keys: List<u8>,
  columns: u8,
  rows: u8,
) {
  var desk = Desk.new(`{name}, it’s [on] ` + "a".repeat(140))
  desk.session.resize((columns, rows % 50))
  _ = desk.frame()
  for key in keys.first_items(12) {
    events = desk.session.active_events()
    desk.session.send_event(events[key % events.size])
    _ = desk.frame()
  }

  expect desk.app.review.total_parts
    == desk.app.mailing.total_parts(draft.parse(["name"], desk.app.editor.text()))
}
