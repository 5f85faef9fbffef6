// The examples in README.md.
import system { FakeDisk }
import ./desk { desk_with_list }
import ./fixtures { sample_list }
import ./keys { ctrl_r, ctrl_s }

with Fs, Disk, FileInfo, FileControl = FakeDisk.new()

test "the first sample costs what README.md says" {
  typed = `Hello {name}, the footbridge crew meets on Friday 14 May at 7 am – please bring gloves. `
    + "We’ll lay the deck if it’s dry. Ask Zoe for €5."
  var desk = desk_with_list(sample_list.utf8_lossy(), typed)
  expect desk.press("").contains("8 people: 22 parts, KES 17.60")
  screen = desk.press(ctrl_r + ctrl_s)
  expect screen.contains("8 people: 12 parts, KES 9.60") and screen.contains("Saved")
}

const work_days: [u8] = embed "../sample/work_days.csv"

test "the second sample costs what README.md says" {
  typed = `Hello {name}, your crew meets on {work date} at {place|the usual site}. `
    + `Please bring gloves, and ask for {foreman}.`
  screen = desk_with_list(work_days.utf8_lossy(), typed).press(ctrl_s)
  expect screen.contains("6 people: 9 parts") and screen.contains("Saved")
  expect screen.contains("– in Work date adds 2 parts to the list.")
  expect desk_with_list(work_days.utf8_lossy().replace("–", "-"), typed).app.review.total_parts == 7
}
