// The examples in README.md.
import system { FakeDisk }
import ./desk { desk_with_list }
import ./keys { ctrl_s }

with Fs, Disk, FileInfo, FileControl = FakeDisk.new()

const work_days: [u8] = embed "../sample/work_days.csv"

test "the second sample costs what README.md says" {
  typed = `Hello {name}, your crew meets on {work date} at {place|the usual site}. `
    + `Please bring gloves, and ask for {foreman}.`
  screen = desk_with_list(work_days.utf8_lossy(), typed).press(ctrl_s)
  expect screen.contains("6 people: 9 parts") and screen.contains("Saved")
  expect screen.contains("– in Work date adds 2 parts to the list.")
  expect desk_with_list(work_days.utf8_lossy().replace("–", "-"), typed).app.review.total_parts == 7
}
