// These tests run the real main on a fake terminal. Time is simulated, so waiting takes no time.
import file_details
import sim
import sockets { FakeSignals }
import system { FakeDisk, FakeEnv, FakeLog, FakeStdin, FakeStdout }
import tasks
import unix { FakeStderr, FakeTerminal }
import ./fixtures { disk_with_inputs, greetings, just_amina, phone_list, sheet_with }
import ./keys { ctrl_c, ctrl_q, ctrl_r, ctrl_s, escape }
import ./outbox { Outbox }

with Env = FakeEnv { vars: Map(), arguments: ["carrier.json", "crews.csv", "out.json"] },
  Fs, Disk, FileInfo, FileControl = disk_with_inputs(),
  Log = FakeLog.new(),
  Signals = FakeSignals.new(),
  Stderr = FakeStderr {},
  Stdin = FakeStdin { input: [], stays_open: true },
  Stdout, Console = FakeStdout.new(),
  Terminal = FakeTerminal.new()

// What main would start with, if it were told to save in this file.
pub fn loaded(file: Str) -> App {
  with Env = FakeEnv { vars: Map(), arguments: ["carrier.json", "crews.csv", file] } {
    load(cli.read<Options>("textfit"))
  }
}

fn saved() -> Outbox { Outbox.from_json(io.read("out.json")) }

// Starting

test "it says so if there's no terminal" {
  Terminal.attached = false
  expect main() == 1 and Log.lines.any(line => line.contains("can't use the terminal"))
}

test "a mistake in a carrier's file is reported with its place" {
  run_as_written()
  Fs.files["carrier.json"] = fixtures.gsm_json_with("153", "161")
  expect main() == 1
  expect Log.lines
    == [`textfit: can't read the carrier: "standard": part can't be more than single`]
}

test "a mistake in the list is reported with its line" {
  run_as_written()
  Fs.files["crews.csv"] = copy "name,phone\n,0701\n".bytes
  expect main() == 1 and Log.lines == ["textfit: can't read the recipients: line 2 has no name"]
}

test "a list with two matching headings is refused" {
  run_as_written()
  Fs.files["crews.csv"] = copy "name,Note,note\nAmina,1,2\n".bytes
  expect main() == 1 and Fs.files.size == 2
  expect Log.lines
    == ["textfit: can't read the recipients: two columns have the same name, on line 1"]
}

test "another kind of file, such as an input, is never saved over" {
  run_as_written()
  Env.arguments = ["carrier.json", "crews.csv", each("carrier.json", "crews.csv")]
  Stdin.after(1s, "Hi{ctrl_s}{ctrl_q}")
  expect main() == 1 and Fs.files == disk_with_inputs().files
  expect Log.lines[0].contains("can't be opened as saved messages")
}

// Saving and carrying on

test "the messages are saved with their cost, and the next run carries on from them" {
  run_as_written()
  Stdin.after(1s, `Hi {name}` + ctrl_s + ctrl_q)
  expect main() == 0 and saved().total_cost == 2.40
  Stdin.after(1s, "!{ctrl_s}{ctrl_q}")
  expect main() == 0
  expect saved().messages.map(message => message.text) == ["Hi Amina!", "Hi Wanjirũ!", "Hi Halima!"]
}

test "saved messages are out of date once the list changes" {
  run_as_written()
  Stdin.after(1s, "Hi{ctrl_s}{ctrl_q}")
  expect main() == 0
  expect loaded("out.json").is_saved()
  io.save("crews.csv", phone_list + "\nBaraka,,")
  expect not loaded("out.json").is_saved()
}

test "with the file left alone, it's opened, edited and saved twice with no question" {
  run_as_written()
  Stdin.after(1s, "Hi{ctrl_s}{ctrl_q}")
  expect main() == 0
  if each(false, true) { io.save("crews.csv", "name\nBaraka\n") }
  (key, code) = each((ctrl_q, 0), (ctrl_c, 130))
  Stdin.after(1s, " all{ctrl_s}!{ctrl_s}{key}")
  expect main() == code and saved().draft == "Hi all!" and Stderr.bytes.is_empty()
}

// Quitting

test "Ctrl-Q quits, and the terminal is put back" {
  // If the key were lost, the program would rightly keep running.
  run_as_written()
  Stdin.after(2s, ctrl_q)
  expect main() == 0 and Terminal.mode is :normal
  expect Stdout.out.contains("Wanjirũ")
}

test "Ctrl-C isn't a success" {
  run_as_written()
  Stdin.after(1s, ctrl_c)
  expect main() == 130
}

test "quitting with unsaved text asks first" {
  run_as_written()
  (answer, is_kept) = each(("s", true), ("d", false))
  Stdin.after(1s, "Hi" + each(ctrl_q, ctrl_c))
  Stdin.after(2s, answer)
  expect main() == 0 and Fs.files.has("out.json") == is_kept
}

test "a second Ctrl-C doesn't get past the question" {
  run_as_written()
  Stdin.after(1s, "Hi{ctrl_c}")
  Stdin.after(2s, ctrl_c)
  Stdin.after(3s, "s")
  expect main() == 0 and saved().draft == "Hi"
}

test "quitting asks once the file has other messages, and Ctrl-C gets past neither question" {
  run_as_written()
  Stdin.after(1s, "Friday{ctrl_s}")
  Stdin.after(3s, each(ctrl_q, ctrl_c))
  Stdin.after(4s, "{ctrl_c}s{ctrl_c}r")
  (code, _) = tasks.all(
    () => main(),
    () => {
      _ = tasks.sleep(2s)
      io.save("out.json", Outbox { ..saved(), draft: "Monday" }.to_json())
    },
  )

  expect code == 0 and saved().draft == "Friday"
}

// Being stopped

test "the terminal is put back after SIGTERM" {
  run_as_written()  // If the signal were lost, the program would rightly keep running.
  Signals.after(1s, :term)
  _ = main()
  expect Terminal.mode is :normal and Signals.exit_signal == :term
}

test "after a signal, unsaved text is printed and the saved messages are left alone" {
  run_as_written()
  Stdin.after(1s, "Friday{ctrl_s} or Satur")
  Signals.after(2s, :term)
  _ = main()
  expect Stderr.bytes == "textfit: this wasn't saved:\nFriday or Satur\n"
  expect Outbox.from_json(Fs.files.get("out.json") else panic("it was saved")).draft == "Friday"
}

test "after a signal, saved text is printed if the file has since lost it" {
  run_as_written()
  Stdin.after(1s, "Friday{ctrl_s}")
  Signals.after(3s, :term)
  _ = tasks.all(
    () => main(),
    () => {
      _ = tasks.sleep(2s)
      io.remove("out.json")
    },
  )

  expect Stderr.bytes == "textfit: this wasn't saved:\nFriday\n"
}

test "if the input ends, unsaved text is printed" {
  run_as_written()
  Stdin.after(1s, "Hi")
  Stdin.stays_open = false
  expect main() == 130 and Stderr.bytes == "textfit: this wasn't saved:\nHi\n"
}

// Which files are written

fn greet_and_save_in(file: Str) {
  run_as_written()
  Env.arguments = ["carrier.json", "crews.csv", file]
  Stdin.after(1s, `Hi {name}` + ctrl_s + ctrl_q)
  expect main() == 0
}

test "the sheet is beside the saved file, with .csv for its last ending" {
  (file, beside) = each(
    ("may.json", "may.csv"),
    ("may", "may.csv"),
    ("sent/may.14.json", "sent/may.14.csv"),
    ("sent.old/may", "sent.old/may.csv"),
    (".may", ".may.csv"),
  )
  io.make_folders("sent")
  io.make_folders("sent.old")
  greet_and_save_in(file)
  expect Fs.files.get(beside)?.utf8_lossy() == greetings and Fs.files.size == 4
}

test "the sheet goes beside a link, and not its target" {
  run_as_written()
  io.save("crews.csv", just_amina)
  io.make_folders("sent")
  Env.arguments = ["carrier.json", "crews.csv", "sent/may.json"]
  Stdin.after(1s, "Hi{ctrl_s}{ctrl_q}")
  expect main() == 0

  file_details.make_symlink("sent/may.json", "now.json")
  Env.arguments = ["carrier.json", "crews.csv", "now.json"]
  Stdin.after(1s, "!{ctrl_s}{ctrl_q}")
  expect main() == 0 and Outbox.from_json(io.read("sent/may.json")).draft == "Hi!"
  expect io.read_text("now.csv") == sheet_with(["0701,Hi!"])
  expect io.read_text("sent/may.csv") == sheet_with(["0701,Hi"])
}

test "without their sheet the messages open as saved, and only a save writes it again" {
  greet_and_save_in("may.json")
  io.remove("may.csv")
  expect loaded("may.json").is_saved()
  Stdin.after(1s, ctrl_q)
  expect main() == 0 and not Fs.files.has("may.csv") and Stderr.bytes.is_empty()
  Stdin.after(1s, ctrl_s + ctrl_q)
  expect main() == 0 and io.read_text("may.csv") == greetings
}

test "the sheet never replaces the list, even through a link, or the messages themselves" {
  file = each("crews.json", "linked.json", "may.csv")
  file_details.make_symlink("crews.csv", "linked.csv")
  greet_and_save_in(file)
  expect Fs.files.get("crews.csv") == disk_with_inputs().files.get("crews.csv")
  expect loaded(file).is_saved()
  expect Stderr.bytes.ends_with(
    ".csv holds something other than a sheet. Try saving under another name.\n"
  )
}

test "a sheet that wasn't written is reported, however soon the program ends" {
  run_as_written()
  Fs.denied = ["out.csv"]
  Stdin.after(1s, "Hi{ctrl_s}" + each(ctrl_q, ctrl_c, ""))
  Signals.after(2s, :term)
  _ = main()
  expect Stderr.bytes == `textfit: the sheet wasn't written: "out.csv": access is denied` + "\n"
}

table Stroke | keys: Str {
  letter     | "a"
  save       | ctrl_s
  quit       | ctrl_q
  answer_s   | "s"
  answer_r   | "r"
  go_back    | escape
  take_offer | ctrl_r
}

type Strokes = List<Stroke> where it.size <= 6

test "whatever is pressed, no file changes but the messages and their sheet" (strokes: Strokes) {
  run_as_written()
  (file, beside) = each(("may.14", "may.csv"), ("sent/may.14.json", "sent/may.14.csv"))

  // These are all sheets, so only their names keep them from being replaced.
  for name in ["may.csv", "may.14.csv", "sent/may.csv", "sent/may.14.csv", "sent.csv"] {
    Fs.files[name] = copy greetings.bytes
  }

  var before = copy Fs.files
  Env.arguments = ["carrier.json", "crews.csv", file]
  Stdin.after(1s, "Hi{ctrl_s}" + strokes.map(stroke => stroke.keys).join(""))
  Signals.after(2s, :term)
  _ = main()
  for name in [file, beside] {
    written = Fs.files.get(name) else panic("it was saved")
    expect written != before.get(name)
    before[name] = written
  }

  expect Fs.files == before
}
