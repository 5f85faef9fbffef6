// textfit CARRIER RECIPIENTS MESSAGES
//
// A composer for text messages, which shows where they split into paid parts.
import cli
import io
import screen_io { ScreenIo }
import system { Setting }
import terminal
import extra/term_ui as ui
import ./app { App }
import ./carrier { Carrier }
import ./mailing { Mailing }
import ./outbox
import ./recipients
import ./sheet
import ./view

// Composes a text message for a list of people, and shows what it will cost.
data Options {
  carrier: cli.File,     // the carrier's character tables, part sizes and price, as JSON
  recipients: cli.File,  // a CSV file with a column called name, and perhaps one called phone
  messages: cli.File,    // the JSON file to save in, or carry on from. A CSV sheet goes beside it
}

Options is cli.Cli {
  carrier as "CARRIER", recipients as "RECIPIENTS", messages as "MESSAGES"
}

// Nothing else writes a file, so nothing gets round the checks that these make.
claim never uses files except [files.read, outbox.Outbox.save, sheet.save]

// The limits can't name the sheet, so these keep every write to the file that's named, or its
// sheet. `run` and `run_on_screen` repeat the last two, to carry their proof down to the view.
claim never uses files except [files.read, io.save, io.update]

claim before io.save(path, _) {
  any cli.read<Options>(_, _, _, _, _) returned options {
    path == outbox.path_of(options.messages.setting())
  }
}

claim before io.update(path, _, _, _) {
  any cli.read<Options>(_, _, _, _, _) returned options {
    path == sheet.path_beside(options.messages.setting())
  }
}

// How long the program has to finish after a signal such as SIGTERM.
const time_to_stop = 5s

type Failure { message: Text }

fn load(options: Options) -> App {
  rates = Carrier.from_json(io.read(options.carrier.path())) catch e {
    fail Failure { message: "can't read the carrier: {e}" }
  }

  roster = recipients.from_csv(io.read_text(options.recipients.path())) catch e {
    fail Failure { message: "can't read the recipients: {e}" }
  }

  file = options.messages.setting()
  saved = outbox.read_saved(file) catch e {
    fail Failure { message: "{options.messages.text()} can't be opened as saved messages: {e}" }
  }

  crews = Mailing.new(rates, roster)
  if saved is some(earlier) { App.resume(crews, earlier, file) } else { App.new(crews, "") }
}

// Takes over the terminal, runs the view until it ends, and then puts the terminal back.
fn run_on_screen(edit app: App, file: Setting) -> ui.Ending {
  // The claims of `run` need these, since their proof doesn't look inside this function.
  claim before io.save(path, _) { path == outbox.path_of(file) }
  claim before io.update(path, _, _, _) { path == sheet.path_beside(file) }

  (ending, received) = terminal.full_screen(time_to_stop, screen => with ScreenIo = screen.io() {
    ui.run(edit app, (edit draft, edit provider) => with ui.View = edit provider {
      view.show(edit draft, file)
    })
  }) catch e {
    fail Failure { message: "can't use the terminal: {e}" }
  }

  // If a signal stopped the program, it exits by that signal once main has returned.
  if received is some(signal) { Signals.exit_with_signal(signal) }
  ending
}

fn run(options: Options) -> u8 {
  // The rule at the top of the file needs these, since its proof doesn't look inside this function.
  claim before io.save(path, _) { path == outbox.path_of(options.messages.setting()) }
  claim before io.update(path, _, _, _) { path == sheet.path_beside(options.messages.setting()) }

  file = options.messages.setting()
  var app = load(options)
  ending = run_on_screen(edit app, file)

  // A key or a signal that comes during a save ends the program before the screen can say this.
  if app.saving.problem is some(:sheet_not_written(why)) {
    io.print_error("textfit: the sheet wasn't written: {why}")
  }

  match ending {
    :quit => 0
    :interrupted => {
      // A half-written text mustn't replace final messages, so it's printed and not saved.
      app.check_file(file)
      if app.has_unsaved_work() {
        io.print_error("textfit: this wasn't saved:\n{app.editor.text()}")
      }

      130  // as a shell reports Ctrl-C
    }
  }
}

fn main() -> u8 {
  options = cli.read<Options>("textfit") catch e { return cli.report(e) }
  run(options) catch failure {
    io.report(1, "textfit: {system.unquoted_line(failure.message)}")
  }
}
