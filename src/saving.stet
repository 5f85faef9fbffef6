// What a window knows about its file, and the rules for saving there and for quitting.
import system { Setting }
import ./draft { Piece }
import ./mailing { Mailing }
import ./outbox { OtherMessages, Outbox }
import ./sheet

// The messages that this window last opened or saved, which it may replace without asking.
pub type Own =
  | nothing
  // The file held them when it was last looked at.
  | saved(Frozen<Outbox>)
  // The file may have lost them, or the list or the carrier has made them out of date.
  | stale(Frozen<Outbox>)

fn Own.messages(self) -> Frozen<Outbox>? {
  if self is :saved(messages) | :stale(messages) { messages } else { none }
}

// What went wrong with the last save, or was found wrong on opening.
pub type Problem = not_saved(why: Text) | sheet_not_written(why: Text) | sheet_out_of_date

// Either is answered yes by a save.
pub type Question =
  | save_and_quit
  // A save found these other messages in the file. `then_quit` is true if it was a save on
  // quitting.
  | replace(found: Frozen<Outbox>, then_quit: Bool)

pub fn Question.leads_to_quitting(self) -> Bool { self is :save_and_quit | :replace(_, true) }

pub type Saving {
  pub readonly own: Own = :nothing,
  // This stands until the text changes, or the next save.
  pub readonly problem: Problem? = none,
  pub readonly question: Question? = none,
}
  // The question about quitting may come with anything else. The one about replacing comes only
  // from a save that wrote nothing and has no problem to show.
  claim if @question is some(:replace(_, _)) { @problem is none and @own is not :saved(_) }

pub fn Saving.new() -> Saving { Saving {} }

// `pieces` is the draft that was found in the file. It counts as unsaved if the list or the carrier
// has since changed its messages or their cost.
pub fn Saving.reopened(found: Outbox, crews: Mailing, pieces: [Piece], file: Setting) -> Saving {
  current = Outbox.of(crews, pieces) catch _ { none }
  if current != found { return Saving { own: :stale(Frozen.of(found)) } }
  Saving {
    own: :saved(Frozen.of(found)),
    problem: if sheet.is_up_to_date(found, file) { none } else { :sheet_out_of_date },
  }
}

pub fn Saving.has_saved(self, text: Str) -> Bool {
  @own is :saved(messages) and messages.draft == text
}

pub fn Saving.check_file(edit self, file: Setting) {
  :saved(messages) = @own else return
  in_file = outbox.read_saved(file) catch _ { none }  // What can't be read can't be relied on.
  is_intact = in_file is some(held) and held == messages.value
  if not is_intact { @stop_relying_on_file() }
}

fn Saving.stop_relying_on_file(edit self) {
  if @own is :saved(messages) { @own = :stale(messages) }
}

// Saves the messages, and then their sheet. `yes_to` is the question that this answers, if any.
pub fn Saving.save(edit self, crews: Mailing, pieces: [Piece], file: Setting, yes_to: Question?) {
  // It may replace only its own messages, and those that the user was asked about.
  claim before Outbox.save(_, _, allowed) {
    every named in allowed {
      named == (old @own).messages() or (yes_to is some(:replace(found, _)) and named == found)
    }
  }

  // Messages count as saved only after a write that succeeded, and not if the file has since been
  // found changed or unreadable. If there's no such write, the user is told or asked.
  claim if Outbox.save returned _ {
    if sheet.save failed sheet.Unconfirmed {
      @own is not :saved(_)
    } else {
      @own is :saved(messages) and messages.draft == draft.as_typed(pieces)
    }
  } else {
    (@problem is some(:not_saved(_)) or @question is some(:replace(_, _)))
      and (@own is not :saved(_) or (Outbox.save never called and @own == old @own))
  }

  // A sheet is written only for messages that have just been saved, and beside their file.
  claim before Outbox.save(_, target, _) { target == file }
  claim before sheet.save(written, beside) {
    beside == file and last Outbox.save(saved, _, _) returned _ and written == saved
  }

  // After each save the sheet has been written, or there's a problem to show, and never both.
  claim (@problem is some(:sheet_not_written(_) | :sheet_out_of_date))
    == (Outbox.save returned _ and not sheet.save returned _)

  (@problem, @question) = (none, none)
  messages = Outbox.of(crews, pieces) catch e {
    @problem = :not_saved("{e}")
    return
  }

  agreed = if yes_to is some(:replace(found, _)) { found } else { none }
  messages.save(file, [@own.messages(), agreed].filter_map(named => named)) catch e {
    // Even a write that fails may have replaced the file, so the earlier text may be gone from it.
    @stop_relying_on_file()
    then_quit = yes_to is some(question) and question.leads_to_quitting()
    match e {
      OtherMessages(other) => @question = :replace(Frozen.of(other.found), then_quit)
      else => @problem = :not_saved("{e}")
    }

    return
  }

  @own = :saved(Frozen.of(messages))
  sheet.save(messages, file) catch e {
    @problem = :sheet_not_written("{e}")
    if e is sheet.Unconfirmed(_) { @stop_relying_on_file() }
  }
}

// A question that's already open stays as it is.
pub fn Saving.ask_before_quitting(edit self) {
  if @question is none { @question = :save_and_quit }
}

pub fn Saving.close_question(edit self) { @question = none }

pub fn Saving.clear_problem(edit self) { @problem = none }
