// What the composer holds, and what the user can do to it. This module draws nothing.
import system { Setting }
import extra/tui
import ./cell_costs { CellCost, CostlyRows }
import ./culprits { Culprits }
import ./draft { Draft }
import ./gaps { Gaps }
import ./mailing { Mailing }
import ./offers { Offer }
import ./outbox { Outbox }
import ./recipients { MissingPhones, Row }
import ./saving { Question, Saving }
import ./sheet
import ./substitutes

// What's known about the text in the editor. It's worked out once for each change.
pub data Review {
  pieces: Draft,
  total_parts: Int,
  gaps: Gaps?,
  // What the inserted cells, apart from names, add to the whole list.
  cell_cost: CellCost?,
  culprits: Culprits,
  offers: List<Offer>,
}

spec fn Review.is_of(self, crews: Mailing, typed: Str) -> Bool {
  @pieces == crews.read_draft(typed)
    and draft.as_typed(@pieces) == typed
    and draft.is_whole(crews.headings, @pieces)
    and (@offers.is_empty() or not @pieces.has(:stray_brace))
    and (every row: Row {
      draft.filled_in(@pieces, row) == draft.meant_for(crews.headings, typed, row)
    })
    and @total_parts == mailing.everyones_parts(crews.carrier, crews.people, @pieces)
    and gaps.are_found(crews.people, @pieces, @gaps)
    and every offer in @offers {
      offer.total_parts < @total_parts and offer.is_exact(crews, @pieces)
    }
}

fn Review.new(crews: Mailing, costly_rows: CostlyRows, typed: Str) -> Review {
  claim result.is_of(crews, typed)

  pieces = crews.read_draft(typed)
  Review {
    total_parts: crews.total_parts(pieces),
    gaps: gaps.find(crews.people, pieces),
    cell_cost: costly_rows.cost(crews.carrier, pieces),
    culprits: culprits.find(crews, pieces),
    offers: offers.find(crews, pieces),
    pieces,
  }
}

// The state is copied for each key, so its large fields are Frozen.
pub type App {
  pub readonly mailing: Frozen<Mailing>,
  pub readonly missing_phones: MissingPhones?,
  costly_rows: Frozen<CostlyRows>,
  pub readonly editor: tui.Editor,
  pub readonly review: Frozen<Review>,
  // The recipient whose message is shown.
  pub person: Size = 0,
  pub chosen_offer: Size = 0,
  pub readonly saving: Saving,
}
  // The total and the offers on the screen are never those of an earlier text.
  claim @review.is_of(@mailing.value, @editor.text())

pub fn App.new(take crews: Mailing, text: Str) -> App {
  costly_rows = CostlyRows.of_list(crews)
  review = Frozen.of(Review.new(crews, costly_rows, text))
  missing_phones = recipients.missing_phones(crews.people)
  App {
    mailing: Frozen.of(crews),
    missing_phones,
    costly_rows: Frozen.of(costly_rows),
    editor: tui.Editor.with_text(text, []),
    review,
    saving: Saving.new(),
  }
}

// Carries on from a saved file.
pub fn App.resume(take crews: Mailing, saved: Outbox, file: Setting) -> App {
  claim never uses files except [files.read]

  // It's never called saved unless the sheet was found right, or there's a problem to show.
  claim if result.is_saved() {
    (result.saving.problem is none) == sheet.is_up_to_date(saved, file) returned true
  }

  var app = App.new(crews, saved.draft)
  app.saving = Saving.reopened(saved, app.mailing.value, app.review.pieces, file)
  app
}

pub fn App.is_saved(self) -> Bool { @saving.has_saved(@editor.text()) }

pub fn App.has_unsaved_work(self) -> Bool { not @is_saved() and not @editor.text().is_blank() }

// The file isn't watched, so call this before relying on `is_saved` to let the text go.
pub fn App.check_file(edit self, file: Setting) {
  claim if @is_saved() {
    last outbox.read_saved(file) returned found
      and found is some(held)
      and @saving.own is :saved(own)
      and held == own.value
  }

  @saving.check_file(file)
}

// Returns true if quitting has to wait for an answer.
pub fn App.ask_if_unsaved(edit self, file: Setting) -> Bool {
  @check_file(file)
  if not @has_unsaved_work() { return false }
  @saving.ask_before_quitting()
  true
}

// `yes_to` is the question that this save answers, if any.
pub fn App.save(edit self, file: Setting, yes_to: Question? = none) {
  // What's saved is the text in the editor, for everyone, at the total that's shown.
  claim before Outbox.save(saved, _, _) {
    app = old self
    saved.draft == app.editor.contents()
      and saved.total_parts == app.review.total_parts
      and saved.messages.size == app.mailing.people.size
      and every i, person in app.mailing.people {
        saved.messages[i].text == draft.meant_for(app.mailing.headings, saved.draft, person.row)
          and saved.messages[i].phone == person.phone
          and not gaps.has_gap(app.review.pieces, person.row)
      }
  }

  // That text then counts as saved, unless the file was found changed or unreadable straight after.
  claim if Outbox.save returned _ and not sheet.save failed sheet.Unconfirmed { @is_saved() }

  claim @editor.contents() == (old @editor).contents()

  @saving.save(@mailing.value, @review.pieces, file, yes_to)
}

// Returns true if the program should now quit. A save on quitting that failed, or wrote no sheet,
// goes back to the text, which says why. One that asks another question has to wait.
pub fn App.say_yes(edit self, question: Question, file: Setting) -> Bool {
  @save(file, yes_to: question)
  question.leads_to_quitting() and @is_saved() and @saving.problem is none
}

// Leaves the question unanswered, which calls off any quitting, and returns to the text.
pub fn App.go_back(edit self) { @saving.close_question() }

// Every change to the text goes through here, so that nothing about the earlier text is left. It's
// inline so that a caller's proof can see what `change` does.
inline fn App.change_text(edit self, change: fn(edit tui.Editor)) {
  change(edit @editor)
  if @editor.text() == draft.typed_text(@review.pieces) { return }
  @review = Frozen.of(Review.new(@mailing.value, @costly_rows.value, @editor.text()))
  @chosen_offer = 0
  @saving.clear_problem()
}

// Applies a key or a paste to the message. Returns false if it isn't one that edits or moves.
pub fn App.type_in(edit self, event: tui.Event) -> Bool {
  var is_handled = false
  @change_text((edit editor) => {
    is_handled = match event {
      :key(:enter, :plain) => editor.handle_event(:paste("\n"))
      // Left to the editor, these would look through a history that it doesn't have.
      :key(:up | :down, _) => false
      else => editor.handle_event(event)
    }
  })

  is_handled
}

pub fn App.cursor(self) -> Size { @editor.before_cursor.size }

pub fn App.set_cursor(edit self, offset: Size) { @editor.set_cursor(offset) }

pub fn App.undo(edit self) {
  @change_text((edit editor) => { _ = editor.undo() })
}

// Makes the chosen offer's substitutions as one step to undo, and leaves the cursor in its place.
pub fn App.accept_offer(edit self) {
  // The total becomes what was promised, and the messages differ by just the substitutions.
  claim if (old @review).offers.get(old @chosen_offer) is some(taken) {
    @review.total_parts == taken.total_parts and every row: Row {
      draft.meant_for(@mailing.headings, @editor.contents(), row)
        == draft.filled_in(substitutes.apply((old @review).pieces, taken.substitutions), row)
    }
  } else {
    @editor.contents() == (old @editor).contents()
  }

  offer = @review.offers.get(@chosen_offer) else return
  changed = substitutes.apply(@review.pieces, offer.substitutions)
  proof draft.stays_well_formed(@mailing.headings, @review.pieces, changed)
  prove every row: Row {
    draft.meant_for(@mailing.headings, draft.as_typed(changed), row)
      == draft.filled_in(changed, row)
  } by {
    draft.reads_back(@mailing.headings, changed, row)
  }

  at = draft.pieces_before(@review.pieces, @cursor())
  (before_cursor, after_cursor) = (draft.typed_text(changed[..at]), draft.typed_text(changed[at..]))
  @change_text((edit editor) => set_text(edit editor, before_cursor, after_cursor))

  proof mailing.same_messages_same_total(@mailing.carrier, @mailing.people, @review.pieces, changed)
}

// The library doesn't say what text this leaves, so it's proved here.
fn set_text(edit editor: tui.Editor, before_cursor: Str, after_cursor: Str) {
  claim editor.contents() == before_cursor + after_cursor

  editor.set_text(before_cursor, after_cursor)
}

// Shows the message for a later or an earlier person, going round at the ends of the list.
pub fn App.step_person(edit self, step: Int) {
  @person = (@person + step).floor_mod(@mailing.people.size)
}

pub fn App.show_costliest(edit self) { @person = @mailing.costliest_person(@review.pieces) }
