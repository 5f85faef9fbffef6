// What the screen shows, and what each key does.
import system { Setting }
import unicode
import extra/term_ui as ui
import extra/tui { Style }
import ./app { App }
import ./carrier
import ./cell_costs { CellCost }
import ./culprits { Culprit, Culprits }
import ./draft { Piece, Readers }
import ./gaps { Gaps }
import ./mailing { Mailing }
import ./marks { Marked }
import ./offers { Offer }
import ./recipients
import ./saving { Problem, Question }

const heading = Style { bold: true }
const muted = Style { dim: true }
const good = Style { color: :green, bold: true }
const warning = Style { color: :yellow, bold: true }
const alarm = Style { color: :red, bold: true }

// These two can be told apart on a screen with no colors.
const costing = Style { color: :red, reverse: true }
const harmless = Style { color: :yellow, underline: true }

const side_columns = 40

// The room for an offer's swaps, inside its panel's borders and two scroll bars.
const swap_row_columns = side_columns - 4
const shown_swap_rows = 3

// How much of another window's text is quoted, so that the keys below it stay in view.
const shown_draft_rows = 8

// The room for the hint about a stray brace, which leaves the editor some rows on a small screen.
const hint_rows = 4

// A longer note or warning scrolls, so that it can't push the others off the screen.
const note_rows = 3

const recipient_columns = [
  ui.TableColumn { title: "Name" },
  ui.TableColumn { title: "Sent as", width: :fixed(8) },
  ui.TableColumn { title: "Parts", width: :fixed(5), align: :right },
]

// This runs again after every key, so it changes the state only inside a handler.
pub fn show(edit app: App, file: Setting) {
  total_line(app)
  if app.missing_phones is some(missing) { ui.label(" {missing}", style: warning) }

  // A short window loses its last rows, so this comes before anything that's tall.
  if app.saving.problem is some(problem) { problem_line(problem) }

  if app.review.gaps is some(found) { gap_warning(app, found) }
  if app.review.cell_cost is some(cost) {
    scrolling_note("list note", " {cost_phrase(app.mailing.value, cost)} to the list.", alarm)
  }

  ui.autofocus("message")
  ui.row(height: :fill, () => {
    ui.column(width: :fill, () => {
      ui.panel("Message", height: :fill, () => message_editor(edit app))
      parts_panel(app)
    })

    ui.column(width: :fixed(side_columns), () => {
      culprits_panel(app.review.culprits)
      offers_panel(edit app)
      recipients_panel(edit app)
    })
  })

  shortcuts(edit app, file)
  if app.saving.question is some(question) { ask(edit app, question, file) } else { ui.key_help() }
}

fn ask(edit app: App, question: Question, file: Setting) {
  match question {
    :save_and_quit => ui.dialog("quit", "The messages aren't saved", () => {
      yes_key(edit app, question, file, 's', "save and quit")
      if ui.is_pressed(:char('d'), help: "discard") { ui.quit() }
      if ui.is_pressed(:escape, help: "go back") { app.go_back() }
      ui.key_help()
    })
    :replace(found, _) => ui.dialog("replace", "The file has other messages", () => {
      ui.column(height: :at_most(shown_draft_rows), () => ui.text(found.draft))
      yes_key(edit app, question, file, 'r', "replace them")
      if ui.is_pressed(:escape, help: "go back") { app.go_back() }
      ui.key_help()
    })
  }
}

fn yes_key(edit app: App, question: Question, file: Setting, key: Char, help: Str) {
  if ui.is_pressed(:char(key), help: help) and app.say_yes(question, file) { ui.quit() }
}

fn shortcuts(edit app: App, file: Setting) {
  // With nothing to lose, the key is passed on: Ctrl-Q to its shortcut, and Ctrl-C to the library.
  ui.intercept_keys(event => event is :key(:char('q' | 'c'), :ctrl) and app.ask_if_unsaved(file))
  if ui.is_pressed(:char('s'), mods: :ctrl, help: "save") { app.save(file) }
  if ui.is_pressed(:char('q'), mods: :ctrl, help: "quit") { ui.quit() }

  if not app.review.offers.is_empty() and ui.is_pressed(:char('r'), mods: :ctrl, help: "replace") {
    app.accept_offer()
  }

  if ui.is_pressed(:char('z'), mods: :ctrl, help: "undo") { app.undo() }
  if ui.is_pressed(:char('g'), mods: :ctrl, help: "costliest") { app.show_costliest() }
  if ui.is_pressed(:page_down) { app.step_person(1) }
  if ui.is_pressed(:page_up) { app.step_person(-1) }
}

fn total_line(app: App) {
  people = app.mailing.people.size.with_noun("person", "people")
  ui.row(padding: (1, 0), () => {
    ui.label("Total for {people}: {parts_and_cost(app, app.review.total_parts)}", style: heading)
    ui.spacer()
    if app.is_saved() {
      ui.label("Saved", style: good)
    } else {
      ui.label("Not saved", style: muted)
    }
  })
}

fn problem_line(problem: Problem) {
  text = match problem {
    :not_saved(why) => "Can't save: {why}"
    :sheet_not_written(why) => "The sheet wasn't written: {why}"
    :sheet_out_of_date => "The sheet doesn't have these messages. Save again before you upload it."
  }

  ui.column(padding: (1, 0), () => ui.text(text, style: alarm))
}

fn gap_warning(app: App, found: Gaps) {
  name = app.mailing.people[found.first_person].name
  column = app.mailing.headings[found.first_column]
  who = if found.people == 1 { name } else { "The first is {name}, who" }
  scrolling_note("gaps", " {found}. {who} has nothing in {column}.", warning)
}

fn scrolling_note(name: Str, text: Str, style: Style) {
  ui.component(name, () => ui.with_size(height: :fit, (columns, _) => {
    // A scroll that didn't take the focus would take PgUp and PgDn from the list of people.
    if rows_taken(text, columns) <= note_rows { return ui.text(text, style) }
    ui.scroll("text", height: :at_most(note_rows), () => ui.text(text, style))
  }))
}

fn parts_and_cost(app: App, part_count: Int) -> Text {
  rates = app.mailing.carrier
  "{part_count.with_noun("part", "parts")}, {rates.money_text(rates.cost(part_count))}"
}

fn message_editor(edit app: App) {
  ui.control("message", height: :fill, has_focus => ui.with_size((columns, rows) => {
    if ui.is_pressed(:up) { move_by_row(edit app, false, columns) }
    if ui.is_pressed(:down) { move_by_row(edit app, true, columns) }
    ui.on_event(event => app.type_in(event))
    ui.canvas((edit frame) => {
      marked = marked_draft(app)
      (lines, cursor) = marked.layout(app.cursor()).visible_rows(columns, rows, marked.styles)
      for row, line in lines { frame.put_row(0, row, line) }
      if has_focus { frame.cursor = cursor }
    })
  }))

  if draft.has_stray_brace(app.review.pieces) {
    ui.with_size(height: :fit, (columns, _) => {
      ui.text(stray_brace_hint(app.mailing.headings, columns), style: alarm)
    })
  }
}

// Lists as many headings as fit. One that's too long doesn't hide those after it.
fn stray_brace_hint(headings: [Text], columns: Size) -> Text {
  fields = headings.filter(text => recipients.is_usable(text)).map(text => "\{{text}}")
  if rows_taken(hint_listing(fields), columns) <= hint_rows { return hint_listing(fields) }

  var shown = List<Text>()
  for field in fields {
    if rows_taken(hint_listing(shown[..] + [field, "…"]), columns) <= hint_rows {
      shown.push(field)
    }
  }

  hint_listing(shown + ["…"])
}

fn hint_listing(fields: [Text]) -> Text {
  "A \{ must begin {fields.join(", ")} or \{=text to keep}."
}

fn rows_taken(text: Str, columns: Size) -> Size {
  tui.wrap([tui.Run { text, style: Style {} }], columns).size
}

fn move_by_row(edit app: App, is_down: Bool, columns: Size) {
  app.set_cursor(marked_draft(app).cursor_after_row_move(app.cursor(), is_down, columns))
}

fn marked_draft(app: App) -> Marked {
  fit = app.mailing.fit(app.review.pieces, app.person)
  row = app.mailing.people[app.person].row
  marks.mark(app.review.pieces, row, fit.parts, piece => piece_style(piece, app.review.culprits))
}

fn piece_style(piece: Piece, found: Culprits) -> Style {
  match piece {
    :plain(text, readers) | :kept(text, readers) => character_style(text, readers, found)
    :kept_brace => character_style(`{`, :everyone, found)
    :field(_) | :fallback_start(_) | :fallback_end | :keep_start | :keep_end => Style {
      color: :green,
    }
    :stray_brace => alarm
  }
}

fn character_style(character: Str, readers: Readers, found: Culprits) -> Style {
  found.get(character).map(culprit => culprit_style(culprit.costing_for.has(readers))) else Style {}
}

// The selected person's message, part by part.
fn parts_panel(app: App) {
  person = app.mailing.people[app.person]
  message = draft.message_for(app.review.pieces, person.row)
  fit = app.mailing.carrier.fit(message)
  room = app.mailing.carrier.sizes(fit.encoding).room(fit.parts.size)
  ui.panel("To {person.name}", height: :fill, () => {
    if fit.parts.is_empty() {
      ui.text(`Type a message, with {name} for each person's name.`, style: muted)
    }

    if cell_costs.for_person(app.mailing.value, app.review.pieces, app.person) is some(cost) {
      scrolling_note("note for {app.person}", "{cost_phrase(app.mailing.value, cost)}.", alarm)
    }

    ui.scroll_list("parts", fit.parts.size, index => {
      part = fit.parts[index]
      ui.label(
        "Part {index + 1}: {part.units} of {room} {fit.encoding.label} units",
        style: heading,
      )
      ui.text(draft.text_of(message[part.start..part.end]))
    })
  })
}

// As in "ũ in the name and – in Work date add 1 part".
fn cost_phrase(crews: Mailing, cost: CellCost) -> Text {
  var causes = cost.characters.map(((column, characters)) => {
    place = if column == crews.name_column() { "the name" } else { crews.headings[column] }
    "{characters.map(text => in_a_note(text)).join(" ")} in {place}"
  })

  last = causes.pop() else panic("some character adds the part")
  added = cost.parts.with_noun("part", "parts")
  if causes.is_empty() {
    "{last} adds {added}"
  } else {
    "{causes.join(", ")} and {last} add {added}"
  }
}

// A costly space would be lost among the note's own.
fn in_a_note(character: Str) -> Text {
  shown = marks.revealed(character)
  if unicode.trim(shown).is_empty() { code_of(character) } else { shown }
}

fn culprit_style(is_costing: Bool) -> Style {
  if is_costing { costing } else { harmless }
}

fn culprits_panel(found: Culprits) {
  entries = found.entry_list().sorted_by(entry => not entry.value.is_costing())
  ui.panel("Costly characters", height: :fill, () => {
    if entries.is_empty() { return ui.label("None in the message.", style: muted) }
    ui.scroll_list("culprits", entries.size, i => culprit_row(entries[i].key, entries[i].value))
  })
}

fn culprit_row(character: Str, culprit: Culprit) {
  verdict = if culprit.is_costing() { culprit.reason.label } else { "no extra cost now" }
  ui.row(gap: 1, () => {
    ui.styled_text(
      [tui.Run { text: marks.revealed(character), style: culprit_style(culprit.is_costing()) }],
      width: :fixed(2),
    )
    ui.label(code_of(character), style: muted)
    ui.label("×{culprit.uses} {verdict}")
  })

  if culprit.uses_in_names > 0 {
    ui.label("   ×{culprit.uses_in_names} in a name, and kept", style: muted)
  }
}

fn offers_panel(edit app: App) {
  review = app.review
  ui.panel("Cheaper substitutes", height: :fixed(6), () => {
    if review.offers.is_empty() { return ui.label("None would save a part.", style: muted) }
    app.chosen_offer = ui.list("offers", review.offers.size, app.chosen_offer, index => {
      offer = review.offers[index]
      ui.label("Save {parts_and_cost(app, review.total_parts - offer.total_parts)}", style: good)
      rows = swap_rows(offer)
      ui.scroll(
        "swaps",
        takes_focus: rows.size > shown_swap_rows,
        height: :at_most(shown_swap_rows),
        () => {
          for row in rows { ui.label(row) }
        },
      )
    })

    if ui.is_pressed(:enter) { app.accept_offer() }
  })
}

// As many swaps as fit are on each row, so that none is broken across two.
fn swap_rows(offer: Offer) -> List<Text> {
  var rows = List<Text>()
  for swap in offer.substitutions.flat_map(substitution => substitution.swaps) {
    text = "{swap_side(swap.from)} → {swap_side(swap.to)}"
    if edit rows.last() is some(row)
        and unicode.display_width("{row}   {text}") <= swap_row_columns {
      row.add("   {text}")
    } else {
      rows.push(text)
    }
  }

  rows
}

fn swap_side(text: Str) -> Text {
  match text {
    "" => "nothing"
    " " => "space"
    "\n" => "new line"
    _ if unicode.trim(text).is_empty() or marks.revealed(text) != text => code_of(text)
    else => text
  }
}

// Of a letter with a separate accent, it's the accent that costs.
fn code_of(character: Str) -> Text {
  carrier.code_point(character.char_list().last() else panic("a character isn't empty"))
}

fn recipients_panel(edit app: App) {
  ui.panel("Recipients (PgUp, PgDn)", height: :fill, () => {
    app.person = ui.table_list(
      "recipients",
      recipient_columns,
      app.mailing.people.size,
      app.person,
      (person, column) => recipient_cell(app, person, column),
    )
  })
}

fn recipient_cell(app: App, person: Size, column: Size) {
  if column == 0 { return ui.label(app.mailing.people[person].name) }
  fit = app.mailing.fit(app.review.pieces, person)
  if column == 1 {
    ui.label(fit.encoding.label, style: if fit.encoding is :standard { muted } else { Style {} })
  } else {
    ui.label("{fit.parts.size}", align: :right)
  }
}
