// The boxes that open over the wall. While one is open, it takes every key.
import extra/term_ui as ui
import extra/tui { Style }
import ./app { App, Leaving, Notice, Pick, Purpose, Question }
import ./challenge { Challenge }
import ./fit { Cut }
import ./form { Field, Form, Refused }
import ./shelf { Name }
import ./site { Direction }

pub fn show(edit app: App, folder: Path) {
  match app.dialog {
    :closed => {}
    :challenges(selected) => challenges(edit app, selected)
    :measurements(form) => measurements(edit app, form)
    :unsaved(leaving) => unsaved(edit app, folder, leaving)
    :name(purpose, typed) => name_box(edit app, folder, purpose, typed)
    :replace(question) => confirm(edit app, folder, question)
    :open(names, selected, has_discarded) => open(edit app, folder, names, selected, has_discarded)
  }
}

pub fn show_notice(notice: Notice) {
  ui.text(notice.text, style: Style { color: if notice.is_error { :red } else { :green } })
}

// Ends every dialog with any notice, its keys and a way out.
fn footer(edit app: App) {
  if app.notice is some(notice) { show_notice(notice) }
  if ui.is_pressed(:escape, help: "back") { app.dialog = :closed }
  ui.key_help()
}

// The list's first row is for having no challenge.
fn challenges(edit app: App, selected: Size) {
  ui.dialog("challenges", "Challenges", width: :fixed(80), () => {
    count = Challenge.all.size + 1
    row = ui.list("list", count, selected, height: :fit, i => {
      challenge = Challenge.all.get(i - 1) else return ui.label("  None")
      is_won = app.editor.progress.won.has(challenge)
      line = "{if is_won { "✓" } else { " " }} {challenge.title.pad_end(13)} {challenge.goal}"
      ui.label(line, style: Style { color: if is_won { :green } else { :usual } })
    })

    app.dialog = :challenges(row)
    if ui.is_pressed(:enter, help: "choose") { app.choose_challenge(Challenge.all.get(row - 1)) }
    footer(edit app)
  })
}

fn measurements(edit app: App, shown: Form) {
  ui.dialog("measurements", "The wall's measurements", width: :fixed(66), () => {
    var form = shown, is_entered = false
    for field in Field.all {
      form_row(field.title, () => {
        if ui.text_input(field.name, edit form.typed[Int(field)], width: :fixed(12)) {
          is_entered = true
        }

        ui.label(field.range(), style: Style { dim: true })
      })
    }

    choose_cut(:across, edit form.cut_across)
    choose_cut(:down, edit form.cut_down)
    app.dialog = :measurements(form)
    if app.design().site is not none and ui.button("remove", "Remove the measurements") {
      app.set_measurements(none)
    }

    ui.label("Tab or ↑ ↓ moves, ← → chooses a cut, and Enter applies.", style: Style { dim: true })
    if ui.is_pressed(:enter) or is_entered { apply(edit app, form) }
    footer(edit app)
  })
}

fn form_row(title: Str, children: fn()) {
  ui.row(gap: 1, () => {
    ui.label(title.pad_end(12))
    children()
  })
}

fn choose_cut(direction: Direction, edit cut: Cut) {
  title = "Cut {direction.name}"
  edges = Cut.all.map(each => site.cut_name(direction, each))
  var chosen: Size = Int(cut)
  form_row(title, () => ui.tabs(title, edges, edit chosen))
  cut = Cut.all[chosen]
}

fn apply(edit app: App, form: Form) {
  checked = form.measurements() catch Refused { field } {
    ui.focus(field.name)
    return app.complain("{field.title} must be a whole number from {field.range()}.")
  }

  app.set_measurements(checked)
}

fn unsaved(edit app: App, folder: Path, leaving: Leaving) {
  ui.dialog("unsaved", "Save first?", () => {
    if app.saved is some(last) and last.is_in_doubt {
      ui.text("{shelf.design_file(last.name)} may no longer hold this design.")
    } else {
      ui.text("This design has changes that aren't saved.")
    }

    if ui.is_pressed(:char('s'), help: "save") { app.ask_for_name(leaving) }
    if ui.is_pressed(:char('d'), help: "discard") { app.discard(folder, leaving) }
    footer(edit app)
  })
}

table name_title(purpose: Purpose) -> Str {
  :save(_)   => "Save the design and its chart as"
  :rename(_) => "Rename the design and its chart to"
}

fn name_box(edit app: App, folder: Path, purpose: Purpose, typed: Str) {
  ui.dialog("name", name_title(purpose), () => {
    var name: Text = typed
    is_entered = ui.text_input("name", edit name, placeholder: "type a name, and press Enter")
    app.dialog = :name(purpose, name)
    if is_entered { app.enter_name(folder, purpose, name) }
    footer_for(edit app, folder, purpose)
  })
}

fn confirm(edit app: App, folder: Path, question: Question) {
  ui.dialog("replace", "Replace it?", () => {
    is_taken = question.consent.replaces_another()
    if is_taken { ui.text("Something else is saved as {question.name}.") }
    if question.consent.drops_notes {
      file = shelf.chart_file(question.name)
      ui.text("{file} may have notes in it. They'll be lost if the chart is written afresh.")
    }

    if ui.is_pressed(:char('y'), help: "replace") { app.agree(folder, question) }
    if ui.is_pressed(:char('n'), help: if is_taken { "rename" } else { "keep it" }) {
      app.decline(folder, question)
    }

    footer_for(edit app, folder, question.purpose)
  })
}

// This Esc comes before the footer's, which would close the list too after a rename.
fn footer_for(edit app: App, folder: Path, purpose: Purpose) {
  if ui.is_pressed(:escape, help: "back") { app.give_up(folder, purpose) }
  footer(edit app)
}

fn open(edit app: App, folder: Path, names: [Name], selected: Size, has_discarded: Bool) {
  ui.dialog("open", "Open a design", () => {
    row = ui.list("designs", names.size, selected, height: :at_most(12), i => ui.label(names[i]))
    app.dialog = :open(names, row, has_discarded)
    pick = Pick { name: names[row], has_discarded }
    if ui.is_pressed(:enter, help: "open") { app.open_pick(folder, pick) }
    if ui.is_pressed(:char('n'), help: "rename") { app.dialog = :name(:rename(pick), pick.name) }

    footer(edit app)
  })
}
