// The boxes that open over the wall. While one is open, it takes every key.
import extra/term_ui as ui
import extra/tui { Style }
import ./app { App }
import ./challenge { Challenge }

pub fn show(edit app: App) {
  match app.dialog {
    :closed => {}
    :challenges(selected) => challenges(edit app, selected)
  }
}

fn close_at_escape(edit app: App) {
  if ui.is_pressed(:escape, help: "back") { app.dialog = :closed }
  ui.key_help()
}

// The list's first row is for having no challenge.
fn challenges(edit app: App, selected: Size) {
  ui.dialog("challenges", "Challenges", width: :fixed(80), () => {
    count = Challenge.all.size + 1
    row = ui.list("list", count, selected, height: :fit, i => {
      challenge = Challenge.all.get(i - 1) else return ui.label("  None")
      is_won = app.won.has(challenge)
      line = "{if is_won { "✓" } else { " " }} {challenge.title.pad_end(13)} {challenge.goal}"
      ui.label(line, style: Style { color: if is_won { :green } else { :usual } })
    })

    app.dialog = :challenges(row)
    if ui.is_pressed(:enter, help: "choose") { app.choose_challenge(Challenge.all.get(row - 1)) }
    close_at_escape(edit app)
  })
}
