// What the screen shows, and what each key does.
import extra/term_ui as ui
import extra/tui { Run, Style }
import ./app { App }
import ./picture
import ./wall { Kind, Wall }

pub fn show(edit app: App) {
  ui.row(height: :fill, () => {
    ui.panel("Tile", () => for line in app.wall.design.tile.sketch() { ui.label(line) })
    ui.panel("Wall", width: :fill, () => {
      ui.canvas((edit frame) => picture.draw_wall(edit frame, app.wall, app.zoom))
    })
  })

  legend(app.wall)
  if ui.is_pressed(:char('z'), help: "zoom") { app.next_zoom() }
  if ui.is_pressed(:char('q'), help: "quit") { ui.quit() }
  ui.key_help()
}

fn legend(wall: Wall) {
  var runs: List<Run> = [Run { text: "Each repeat:" }]
  for kind in Kind.all {
    swatch = picture.line_for(kind).symbols[4].repeat(2)
    runs.push(Run { text: "  {swatch} ", style: Style { color: picture.shades(kind)[0].color() } })
    runs.push(Run { text: wall.count_text(kind), style: Style { dim: wall.count(kind) == 0 } })
  }

  ui.styled_text(runs, wraps: false)
}
