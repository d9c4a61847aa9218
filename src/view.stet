// What the screen shows.
import extra/term_ui as ui
import extra/tui { Run, Style }
import ./app { App }
import ./brush { Zoom }
import ./cell { Cell }
import ./keys
import ./picture
import ./wall { Kind, Wall }

const muted = Style { dim: true }

// The palette is the narrowest that the editor can be.
const palette_columns = 18

// The palette and the panel's border.
const rows_beside_tile = 4

pub fn show(edit app: App) {
  ui.with_size((columns, rows) => ui.row(height: :fill, () => {
    editor(app, columns, rows)
    wall_panel(app)
  }))

  legend(app.wall)
  keys.handle(edit app)
  ui.key_help()
}

// The tile is glazed if that fits in half of the screen, and otherwise it's drawn in lines.
fn editor(app: App, columns: Size, rows: Size) {
  size = app.design().tile.size()
  glazed_columns = size * Zoom.near.cell_size
  fits = glazed_columns <= columns / 2 and glazed_columns / 2 <= rows - rows_beside_tile
  zoom = if fits { Zoom.near } else { Zoom.lines }
  ui.column(width: :fixed(max(size * zoom.cell_size, palette_columns) + 2), () => {
    tile_panel(app, zoom)
  })
}

fn tile_panel(app: App, zoom: Zoom) {
  tile = app.design().tile
  columns = tile.size() * zoom.cell_size
  ui.panel("Tile {tile.size()}×{tile.size()}", () => {
    ui.row(() => {
      ui.spacer()
      ui.canvas(width: :fixed(columns), height: :fixed(columns / 2), (edit frame) => {
        picture.draw_tile(edit frame, tile, zoom, (app.tile_cursor.x, app.tile_cursor.y))
      })

      ui.spacer()
    })

    ui.label(Cell.all.map(each => "{Int(each)}").join(" "), style: muted, align: :center)
    ui.label(Cell.all.map(each => each.symbol).join(" "), align: :center)
  })
}

fn wall_panel(app: App) {
  ui.panel("Wall", width: :fill, () => ui.canvas((edit frame) => {
    picture.draw_wall(edit frame, app.wall, app.zoom, (app.tile_cursor.x, app.tile_cursor.y))
  }))
}

fn legend(wall: Wall) {
  var runs: List<Run> = [Run { text: "Each repeat:" }]
  for kind in Kind.all {
    swatch = picture.line_for(kind).symbols[4].repeat(2)
    runs.push(Run { text: "  {swatch} ", style: Style { color: picture.shades(kind)[0].color() } })
    runs.push(Run { text: wall.count_text(kind), style: Style { dim: wall.count(kind) == 0 } })
  }

  ui.styled_text(runs, wraps: false)
}
