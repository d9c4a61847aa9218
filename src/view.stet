// What the screen shows.
import extra/term_ui as ui
import extra/tui { Frame, Run, Style }
import ./app { App, Focus }
import ./area
import ./brush { Zoom }
import ./cell { Cell }
import ./challenge { Challenge }
import ./dialogs
import ./editor { Cursor, Editor }
import ./keys
import ./layout { Entry }
import ./picture { Spotlight }
import ./plan { Plan }
import ./wall { Kind, Wall }

const muted = Style { dim: true }

// The row of the cells' symbols is the narrowest that the editor can be.
const symbols_columns = 18

// The cells' keys and symbols, and the borders of the tile and the table.
const editor_trim_rows = 6

pub fn show(edit app: App, folder: Path) {
  ui.with_size((columns, rows) => ui.row(height: :fill, () => {
    side_panels(app, columns, rows)
    wall_panel(app)
  }))

  legend(app.editor.wall)
  status_line(app)
  help_line(keys.panel_help(app.focus, app.design().site is not none))
  help_line(keys.common_help)
  keys.handle(edit app, folder)
  dialogs.show(edit app, folder)
  if app.has_quit { ui.quit() }
}

// The tile is glazed if that fits in half of the screen, and otherwise it's drawn in lines.
fn side_panels(app: App, columns: Size, rows: Size) {
  size = app.design().tile.size()
  glazed_columns = size * Zoom.near.cell_size
  spare_rows = rows - editor_trim_rows - app.design().layout.height()
  fits = glazed_columns <= columns / 2 and glazed_columns / 2 <= spare_rows
  zoom = if fits { Zoom.near } else { Zoom.lines }
  ui.column(width: :fixed(max(size * zoom.cell_size, symbols_columns) + 2), () => {
    tile_panel(app, zoom)
    layout_panel(app)
  })
}

fn border(app: App, panel: Focus) -> Style {
  if app.focus == panel { ui.theme().focus } else { muted }
}

fn tile_panel(app: App, zoom: Zoom) {
  tile = app.design().tile
  columns = tile.size() * zoom.cell_size
  Cursor { x, y } = app.editor.tile_cursor
  cursor = if app.focus is :tile { (x, y) } else { none }
  ui.panel("Tile {tile.size()}×{tile.size()}", border_style: border(app, :tile), () => {
    ui.row(() => {
      ui.spacer()
      ui.canvas(width: :fixed(columns), height: :fixed(columns / 2), (edit frame) => {
        picture.draw_tile(edit frame, tile, zoom, cursor, app.palette)
        keep_even_behind_dialog(edit frame, app)
      })

      ui.spacer()
    })

    ui.label(Cell.all.map(each => "{Int(each)}").join(" "), style: muted, align: :center)
    ui.label(Cell.all.map(each => each.symbol).join(" "), align: :center)
  })
}

fn layout_panel(app: App) {
  layout = app.design().layout
  name = layout.preset()?.name else "your own"
  ui.panel(
    "Table {name}",
    border_style: border(app, :layout),
    () => for y, row in layout.rows {
      var runs = List<Run>()
      for x, pose in row {
        entry = Entry { column: x, row: y }
        is_chosen = app.focus is :layout and app.editor.layout_cursor == entry
        is_first = app.design().site?.first == entry
        mark = if is_first { "*" } else { " " }
        runs.push(Run { text: "{mark}{pose.label()} ", style: Style { reverse: is_chosen } })
      }

      ui.styled_text(runs, wraps: false, align: :center)
    },
  )
}

fn wall_panel(app: App) {
  Editor { wall, tile_cursor, layout_cursor, marker, progress, .. } = app.editor
  spotlight: Spotlight = match app.focus {
    :tile => :cell(tile_cursor.x, tile_cursor.y)
    :layout => :entry(layout_cursor)
    :wall => :marker(marker.ribbon(wall))
  }

  name = if app.saved is some(saved) { ": {saved.name}" } else { "" }
  title = "Wall{name}{if app.has_unsaved_changes() { " (not saved)" } else { "" }}"
  ui.panel(title, width: :fill, border_style: border(app, :wall), () => {
    if progress.chosen is some(challenge) { challenge_line(challenge, wall) }
    if Plan.of(app.design()) is some(plan) { order_lines(plan) }
    ui.canvas((edit frame) => {
      picture.draw_wall(edit frame, wall, app.zoom, marker.place(), spotlight, app.palette)
      keep_even_behind_dialog(edit frame, app)
    })

    if app.design().site is not none { marker_line(app) }
  })
}

// A dialog dims the full blocks behind it but not the half blocks, which would mottle the ribbons.
// A full block's background is its own color, so a half block can stand in for it.
fn keep_even_behind_dialog(edit frame: Frame, app: App) {
  if app.dialog is :closed { return }
  frame.cursor = none
  for y, row in frame.runs() {
    frame.put_row(0, y, row.map(run => Run { ..run, text: run.text.replace("█", "▀") }))
  }
}

fn challenge_line(challenge: Challenge, wall: Wall) {
  if challenge.is_met(wall) {
    style = Style { color: :green, bold: true, reverse: true }
    ui.text(" ✓ {challenge.title} is met. Aferin! Press c for another. ", style: style)
  } else {
    ui.text(challenge.goal, style: Style { color: :yellow })
  }
}

fn order_lines(plan: Plan) {
  ui.text("{plan.size_text()}. {plan.order_text()}.")
  warnings = plan.sliver_warnings()
  if not warnings.is_empty() { ui.text(warnings.join(" "), style: Style { color: :yellow }) }
}

// A ribbon's description can fill the status line, so this has a line of its own.
fn marker_line(app: App) {
  (x, y) = app.editor.marker.place()
  (column, row) = area.plan_tile_at(app.design(), x, y)
  style = Style { dim: app.focus is not :wall }
  ui.label("The marker is at column {column + 1}, row {row + 1}.", style: style)
}

fn status_line(app: App) {
  // A dialog shows its own notice.
  if app.dialog is :closed and app.notice is some(notice) {
    dialogs.show_notice(notice)
  } else {
    ui.label(hint(app))
  }
}

fn hint(app: App) -> Text {
  match app.focus {
    :tile => "A ribbon that reaches the edge may join the next tile. This cell's copies glow."
    :layout => "A is your tile and B its mirror image. The arrow shows where its top goes."
    :wall => {
      Editor { wall, marker, .. } = app.editor
      ribbon = marker.ribbon(wall) else return "Move onto a ribbon to follow it."
      wall.describe(wall.trails[ribbon.index])
    }
  }
}

fn legend(wall: Wall) {
  var runs: List<Run> = [Run { text: "Each repeat:" }]
  for kind in Kind.all {
    swatch = picture.line_for(kind).symbols[4].repeat(2)
    runs.push(Run {
      text: "  {swatch} ",
      style: Style { color: picture.colors_of(kind)[0].color() },
    })

    runs.push(Run { text: wall.count_text(kind), style: Style { dim: wall.count(kind) == 0 } })
  }

  ui.styled_text(runs, wraps: false)
}

fn help_line(help: Str) {
  var runs = List<Run>()
  for entry in help.split(',') {
    (key, some(action)) = entry.cut(':') else panic("a key has no help")
    runs.push(Run {
      text: if runs.is_empty() { "{key}" } else { "  {key}" },
      style: Style { bold: true },
    })

    runs.push(Run { text: " {action}", style: muted })
  }

  ui.styled_text(runs, wraps: false)
}
