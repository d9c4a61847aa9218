// Draws a grid of cells on a terminal, as lines or as glazed ribbons of half-block pixels.
import extra/tui { Frame, Style }
import ./cell { Cell, Side }
import ./ink { Ink, Rgb }

// `inks` is in Side's order, and has an ink for each side that the cell touches.
pub data Patch {
  cell: Cell,
  ground: Rgb,
  inks: [Ink?; 4] = [none; 4],
  // In lines, a crossing is drawn as its own symbol, so that it can't be taken for a straight.
  marks_crossing: Bool = false,
  // Where there's no tile, the ground has a grain, which shows on a terminal without color too.
  grain: Rgb? = none,
}

pub fn Patch.in_one_ink(cell: Cell, ground: Rgb, ink: Ink) -> Patch {
  var patch = Patch { cell, ground }
  for side in Side.all {
    if cell.touches(side) { patch.inks[Int(side)] = ink }
  }

  patch
}

fn Patch.ink(self, side: Side) -> Ink { @inks[Int(side)] else panic("no ribbon touches that side") }

// Sizes are in pixels, each of which is a column wide and half a row high.
pub table Zoom | cell_size: Int | ribbon_width: Int {
  lines        | 2              | 1
  near         | 4              | 2
  close        | 8              | 4
}

// Fills the frame, with the top left of cell (0, 0) at `origin`, which is a column and a row.
pub fn paint(edit frame: Frame, zoom: Zoom, origin: (Int, Int), patch_at: fn(Int, Int) -> Patch) {
  (columns, rows) = (zoom.cell_size, zoom.cell_size / 2)
  for y in (-origin.1).floor_div(rows)..(frame.rows - origin.1).ceil_div(rows) {
    for x in (-origin.0).floor_div(columns)..(frame.columns - origin.0).ceil_div(columns) {
      (column, row) = (origin.0 + x * columns, origin.1 + y * rows)
      patch = patch_at(x, y)
      if patch.grain is some(grain) {
        style = Style { color: grain.color(), background: patch.ground.color() }
        for line in 0..rows { frame.put(column, row + line, "░".repeat(columns), style) }
      } else if zoom is :lines {
        is_hidden = patch.cell is :across_over
          and not (shows(patch_at(x, y - 1), :south) and shows(patch_at(x, y + 1), :north))
        paint_lines(edit frame, column, row, patch, is_hidden)
      } else {
        paint_glazed(edit frame, column, row, patch, zoom)
      }
    }
  }
}

fn shows(patch: Patch, side: Side) -> Bool {
  patch.cell.touches(side) and not patch.cell.passes_under(side)
}

// A crossing is drawn as just its top ribbon, unless the cells beside it don't show the lower one.
fn paint_lines(edit frame: Frame, column: Int, row: Int, patch: Patch, is_lower_hidden: Bool) {
  ground = Style { background: patch.ground.color() }
  frame.put(column, row, "  ", ground)
  top_side = Side.all.first_where(side => shows(patch, side)) else return
  top = patch.ink(top_side)
  symbol = match patch.cell {
    :across_over | :upright_over if patch.marks_crossing => patch.cell.symbol
    :across_over => if is_lower_hidden { patch.cell.symbol } else { top.line.symbols[4] }
    :upright_over => top.line.symbols[5]
    else => top.line.symbols[Int(patch.cell) - 1]
  }

  frame.put(column, row, symbol, Style { ..ground, color: top.color.color() })
  if patch.inks[Int(Side.east)] is some(ink) {
    frame.put(column + 1, row, ink.line.symbols[4], Style { ..ground, color: ink.color.color() })
  }
}

// The blocks are chosen so that the ribbons can still be seen on a terminal without color.
fn paint_glazed(edit frame: Frame, column: Int, row: Int, patch: Patch, zoom: Zoom) {
  for y in 0..zoom.cell_size / 2 {
    for x in 0..zoom.cell_size {
      upper = pixel(patch, zoom, x, 2 * y)
      lower = pixel(patch, zoom, x, 2 * y + 1)
      (block, color, background) = match (upper, lower) {
        (none, none) => (" ", patch.ground, patch.ground)
        (none, some(ink)) => ("▄", ink, patch.ground)
        (some(ink), _) if upper == lower => ("█", ink, ink)
        (some(ink), _) => ("▀", ink, lower else patch.ground)
      }

      style = Style { color: color.color(), background: background.color() }
      frame.put(column + x, row + y, block, style)
    }
  }
}

// Returns the color of the ribbon at one of a cell's pixels, or none where the ground shows.
fn pixel(patch: Patch, zoom: Zoom, x: Int, y: Int) -> Rgb? {
  // The upper ribbon of a crossing is seen all the way through the cell, in its own ink.
  spec last = zoom.cell_size - 1
  claim if patch.cell is :across_over
      and 0 < x < last
      and (2 * y - last).abs() < zoom.ribbon_width {
    result == patch.inks[Int(if 2 * x < last { Side.west } else { Side.east })]?.color
  }

  claim if patch.cell is :upright_over
      and 0 < y < last
      and (2 * x - last).abs() < zoom.ribbon_width {
    result == patch.inks[Int(if 2 * y < last { Side.north } else { Side.south })]?.color
  }

  // Distances are in half pixels, so that the cell's center is at a whole number.
  size = zoom.cell_size
  (east, south) = (2 * x + 1 - size, 2 * y + 1 - size)
  var found: Rgb? = none
  for side in Side.all {
    exit = patch.cell.exit(side) else continue
    toward_side = east * side.dx + south * side.dy
    toward_exit = east * exit.dx + south * exit.dy
    is_on_ribbon = if exit == side.opposite() {
      (east * side.dy + south * side.dx).abs() < zoom.ribbon_width
    } else {
      // A bend is a quarter of a ring around the corner between its two sides.
      from_corner = (size - toward_side).pow(2) + (size - toward_exit).pow(2)
      (size - zoom.ribbon_width).pow(2) < from_corner < (size + zoom.ribbon_width).pow(2)
    }

    // Each side paints its own half of the ribbon.
    if not is_on_ribbon or toward_side < toward_exit { continue }
    ink = patch.ink(side)
    color = if toward_side == size - 1 { ink.tip } else { ink.color }
    if not patch.cell.passes_under(side) { return color }
    is_in_shadow = toward_side == zoom.ribbon_width + 1
    found = if is_in_shadow { ink.in_shadow(color, patch.ground) } else { color }
  }

  found
}
