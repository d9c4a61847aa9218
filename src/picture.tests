import ./design { opening_design }
import ./readback
import ./samples { Sample }
import ./site { Measurements, Site }

test "a ribbon keeps one color across cells and seams, and the color tells its kind" (
  sample: Sample,
) {
  wall = Wall.new(sample.design())
  inks = trail_inks(wall, :true_color)
  for y in -8..8 {
    for x in -8..8 {
      patch = wall_patch(wall, inks, x, y)
      for side in Side.all {
        exit = patch.cell.exit(side) else continue
        ink = patch.inks[Int(side)] else panic("a ribbon has no ink")
        ribbon = wall.ribbon_at(x, y, side) else panic("a ribbon wasn't followed")
        expect Kind.all.filter(kind => colors_of(kind).has(ink.color)) == [wall.kind(ribbon)]
        expect patch.inks[Int(exit)]?.color == ink.color

        // A loose end is marked, and only a broken ribbon has one.
        beyond = wall_patch(wall, inks, x + side.dx, y + side.dy).inks[Int(side.opposite())]
        match beyond {
          some(joined) => { expect joined.color == ink.color and ink.tip == ink.color }
          none => { expect ink.tip != ink.color and wall.kind(ribbon) == :broken }
        }
      }
    }
  }
}

test "bands that run different ways get different shades" {
  weave = Wall.new(Design.of("┿", "A↑,A→ A→,A↑"))
  expect Set.of(trail_inks(weave, :true_color).map(ink => ink.color)).size == 2
}

// Returns the color that the terminal is asked for.
fn shown(color: tui.Color, palette: ColorSupport) -> tui.Color {
  codes = tui.format_runs([tui.Run { text: "x", style: tui.Style { color } }], palette)
  tui.Style {}.after_codes(codes.cut('m').0.trim_prefix("\x1b[")).color
}

// Those from 16 to 231 make a cube, with six levels each of red, green and blue.
fn in_256_colors(color: Rgb) -> Rgb {
  :numbered(number) = shown(color.color(), :ansi256) else panic("it has no number")
  levels: [u8; 6] = [0, 95, 135, 175, 215, 255]
  rgb(levels[(number - 16) / 36], levels[(number - 16) / 6 % 6], levels[(number - 16) % 6])
}

test "bands are gold on a terminal of 256 colors" {
  for ink in trail_inks(Wall.new(Design.of("─── ─── ───", "A↑")), :ansi256) {
    seen = in_256_colors(ink.color)

    // Its hue is nearer to yellow than to red.
    expect 2 * Int(seen.green) > Int(seen.red) + seen.blue
  }
}

fn distance(a: Rgb, b: Rgb) -> Int {
  (Int(a.red) - b.red).pow(2) + (Int(a.green) - b.green).pow(2) + (Int(a.blue) - b.blue).pow(2)
}

test "on every terminal with color, a shade looks more like its own kind than like another" {
  (kind, other) = (each(Kind.all), each(Kind.all))
  if kind == other { return }

  // The legend shows each kind's first shade.
  (own_key, other_key) = (colors_of(kind)[0], colors_of(other)[0])
  for shade in colors_of(kind) {
    expect distance(shade, own_key) < distance(shade, other_key)

    seen = in_256_colors(shade)
    expect distance(seen, in_256_colors(own_key)) < distance(seen, in_256_colors(other_key))

    // Terminals choose their own 16 colors, so all that's known is that two of them differ.
    expect colors_of(other)
      .all(each => shown(each.color(), :ansi16) != shown(shade.color(), :ansi16))
  }
}

// Draws the cells from `reach` before the middle one to just under `reach` after it.
const reach = 4

fn drawn(
  wall: Wall,
  zoom: Zoom,
  middle: (Int, Int),
  spotlight: Spotlight = :marker(none),
  palette: ColorSupport = :true_color,
) -> Frame {
  var frame = Frame.new((2 * reach * zoom.cell_size, reach * zoom.cell_size))
  draw_wall(edit frame, wall, zoom, middle, spotlight, palette)
  frame
}

// The symbols that may stand for each cell, in Cell's order. A crossing shows its upper ribbon.
table symbols_for(kind: Kind) -> Str {
  :closed  => "· ╭ ╮ ╰ ╯ ─ │ ─┿ │"
  :endless => "· ╔ ╗ ╚ ╝ ═ ║ ═┿ ║"
  :broken  => "· ┌ ┐ └ ┘ ╌ ╎ ╌┿ ╎"
}

test "zoomed out, each cell is in its place, in the line and a color of its kind" (
  sample: Sample,
  x: i8,
  y: i8,
) {
  wall = Wall.new(sample.design())
  glyphs = readback.glyphs(drawn(wall, :lines, (x, y)))
  for row in 0..2 * reach {
    for column in 0..2 * reach {
      (at_x, at_y) = (Int(x) + column - reach, Int(y) + row - reach)
      cell = wall.design.cell_at(at_x, at_y)
      (symbol, style) = glyphs[row][2 * column]
      expect (symbol == ' ') == (cell is :blank)
      expect (glyphs[row][2 * column + 1].0 != ' ') == cell.touches(:east)

      top = Side.all.first_where(side => cell.touches(side) and not cell.passes_under(side))
        else continue
      kind = wall.kind(wall.ribbon_at(at_x, at_y, top) else panic("a ribbon wasn't followed"))
      expect symbols_for(kind).words().list()[Int(cell)].contains("{symbol}")
      expect colors_of(kind).any(shade => shade.color() == style.color)
    }
  }
}

test "glaze reaches each side that a cell touches, in a color of its kind" (
  sample: Sample,
  x: i8,
  y: i8,
  is_close: Bool,
) {
  wall = Wall.new(sample.design())
  zoom = if is_close { Zoom.close } else { Zoom.near }
  pixels = readback.pixels(drawn(wall, zoom, (x, y)))
  size = zoom.cell_size
  for row in 0..2 * reach {
    for column in 0..2 * reach {
      (at_x, at_y) = (Int(x) + column - reach, Int(y) + row - reach)
      ground = pixels[row * size][column * size]
      for side in Side.all {
        (right, down) =
          [(size / 2, 0), (size - 1, size / 2), (size / 2, size - 1), (0, size / 2)][Int(side)]
        color = pixels[row * size + down][column * size + right]
        cell = wall.design.cell_at(at_x, at_y)
        expect (color != ground) == cell.touches(side)

        // Loose ends and the lower ribbons of crossings are tinted.
        ribbon = wall.ribbon_at(at_x, at_y, side) else continue
        if cell.passes_under(side)
            or wall.ribbon_at(at_x + side.dx, at_y + side.dy, side.opposite()) is none {
          continue
        }

        expect colors_of(wall.kind(ribbon)).any(shade => shade.color() == color)
      }
    }
  }
}

// Returns a word for each row of cells, with # for those that are lit up.
fn lit_cells(wall: Wall, spotlight: Spotlight) -> Text {
  rows = readback.glyphs(drawn(wall, :lines, (reach, reach), spotlight)).map(
    row => row.chunks(2)
      .map(pair => {
        if grounds.any(ground => ground.color() == pair[0].1.background) { "." } else { "#" }
      })
      .join("")
  )

  rows.first_items(4).join(" ")
}

test "the copies of a cell glow where the table puts them, and so do those of an entry" {
  wall = Wall.new(Design.of("─╮ ··", "A↑,A→ B↑,A↓"))
  expect lit_cells(wall, :cell(1, 0)) == ".#...#.. ...#...# #...#... ..#...#."
  expect lit_cells(wall, :entry(Entry { column: 1, row: 0 }))
    == "..##..## ..##..## ........ ........"
}

test "a wall of 1850 by 1000 leaves 38 by 20 cells, with plaster all around" {
  zoom = each(Zoom.all)
  wall = Wall.new(opening_design.with_measurements(Measurements { ..site.usual, width: 1850 }))

  // The frame has one more cell than the 40 by 20 of the whole tiles, on each side.
  (columns, rows) = (zoom.cell_size, zoom.cell_size / 2)
  var frame = Frame.new((42 * columns, 22 * rows))
  draw_wall(edit frame, wall, zoom, (20, 10), :entry(layout.top_left), :true_color)
  for y, row in readback.glyphs(frame) {
    for x, (symbol, _) in row {
      expect (symbol != '░') == (1 <= x / columns - 1 <= 38 and 0 <= y / rows - 1 <= 19)
    }
  }
}

test "at a real wall's corners, what isn't plaster looks as it does in the endless pattern" (
  sample: Sample,
  real: Site,
  zoom: Zoom,
  is_far: Bool,
) {
  design = sample.design_for(real)
  area = Area.of(design) else panic("it has no measurements")
  (x, y) = if is_far { (area.right, area.bottom) } else { (area.left, area.top) }
  endless = readback.glyphs(drawn(Wall.new(sample.design()), zoom, (x, y), :cell(0, 0)))
  for row, glyphs in readback.glyphs(drawn(Wall.new(design), zoom, (x, y), :cell(0, 0))) {
    for column, (symbol, style) in glyphs {
      (at_x, at_y) = (x + column / zoom.cell_size - reach, y + 2 * row / zoom.cell_size - reach)
      if not area.has(at_x, at_y) {
        expect symbol == '░' and style.background == plaster.ground.color()
        continue
      }

      // Zoomed out, a crossing has its own symbol if plaster hides its lower ribbon's next cell.
      is_marked = zoom is :lines
        and column % 2 == 0
        and design.cell_at(at_x, at_y) is :across_over
        and (at_y == area.top or at_y == area.bottom)
      expect symbol == if is_marked { '┿' } else { endless[row][column].0 }
      expect style == endless[row][column].1
    }
  }
}

test "the marker's ribbon keeps its color, and its copies fade" {
  wall = Wall.new(Design.of("─", "A↑"))
  rows = readback.glyphs(drawn(wall, :lines, (0, 0), :marker(wall.ribbon_at(0, 0, :west))))
  for y, row in rows {
    expect row.all(((_, style)) => (style.color == colors_of(:endless)[0].color()) == (y == reach))
  }
}

test "the editor shows the tile as it's painted, with the cursor on its cell" {
  var frame = Frame.new((6, 3))
  draw_tile(edit frame, Tile.of("─╮· ·╰─ ···"), :lines, (2, 1), :true_color)
  expect frame.text().lines().first_items(2).map(line => "{line.trim_end()}") == ["──╮", "  ╰───"]
  expect frame.cursor == (4, 1)
  expect readback.glyphs(frame)[1][4].1.background == cursor_ground.color()
}

fn in_editor(tile: Tile, zoom: Zoom) -> List<List<(Char, tui.Style)>> {
  var frame = Frame.new((tile.size() * zoom.cell_size, tile.size() * zoom.cell_size / 2))
  draw_tile(edit frame, tile, zoom, none, :true_color)
  readback.glyphs(frame)
}

test "whatever is around it, each cell that can be painted looks different in the editor" (
  sample: Sample,
  x: u8,
  y: u8,
) {
  tile = sample.design().tile
  for zoom in [Zoom.lines, Zoom.near] {
    looks =
      Cell.all.map(cell => in_editor(tile.with_cell(x % tile.size(), y % tile.size(), cell), zoom))
    for index, look in looks { expect looks.find(look) == index }
  }
}

// A color that's seen on one of a cell's ribbons, which is the one that touches `side`.
data Speck { side: Side, color: tui.Color, ground: tui.Color }

data Reading { zoom: Zoom, glyphs: List<List<(Char, tui.Style)>>, pixels: List<List<tui.Color>> }

fn Reading.new(frame: Frame, zoom: Zoom) -> Reading {
  Reading { zoom, glyphs: readback.glyphs(frame), pixels: readback.pixels(frame) }
}

// Looks at one cell. Where its ribbons should be comes from their shape, and not from their colors.
fn Reading.specks(self, column: Int, row: Int, cell: Cell) -> List<Speck> {
  top = Side.all.first_where(side => cell.touches(side) and not cell.passes_under(side))
    else return []

  var found = List<Speck>()
  if @zoom is :lines {
    for x, side in [top, Side.east] {
      tui.Style { color, background, .. } = @glyphs[row][2 * column + x].1
      if cell.touches(side) { found.push(Speck { side, color, ground: background }) }
    }

    return found
  }

  size = @zoom.cell_size
  var frame = Frame.new((size, size / 2))
  ink = Ink.new(:white, :round, :true_color)
  brush.paint(edit frame, @zoom, (0, 0), (_, _) => Patch.in_one_ink(cell, rgb(0, 0, 0), ink))
  shape = readback.pixels(frame)
  lower = Side.all.first_where(side => cell.touches(side) and cell.passes_under(side)) else top
  ground = @pixels[row * size][column * size]
  for y in 0..size {
    for x in 0..size {
      if shape[y][x] == shape[0][0] { continue }
      from_top = (2 * (if top.dx == 0 { x } else { y }) + 1 - size).abs()
      side = if from_top < @zoom.ribbon_width { top } else { lower }
      found.push_unique(Speck { side, color: @pixels[row * size + y][column * size + x], ground })
    }
  }

  found
}

// With 16 colors, each of these hues has a dark color and a bright one.
table hues(kind: Kind) -> List<(tui.Color, tui.Color)> {
  :closed  => [(:green, :numbered(10)), (:cyan, :numbered(14))]
  :endless => [(:yellow, :numbered(11))]
  :broken  => [(:red, :numbered(9))]
}

const palettes: List<ColorSupport> = [:ansi16, :ansi256, :true_color]

test "every ribbon can be told from its ground, and with 16 colors from the other kinds too" (
  sample: Sample,
  zoom: Zoom,
  focus: u8,
  entry: Side,
) {
  wall = Wall.new(sample.design())
  marked = wall.ribbon_at(0, 0, entry)
  spotlight =
    [Spotlight.cell(0, 0), :entry(layout.top_left), :marker(marked), :marker(marked)][focus % 4]
  for palette in palettes {
    reading = Reading.new(drawn(wall, zoom, (0, 0), spotlight, palette), zoom)
    for row in 0..2 * reach {
      for column in 0..2 * reach {
        (x, y) = (column - reach, row - reach)
        cell = wall.design.cell_at(x, y)
        for speck in reading.specks(column, row, cell) {
          color = shown(speck.color, palette)
          expect color != shown(speck.ground, palette)
          if palette is not :ansi16 { continue }

          ribbon = wall.ribbon_at(x, y, speck.side) else panic("a ribbon wasn't followed")
          (dark, bright) = hues(wall.kind(ribbon))
              .first_where(hue => color == hue.0 or color == hue.1)
            else panic("a ribbon that's {wall.kind(ribbon)} has the color {color}")

          // The marker's ribbon is the only bright one, though it may be in shadow at a crossing.
          if spotlight is not :marker(some(_)) { continue }
          if ribbon != marked { expect color == dark }
          if ribbon == marked and not cell.passes_under(speck.side) { expect color == bright }
        }
      }
    }
  }
}

test "in the editor, every ribbon can be told from its ground" {
  (cell, zoom, palette) = (each(Cell.all), each(Zoom.lines, Zoom.near), each(palettes))
  var frame = Frame.new((2 * zoom.cell_size, zoom.cell_size))
  pair = cell.symbol.repeat(2)
  draw_tile(edit frame, Tile.of("{pair} {pair}"), zoom, (0, 0), palette)

  // These cells have the cursor's ground and both of the others.
  for (column, row) in [(0, 0), (1, 0), (1, 1)] {
    for speck in Reading.new(frame, zoom).specks(column, row, cell) {
      expect shown(speck.color, palette) != shown(speck.ground, palette)
    }
  }
}
