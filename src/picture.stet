// Chooses the colors of the wall, which are those of İznik ware.
import colors { ColorSupport }
import extra/tui { Frame }
import ./area { Area }
import ./brush { Ink, Line, Patch, Rgb, Zoom, rgb }
import ./cell { Cell, Side }
import ./design { Design }
import ./layout { Entry }
import ./tile { Tile }
import ./trail { Trail }
import ./wall { Heading, Kind, Ribbon, Wall, heading_of, kind_of }

// Neighboring tiles have different grounds, so that the seams show.
const grounds = [rgb(14, 24, 66), rgb(24, 40, 96)]
const cursor_ground = rgb(168, 72, 168)
const glow = rgb(104, 56, 152)
const white = rgb(255, 255, 255)
const gray = rgb(128, 128, 128)
const plaster = Patch { cell: :blank, ground: rgb(128, 124, 116), grain: rgb(168, 164, 156) }

// Each kind has its own line too, for those who can't see the colors.
pub table line_for(kind: Kind) -> Line {
  :closed  => :round
  :endless => :double
  :broken  => :dashed
}

pub table shades(kind: Kind) -> List<Rgb> {
  :closed  => [rgb(56, 208, 200), rgb(196, 228, 255), rgb(84, 148, 255), rgb(104, 216, 128)]
  :endless => [rgb(255, 200, 64), rgb(255, 240, 168), rgb(216, 168, 32)]
  :broken  => [rgb(226, 68, 60), rgb(255, 120, 112), rgb(200, 48, 104)]
}

// No two kinds share a shade, so a color tells its ribbon's kind.
claim every a: Kind, b: Kind {
  if a != b {
    every color in shades(a) { not shades(b).has(color) }
  }
}

// Returns a color for each trail. Those that are made alike share a shade, so that the wall keeps
// its symmetry. Bands that run different ways cross each other, so they don't.
fn trail_colors(wall: Wall) -> List<Rgb> {
  claim result.size == wall.trails.size
  claim every index, color in result { shades(kind_of(wall.trails[index])).has(color) }

  var colors = List<Rgb>(), ranks = [Map<(Size, Size, Heading?), Size>(); 3]
  for each in wall.trails {
    edit known = ranks[Int(kind_of(each))]
    make = (each.steps.size, first_strand(wall.design, each), heading_of(each))
    rank = known.get_or_insert(make, known.size)
    choices = shades(kind_of(each))
    colors.push(choices[rank % choices.size])
  }

  colors
}

// Numbers the edited tile's strands, and returns the lowest that this trail uses a copy of.
fn first_strand(design: Design, trail: Trail) -> Size {
  numbers = trail.steps.map(step => {
    (x, y) = design.source_at(step.x, step.y)
    is_lower = design.cell_at(step.x, step.y).passes_under(step.entry)
    2 * (y * design.tile.size() + x) + if is_lower { 1 } else { 0 }
  })

  numbers.min() else panic("a trail has at least one step")
}

fn wall_patch(wall: Wall, colors: [Rgb], x: Int, y: Int) -> Patch {
  claim result.cell == wall.design.cell_at(x, y)

  // A ribbon's color depends only on its trail, and so is the same along its whole length.
  claim every side: Side {
    if wall.ribbon_at(x, y, side) returns found {
      match found {
        some(ribbon) => result.inks[Int(side)]?.color == colors[ribbon.index]
        none => result.inks[Int(side)] is none
      }
    }
  }

  (tile_x, tile_y) = wall.design.tile_at(x, y)
  var patch = Patch {
    cell: wall.design.cell_at(x, y),
    ground: grounds[(tile_x + tile_y).floor_mod(2)],
  }

  for side in Side.all {
    ribbon = wall.ribbon_at(x, y, side) else continue
    color = colors[ribbon.index]
    is_loose = not wall.design.cell_at(x + side.dx, y + side.dy).touches(side.opposite())
    tip = if is_loose { color.halfway_to(white) } else { color }
    patch.inks[Int(side)] = Ink { color, tip, line: line_for(wall.kind(ribbon)) }
  }

  patch
}

// What the wall lights up: every copy of one of the tile's cells or of one of the table's entries,
// or the marker in the middle and the ribbon that it's on.
pub type Spotlight = cell(x: Size, y: Size) | entry(Entry) | marker(Ribbon?)

// On a terminal of 16 colors, a mixture may come out as the ground or as another kind. So each kind
// has a dark color there, for its shadows and faded ribbons.
table dark_shade(kind: Kind) -> Rgb {
  :closed  => rgb(0, 170, 170)
  :endless => rgb(170, 170, 0)
  :broken  => rgb(170, 0, 0)
}

// There these would come out as a blue like the ground's, and as the dark red.
const unclear_shades = [shades(:closed)[2], shades(:broken)[2]]

fn keep_to_16_colors(edit patch: Patch, wall: Wall, x: Int, y: Int) {
  for side in Side.all {
    ink = patch.inks[Int(side)] else continue
    kind = wall.kind(wall.ribbon_at(x, y, side) else panic("only a ribbon has an ink"))
    color = if unclear_shades.has(ink.color) { shades(kind)[0] } else { ink.color }
    patch.inks[Int(side)] = Ink { ..ink, color, tip: color, dark: dark_shade(kind) }
  }
}

// Fades every ribbon but one, which gets a heavy line.
fn single_out(edit patch: Patch, wall: Wall, x: Int, y: Int, ribbon: Ribbon) {
  for side in Side.all {
    ink = patch.inks[Int(side)] else continue
    patch.inks[Int(side)] = if wall.ribbon_at(x, y, side) == ribbon {
      Ink { ..ink, line: :heavy }
    } else {
      Ink { ..ink, color: ink.dark else faded(ink.color), tip: ink.dark else faded(ink.tip) }
    }
  }
}

fn faded(color: Rgb) -> Rgb {
  color.halfway_to(color.halfway_to(grounds[0])).halfway_to(grounds[0])
}

// Draws the wall with the cell `middle` in the middle.
pub fn draw_wall(
  edit frame: Frame,
  wall: Wall,
  zoom: Zoom,
  middle: (Int, Int),
  spotlight: Spotlight,
  palette: ColorSupport = :true_color,
) {
  colors = trail_colors(wall)
  (column, row) = (frame.columns / 2, frame.rows / 2)
  origin = (column - middle.0 * zoom.cell_size, row - middle.1 * zoom.cell_size / 2)
  area = Area.of(wall.design)
  brush.paint(edit frame, zoom, origin, (x, y) => {
    if area is some(tiled) and not tiled.has(x, y) { return plaster }
    var patch = wall_patch(wall, colors, x, y)
    if palette is :ansi16 { keep_to_16_colors(edit patch, wall, x, y) }
    lit = patch.ground.halfway_to(glow)
    match spotlight {
      :cell(at_x, at_y) => if wall.design.source_at(x, y) == (at_x, at_y) { patch.ground = lit }
      :entry(entry) => if wall.design.entry_at(x, y) == entry { patch.ground = lit }
      :marker(marked) => {
        if (x, y) == middle { patch.ground = cursor_ground }
        if marked is some(ribbon) { single_out(edit patch, wall, x, y, ribbon) }
      }
    }

    patch
  })

  if spotlight is :marker(_) { frame.cursor = (column, row) }
}

// Draws the edited tile. Its ribbons are all white, since each copy of one may have its own fate.
pub fn draw_tile(
  edit frame: Frame,
  tile: Tile,
  zoom: Zoom,
  cursor: (Size, Size)?,
  palette: ColorSupport = :true_color,
) {
  ink = Ink {
    color: white,
    tip: white,
    line: :round,
    dark: if palette is :ansi16 { gray } else { none },
  }

  brush.paint(edit frame, zoom, (0, 0), (x, y) => {
    cell = if 0 <= x < tile.size() and 0 <= y < tile.size() { tile.at(x, y) } else { Cell.blank }
    ground = if cursor == (x, y) { cursor_ground } else { grounds[(x + y).floor_mod(2)] }
    Patch { ..Patch.in_one_ink(cell, ground, ink), marks_crossing: true }
  })

  // The terminal's own cursor can be seen even without color.
  if cursor is some((x, y)) { frame.cursor = (x * zoom.cell_size, y * zoom.cell_size / 2) }
}
