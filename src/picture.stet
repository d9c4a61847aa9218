// Chooses the colors of the wall, which are those of İznik ware.
import colors { ColorSupport }
import extra/tui { Frame }
import ./area { Area }
import ./brush { Patch, Zoom }
import ./cell { Cell, Side }
import ./design { Design }
import ./ink { Ink, Line, Rgb, Shade, rgb }
import ./layout { Entry }
import ./tile { Tile }
import ./trail { Trail }
import ./wall { Heading, Kind, Ribbon, Wall, heading_of, kind_of }

// Neighboring tiles have different grounds, so that the seams show.
const grounds = [rgb(14, 24, 66), rgb(24, 40, 96)]
const cursor_ground = rgb(168, 72, 168)
const glow = rgb(104, 56, 152)
const plaster = Patch { cell: :blank, ground: rgb(128, 124, 116), grain: rgb(168, 164, 156) }

// Each kind has its own line too, for those who can't see the colors.
pub table line_for(kind: Kind) -> Line {
  :closed  => :round
  :endless => :double
  :broken  => :dashed
}

table shades(kind: Kind) -> List<Shade> {
  :closed  => [:turquoise, :ice, :cobalt, :green]
  :endless => [:gold, :cream, :ocher]
  :broken  => [:red, :coral, :plum]
}

// The legend shows the first of these.
pub fn colors_of(kind: Kind) -> List<Rgb> { shades(kind).map(shade => shade.color) }

// No two kinds share a shade, so a color tells its ribbon's kind.
claim every a: Kind, b: Kind {
  if a != b {
    every color in colors_of(a) { not colors_of(b).has(color) }
  }
}

// Returns an ink for each trail. Those that are made alike share a shade, so that the wall keeps
// its symmetry. Bands that run different ways cross each other, so they don't.
fn trail_inks(wall: Wall, palette: ColorSupport) -> List<Ink> {
  claim result.size == wall.trails.size
  claim every index, ink in result { colors_of(kind_of(wall.trails[index])).has(ink.color) }

  var inks = List<Ink>(), ranks = [Map<(Size, Size, Heading?), Size>(); 3]
  for each in wall.trails {
    edit known = ranks[Int(kind_of(each))]
    make = (each.steps.size, first_strand(wall.design, each), heading_of(each))
    rank = known.get_or_insert(make, known.size)
    choices = shades(kind_of(each))
    inks.push(Ink.new(choices[rank % choices.size], line_for(kind_of(each)), palette))
  }

  inks
}

// Numbers the edited tile's strands, and returns the lowest that this trail uses a copy of.
fn first_strand(design: Design, trail: Trail) -> Size {
  numbers = trail.steps.map(step => {
    (x, y) = design.source_at(step.x, step.y)
    is_lower = design.cell_at(step.x, step.y).passes_under(step.entry)
    2 * (y * design.tile.size() + x) + if is_lower { 1 } else { 0 }
  })

  numbers.min() else panic("a trail has at least one step")
}

fn wall_patch(wall: Wall, inks: [Ink], x: Int, y: Int) -> Patch {
  claim result.cell == wall.design.cell_at(x, y)

  // A ribbon's color depends only on its trail, and so is the same along its whole length.
  claim every side: Side {
    if wall.ribbon_at(x, y, side) returns found {
      match found {
        some(ribbon) => result.inks[Int(side)]?.color == inks[ribbon.index].color
        none => result.inks[Int(side)] is none
      }
    }
  }

  (tile_x, tile_y) = wall.design.tile_at(x, y)
  var patch = Patch {
    cell: wall.design.cell_at(x, y),
    ground: grounds[(tile_x + tile_y).floor_mod(2)],
  }

  for side in Side.all {
    ribbon = wall.ribbon_at(x, y, side) else continue
    ink = inks[ribbon.index]
    is_loose = not wall.design.cell_at(x + side.dx, y + side.dy).touches(side.opposite())
    patch.inks[Int(side)] = if is_loose { ink.with_loose_end() } else { ink }
  }

  patch
}

// What the wall lights up: every copy of one of the tile's cells or of one of the table's entries,
// or the marker in the middle and the ribbon that it's on.
pub type Spotlight = cell(x: Size, y: Size) | entry(Entry) | marker(Ribbon?)

// Fades every ribbon but one, which gets a heavy line.
fn single_out(edit patch: Patch, wall: Wall, x: Int, y: Int, ribbon: Ribbon) {
  for side in Side.all {
    ink = patch.inks[Int(side)] else continue
    patch.inks[Int(side)] = if wall.ribbon_at(x, y, side) == ribbon {
      Ink { ..ink, line: :heavy }
    } else {
      ink.faded(grounds[0])
    }
  }
}

// Draws the wall with the cell `middle` in the middle.
pub fn draw_wall(
  edit frame: Frame,
  wall: Wall,
  zoom: Zoom,
  middle: (Int, Int),
  spotlight: Spotlight,
  palette: ColorSupport,
) {
  inks = trail_inks(wall, palette)
  (column, row) = (frame.columns / 2, frame.rows / 2)
  origin = (column - middle.0 * zoom.cell_size, row - middle.1 * zoom.cell_size / 2)
  area = Area.of(wall.design)
  brush.paint(edit frame, zoom, origin, (x, y) => {
    if area is some(tiled) and not tiled.has(x, y) { return plaster }
    var patch = wall_patch(wall, inks, x, y)
    lit = patch.ground.halfway_to(glow)
    match spotlight {
      :cell(at_x, at_y) => if wall.design.source_at(x, y) == (at_x, at_y) { patch.ground = lit }
      :entry(entry) => if wall.design.entry_at(x, y) == entry { patch.ground = lit }
      :marker(marked) => {
        if (x, y) == middle { patch.ground = cursor_ground }
        if marked is some(ribbon) { single_out(edit patch, wall, x, y, ribbon) }
      }
    }

    patch
  })

  if spotlight is :marker(_) { frame.cursor = (column, row) }
}

// Draws the edited tile. Its ribbons are all white, since each copy of one may have its own fate.
pub fn draw_tile(
  edit frame: Frame,
  tile: Tile,
  zoom: Zoom,
  cursor: (Size, Size)?,
  palette: ColorSupport,
) {
  ink = Ink.new(:white, :round, palette)
  brush.paint(edit frame, zoom, (0, 0), (x, y) => {
    cell = if 0 <= x < tile.size() and 0 <= y < tile.size() { tile.at(x, y) } else { Cell.blank }
    ground = if cursor == (x, y) { cursor_ground } else { grounds[(x + y).floor_mod(2)] }
    Patch { ..Patch.in_one_ink(cell, ground, ink), marks_crossing: true }
  })

  // The terminal's own cursor can be seen even without color.
  if cursor is some((x, y)) { frame.cursor = (x * zoom.cell_size, y * zoom.cell_size / 2) }
}
