// A tile and its table, which together cover a wall with no edge. The *repeat* is the block of
// tiles that the table describes. Cell (0, 0) of the wall is the top left of a repeat. A design
// with a site is for a real wall, which is a part of that endless one (see area.stet).
import json { Json }
import ./cell { Cell }
import ./layout { Entry, Layout }
import ./site { Measurements, Site }
import ./tile { Tile }

pub data Design { tile: Tile, layout: Layout, site: Site? = none }
  where if site is some(real) { layout.has(real.first) }, "the first tile is an entry of the table"

pub Design is Json { is_saved = true }

pub type RepeatSize = Int where 1 <= it <= tile.max_size * layout.max_size

pub fn Design.repeat_width(self) -> RepeatSize { @tile.size() * @layout.width() }
pub fn Design.repeat_height(self) -> RepeatSize { @tile.size() * @layout.height() }

// Returns the cell at any place on the wall.
pub fn Design.cell_at(self, x: Int, y: Int) -> Cell {
  // It's the matching cell of the tile that covers that place, posed as the table says.
  spec size = @tile.size()
  claim result == @tile.posed_at(
    @layout.rows[y.floor_div(size).floor_mod(@layout.height())][
      x.floor_div(size).floor_mod(@layout.width())
    ],
    x.floor_mod(size),
    y.floor_mod(size),
  )

  proof place_in_repeat(x, size, @layout.width())
  proof place_in_repeat(y, size, @layout.height())
  @cell_in_repeat(x.floor_mod(@repeat_width()), y.floor_mod(@repeat_height()))
}

// Wrapping a place into the repeat wraps its tile into the table, and keeps its cell in the tile.
proof fn place_in_repeat(at: Int, size: Int, tiles: Int) {
  require 1 <= size <= tile.max_size and 1 <= tiles <= layout.max_size
  claim at.floor_mod(size * tiles) / size == at.floor_div(size).floor_mod(tiles)
    and at.floor_mod(size * tiles) % size == at.floor_mod(size)
}

pub fn Design.cell_in_repeat(self, x: Size, y: Size) -> Cell {
  require x < @repeat_width() and y < @repeat_height()
  claim never panics

  size = @tile.size()
  @tile.posed_at(@layout.rows[y / size][x / size], x % size, y % size)
}

// Returns the column and row of the tile that covers a place on the wall.
pub fn Design.tile_at(self, x: Int, y: Int) -> (Int, Int) {
  (x.floor_div(@tile.size()), y.floor_div(@tile.size()))
}

// Returns the table's entry for the tile that covers a place on the wall.
pub fn Design.entry_at(self, x: Int, y: Int) -> Entry {
  (column, row) = @tile_at(x, y)
  @layout.entry_for(column, row)
}

// Returns the column and row of the edited tile's cell that a place on the wall is a copy of.
pub fn Design.source_at(self, x: Int, y: Int) -> (Size, Size) {
  size = @tile.size()
  @layout.at(@entry_at(x, y)).source(x.floor_mod(size), y.floor_mod(size), size)
}

pub fn Design.first(self) -> Entry { @site?.first else layout.top_left }

// The first tile outlasts a change of measurements, but goes when they're removed.
pub fn Design.with_measurements(self, measurements: Measurements?) -> Design {
  Design { ..self, site: measurements.map(given => Site { measurements: given, first: @first() }) }
}

// If the new table lacks the first tile's entry, its top left one takes over.
pub fn Design.with_layout(self, take new_layout: Layout) -> Design {
  var kept = @site
  if edit kept is some(real) and not new_layout.has(real.first) { real.first = layout.top_left }
  Design { ..self, layout: new_layout, site: kept }
}

pub fn Design.starting_from(self, first: Entry) -> Design {
  require @layout.has(first)

  Design { ..self, site: @site.map(real => Site { ..real, first }) }
}

// Makes a design from the pictures that `Tile.of` and `Layout.of` take.
pub fn Design.of(tile_picture: Str, layout_picture: Str) -> Design {
  Design { tile: Tile.of(tile_picture), layout: Layout.of(layout_picture) }
}

// What the program starts with.
pub const opening_design = Design.of("╯│╭─ ─╂╯· ─╯╭─ ╮·│╭", "A↑,B↑ B↓,A↓")

test "the table repeats in every direction" {
  design = Design.of("╯· ·─", "A↑,B↑ A→,A↓")
  rows = List.filled_by(5, y => List.filled_by(6, x => design.cell_at(x - 2, y - 1).symbol))
  expect rows.map(row => row.join("")) == ["·╭│··╭", "·╰╯··╰", "─··──·", "─··╰─·", "·╭│··╭"]
}

test "the first tile lasts until its entry or the measurements are gone" {
  first = Entry { column: 1, row: 1 }
  design = Design.of("─", "A↑,B↑ A→,A↓").with_measurements(site.usual).starting_from(first)
  expect design.with_measurements(Measurements { ..site.usual, joint: 0 }).site?.first == first
  expect design.with_layout(design.layout.resized(3, 2)).site?.first == first

  smaller = design.with_layout(each(design.layout.resized(1, 2), design.layout.resized(2, 1)))
  expect smaller.with_layout(design.layout).site?.first == layout.top_left
  expect design.with_measurements(none) == Design.of("─", "A↑,B↑ A→,A↓")
}
