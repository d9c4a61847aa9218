// A tile and its table, which together cover a wall with no edge. The *repeat* is the block of
// tiles that the table describes. Cell (0, 0) of the wall is the top left of a repeat.
import json { Json }
import ./cell { Cell }
import ./layout { Layout }
import ./tile { Tile }

pub data Design { tile: Tile, layout: Layout }
pub Design is Json { is_saved = true }

pub type RepeatSize = Int where 1 <= it <= tile.max_size * layout.max_size

pub fn Design.repeat_width(self) -> RepeatSize { @tile.size() * @layout.width() }
pub fn Design.repeat_height(self) -> RepeatSize { @tile.size() * @layout.height() }

// Returns the cell at any place on the wall.
pub fn Design.cell_at(self, x: Int, y: Int) -> Cell {
  // It's the matching cell of the tile that covers that place, posed as the table says.
  spec size = @tile.size()
  claim result == @tile.posed_at(
    @layout.rows[y.floor_div(size).floor_mod(@layout.height())][
      x.floor_div(size).floor_mod(@layout.width())
    ],
    x.floor_mod(size),
    y.floor_mod(size),
  )

  proof place_in_repeat(x, size, @layout.width())
  proof place_in_repeat(y, size, @layout.height())
  @cell_in_repeat(x.floor_mod(@repeat_width()), y.floor_mod(@repeat_height()))
}

// Wrapping a place into the repeat wraps its tile into the table, and keeps its cell in the tile.
proof fn place_in_repeat(at: Int, size: Int, tiles: Int) {
  require 1 <= size <= tile.max_size and 1 <= tiles <= layout.max_size
  claim at.floor_mod(size * tiles) / size == at.floor_div(size).floor_mod(tiles)
    and at.floor_mod(size * tiles) % size == at.floor_mod(size)
}

pub fn Design.cell_in_repeat(self, x: Size, y: Size) -> Cell {
  require x < @repeat_width() and y < @repeat_height()
  claim never panics

  size = @tile.size()
  @tile.posed_at(@layout.rows[y / size][x / size], x % size, y % size)
}

// Returns the column and row of the tile that covers a place on the wall.
pub fn Design.tile_at(self, x: Int, y: Int) -> (Int, Int) {
  (x.floor_div(@tile.size()), y.floor_div(@tile.size()))
}

// Returns the column and row of the table's entry for the tile that covers a place on the wall.
pub fn Design.entry_at(self, x: Int, y: Int) -> (Size, Size) {
  (column, row) = @tile_at(x, y)
  (column.floor_mod(@layout.width()), row.floor_mod(@layout.height()))
}

// Returns the column and row of the edited tile's cell that a place on the wall is a copy of.
pub fn Design.source_at(self, x: Int, y: Int) -> (Size, Size) {
  (column, row) = @entry_at(x, y)
  size = @tile.size()
  @layout.rows[row][column].source(x.floor_mod(size), y.floor_mod(size), size)
}

// Makes a design from the pictures that `Tile.of` and `Layout.of` take.
pub fn Design.of(tile_picture: Str, layout_picture: Str) -> Design {
  Design { tile: Tile.of(tile_picture), layout: Layout.of(layout_picture) }
}

test "the table repeats in every direction" {
  design = Design.of("╯· ·─", "A↑,B↑ A→,A↓")
  rows = List.filled_by(5, y => List.filled_by(6, x => design.cell_at(x - 2, y - 1).symbol))
  expect rows.map(row => row.join("")) == ["·╭│··╭", "·╰╯··╰", "─··──·", "─··╰─·", "·╭│··╭"]
}
