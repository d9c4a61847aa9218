// The one tile that the painter edits.
import json { Json }
import ./cell { Cell }
import ./pose { Pose, from_center, moved }

pub const max_size = 8

pub type TileSize = Int where 1 <= it <= max_size

pub type Tile { pub readonly rows: List<List<Cell>> }
  where 1 <= rows.size <= max_size and rows.all(row => row.size == rows.size),
    "a tile is a square of 1 to 8 cells a side"

pub Tile is Json

// Makes a tile from a picture such as "╭╮ ╰╯", which has a word of symbols for each row.
pub fn Tile.of(picture: Str) -> Tile {
  Tile { rows: picture.words().map(word => word.char_list().map(cell_shown_by)) }
}

fn cell_shown_by(symbol: Char) -> Cell {
  Cell.all.first_where(cell => cell.symbol == "{symbol}") else panic("it isn't a cell's symbol")
}

pub fn Tile.size(self) -> TileSize { @rows.size }

pub fn Tile.at(self, x: Size, y: Size) -> Cell {
  require x < @size() and y < @size()

  @rows[y][x]
}

pub fn Tile.with_cell(self, x: Size, y: Size, cell: Cell) -> Tile {
  require x < @size() and y < @size()

  var rows = @rows
  rows[y][x] = cell
  Tile { rows }
}

// Adds blank cells at the right and the bottom, or removes cells from there.
pub fn Tile.resized(self, size: TileSize) -> Tile {
  cell_rows = List.filled_by(size, y => {
    List.filled_by(size, x => if x < @size() and y < @size() { @at(x, y) } else { Cell.blank })
  })

  Tile { rows: cell_rows }
}

// Returns the cell at (x, y) in a copy of the tile that's turned or mirrored.
pub fn Tile.posed_at(self, pose: Pose, x: Size, y: Size) -> Cell {
  require x < @size() and y < @size()
  claim every column in 0..@size(), row in 0..@size() {
    if moved(pose, from_center(column, @size()), from_center(row, @size()))
        == (from_center(x, @size()), from_center(y, @size())) {
      result == pose.cell(@rows[row][column])
    }
  }

  (source_x, source_y) = pose.source(x, y, @size())
  pose.cell(@at(source_x, source_y))
}

pub fn Tile.posed(self, pose: Pose) -> Tile {
  claim result.size() == @size()
  claim every x in 0..@size(), y in 0..@size() { result.rows[y][x] == @posed_at(pose, x, y) }

  Tile { rows: List.filled_by(@size(), y => List.filled_by(@size(), x => @posed_at(pose, x, y))) }
}

// A real tile can be turned but not flipped over, so each mirrored one has to be painted that way.
// Returns a plain turn in place of a mirrored pose, if the tile then looks just the same.
pub fn Tile.cheapest_pose(self, wanted: Pose) -> Pose {
  claim @posed(result) == @posed(wanted)

  if not wanted.is_mirrored { return wanted }
  look = @posed(wanted)
  for turns in 0..=3 {
    if @posed(Pose { turns }) == look { return Pose { turns } }
  }

  wanted
}

expect Tile.of("╭╮ ╰╂").at(1, 0) == :south_west

expect Tile.of("╭╮ ╰╂").resized(3) == Tile.of("╭╮· ╰╂· ···")
expect Tile.of("╭╮ ╰╂").resized(1) == Tile.of("╭")

test "a tile turns clockwise, and mirrors left to right" {
  hook = Tile.of("─╮· ·┿· ···")
  expect hook.posed(pose.quarter_turn) == Tile.of("··│ ·╂╯ ···")
  expect hook.posed(pose.mirror) == Tile.of("·╭─ ·┿· ···")
}

test "two moves give the same tile as the pose that combines them" (
  tile: Tile,
  first: Pose,
  second: Pose,
) {
  expect tile.posed(first).posed(second) == tile.posed(first.then(second))
}
