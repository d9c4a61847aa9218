// The one tile that the painter edits.
import ./cell { Cell }

pub const max_size = 8

pub type TileSize = Int where 1 <= it <= max_size

pub type Tile { pub readonly rows: List<List<Cell>> }
  where 1 <= rows.size <= max_size and rows.all(row => row.size == rows.size),
    "a tile is a square of 1 to 8 cells a side"

// Makes a tile from a picture such as "╭╮ ╰╯", which has a word of symbols for each row.
pub fn Tile.of(picture: Str) -> Tile {
  Tile { rows: picture.words().map(word => word.char_list().map(cell_shown_by)) }
}

fn cell_shown_by(symbol: Char) -> Cell {
  Cell.all.first_where(cell => cell.symbol == "{symbol}") else panic("it isn't a cell's symbol")
}

pub fn Tile.size(self) -> TileSize { @rows.size }

pub fn Tile.at(self, x: Size, y: Size) -> Cell {
  require x < @size() and y < @size()

  @rows[y][x]
}

// Returns a line of text for each row.
pub fn Tile.sketch(self) -> List<Text> { @rows.map(row => row.map(cell => cell.sketch()).join("")) }

expect Tile.of("╭╮ ╰╂").sketch() == ["╭─╮ ", "╰─╂─"]
expect Tile.of("╭╮ ╰╂").at(1, 0) == :south_west
