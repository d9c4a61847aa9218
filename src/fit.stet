// How tiles fit a real wall in one direction, across or down. Lengths are in millimeters.
import ./tile { TileSize }

pub type WallLength = Int where 100 <= it <= 20_000
pub type TileSide = Int where 50 <= it <= 600
pub type Joint = Int where 0 <= it <= 20

// The start is the wall's left or top, and the end is its right or bottom.
pub type End = start | end
pub type Cut = start | end | both

// What happens at one edge of the wall. `kept` is the size of the piece there after all its cuts.
pub type Edge = flush | gap(size: Int) | cut(lost: Int, kept: Int)

pub data Fit { length: WallLength, side: TileSide, joint: Joint, cut: Cut }

// The last joint is left out of a row of tiles, so the row may be short of the wall by that much.
pub fn Fit.count(self) -> Size { @length.ceil_div(@side + @joint) }

// Returns how far whole tiles would reach past an edge, which is negative if they fall short.
fn Fit.overhang(self, at: End) -> Int {
  total = @count() * (@side + @joint) - @joint - @length
  at_start = match @cut {
    :start => total
    :end => 0
    :both => total / 2  // This rounds toward 0, so the end gets the odd millimeter of a gap too.
  }

  if at is :start { at_start } else { total - at_start }
}

fn Fit.lost(self, at: End) -> Size { max(@overhang(at), 0) }

// Returns what's left of a tile, counting from 0. A wall's only tile may be cut at both ends.
fn Fit.piece(self, index: Int) -> Int {
  at_start = if index == 0 { @lost(:start) } else { 0 }
  at_end = if index == @count() - 1 { @lost(:end) } else { 0 }
  @side - at_start - at_end
}

pub fn Fit.index_at(self, at: End) -> Size {
  if at is :start { 0 } else { @count() - 1 }
}

pub fn Fit.edge(self, at: End) -> Edge {
  overhang = @overhang(at)
  if overhang == 0 { return :flush }
  if overhang < 0 { :gap(-overhang) } else { :cut(overhang, @piece(@index_at(at))) }
}

// Returns the size of the piece that's cut at an edge, if it's less than a quarter of a tile.
pub fn Fit.sliver(self, at: End) -> Int? {
  if @edge(at) is :cut(_, kept) and 4 * kept < @side { kept } else { none }
}

// With `size` cells to a tile's side, returns the first and the last cell of which anything is
// left. They count from the first tile's own edge, before it's cut.
pub fn Fit.cells(self, size: TileSize) -> (Int, Int) {
  (@lost(:start) * size / @side, @count() * size - 1 - @lost(:end) * size / @side)
}
