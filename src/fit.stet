// How tiles fit a real wall in one direction, across or down. Lengths are in millimeters.
import ./tile { TileSize }

pub type WallLength = Int where 100 <= it <= 20_000
pub type TileSide = Int where 50 <= it <= 600
pub type Joint = Int where 0 <= it <= 20

// The start is the wall's left or top, and the end is its right or bottom.
pub type End = start | end
pub type Cut = start | end | both

// What happens at one edge of the wall. `kept` is the size of the piece there after all its cuts.
pub type Edge = flush | gap(size: Int) | cut(lost: Int, kept: Int)

pub data Fit { length: WallLength, side: TileSide, joint: Joint, cut: Cut }

// How far a line of whole tiles reaches, with joints between them.
spec fn reach(fit: Fit, tiles: Int) -> Int { tiles * fit.side + (tiles - 1) * fit.joint }

// Returns the fewest tiles that cover the wall, or fall short by at most one joint.
pub fn Fit.count(self) -> Size {
  claim result >= 1 and reach(self, result) >= @length - @joint
  claim every fewer in 0..result { reach(self, fewer) < @length - @joint }

  @length.ceil_div(@side + @joint)
}

// Returns how far whole tiles would reach past an edge, which is negative if they fall short.
fn Fit.overhang(self, at: End) -> Int {
  total = @count() * (@side + @joint) - @joint - @length
  at_start = match @cut {
    :start => total
    :end => 0
    :both => total / 2  // This rounds toward 0, so the end gets the odd millimeter of a gap too.
  }

  if at is :start { at_start } else { total - at_start }
}

fn Fit.lost(self, at: End) -> Size { max(@overhang(at), 0) }

// Returns what's left of a tile, counting from 0. A wall's only tile may be cut at both ends.
fn Fit.piece(self, index: Int) -> Int {
  at_start = if index == 0 { @lost(:start) } else { 0 }
  at_end = if index == @count() - 1 { @lost(:end) } else { 0 }
  @side - at_start - at_end
}

pub fn Fit.index_at(self, at: End) -> Size {
  if at is :start { 0 } else { @count() - 1 }
}

pub fn Fit.edge(self, at: End) -> Edge {
  overhang = @overhang(at)
  if overhang == 0 { return :flush }
  if overhang < 0 { :gap(-overhang) } else { :cut(overhang, @piece(@index_at(at))) }
}

// Returns the size of the piece that's cut at an edge, if it's less than a quarter of a tile.
pub fn Fit.sliver(self, at: End) -> Int? {
  if @edge(at) is :cut(_, kept) and 4 * kept < @side { kept } else { none }
}

// With `size` cells to a tile's side, returns the first and the last cell of which anything is
// left. They count from the first tile's own edge, before it's cut.
pub fn Fit.cells(self, size: TileSize) -> (Int, Int) {
  claim 0 <= result.0 <= result.1 < @count() * size
  claim every index in 0..@count(), cell in 0..size {
    (result.0 <= index * size + cell <= result.1) == overlaps_wall(self, size, index, cell)
  } by {
    clears_edge(self, @overhang(:start), size, index, cell)
    clears_edge(self, @overhang(:end), size, @count() - 1 - index, size - 1 - cell)
  }

  (@lost(:start) * size / @side, @count() * size - 1 - @lost(:end) * size / @side)
}

// Whether any of a tile's cell would lie between the wall's edges, if no tile were cut. `from` is
// multiplied by `size`, so that it's whole.
spec fn overlaps_wall(fit: Fit, size: Int, index: Int, cell: Int) -> Bool {
  offset = gap_at(fit.edge(:start)) - lost_at(fit.edge(:start))
  from = (offset + index * (fit.side + fit.joint)) * size + cell * fit.side
  from + fit.side > 0 and from < fit.length * size
}

// Counting inward from either edge, a cell reaches the wall once it's past those that are cut off.
proof fn clears_edge(fit: Fit, overhang: Int, size: Int, index: Int, cell: Int) {
  require overhang < fit.side and index >= 0 and 0 <= cell < size
  claim (index * size + cell >= max(overhang, 0) * size / fit.side)
    == ((index * (fit.side + fit.joint) - overhang) * size + (cell + 1) * fit.side > 0)
}

// These three read an edge as the setter does.
spec fn lost_at(edge: Edge) -> Int {
  if edge is :cut(lost, _) { lost } else { 0 }
}

spec fn gap_at(edge: Edge) -> Int {
  if edge is :gap(size) { size } else { 0 }
}

spec fn piece_laid(fit: Fit, index: Int) -> Int {
  if index == 0 and fit.edge(:start) is :cut(_, kept) { return kept }
  if index == fit.count() - 1 and fit.edge(:end) is :cut(_, kept) { return kept }
  fit.side
}

// Pieces, joints and gaps add up to exactly the wall's length.
pub proof fn fills_the_wall(fit: Fit) {
  spec (first, last) = (fit.edge(:start), fit.edge(:end))
  claim range_list(0, fit.count()).sum(index => piece_laid(fit, index))
      + (fit.count() - 1) * fit.joint
      + gap_at(first)
      + gap_at(last)
    == fit.length

  // No tile is cut to nothing, and the gaps come to no more than a joint.
  claim every index in 0..fit.count() { 1 <= piece_laid(fit, index) <= fit.side }
  claim gap_at(first) >= 0 and gap_at(last) >= 0 and gap_at(first) + gap_at(last) <= fit.joint

  // What's cut off and what's left make a whole tile.
  claim if first is :cut(lost, kept) {
    lost > 0 and lost + kept + (if fit.count() == 1 { lost_at(last) } else { 0 }) == fit.side
  }

  claim if last is :cut(lost, kept) {
    lost > 0 and lost + kept + (if fit.count() == 1 { lost_at(first) } else { 0 }) == fit.side
  }

  pieces_so_far(fit, fit.count())
}

proof fn pieces_so_far(fit: Fit, count: Int) {
  require 1 <= count <= fit.count()
  claim range_list(0, count).sum(index => piece_laid(fit, index))
    == count * fit.side
      - lost_at(fit.edge(:start))
      - if count == fit.count() { lost_at(fit.edge(:end)) } else { 0 }

  if count > 1 { pieces_so_far(fit, count - 1) }
}

// Cuts and gaps are only where the painter chose, and the end gets any odd millimeter.
pub proof fn cuts_where_chosen(fit: Fit) {
  spec (first, last) = (fit.edge(:start), fit.edge(:end))
  claim match fit.cut {
    :start => last is :flush
    :end => first is :flush
    :both => 0 <= lost_at(last) - lost_at(first) <= 1 and 0 <= gap_at(last) - gap_at(first) <= 1
  }

  claim lost_at(first) + lost_at(last) == 0 or gap_at(first) + gap_at(last) == 0
}
