// Where a real wall lies on the endless one, and which tile of its plan covers each place.
import ./design { Design }

// A rectangle of cells, which includes all four of its bounds.
pub data Area { left: Int, top: Int, right: Int, bottom: Int }

pub fn Area.has(self, x: Int, y: Int) -> Bool { @left <= x <= @right and @top <= y <= @bottom }

pub fn Area.middle(self) -> (Int, Int) { ((@left + @right + 1) / 2, (@top + @bottom + 1) / 2) }

pub fn Area.nearest(self, x: Int, y: Int) -> (Int, Int) {
  (x.clamp(@left, @right), y.clamp(@top, @bottom))
}

pub type Corner = top_left | top_right | bottom_right | bottom_left

pub fn Area.corner(self, corner: Corner) -> (Int, Int) {
  match corner {
    :top_left => (@left, @top)
    :top_right => (@right, @top)
    :bottom_right => (@right, @bottom)
    :bottom_left => (@left, @bottom)
  }
}

// Returns the cells of which anything is left on the real wall. Its top left tile is the first
// tile's entry in the repeat at (0, 0).
pub fn Area.of(design: Design) -> Area? {
  real = try design.site
  size = design.tile.size()
  (left, right) = real.measurements.across().cells(size)
  (top, bottom) = real.measurements.down().cells(size)
  (x, y) = (real.first.column * size, real.first.row * size)
  Area { left: x + left, top: y + top, right: x + right, bottom: y + bottom }
}

pub fn is_on_wall(design: Design, x: Int, y: Int) -> Bool { Area.of(design)?.has(x, y) else true }

// Returns the column and row of the real wall's tile at a place, counting from 0 as its plan does.
pub fn plan_tile_at(design: Design, x: Int, y: Int) -> (Int, Int) {
  (column, row) = design.tile_at(x, y)
  (column - design.first().column, row - design.first().row)
}

// Returns the place that's in the same column and row of the plan as (x, y) was in another design,
// and as near as it can be to the same cell of that tile.
pub fn place_from(design: Design, other: Design, x: Int, y: Int) -> (Int, Int) {
  (column, row) = plan_tile_at(other, x, y)
  size = design.tile.size()
  (
    (design.first().column + column) * size + min(x.floor_mod(other.tile.size()), size - 1),
    (design.first().row + row) * size + min(y.floor_mod(other.tile.size()), size - 1),
  )
}
