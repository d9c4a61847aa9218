// The eight ways to turn or mirror a square.
import ./cell { Cell, Side }

pub type Turns = Int where 0 <= it <= 3

// The square is first mirrored left to right, and then given some quarter turns clockwise.
pub data Pose { is_mirrored: Bool = false, turns: Turns = 0 }

pub const quarter_turn = Pose { turns: 1 }
pub const mirror = Pose { is_mirrored: true }

// The four that aren't mirrored come first.
pub fn all() -> List<Pose> {
  List.filled_by(8, i => Pose { is_mirrored: i >= 4, turns: i % 4 })
}

// Where a pose takes a point that's measured from the square's center. This is the geometry that
// the claims hold the code to.
pub spec fn moved(pose: Pose, x: Int, y: Int) -> (Int, Int) {
  flipped = if pose.is_mirrored { -x } else { x }
  (cosine, sine) = match pose.turns {
    0 => (1, 0)
    1 => (0, 1)
    2 => (-1, 0)
    else => (0, -1)
  }

  (flipped * cosine - y * sine, flipped * sine + y * cosine)
}

// Returns the pose of a square that's in this one, and is then moved by `next`.
pub fn Pose.then(self, next: Pose) -> Pose {
  claim every x: Int, y: Int {
    moved(result, x, y) == moved(next, moved(self, x, y).0, moved(self, x, y).1)
  }

  kept_turns = if next.is_mirrored { 4 - @turns } else { @turns }
  Pose { is_mirrored: @is_mirrored != next.is_mirrored, turns: (kept_turns + next.turns) % 4 }
}

pub fn Pose.side(self, side: Side) -> Side {
  claim (result.dx, result.dy) == moved(self, side.dx, side.dy)

  flipped = if @is_mirrored and side is :east | :west { side.opposite() } else { side }
  Side.all[(Int(flipped) + @turns) % 4]
}

table mirrored(cell: Cell) -> Cell {
  :south_east => :south_west
  :south_west => :south_east
  :north_east => :north_west
  :north_west => :north_east
  else        => cell
}

table turned(cell: Cell) -> Cell {
  :blank        => :blank
  :south_east   => :south_west
  :south_west   => :north_west
  :north_west   => :north_east
  :north_east   => :south_east
  :across       => :upright
  :upright      => :across
  :across_over  => :upright_over
  :upright_over => :across_over
}

pub fn Pose.cell(self, cell: Cell) -> Cell {
  // Each ribbon moves with the sides that it links, and the one on top stays on top.
  claim every side: Side {
    result.exit(@side(side)) == cell.exit(side).map(exit => @side(exit))
      and result.passes_under(@side(side)) == cell.passes_under(side)
  }

  flipped = if @is_mirrored { mirrored(cell) } else { cell }
  match @turns {
    0 => flipped
    1 => turned(flipped)
    2 => turned(turned(flipped))
    else => turned(turned(turned(flipped)))
  }
}

// Returns the column and row that this pose brings to (x, y), in a square of `size` cells a side.
pub fn Pose.source(self, x: Size, y: Size, size: Size) -> (Size, Size) {
  require x < size and y < size
  claim result.0 < size and result.1 < size
  claim moved(self, from_center(result.0, size), from_center(result.1, size))
    == (from_center(x, size), from_center(y, size))

  last = size - 1
  (column, row) = match @turns {
    0 => (x, y)
    1 => (y, last - x)
    2 => (last - x, last - y)
    else => (last - y, x)
  }

  (if @is_mirrored { last - column } else { column }, row)
}

// How far a column's or a row's middle is from the square's center, in half cells.
pub spec fn from_center(index: Int, size: Int) -> Int { 2 * index + 1 - size }

// A is the tile as it's painted and B is its mirror image. The arrow shows where its top edge goes.
pub fn Pose.label(self) -> Text {
  (if @is_mirrored { "B" } else { "A" }) + ["↑", "→", "↓", "←"][@turns]
}

expect quarter_turn.side(:north) == :east
expect mirror.then(quarter_turn).label() == "B→"
expect quarter_turn.then(mirror).label() == "B←"
