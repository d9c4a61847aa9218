// One square of a tile's grid, and the ribbons that are painted on it.

// x grows to the east and y to the south, as on a screen.
pub table Side | dx: Int | dy: Int {
  north        | 0       | -1
  east         | 1       | 0
  south        | 0       | 1
  west         | -1      | 0
}

// A bend is named for the two sides that it links, and a crossing for the ribbon that's on top.
pub table Cell | symbol: Str {
  blank        | "·"
  south_east   | "╭"
  south_west   | "╮"
  north_east   | "╰"
  north_west   | "╯"
  across       | "─"
  upright      | "│"
  across_over  | "┿"
  upright_over | "╂"
}

pub fn Side.opposite(self) -> Side {
  claim result.dx == -@dx and result.dy == -@dy

  match self {
    :north => :south
    :east => :west
    :south => :north
    :west => :east
  }
}

pub fn Cell.is_crossing(self) -> Bool { self is :across_over | :upright_over }

// Returns the side by which a ribbon leaves, or none if no ribbon touches `entry`.
pub fn Cell.exit(self, entry: Side) -> Side? {
  // A crossing never turns one of its ribbons into the other.
  claim if self is :across_over | :upright_over { result == entry.opposite() }

  match (self, entry) {
    (:south_east, :south) | (:north_east, :north) => :east
    (:south_west, :south) | (:north_west, :north) => :west
    (:south_east, :east) | (:south_west, :west) => :south
    (:north_east, :east) | (:north_west, :west) => :north
    (:across, :east | :west) | (:upright, :north | :south) => entry.opposite()
    (:across_over | :upright_over, _) => entry.opposite()
    else => none
  }
}

pub fn Cell.touches(self, side: Side) -> Bool { @exit(side) is not none }

// Whether the ribbon at this side is the lower one of a crossing.
pub fn Cell.passes_under(self, side: Side) -> Bool {
  (self, side) is (:across_over, :north | :south) | (:upright_over, :east | :west)
}

// A ribbon links two different sides, and can be followed from either, so it never forks.
pub proof fn ribbons_run_both_ways(cell: Cell, entry: Side) {
  claim if cell.exit(entry) is some(exit) { exit != entry and cell.exit(exit) == entry }
}

test "each cell touches the sides that its symbol shows" {
  touching = Side.all.map(side => Cell.all.filter(cell => cell.touches(side)))
  symbols = touching.map(cells => cells.map(cell => cell.symbol).join(""))
  expect symbols == ["╰╯│┿╂", "╭╰─┿╂", "╭╮│┿╂", "╮╯─┿╂"]
}
