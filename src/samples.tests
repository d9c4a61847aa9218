// Designs for tests to try. Cells that are picked at random give little but short broken ribbons,
// so these are made to join up, and then damaged in a few places.
import random
import ./cell { Cell, Side }
import ./design { Design }
import ./layout { Entry, Layout, LayoutSize }
import ./pose
import ./site { Site }
import ./tile { Tile, TileSize }

pub data Sample {
  size: TileSize,
  width: LayoutSize,
  height: LayoutSize,
  damaged_cells: Damage,
  seed: u32,
}

pub type Damage = Int where 0 <= it <= 2

pub fn Sample.design(self) -> Design {
  var rng = random.new(@seed)
  var cells = joined_cells(@size, edit rng)
  for _ in 0..@damaged_cells {
    cells[rng.below(@size)][rng.below(@size)] = Cell.all[rng.below(Cell.all.size)]
  }

  poses = List.filled_by(@height, _ => List.filled_by(@width, _ => pose.all()[rng.below(8)]))
  Design {
    tile: Tile.of(cells.map(row => row.map(each => each.symbol).join("")).join(" ")),
    layout: Layout.of(poses.map(row => row.map(each => each.label()).join(",")).join(" ")),
  }
}

// The same design for a real wall, with the first tile wrapped into the table.
pub fn Sample.design_for(self, site: Site) -> Design {
  first = Entry { column: site.first.column % @width, row: site.first.row % @height }
  @design().with_measurements(site.measurements).starting_from(first)
}

// Colors the cells' corners black or white, and runs a ribbon between the colors. All four edges
// get the same colors, which read the same both ways, so that the copies join in any pose.
fn joined_cells(size: TileSize, edit rng: random.Rng) -> List<List<Cell>> {
  edge = List.filled_by(size + 1, _ => rng.below(2))
  corners = List.filled_by(size + 1, y => List.filled_by(size + 1, x => {
    (from_x, from_y) = (min(x, size - x), min(y, size - y))
    if from_x == 0 or from_y == 0 { edge[from_x + from_y] } else { rng.below(2) }
  }))

  List.filled_by(size, y => List.filled_by(size, x => {
    around = [corners[y][x], corners[y][x + 1], corners[y + 1][x + 1], corners[y + 1][x]]
    fitting = Cell.all.filter(
      each => Side.all.all(
        side => each.touches(side) == (around[Int(side)] != around[(Int(side) + 1) % 4])
      )
    )
    fitting[rng.below(fitting.size)]
  }))
}
