// Which tile goes where on a real wall, and how many of them to paint.
import ./design { Design }
import ./fit { End, Fit }
import ./layout { Layout }
import ./pose { Pose }
import ./site { Measurements }

// A is the tile as it's painted, and B is its mirror image.
pub table Face | title: Str                 | is_mirrored: Bool {
  a            | "Tile A"                   | false
  b            | "Tile B, the mirror image" | true
}

// `used` is for the wall itself, where each piece uses up a whole tile.
pub data Order { used: Size, spares: Size }

pub fn Order.total(self) -> Size { @used + @spares }

// The wall's four edges.
pub table Border | end: End | is_across: Bool {
  left           | :start   | true
  right          | :end     | true
  top            | :start   | false
  bottom         | :end     | false
}

pub type Plan {
  pub readonly measurements: Measurements,
  // The table as the setter lays it, beginning with the wall's first tile.
  block: Layout,
}

pub fn Plan.of(design: Design) -> Plan? {
  real = try design.site
  block = design.layout.starting_from(real.first).map(wanted => design.tile.cheapest_pose(wanted))
  Plan { measurements: real.measurements, block }
}

pub fn Plan.columns(self) -> Size { @measurements.across().count() }
pub fn Plan.rows(self) -> Size { @measurements.down().count() }

// Columns and rows count from 0 at the top left.
pub fn Plan.pose_at(self, column: Size, row: Size) -> Pose {
  @block.rows[row % @block.height()][column % @block.width()]
}

// The rows repeat, so only the block's are counted tile by tile. This runs for every frame.
pub fn Plan.order(self, face: Face) -> Order {
  in_row = List.filled_by(@block.height(), row => @count_in_row(row, face))
  var used = 0
  for row in 0..@rows() { used += in_row[row % in_row.size] }
  Order { used, spares: (used * @measurements.spare_percent).ceil_div(100) }
}

fn Plan.count_in_row(self, row: Size, face: Face) -> Size {
  var count = 0
  for column in 0..@columns() {
    if @pose_at(column, row).is_mirrored == face.is_mirrored { count += 1 }
  }

  count
}

pub fn Plan.fit_at(self, border: Border) -> Fit {
  if border.is_across { @measurements.across() } else { @measurements.down() }
}

pub fn Plan.sliver_warnings(self) -> List<Text> {
  Border.all.filter_map(border => {
    "Sliver of {try @fit_at(border).sliver(border.end)} mm at the {border.name}."
  })
}
