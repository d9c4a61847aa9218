// Which tile goes where on a real wall, and how many of them to paint.
import ./design { Design }
import ./fit { End, Fit }
import ./layout { Layout }
import ./pose { Pose }
import ./site { Direction, Measurements }

// A is the tile as it's painted, and B is its mirror image.
pub table Face | title: Str                 | is_mirrored: Bool {
  a            | "Tile A"                   | false
  b            | "Tile B, the mirror image" | true
}

// `used` is for the wall itself, where each piece uses up a whole tile.
pub data Order { used: Size, spares: Size }

pub fn Order.total(self) -> Size { @used + @spares }

// The wall's four edges.
pub table Border | end: End | direction: Direction {
  left           | :start   | :across
  right          | :end     | :across
  top            | :start   | :down
  bottom         | :end     | :down
}

pub type Plan {
  pub readonly measurements: Measurements,
  // The table as the setter lays it, beginning with the wall's first tile.
  block: Layout,
}

pub fn Plan.of(design: Design) -> Plan? {
  claim result?.measurements == design.site?.measurements

  // Each tile looks as the table says, when that's repeated from the first tile's entry.
  spec first = design.first()
  spec table_rows = design.layout.rows
  claim if result is some(plan) {
    every column in 0..plan.columns(), row in 0..plan.rows() {
      design.tile.posed(plan.pose_at(column, row)) == design.tile.posed(
        table_rows[(first.row + row) % table_rows.size][
          (first.column + column) % table_rows[0].size
        ]
      )
    }
  }

  real = try design.site
  block = design.layout.starting_from(real.first).map(wanted => design.tile.cheapest_pose(wanted))
  Plan { measurements: real.measurements, block }
}

pub fn Plan.columns(self) -> Size { @measurements.across().count() }
pub fn Plan.rows(self) -> Size { @measurements.down().count() }

// Columns and rows count from 0 at the top left.
pub fn Plan.pose_at(self, column: Size, row: Size) -> Pose {
  @block.rows[row % @block.height()][column % @block.width()]
}

// The rows repeat, so only the block's are counted tile by tile. This runs for every frame.
pub fn Plan.order(self, face: Face) -> Order {
  claim result.used == range_list(0, @rows()).sum(row => used_in_row(self, row, face))

  // The spares are the fewest that make up the percentage.
  claim 100 * (result.spares - 1) < result.used * @measurements.spare_percent <= 100 * result.spares

  in_row = List.filled_by(@block.height(), row => @count_in_row(row, face))
  var used = 0
  for row in 0..@rows() {
    invariant used == range_list(0, row).sum(each => used_in_row(self, each, face))

    used += in_row[row % in_row.size]
  }

  Order { used, spares: (used * @measurements.spare_percent).ceil_div(100) }
}

spec fn used_in_row(plan: Plan, row: Int, face: Face) -> Int {
  require 0 <= row < max(plan.rows(), plan.block.height())

  range_list(0, plan.columns())
    .count(column => plan.pose_at(column, row).is_mirrored == face.is_mirrored)
}

fn Plan.count_in_row(self, row: Size, face: Face) -> Size {
  require row < @block.height()
  claim result == used_in_row(self, row, face)

  var count = 0
  for column in 0..@columns() {
    if @pose_at(column, row).is_mirrored == face.is_mirrored { count += 1 }
  }

  count
}

// The setter never runs short, and has only the spares left over.
pub proof fn orders_cover_the_wall(plan: Plan) {
  claim if plan.order(:a) returns a and plan.order(:b) returns b {
    a.used + b.used == plan.columns() * plan.rows()
  }

  rows_are_covered(plan, plan.rows())
}

proof fn rows_are_covered(plan: Plan, rows: Int) {
  require 0 <= rows <= plan.rows()
  claim range_list(0, rows).sum(row => used_in_row(plan, row, :a))
      + range_list(0, rows).sum(row => used_in_row(plan, row, :b))
    == plan.columns() * rows

  if rows > 0 { rows_are_covered(plan, rows - 1) }
}

pub fn Plan.fit_at(self, border: Border) -> Fit {
  if border.direction is :across { @measurements.across() } else { @measurements.down() }
}

pub fn Plan.size_text(self) -> Text { "{@columns()} across and {@rows()} down" }

pub fn Plan.order_text(self) -> Text { "Paint {@order(:a).total()} A and {@order(:b).total()} B" }

pub fn Plan.sliver_warnings(self) -> List<Text> {
  Border.all.filter_map(border => {
    "Sliver of {try @fit_at(border).sliver(border.end)} mm at the {border.name}."
  })
}
