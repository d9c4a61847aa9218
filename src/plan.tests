import ./design { opening_design }
import ./layout { Entry }
import ./samples { Sample }
import ./site { Site }

fn plan_of(design: Design) -> Plan { Plan.of(design) else panic("it has no measurements") }

fn sized(design: Design, width: Int, height: Int) -> Design {
  design.with_measurements(Measurements { ..site.usual, width, height })
}

// Returns the plan as `Layout.of` would take it.
fn Plan.picture(self) -> Text {
  rows = List.filled_by(@rows(), y => List.filled_by(@columns(), x => @pose_at(x, y).label()))
  rows.map(row => row.join(",")).join(" ")
}

// Returns how many are used and how many are spare, for A and then for B.
fn Plan.orders(self) -> List<(Int, Int)> {
  Face.all.map(face => (@order(face).used, @order(face).spares))
}

test "the table repeats from the wall's top left, and each face's spares are rounded up" {
  plan = plan_of(sized(opening_design, 1850, 1000))
  expect (plan.columns(), plan.rows()) == (10, 5) and plan.orders() == [(25, 3), (25, 3)]
  expect plan.picture().words().list()[..2].map(row => row.first_bytes(9)) == ["A↑,B↑", "B↓,A↓"]
  expect plan_of(sized(opening_design, 609, 606)).orders() == [(5, 1), (4, 1)]
  expect plan_of(sized(opening_design, 150, 100)).orders() == [(1, 1), (0, 0)]
}

test "the wall can start from another entry" {
  plan = plan_of(sized(opening_design, 609, 606).starting_from(Entry { column: 1, row: 0 }))
  expect plan.picture() == "B↑,A↑,B↑ A↓,B↓,A↓ B↑,A↑,B↑" and plan.orders() == [(4, 1), (5, 1)]
}

test "a mirror image isn't ordered if a turn looks the same" {
  measurements = Measurements { ..site.usual, width: 600, height: 600, joint: 0 }
  plan = plan_of(Design.of("╭", "A↑,B↑ B↓,A↓").with_measurements(measurements))
  expect plan.picture() == "A↑,A→,A↑ A←,A↓,A← A↑,A→,A↑" and plan.orders() == [(9, 1), (0, 0)]
}

test "the order, less spares, is the tiles of the plan" (sample: Sample, real: Site) {
  plan = plan_of(sample.design_for(real))
  picture = plan.picture()
  for face in Face.all {
    Order { used, spares } = plan.order(face)
    expect used == picture.count(face.name.upper_ascii())
    expect 100 * (spares - 1) < used * real.measurements.spare_percent <= 100 * spares
  }
}
