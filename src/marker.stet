// The marker, which is in the middle of the screen and singles out the ribbon under it.
import ./area { Area, Corner, is_on_wall, place_from }
import ./cell { Side }
import ./design { Design }
import ./trail { Step }
import ./wall { Ribbon, Wall }

pub type Marker {
  // Its cell, and the side by which it came into that.
  step: Step = Step { x: 0, y: 0, entry: :west },
  next_corner: Corner = :top_left,
}

pub fn Marker.new() -> Marker { Marker {} }

pub fn Marker.place(self) -> (Int, Int) { (@step.x, @step.y) }

pub fn Marker.is_on(self, design: Design) -> Bool { is_on_wall(design, @step.x, @step.y) }

fn Marker.jump_to(edit self, place: (Int, Int)) { @step = Step { ..@step, x: place.0, y: place.1 } }

// Finds its place on the wall of a design that takes over from `previous`.
pub fn Marker.carry_over(edit self, previous: Design, design: Design, is_opened: Bool) {
  claim @is_on(design)

  area = Area.of(design)
  if design.site?.measurements != previous.site?.measurements or (is_opened and area is not none) {
    // An endless wall's middle is where the marker begins.
    @jump_to(area?.middle() else (0, 0))
    @next_corner = :top_left
  } else if area is some(tiled) {
    (x, y) = place_from(design, previous, @step.x, @step.y)
    @jump_to(tiled.nearest(x, y))
  }
}

pub fn Marker.move(edit self, design: Design, side: Side) {
  claim if (old self).is_on(design) { @is_on(design) }

  to = Step { x: @step.x + side.dx, y: @step.y + side.dy, entry: side.opposite() }
  if is_on_wall(design, to.x, to.y) { @step = to }
}

pub fn Marker.visit_corner(edit self, design: Design) {
  claim @is_on(design)

  area = Area.of(design) else return
  @jump_to(area.corner(@next_corner))
  @next_corner = Corner.all[(Int(@next_corner) + 1) % Corner.all.size]
}

// Moves one cell along its ribbon, or turns around at a loose end or the wall's edge.
pub fn Marker.ride(edit self, design: Design) {
  claim if (old self).is_on(design) { @is_on(design) }

  step = @step_on_ribbon(design) else return
  @step = if trail.next(design, step) is some(to) and is_on_wall(design, to.x, to.y) {
    to
  } else {
    trail.reversed(design, step)
  }
}

pub fn Marker.ribbon(self, wall: Wall) -> Ribbon? {
  step = try @step_on_ribbon(wall.design)
  wall.ribbon_at(step.x, step.y, step.entry)
}

// At a crossing, the marker is on the ribbon that runs the way that it was moving.
fn Marker.step_on_ribbon(self, design: Design) -> Step? {
  cell = design.cell_at(@step.x, @step.y)
  if cell.touches(@step.entry) { return @step }
  Step { ..@step, entry: try Side.all.first_where(side => cell.touches(side)) }
}
