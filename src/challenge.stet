// Optional challenges, each of which asks for a particular loop.
import ./design { Design }
import ./trail { Step, Trail, wall_cell }
import ./wall { Wall, tiles_under }

pub table Challenge | title: Str     | goal: Str {
  ring              | "Ring"         | "Close a loop inside one tile."
  handshake         | "Handshake"    | "Close a loop that lies on exactly two tiles."
  fourteen          | "Fourteen"     | "Close a loop that's exactly 14 cells long."
  figure_eight      | "Figure eight" | "Close a loop that crosses itself exactly once."
  trio              | "Trio"         | "Close a loop that lies on exactly three tiles."
  chain_mail        | "Chain mail"   | "Make every ribbon a loop that crosses another."
  caravan           | "Caravan"      | "Close a loop that visits 12 tiles or more."
  little_giant      | "Little giant" | "Close a loop of 50 cells or more with a 3×3 tile."
  plait             | "Plait"        | "Make a loop cross itself 3 times, over and under by turns."
}

// The goals again, in terms of the cells that one loop passes through.
spec fn is_asked_for(challenge: Challenge, design: Design, closed: Trail) -> Bool {
  match challenge {
    :ring => tiles_under(design, closed) == 1
    :handshake => tiles_under(design, closed) == 2
    :fourteen => closed.steps.size == 14
    :figure_eight => own_passes(design, closed).size / 2 == 1
    :trio => tiles_under(design, closed) == 3
    :chain_mail => meets_another(design, closed)
    :caravan => tiles_under(design, closed) >= 12
    :little_giant => design.tile.rows.size == 3 and closed.steps.size >= 50
    :plait =>
      own_passes(design, closed).size / 2 == 3 and weaves(design, own_passes(design, closed))
  }
}

spec fn is_at_crossing(design: Design, step: Step) -> Bool {
  wall_cell(design, step.x, step.y) is :across_over | :upright_over
}

spec fn passes_twice(closed: Trail, step: Step) -> Bool {
  closed.steps.count(other => other.x == step.x and other.y == step.y) == 2
}

// The steps at which a loop crosses itself, in order. There are two for each such crossing.
spec fn own_passes(design: Design, closed: Trail) -> [Step] {
  closed.steps
    .filter(step => is_at_crossing(design, step))
    .filter(step => passes_twice(closed, step))
}

spec fn meets_another(design: Design, closed: Trail) -> Bool {
  closed.steps.any(step => is_at_crossing(design, step) and not passes_twice(closed, step))
}

// A second filter leaves fewer steps just if one of them passes the first and not the second.
proof fn second_filter(steps: [Step], first: fn(Step) -> Bool, second: fn(Step) -> Bool) {
  claim steps.filter(first).filter(second).size <= steps.filter(first).size
  claim (steps.filter(first).filter(second).size < steps.filter(first).size)
    == steps.any(step => first(step) and not second(step))

  if steps.size > 0 { second_filter(steps[..steps.size - 1], first, second) }
}

spec fn is_on_top(design: Design, step: Step) -> Bool {
  (wall_cell(design, step.x, step.y) is :across_over) == (step.entry is :east | :west)
}

spec fn weaves(design: Design, passes: [Step]) -> Bool {
  every i in 1..passes.size {
    is_on_top(design, passes[i]) != is_on_top(design, passes[i - 1])
  }
}

// What a challenge may ask about a closed loop. Its length counts a crossing each time it's passed.
data Loop {
  length: Size,
  tiles: Size,
  own_crossings: Size,
  crosses_another: Bool,
  // Where it crosses itself, it goes over and under by turns.
  is_woven: Bool,
}

fn measure(wall: Wall, closed: Trail) -> Loop {
  spec design = wall.design
  claim result.length == closed.steps.size and result.tiles == tiles_under(design, closed)
  claim result.own_crossings == own_passes(design, closed).size / 2
  claim result.crosses_another == meets_another(design, closed)
  claim result.is_woven == weaves(design, own_passes(design, closed))

  // These are places on the whole wall, so a copy of the loop in another repeat is another ribbon.
  var visits = Map<(Int, Int), Int>()
  for at, step in closed.steps {
    invariant every x: Int, y: Int {
      (visits.get((x, y)) else 0)
        == closed.steps[..at].count(other => other.x == x and other.y == y)
    }

    visits.increment((step.x, step.y))
  }

  prove every step: Step {
    (visits.get((step.x, step.y)) == 2) == passes_twice(closed, step)
  }

  crossings = closed.steps.filter(step => wall.design.cell_at(step.x, step.y).is_crossing())
  is_under = crossings
    .filter(step => visits.get((step.x, step.y)) == 2)
    .map(step => wall.design.cell_at(step.x, step.y).passes_under(step.entry))
  prove crossings == closed.steps.filter(step => is_at_crossing(design, step))
  prove crossings.filter(step => visits.get((step.x, step.y)) == 2) == own_passes(design, closed)
  prove is_under.size == own_passes(design, closed).size
  prove every i, step in own_passes(design, closed) { is_under[i] != is_on_top(design, step) }
  proof second_filter(
    closed.steps,
    step => is_at_crossing(design, step),
    step => passes_twice(closed, step),
  )
  Loop {
    length: closed.steps.size,
    tiles: wall.tile_count(closed),
    own_crossings: is_under.size / 2,
    crosses_another: crossings.size > is_under.size,
    is_woven: every i in 1..is_under.size { is_under[i] != is_under[i - 1] },
  }
}

pub fn Challenge.is_met(self, wall: Wall) -> Bool {
  // Bands and broken ribbons never win a challenge, and nor does a blank wall.
  claim if result { wall.trails.any(each => each.fate is :closed) }

  // Chain mail asks it of every ribbon, and the others of any one.
  claim if self is :chain_mail {
    result
      == (wall.trails.size > 0
        and wall.trails.all(each => each.fate is :closed and is_asked_for(self, wall.design, each)))
  } else {
    result
      == wall.trails.any(each => each.fate is :closed and is_asked_for(self, wall.design, each))
  }

  loops = wall.trails.filter(each => each.fate is :closed).map(each => measure(wall, each))
  has_only_loops = not loops.is_empty() and loops.size == wall.trails.size
  match self {
    :ring => loops.any(each => each.tiles == 1)
    :handshake => loops.any(each => each.tiles == 2)
    :fourteen => loops.any(each => each.length == 14)
    :figure_eight => loops.any(each => each.own_crossings == 1)
    :trio => loops.any(each => each.tiles == 3)
    :chain_mail => has_only_loops and loops.all(each => each.crosses_another)
    :caravan => loops.any(each => each.tiles >= 12)
    :little_giant => wall.design.tile.size() == 3 and loops.any(each => each.length >= 50)
    :plait => loops.any(each => each.own_crossings == 3 and each.is_woven)
  }
}
