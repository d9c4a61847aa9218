// Optional challenges, each of which asks for a particular loop.
import ./trail { Trail }
import ./wall { Wall }

pub table Challenge | title: Str     | goal: Str {
  ring              | "Ring"         | "Close a loop inside one tile."
  handshake         | "Handshake"    | "Close a loop that lies on exactly two tiles."
  fourteen          | "Fourteen"     | "Close a loop that's exactly 14 cells long."
  figure_eight      | "Figure eight" | "Close a loop that crosses itself exactly once."
  trio              | "Trio"         | "Close a loop that lies on exactly three tiles."
  chain_mail        | "Chain mail"   | "Make every ribbon a loop that crosses another."
  caravan           | "Caravan"      | "Close a loop that visits 12 tiles or more."
  little_giant      | "Little giant" | "Close a loop of 50 cells or more with a 3×3 tile."
  plait             | "Plait"        | "Make a loop cross itself 3 times, over and under by turns."
}

// What a challenge may ask about a closed loop. Its length counts a crossing each time it's passed.
data Loop {
  length: Size,
  tiles: Size,
  own_crossings: Size,
  crosses_another: Bool,
  // Where it crosses itself, it goes over and under by turns.
  is_woven: Bool,
}

fn measure(wall: Wall, closed: Trail) -> Loop {
  // These are places on the whole wall, so a copy of the loop in another repeat is another ribbon.
  var visits = Map<(Int, Int), Int>()
  for step in closed.steps { visits.increment((step.x, step.y)) }

  crossings = closed.steps.filter(step => wall.design.cell_at(step.x, step.y).is_crossing())
  is_under = crossings
    .filter(step => visits.get((step.x, step.y)) == 2)
    .map(step => wall.design.cell_at(step.x, step.y).passes_under(step.entry))
  Loop {
    length: closed.steps.size,
    tiles: wall.tile_count(closed),
    own_crossings: is_under.size / 2,
    crosses_another: crossings.size > is_under.size,
    is_woven: every i in 1..is_under.size { is_under[i] != is_under[i - 1] },
  }
}

pub fn Challenge.is_met(self, wall: Wall) -> Bool {
  // Bands and broken ribbons never win a challenge, and nor does a blank wall.
  claim if result { wall.trails.any(each => each.fate is :closed) }

  loops = wall.trails.filter(each => each.fate is :closed).map(each => measure(wall, each))
  has_only_loops = not loops.is_empty() and loops.size == wall.trails.size
  match self {
    :ring => loops.any(each => each.tiles == 1)
    :handshake => loops.any(each => each.tiles == 2)
    :fourteen => loops.any(each => each.length == 14)
    :figure_eight => loops.any(each => each.own_crossings == 1)
    :trio => loops.any(each => each.tiles == 3)
    :chain_mail => has_only_loops and loops.all(each => each.crosses_another)
    :caravan => loops.any(each => each.tiles >= 12)
    :little_giant => wall.design.tile.size() == 3 and loops.any(each => each.length >= 50)
    :plait => loops.any(each => each.own_crossings == 3 and each.is_woven)
  }
}
