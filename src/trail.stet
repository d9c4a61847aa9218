// Follows one ribbon across the wall. Nothing here knows how much of the wall is on the screen.
part proofs/trail

import ./cell { Cell, Side }
import ./design { Design }

// A ribbon entering the wall's cell (x, y) by one of its sides.
pub data Step { x: Int, y: Int, entry: Side }

// An endless band is the same again after it has moved dx cells east and dy cells south.
pub type Fate = closed | broken | endless(dx: Int, dy: Int)

pub data Trail { steps: List<Step>, fate: Fate }

// The claims are about a walk on the whole wall, which has no edge and never wraps around.
pub spec data Place { x: Int, y: Int, entry: Side }

pub spec fn place(step: Step) -> Place { Place { x: step.x, y: step.y, entry: step.entry } }

// This is `Design.cell_at`, for numbers of any size.
pub spec fn wall_cell(design: Design, x: Int, y: Int) -> Cell {
  design.cell_in_repeat(x.floor_mod(design.repeat_width()), y.floor_mod(design.repeat_height()))
}

// A ribbon goes on only into the next cell, and only if a ribbon there ends at the shared side.
pub spec fn onward(design: Design, from: Place) -> Place? {
  exit = wall_cell(design, from.x, from.y).exit(from.entry) else return none
  to = Place { x: from.x + exit.dx, y: from.y + exit.dy, entry: exit.opposite() }
  if wall_cell(design, to.x, to.y).touches(to.entry) { to } else { none }
}

// Where a ribbon is after `count` steps, or none if it has stopped by then.
pub spec fn walk(design: Design, start: Place, count: Int) -> Place? {
  if count <= 0 { return start }
  before = walk(design, start, count - 1) else return none
  onward(design, before)
}

pub spec fn is_on_ribbon(design: Design, at: Place) -> Bool {
  wall_cell(design, at.x, at.y).touches(at.entry)
}

// The same ribbon in the same cell, followed the other way.
pub spec fn turned_back(design: Design, at: Place) -> Place {
  Place { x: at.x, y: at.y, entry: wall_cell(design, at.x, at.y).exit(at.entry) else at.entry }
}

// Whether two places are the same, apart from which repeat they're in.
pub spec fn is_alike(design: Design, a: Place, b: Place) -> Bool {
  a.entry == b.entry
    and a.x.floor_mod(design.repeat_width()) == b.x.floor_mod(design.repeat_width())
    and a.y.floor_mod(design.repeat_height()) == b.y.floor_mod(design.repeat_height())
}

pub spec fn shifted(from: Place, dx: Int, dy: Int) -> Place {
  Place { x: from.x + dx, y: from.y + dy, entry: from.entry }
}

// A stretch of ribbon that ends at the same place in some repeat, dx and dy cells from its start.
pub spec data Lap { length: Int, dx: Int, dy: Int }

pub spec fn is_lap(design: Design, start: Place, lap: Lap) -> Bool {
  lap.length > 0
    and walk(design, start, lap.length) == shifted(start, lap.dx, lap.dy)
    and is_alike(design, start, shifted(start, lap.dx, lap.dy))
}

// However far it's followed, it never stops and never comes back.
pub spec fn runs_forever(design: Design, start: Place) -> Bool {
  every steps: Steps {
    if steps.count > 0 {
      walk(design, start, steps.count) is some(far) and far != start
    }
  }
}

// Unlike an Int, this has no limit.
pub spec data Steps { count: Int }

// Returns the ribbon's step into the next cell, or none if it stops here.
pub fn next(design: Design, step: Step) -> Step? {
  claim match result {
    some(to) => onward(design, place(step)) == place(to)
    none => onward(design, place(step)) is none
  }

  // Two ribbon ends that meet are joined, and no others are.
  claim (result is not none)
    == (design.cell_at(step.x, step.y).exit(step.entry) is some(exit)
      and design.cell_at(step.x + exit.dx, step.y + exit.dy).touches(exit.opposite()))

  exit = try design.cell_at(step.x, step.y).exit(step.entry)
  to = Step { x: step.x + exit.dx, y: step.y + exit.dy, entry: exit.opposite() }
  if design.cell_at(to.x, to.y).touches(to.entry) { to } else { none }
}

// Returns the step that passes through the same cell the other way.
pub fn reversed(design: Design, step: Step) -> Step {
  claim place(result) == turned_back(design, place(step)) and is_on_ribbon(design, place(result))

  exit = design.cell_at(step.x, step.y).exit(step.entry) else panic("the step isn't on a ribbon")
  Step { ..step, entry: exit }
}

// Follows a ribbon until it stops, or comes to the same place in some repeat. From there it can
// only do the same again, so it's a loop if that's the repeat that it began in, and endless
// otherwise.
pub fn follow(design: Design, start: Step) -> Trail {
  claim terminates
  claim result.steps.size > 0
  claim every i, step in result.steps { walk(design, place(start), i) == place(step) }
  claim every i in 1..result.steps.size { result.steps[i] != start }
  claim match result.fate {
    :closed => walk(design, place(start), result.steps.size) == place(start)
    :broken => walk(design, place(start), result.steps.size) is none
    :endless(dx, dy) => runs_forever(design, place(start))
      and is_lap(design, place(start), Lap { length: result.steps.size, dx, dy })
  }

  // No part of the repeat is passed twice, so a band's dx and dy are those of its shortest lap.
  claim every i in 0..result.steps.size, j in 0..i {
    not is_alike(design, place(result.steps[i]), place(result.steps[j]))
  }

  width = design.repeat_width()
  height = design.repeat_height()
  var steps: List<Step> = [start], last = start
  loop {
    invariant steps.size > 0 and last == steps[steps.size - 1]
    invariant every i, step in steps { walk(design, place(start), i) == place(step) }
    invariant every i in 1..steps.size { not is_alike(design, place(steps[i]), place(start)) }
    invariant every i in 0..steps.size, j in 0..i {
      not is_alike(design, place(steps[i]), place(steps[j]))
    }

    invariant steps.all_distinct(step => slot(design, place(step)))
    invariant steps.size <= slot_count
    decreases slot_count - steps.size

    last = next(design, last) else return Trail { steps, fate: :broken }
    if last == start { return Trail { steps, fate: :closed } }
    if last.entry == start.entry
        and last.x.floor_mod(width) == start.x.floor_mod(width)
        and last.y.floor_mod(height) == start.y.floor_mod(height) {
      proof never_comes_back(design, place(start), Lap {
        length: steps.size,
        dx: last.x - start.x,
        dy: last.y - start.y,
      })

      return Trail { steps, fate: :endless(last.x - start.x, last.y - start.y) }
    }

    prove every i, step in steps { slot(design, place(step)) != slot(design, place(last)) } by {
      slots_differ(design, place(step), place(last))
      if i > 0 {
        steps_back_alike(design, place(steps[i - 1]), place(steps[steps.size - 1]))
      }
    }

    steps.push(last)
    proof pigeonhole_in_range(steps, step => slot(design, place(step)), 0, slot_count)
  }
}
