// Why one pass through the repeat settles what a ribbon does on the whole wall.
part of trail

// Whether b is a, moved by the whole repeats that take `from` to `to`.
spec fn is_shifted(design: Design, a: Place, b: Place, from: Place, to: Place) -> Bool {
  is_alike(design, a, b) and b.x - a.x == to.x - from.x and b.y - a.y == to.y - from.y
}

proof fn remainders_move_together(a: Int, b: Int, distance: Int, period: Int) {
  require 1 <= period <= 32 and a.floor_mod(period) == b.floor_mod(period)
  claim (a + distance).floor_mod(period) == (b + distance).floor_mod(period)
}

pub proof fn steps_alike(design: Design, a: Place, b: Place) {
  require is_alike(design, a, b)
  claim match onward(design, a) {
    some(next_a) => onward(design, b) is some(next_b) and is_shifted(design, next_a, next_b, a, b)
    none => onward(design, b) is none
  }

  if wall_cell(design, a.x, a.y).exit(a.entry) is some(exit) {
    remainders_move_together(a.x, b.x, exit.dx, design.repeat_width())
    remainders_move_together(a.y, b.y, exit.dy, design.repeat_height())
  }
}

// Walks from the same place in two repeats are the same, but shifted.
pub proof fn walks_alike(design: Design, a: Place, b: Place, count: Int) {
  require is_alike(design, a, b)
  claim match walk(design, a, count) {
    some(far_a) => walk(design, b, count) is some(far_b) and is_shifted(design, far_a, far_b, a, b)
    none => walk(design, b, count) is none
  }

  if count > 0 {
    walks_alike(design, a, b, count - 1)
    if walk(design, a, count - 1) is some(near_a) and walk(design, b, count - 1) is some(near_b) {
      steps_alike(design, near_a, near_b)
    }
  }
}

pub proof fn walks_add(design: Design, start: Place, first: Int, then: Int) {
  require first >= 0 and then >= 0
  claim match walk(design, start, first) {
    some(middle) => walk(design, start, first + then) == walk(design, middle, then)
    none => walk(design, start, first + then) is none
  }

  if then > 0 { walks_add(design, start, first, then - 1) }
}

// A lap can begin anywhere along the ribbon, which never stops.
pub proof fn laps_go_on(design: Design, start: Place, lap: Lap, count: Int) {
  require is_lap(design, start, lap) and count >= 0
  claim walk(design, start, count) is some(far) and is_lap(design, far, lap)

  if count > 0 {
    laps_go_on(design, start, lap, count - 1)
    if walk(design, start, count - 1) is some(near) {
      walks_add(design, near, 1, lap.length - 1)
      walks_add(design, near, 1, lap.length)
      steps_alike(design, near, shifted(near, lap.dx, lap.dy))
      prove walk(design, near, 1) == onward(design, near)
      prove walk(design, near, lap.length + 1) == onward(design, shifted(near, lap.dx, lap.dy))
    }
  }
}

// Any two laps go the same way, since what's left of the longer one is a lap too.
proof fn laps_agree(design: Design, start: Place, a: Lap, b: Lap) {
  require is_lap(design, start, a) and is_lap(design, start, b)
  decreases a.length + b.length
  claim a.dx.sign() == b.dx.sign() and a.dy.sign() == b.dy.sign()

  if a.length > b.length {
    lap_left_over(design, start, a, b)
    laps_agree(design, start, lap_between(b, a), b)
  } else if b.length > a.length {
    lap_left_over(design, start, b, a)  // This is the same, with the laps swapped.
    laps_agree(design, start, a, lap_between(a, b))
  }
}

spec fn lap_between(short: Lap, long: Lap) -> Lap {
  Lap { length: long.length - short.length, dx: long.dx - short.dx, dy: long.dy - short.dy }
}

proof fn lap_left_over(design: Design, start: Place, a: Lap, b: Lap) {
  require is_lap(design, start, a) and is_lap(design, start, b) and a.length > b.length
  claim is_lap(design, start, lap_between(b, a))

  walks_add(design, start, b.length, a.length - b.length)
  walks_alike(design, shifted(start, b.dx, b.dy), start, a.length - b.length)
}

// Coming back would be a lap that goes nowhere.
pub proof fn never_comes_back(design: Design, start: Place, lap: Lap) {
  require is_lap(design, start, lap) and (lap.dx != 0 or lap.dy != 0)
  claim runs_forever(design, start)

  prove every steps: Steps {
    if steps.count > 0 {
      walk(design, start, steps.count) is some(far) and far != start
    }
  } by {
    if steps.count > 0 {
      laps_go_on(design, start, lap, steps.count)
      if walk(design, start, steps.count) == start {
        laps_agree(design, start, lap, Lap { length: steps.count, dx: 0, dy: 0 })
      }
    }
  }
}

// A ribbon that's followed the other way retraces its steps.
pub proof fn steps_back(design: Design, from: Place) {
  claim turned_back(design, turned_back(design, from)) == from
  claim if onward(design, from) is some(to) {
    onward(design, turned_back(design, to)) == turned_back(design, from)
  }
}

pub proof fn walks_back(design: Design, start: Place, count: Int) {
  claim if walk(design, start, count) is some(far) {
    walk(design, turned_back(design, far), count) == turned_back(design, start)
  }

  if count > 0
      and walk(design, start, count - 1) is some(near)
      and onward(design, near) is some(far) {
    walks_back(design, start, count - 1)
    steps_back(design, near)
    walks_add(design, turned_back(design, far), 1, count - 1)
    prove walk(design, turned_back(design, far), 1) == turned_back(design, near)
  }
}

// A ribbon never comes to a copy of itself that runs the other way. If it did, it would have to
// turn around halfway.
pub proof fn never_turns_back(design: Design, start: Place, count: Int) {
  require is_on_ribbon(design, start) and count >= 0
  decreases count
  claim if walk(design, start, count) is some(far) {
    not is_alike(design, start, turned_back(design, far))
  }

  cell.ribbons_run_both_ways(wall_cell(design, start.x, start.y), start.entry)
  if count > 0
      and walk(design, start, count - 1) is some(near)
      and onward(design, near) is some(far)
      and is_alike(design, start, turned_back(design, far)) {
    steps_back(design, near)
    steps_alike(design, turned_back(design, far), start)
    prove walk(design, start, 1) == onward(design, start)
    if count > 1 and onward(design, start) is some(second) {
      walks_add(design, start, 1, count - 2)
      never_turns_back(design, second, count - 2)
    }
  }
}

// The rest shows that `follow` ends. Ribbons never merge, so the first place in the repeat that a
// walk comes to twice is its start, and the largest repeat has only this many places.
const slot_count = 32 * 32 * 4

spec fn slot(design: Design, at: Place) -> Int {
  claim 0 <= result < slot_count

  (at.y.floor_mod(design.repeat_height()) * 32 + at.x.floor_mod(design.repeat_width())) * 4
    + Int(at.entry)
}

proof fn slots_differ(design: Design, a: Place, b: Place) {
  claim (slot(design, a) == slot(design, b)) == is_alike(design, a, b)
}

proof fn steps_back_alike(design: Design, a: Place, b: Place) {
  claim if onward(design, a) is some(next_a)
      and onward(design, b) is some(next_b)
      and is_alike(design, next_a, next_b) {
    is_alike(design, a, b)
  }

  if onward(design, a) is some(next_a)
      and onward(design, b) is some(next_b)
      and is_alike(design, next_a, next_b) {
    remainders_move_together(next_a.x, next_b.x, next_a.entry.dx, design.repeat_width())
    remainders_move_together(next_a.y, next_b.y, next_a.entry.dy, design.repeat_height())
    cell.ribbons_run_both_ways(wall_cell(design, a.x, a.y), a.entry)
    cell.ribbons_run_both_ways(wall_cell(design, b.x, b.y), b.entry)
  }
}
