// Why one pass through the repeat settles what a ribbon does on the whole wall.
part of trail

// Whether two places are the same, apart from which repeat they're in.
spec fn is_alike(design: Design, a: Place, b: Place) -> Bool {
  a.entry == b.entry
    and a.x.floor_mod(design.repeat_width()) == b.x.floor_mod(design.repeat_width())
    and a.y.floor_mod(design.repeat_height()) == b.y.floor_mod(design.repeat_height())
}

// Whether b is a, moved by the whole repeats that take `from` to `to`.
spec fn is_shifted(design: Design, a: Place, b: Place, from: Place, to: Place) -> Bool {
  is_alike(design, a, b) and b.x - a.x == to.x - from.x and b.y - a.y == to.y - from.y
}

proof fn remainders_move_together(a: Int, b: Int, distance: Int, period: Int) {
  require 1 <= period <= 32 and a.floor_mod(period) == b.floor_mod(period)
  claim (a + distance).floor_mod(period) == (b + distance).floor_mod(period)
}

proof fn steps_alike(design: Design, a: Place, b: Place) {
  require is_alike(design, a, b)
  claim match onward(design, a) {
    some(next_a) => onward(design, b) is some(next_b) and is_shifted(design, next_a, next_b, a, b)
    none => onward(design, b) is none
  }

  if wall_cell(design, a.x, a.y).exit(a.entry) is some(exit) {
    remainders_move_together(a.x, b.x, exit.dx, design.repeat_width())
    remainders_move_together(a.y, b.y, exit.dy, design.repeat_height())
  }
}

// After one lap, the walk is the same again, but shifted.
proof fn laps_alike(design: Design, start: Place, lap: Int, end: Place, count: Int) {
  require lap > 0
    and count >= 0
    and walk(design, start, lap) == end
    and is_alike(design, start, end)
  claim if walk(design, start, count) is some(early) {
    walk(design, start, count + lap) is some(late) and is_shifted(design, early, late, start, end)
  }

  if count > 0 {
    laps_alike(design, start, lap, end, count - 1)
    if walk(design, start, count - 1) is some(early)
        and walk(design, start, count - 1 + lap) is some(late) {
      steps_alike(design, early, late)
    }
  }
}

spec fn is_first_lap(design: Design, start: Place, lap: Int, end: Place) -> Bool {
  lap > 0
    and walk(design, start, lap) == end
    and is_alike(design, start, end)
    and every i in 1..lap {
      walk(design, start, i) is some(at) and not is_alike(design, at, start)
    }
}

// Each time that the walk is at its first place in some repeat, it has gone the same way again.
proof fn drifts(design: Design, start: Place, lap: Int, end: Place, count: Int) {
  require count > 0 and is_first_lap(design, start, lap, end)
  decreases count
  claim walk(design, start, count) is some(far)
    and if is_alike(design, far, start) {
      (far.x - start.x).sign() == (end.x - start.x).sign()
        and (far.y - start.y).sign() == (end.y - start.y).sign()
    }

  if count > lap {
    drifts(design, start, lap, end, count - lap)
    laps_alike(design, start, lap, end, count - lap)
  }
}

proof fn never_comes_back(design: Design, start: Place, lap: Int, end: Place) {
  require is_first_lap(design, start, lap, end) and end != start
  claim every count: Int {
    if count > 0 { walk(design, start, count) is some(far) and far != start }
  } by {
    if count > 0 { drifts(design, start, lap, end, count) }
  }
}

// The rest shows that `follow` ends. Ribbons never merge, so the first place in the repeat that a
// walk comes to twice is its start, and the largest repeat has only this many places.
const slot_count = 32 * 32 * 4

spec fn slot(design: Design, at: Place) -> Int {
  claim 0 <= result < slot_count

  (at.y.floor_mod(design.repeat_height()) * 32 + at.x.floor_mod(design.repeat_width())) * 4
    + Int(at.entry)
}

proof fn slots_differ(design: Design, a: Place, b: Place) {
  claim (slot(design, a) == slot(design, b)) == is_alike(design, a, b)
}

proof fn steps_back_alike(design: Design, a: Place, b: Place) {
  claim if onward(design, a) is some(next_a)
      and onward(design, b) is some(next_b)
      and is_alike(design, next_a, next_b) {
    is_alike(design, a, b)
  }

  if onward(design, a) is some(next_a)
      and onward(design, b) is some(next_b)
      and is_alike(design, next_a, next_b) {
    remainders_move_together(next_a.x, next_b.x, next_a.entry.dx, design.repeat_width())
    remainders_move_together(next_a.y, next_b.y, next_a.entry.dy, design.repeat_height())
    cell.ribbons_run_both_ways(wall_cell(design, a.x, a.y), a.entry)
    cell.ribbons_run_both_ways(wall_cell(design, b.x, b.y), b.entry)
  }
}
