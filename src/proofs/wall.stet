// Why the trails and marks of one repeat tell the truth about every ribbon of the whole wall.
part of wall

import ../trail {
  laps_go_on, never_comes_back, never_turns_back, shifted, walks_alike, steps_alike, steps_back,
  walks_add, walks_back,
}

proof fn strands_match(design: Design, a: Place, b: Place) {
  claim (strand(design, a) == strand(design, b))
    == (is_alike(design, a, b) or is_alike(design, a, turned_back(design, b)))
}

spec fn is_walked(design: Design, start: Place, found: Trail) -> Bool {
  every i, step in found.steps { walk(design, start, i) == place(step) }
}

proof fn passes_strands_once(design: Design, start: Place, found: Trail) {
  require is_on_ribbon(design, start) and is_walked(design, start, found)
  require every i in 0..found.steps.size, j in 0..i {
    not is_alike(design, place(found.steps[i]), place(found.steps[j]))
  }

  claim every i in 0..found.steps.size, j in 0..i {
    strand(design, place(found.steps[i])) != strand(design, place(found.steps[j]))
  } by {
    strands_match(design, place(found.steps[j]), place(found.steps[i]))
    walks_add(design, start, j, i - j)
    never_turns_back(design, place(found.steps[j]), i - j)
  }
}

// A trail that begins at a loose end is broken, and passes every place that leads to that end.
proof fn returns_from_end(design: Design, start: Place, count: Int, end: Place, back: Trail) {
  require count >= 0 and walk(design, start, count) == end and onward(design, end) is none

  spec from = turned_back(design, end)

  require back.steps.size > 0 and is_walked(design, from, back)
  require match back.fate {
    :closed => walk(design, from, back.steps.size) == from
    :endless(dx, dy) => is_lap(design, from, Lap { length: back.steps.size, dx, dy })
    :broken => walk(design, from, back.steps.size) is none
  }

  claim back.fate is :broken and onward(design, turned_back(design, from)) is none
  claim count < back.steps.size
    and strand(design, place(back.steps[count])) == strand(design, start)

  steps_back(design, end)
  last = place(back.steps[back.steps.size - 1])
  prove walk(design, from, back.steps.size) == onward(design, last)
  if onward(design, last) is some(next) {
    steps_back(design, last)
    steps_alike(design, turned_back(design, next), end)
  }

  prove back.fate is :broken
  walks_back(design, start, count)
  if count >= back.steps.size {
    walks_add(design, from, back.steps.size, count - back.steps.size)
  }

  strands_match(design, turned_back(design, start), start)
}

// This is `slot`, for numbers of any size.
spec fn slot_of(design: Design, at: Place) -> Int {
  opaque

  claim result >= 0

  width = design.repeat_width()
  (at.y.floor_mod(design.repeat_height()) * width + at.x.floor_mod(width)) * 4 + Int(at.entry)
}

spec fn mark_at(design: Design, marks: [Mark?], at: Place) -> Mark? {
  if slot_of(design, at) < marks.size { marks[slot_of(design, at)] } else { none }
}

proof fn slots_match(design: Design, a: Place, b: Place) {
  claim (slot_of(design, a) == slot_of(design, b)) == is_alike(design, a, b)
}

// Whether each ribbon is marked in the rows above y, and in that row up to one side of cell x.
spec fn is_marked_up_to(design: Design, marks: [Mark?], x: Int, y: Int, side: Int) -> Bool {
  every at: Place {
    if is_on_ribbon(design, at) and is_before(design, at, x, y, side) {
      mark_at(design, marks, at) is not none
    }
  }
}

spec fn is_before(design: Design, at: Place, x: Int, y: Int, side: Int) -> Bool {
  (column, row) = (at.x.floor_mod(design.repeat_width()), at.y.floor_mod(design.repeat_height()))
  row < y or (row == y and (column < x or (column == x and Int(at.entry) < side)))
}

proof fn one_more_side(design: Design, before: [Mark?], marks: [Mark?], done: Place) {
  require 0 <= done.x < design.repeat_width() and 0 <= done.y < design.repeat_height()
  require is_marked_up_to(design, before, done.x, done.y, Int(done.entry))
  require keeps_marks(design, before, marks)
  require not is_on_ribbon(design, done) or mark_at(design, marks, done) is not none
  claim is_marked_up_to(design, marks, done.x, done.y, Int(done.entry) + 1)

  prove every at: Place {
    if is_on_ribbon(design, at) and is_before(design, at, done.x, done.y, Int(done.entry) + 1) {
      mark_at(design, marks, at) is not none
    }
  } by {
    slots_match(design, at, done)
  }
}

spec fn keeps_marks(design: Design, before: [Mark?], after: [Mark?]) -> Bool {
  every at: Place {
    if mark_at(design, before, at) is not none { mark_at(design, after, at) is not none }
  }
}

proof fn survey_begins(design: Design, marks: [Mark?]) {
  require marks.size == design.repeat_width() * design.repeat_height() * 4
  require every mark in marks { mark is none }
  claim is_survey(design, [], marks)
}

// Each step of a whole trail leads to the next one, and the last leads as its fate says.
proof fn steps_link(design: Design, found: Trail, along: Int) {
  require is_whole(design, found) and 0 <= along < found.steps.size

  spec here = place(found.steps[along])
  spec start = place(found.steps[0])
  claim is_on_ribbon(design, here)
  claim if along + 1 < found.steps.size {
    onward(design, here) == place(found.steps[along + 1])
  } else {
    match found.fate {
      :closed => onward(design, here) == start
      :endless(dx, dy) => onward(design, here) == shifted(start, dx, dy)
        and is_alike(design, start, shifted(start, dx, dy))
      :broken => onward(design, here) is none and onward(design, turned_back(design, start)) is none
    }
  }

  prove walk(design, start, along) == here
  prove walk(design, start, along + 1) == onward(design, here)
}

// Which step of a trail covers the place after `at`, if this one covers `at`.
spec fn step_after(found: Trail, along: Int, at: Place) -> Int {
  last = found.steps.size - 1
  if found.steps.get(along)?.entry == at.entry {
    if along < last { along + 1 } else { 0 }
  } else {
    if along > 0 { along - 1 } else { last }
  }
}

// A ribbon stays on the copies of one trail, whichever way it's followed.
proof fn stays_on_trail(design: Design, found: Trail, along: Int, at: Place, to: Place) {
  require is_whole(design, found) and 0 <= along < found.steps.size
  require strand(design, place(found.steps[along])) == strand(design, at)
    and onward(design, at) == to

  spec next = step_after(found, along, at)
  claim 0 <= next < found.steps.size
    and strand(design, place(found.steps[next])) == strand(design, to)

  // It stays as far from the trail as it was, but for a lap when it passes the trail's end.
  spec dx = (to.x - found.steps[next].x) - (at.x - found.steps[along].x)
  spec dy = (to.y - found.steps[next].y) - (at.y - found.steps[along].y)
  spec lap = lap_of(found)
  claim (dx == 0 and dy == 0)
    or (dx == lap.dx and dy == lap.dy)
    or (dx == -lap.dx and dy == -lap.dy)

  (here, there) = (place(found.steps[along]), place(found.steps[next]))
  steps_link(design, found, along)
  steps_link(design, found, next)
  strands_match(design, at, here)
  strands_match(design, to, there)
  if at.entry == here.entry {
    steps_alike(design, at, here)
  } else {
    steps_alike(design, at, turned_back(design, here))
    steps_back(design, there)
    if onward(design, there) is some(again) {
      steps_alike(design, turned_back(design, here), turned_back(design, again))
    }
  }
}

proof fn marks_go_on(design: Design, trails: [Trail], marks: [Mark?], at: Place, to: Place) {
  require is_survey(design, trails, marks) and onward(design, at) == to
  claim if mark_at(design, marks, at) is not none { mark_at(design, marks, to) is not none }

  if mark_at(design, marks, at) is some(mark) {
    prove covers(design, trails, mark, at)
    stays_on_trail(design, trails[mark.index], mark.along, at, to)
    prove covers(
      design,
      trails,
      Mark { ..mark, along: step_after(trails[mark.index], mark.along, at) },
      to,
    )
  }
}

proof fn strands_share_marks(design: Design, trails: [Trail], marks: [Mark?], a: Place, b: Place) {
  require is_survey(design, trails, marks) and strand(design, a) == strand(design, b)
  claim mark_at(design, marks, a) == mark_at(design, marks, b)

  if mark_at(design, marks, a) is some(mark) { prove covers(design, trails, mark, b) }

  // The same goes the other way, so neither has a mark that the other lacks.
  if mark_at(design, marks, b) is some(mark) { prove covers(design, trails, mark, a) }
}

// A ribbon is marked all the way along, or nowhere.
proof fn marked_all_along(
  design: Design,
  trails: [Trail],
  marks: [Mark?],
  found: Trail,
  along: Int,
) {
  require is_survey(design, trails, marks)
    and is_whole(design, found)
    and 0 <= along < found.steps.size
  claim (mark_at(design, marks, place(found.steps[along])) is none)
    == (mark_at(design, marks, place(found.steps[0])) is none)

  if along > 0 {
    (from, to) = (place(found.steps[along - 1]), place(found.steps[along]))
    marked_all_along(design, trails, marks, found, along - 1)
    steps_link(design, found, along - 1)
    steps_back(design, from)
    marks_go_on(design, trails, marks, from, to)
    marks_go_on(design, trails, marks, turned_back(design, to), turned_back(design, from))
    strands_match(design, turned_back(design, from), from)
    strands_match(design, turned_back(design, to), to)
    strands_share_marks(design, trails, marks, turned_back(design, from), from)
    strands_share_marks(design, trails, marks, turned_back(design, to), to)
  }
}

// So a trail through an unmarked place shares no strand with the earlier ones.
proof fn is_new(design: Design, trails: [Trail], marks: [Mark?], found: Trail, start: Place) {
  require is_survey(design, trails, marks)
    and is_whole(design, found)
    and mark_at(design, marks, start) is none
  require any step in found.steps { strand(design, place(step)) == strand(design, start) }
  claim every step in found.steps { mark_at(design, marks, place(step)) is none }

  if found.steps.find_where(step => strand(design, place(step)) == strand(design, start))
      is some(at) {
    strands_share_marks(design, trails, marks, place(found.steps[at]), start)
    marked_all_along(design, trails, marks, found, at)
  }

  // The first step is now known to be unmarked, so the others are too.
  prove every along, step in found.steps { mark_at(design, marks, place(step)) is none } by {
    marked_all_along(design, trails, marks, found, along)
  }
}

// One pass along a loop or a band. A loop's goes nowhere.
spec fn lap_of(found: Trail) -> Lap {
  (dx, dy) = if found.fate is :endless(dx, dy) { (dx, dy) } else { (0, 0) }
  Lap { length: found.steps.size, dx, dy }
}

proof fn laps_from_step(design: Design, found: Trail, along: Int, at: Place) {
  require is_whole(design, found) and found.fate is not :broken and 0 <= along < found.steps.size
  require is_alike(design, place(found.steps[along]), at)
  claim is_lap(design, at, lap_of(found))

  laps_go_on(design, place(found.steps[0]), lap_of(found), along)
  walks_alike(design, place(found.steps[along]), at, found.steps.size)
}

proof fn laps_back(design: Design, start: Place, lap: Lap) {
  require is_lap(design, start, lap)
  claim is_lap(design, turned_back(design, start), Lap { ..lap, dx: -lap.dx, dy: -lap.dy })

  walks_back(design, start, lap.length)
  walks_alike(
    design,
    turned_back(design, shifted(start, lap.dx, lap.dy)),
    turned_back(design, start),
    lap.length,
  )
}

proof fn stops_both_ways(design: Design, found: Trail, along: Int, at: Place) {
  require is_whole(design, found) and found.fate is :broken and 0 <= along < found.steps.size
  require is_alike(design, place(found.steps[along]), at)

  spec length = found.steps.size
  claim walk(design, at, length) is none and walk(design, turned_back(design, at), length) is none

  (start, here) = (place(found.steps[0]), place(found.steps[along]))
  walks_add(design, start, along, length)
  walks_add(design, start, length, along)
  walks_alike(design, here, at, length)

  walks_back(design, start, along)
  prove walk(design, turned_back(design, here), along + 1) is none
  walks_add(design, turned_back(design, here), along + 1, length - along - 1)
  walks_alike(design, turned_back(design, here), turned_back(design, at), length)
}

// Returns `at` or the same place turned back, whichever faces the way of a trail's step.
spec fn facing(design: Design, at: Place, step: Step) -> Place {
  if at.entry == step.entry { at } else { turned_back(design, at) }
}

proof fn faces_alike(design: Design, at: Place, step: Step) {
  require strand(design, at) == strand(design, place(step))
  claim is_alike(design, place(step), facing(design, at, step))
  claim is_on_ribbon(design, at) == is_on_ribbon(design, place(step))

  steps_back(design, place(step))
}

proof fn copies_share_fate(design: Design, found: Trail, along: Int, at: Place) {
  require is_whole(design, found) and 0 <= along < found.steps.size
  require strand(design, at) == strand(design, place(found.steps[along]))
  claim is_on_ribbon(design, at) and shares_fate(design, at, found)

  ahead = facing(design, at, found.steps[along])
  lap = lap_of(found)
  faces_alike(design, at, found.steps[along])
  steps_link(design, found, along)
  steps_back(design, at)
  if found.fate is :broken {
    stops_both_ways(design, found, along, ahead)
  } else {
    laps_from_step(design, found, along, ahead)
    laps_back(design, ahead, lap)
    if found.fate is :endless(_, _) {
      never_comes_back(design, ahead, lap)

      // Followed backward, it has the opposite lap.
      never_comes_back(design, turned_back(design, ahead), Lap { ..lap, dx: -lap.dx, dy: -lap.dy })
    }
  }
}

proof fn marks_tell_fates(wall: Wall, at: Place) {
  claim match mark_at(wall.design, wall.marks, at) {
    some(mark) => covers(wall.design, wall.trails, mark, at)
      and is_whole(wall.design, wall.trails[mark.index])
      and is_on_ribbon(wall.design, at)
      and shares_fate(wall.design, at, wall.trails[mark.index])
    none => not is_on_ribbon(wall.design, at)
  }

  if mark_at(wall.design, wall.marks, at) is some(mark) {
    copies_share_fate(wall.design, wall.trails[mark.index], mark.along, at)
  }
}
