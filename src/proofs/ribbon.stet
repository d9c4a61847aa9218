// Why a Ribbon names one ribbon of the wall, and all of it.
part of wall

// This is a Ribbon, with numbers of any size.
spec data Name { index: Int, dx: Int, dy: Int }

// How many whole laps of a band are in a move of dx and dy cells.
spec fn laps_in(lap: Lap, dx: Int, dy: Int) -> Int {
  if lap.dx != 0 { dx.floor_div(lap.dx) } else if lap.dy != 0 { dy.floor_div(lap.dy) } else { 0 }
}

spec fn name_for(index: Int, lap: Lap, dx: Int, dy: Int) -> Name {
  laps = laps_in(lap, dx, dy)
  Name { index, dx: dx - laps * lap.dx, dy: dy - laps * lap.dy }
}

spec fn name_at(wall: Wall, at: Place) -> Name? {
  mark = mark_at(wall.design, wall.marks, at) else return none
  found = wall.trails.get(mark.index) else return none
  step = found.steps.get(mark.along) else return none
  name_for(mark.index, lap_of(found), at.x - step.x, at.y - step.y)
}

proof fn one_more_period(distance: Int, period: Int) {
  require period != 0
  claim (distance + period).floor_div(period) == distance.floor_div(period) + 1
}

proof fn laps_keep_name(index: Int, lap: Lap, dx: Int, dy: Int) {
  claim name_for(index, lap, dx + lap.dx, dy + lap.dy) == name_for(index, lap, dx, dy)

  if lap.dx != 0 { one_more_period(dx, lap.dx) } else if lap.dy != 0 { one_more_period(dy, lap.dy) }
}

proof fn turning_keeps_name(wall: Wall, at: Place) {
  claim name_at(wall, turned_back(wall.design, at)) == name_at(wall, at)

  strands_share_marks(wall.design, wall.trails, wall.marks, turned_back(wall.design, at), at)
}

proof fn steps_keep_name(wall: Wall, mark: Mark, at: Place, to: Place) {
  spec design = wall.design

  require mark_at(design, wall.marks, at) == mark and covers(design, wall.trails, mark, at)
  require onward(design, at) == to

  claim name_at(wall, to) == name_at(wall, at)

  found = wall.trails[mark.index]
  next = step_after(found, mark.along, at)
  stays_on_trail(design, found, mark.along, at, to)
  prove covers(design, wall.trails, Mark { ..mark, along: next }, to)
  prove mark_at(design, wall.marks, to) == Mark { ..mark, along: next }
  (here, there) = (found.steps[mark.along], found.steps[next])
  laps_keep_name(mark.index, lap_of(found), at.x - here.x, at.y - here.y)

  // A step against the trail's direction may lose a lap, in place of gaining one.
  laps_keep_name(mark.index, lap_of(found), to.x - there.x, to.y - there.y)
}

proof fn walks_keep_name(wall: Wall, start: Place, count: Int) {
  claim if walk(wall.design, start, count) is some(far) {
    name_at(wall, far) == name_at(wall, start)
  }

  if count > 0
      and walk(wall.design, start, count - 1) is some(near)
      and onward(wall.design, near) is some(far) {
    walks_keep_name(wall, start, count - 1)
    marks_tell_fates(wall, near)
    if mark_at(wall.design, wall.marks, near) is some(mark) {
      steps_keep_name(wall, mark, near, far)
    }
  }
}

proof fn joined_have_one_name(wall: Wall, a: Place, b: Place) {
  claim if are_joined(wall.design, a, b) { name_at(wall, a) == name_at(wall, b) }

  turning_keeps_name(wall, a)
  prove every steps: Steps {
    if leads_to(wall.design, a, steps.count, b)
        or leads_to(wall.design, turned_back(wall.design, a), steps.count, b) {
      name_at(wall, a) == name_at(wall, b)
    }
  } by {
    walks_keep_name(wall, a, steps.count)
    walks_keep_name(wall, turned_back(wall.design, a), steps.count)  // b may be behind a.
  }
}

proof fn laps_repeat(design: Design, start: Place, lap: Lap, laps: Int) {
  require is_lap(design, start, lap) and laps >= 0

  spec end = shifted(start, laps * lap.dx, laps * lap.dy)
  claim laps * lap.length >= 0
    and walk(design, start, laps * lap.length) == end
    and is_alike(design, start, end)

  if laps > 0 {
    laps_repeat(design, start, lap, laps - 1)
    walks_add(design, start, (laps - 1) * lap.length, lap.length)
    walks_alike(design, start, shifted(start, (laps - 1) * lap.dx, (laps - 1) * lap.dy), lap.length)
  }
}

// A trail leads from one of its steps to a later one, or to any of them some laps on.
proof fn trail_leads_on(design: Design, found: Trail, from: Int, to: Int, laps: Int) {
  require is_whole(design, found) and 0 <= from < found.steps.size and 0 <= to < found.steps.size
  require (laps == 0 and from <= to) or (laps > 0 and found.fate is :endless(_, _))

  spec lap = lap_of(found)
  spec count = laps * lap.length + to - from
  claim count >= 0
    and walk(design, place(found.steps[from]), count)
      == shifted(place(found.steps[to]), laps * lap.dx, laps * lap.dy)

  start = place(found.steps[0])
  walks_add(design, start, from, count)
  if laps > 0 {
    laps_from_step(design, found, to, place(found.steps[to]))
    laps_repeat(design, place(found.steps[to]), lap, laps)
    walks_add(design, start, to, laps * lap.length)
  }
}

proof fn walk_joins(design: Design, a: Place, b: Place, from: Place, to: Place, steps: Steps) {
  require (from == a or from == turned_back(design, a))
    and (to == b or to == turned_back(design, b))
  require walk(design, from, steps.count) == to
  claim are_joined(design, a, b) and are_joined(design, b, a)

  walks_back(design, from, steps.count)
  steps_back(design, a)
  steps_back(design, b)
}

// Copies of two steps are joined if they've been moved alike, but for whole laps.
proof fn copies_are_joined(
  design: Design,
  found: Trail,
  from: Int,
  to: Int,
  laps: Int,
  a: Place,
  b: Place,
) {
  require is_whole(design, found) and 0 <= from < found.steps.size and 0 <= to < found.steps.size
  require (laps == 0 and from <= to) or (laps > 0 and found.fate is :endless(_, _))
  require strand(design, a) == strand(design, place(found.steps[from]))
  require strand(design, b) == strand(design, place(found.steps[to]))
  require b.x - found.steps[to].x == a.x - found.steps[from].x + laps * lap_of(found).dx
  require b.y - found.steps[to].y == a.y - found.steps[from].y + laps * lap_of(found).dy
  claim are_joined(design, a, b) and are_joined(design, b, a)

  (first, second) = (found.steps[from], found.steps[to])
  count = laps * found.steps.size + to - from
  faces_alike(design, a, first)
  faces_alike(design, b, second)
  trail_leads_on(design, found, from, to, laps)
  walks_alike(design, place(first), facing(design, a, first), count)
  walk_joins(design, a, b, facing(design, a, first), facing(design, b, second), Steps { count })
}

proof fn one_name_is_joined(wall: Wall, a: Place, b: Place) {
  spec design = wall.design
  claim if name_at(wall, a) is not none and name_at(wall, a) == name_at(wall, b) {
    are_joined(design, a, b)
  }

  marks_tell_fates(wall, a)
  marks_tell_fates(wall, b)
  if mark_at(design, wall.marks, a) is some(mark_a)
      and mark_at(design, wall.marks, b) is some(mark_b)
      and name_at(wall, a) == name_at(wall, b) {
    found = wall.trails[mark_a.index]
    (first, second) = (found.steps[mark_a.along], found.steps[mark_b.along])
    laps = laps_in(lap_of(found), b.x - second.x, b.y - second.y)
      - laps_in(lap_of(found), a.x - first.x, a.y - first.y)
    if laps > 0 or (laps == 0 and mark_a.along <= mark_b.along) {
      copies_are_joined(design, found, mark_a.along, mark_b.along, laps, a, b)
    } else {
      copies_are_joined(design, found, mark_b.along, mark_a.along, -laps, b, a)
    }
  }
}
