// Why the trails and marks of one repeat tell the truth about every ribbon of the whole wall.
part of wall

import ../trail { laps_go_on, never_turns_back, steps_alike, steps_back, walks_add, walks_back }

proof fn strands_match(design: Design, a: Place, b: Place) {
  claim (strand(design, a) == strand(design, b))
    == (is_alike(design, a, b) or is_alike(design, a, turned_back(design, b)))

  steps_back(design, a)
  steps_back(design, b)
}

spec fn is_walked(design: Design, start: Place, found: Trail) -> Bool {
  every i, step in found.steps { walk(design, start, i) == place(step) }
}

proof fn passes_strands_once(design: Design, start: Place, found: Trail) {
  require is_on_ribbon(design, start) and is_walked(design, start, found)
  require every i in 0..found.steps.size, j in 0..i {
    not is_alike(design, place(found.steps[i]), place(found.steps[j]))
  }

  claim every i in 0..found.steps.size, j in 0..i {
    strand(design, place(found.steps[i])) != strand(design, place(found.steps[j]))
  } by {
    strands_match(design, place(found.steps[j]), place(found.steps[i]))
    walks_add(design, start, j, i - j)
    prove is_on_ribbon(design, place(found.steps[j]))
    never_turns_back(design, place(found.steps[j]), i - j)
  }
}

// A trail that begins at a loose end is broken, and passes every place that leads to that end.
proof fn returns_from_end(design: Design, start: Place, count: Int, end: Place, back: Trail) {
  require count >= 0 and walk(design, start, count) == end and onward(design, end) is none

  spec from = turned_back(design, end)

  require back.steps.size > 0 and is_walked(design, from, back)
  require match back.fate {
    :closed => walk(design, from, back.steps.size) == from
    :endless(dx, dy) => is_lap(design, from, Lap { length: back.steps.size, dx, dy })
    :broken => walk(design, from, back.steps.size) is none
  }

  claim back.fate is :broken and onward(design, turned_back(design, from)) is none
  claim count < back.steps.size
    and strand(design, place(back.steps[count])) == strand(design, start)

  steps_back(design, end)
  last = place(back.steps[back.steps.size - 1])
  prove walk(design, from, back.steps.size) == onward(design, last)
  if onward(design, last) is some(next) {
    steps_back(design, last)
    steps_alike(design, turned_back(design, next), end)
  }

  prove back.fate is :broken
  walks_back(design, start, count)
  if count >= back.steps.size {
    walks_add(design, from, back.steps.size, count - back.steps.size)
  }

  strands_match(design, turned_back(design, start), start)
}
