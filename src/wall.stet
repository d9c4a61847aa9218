// A design with all of its ribbons followed.
part proofs/wall, proofs/ribbon

import ./cell { Side }
import ./design { Design }
import ./trail {
  Lap, Place, Step, Steps, Trail, is_alike, is_lap, is_on_ribbon, onward, place, runs_forever,
  turned_back, walk,
}

pub table Kind | one: Str        | many: Str {
  closed       | "closed loop"   | "closed loops"
  endless      | "endless band"  | "endless bands"
  broken       | "broken ribbon" | "broken ribbons"
}

pub spec fn is_kind(trail: Trail, kind: Kind) -> Bool {
  (trail.fate, kind) is (:closed, :closed) | (:endless(_, _), :endless) | (:broken, :broken)
}

pub fn kind_of(trail: Trail) -> Kind {
  claim is_kind(trail, result)

  match trail.fate {
    :closed => :closed
    :endless(_, _) => :endless
    :broken => :broken
  }
}

pub table Heading | text: Str {
  sideways        | "sideways"
  vertical        | "up and down"
  rising          | "up to the right"
  falling         | "down to the right"
}

// Returns which way a band runs, or none for any other ribbon.
pub fn heading_of(trail: Trail) -> Heading? {
  claim (result is not none) == (trail.fate is :endless(_, _))

  // y grows downward, so a band rises to the right if dx and dy have opposite signs.
  claim if trail.fate is :endless(dx, dy) and (dx != 0 or dy != 0) {
    (result == :sideways) == (dy == 0)
      and (result == :vertical) == (dx == 0)
      and (result == :rising) == (dx.sign() * dy.sign() < 0)
  }

  :endless(dx, dy) = trail.fate else return none
  if dy == 0 { return :sideways }
  if dx == 0 { return :vertical }
  if (dx > 0) == (dy > 0) { :falling } else { :rising }
}

// One ribbon on the wall, which is a trail moved by whole repeats. Two places are on the same
// ribbon exactly when their Ribbons are equal.
pub data Ribbon { index: Size, dx: Int, dy: Int }

// Says which trail covers one side of a cell in the repeat, and at which of its steps.
data Mark { index: Size, along: Size }

pub type Wall {
  pub readonly design: Design,
  // Every ribbon on the wall is one of these, moved by whole repeats.
  pub readonly trails: List<Trail>,
  marks: List<Mark?>,
}
  // Each strand of the repeat is in just one trail, so no ribbon is left out or counted twice.
  claim is_survey(@design, @trails, @marks)
  claim every at: Place {
    if is_on_ribbon(@design, at) { mark_at(@design, @marks, at) is not none }
  }

pub fn Wall.new(take design: Design) -> Wall {
  claim terminates
  claim result.design == design

  width = design.repeat_width()
  height = design.repeat_height()
  var trails = List<Trail>(), marks: List<Mark?> = List.filled(width * height * 4, none)
  proof survey_begins(design, marks)
  for y in 0..height {
    invariant is_survey(design, trails, marks) and is_marked_up_to(design, marks, 0, y, 0)

    for x in 0..width {
      invariant is_survey(design, trails, marks) and is_marked_up_to(design, marks, x, y, 0)

      for side, entry in Side.all {
        invariant is_survey(design, trails, marks) and is_marked_up_to(design, marks, x, y, side)

        spec before = marks
        if design.cell_at(x, y).touches(entry) and marks[slot(design, x, y, entry)] is none {
          add_ribbon(design, edit trails, edit marks, Step { x, y, entry })
        }

        proof one_more_side(design, before, marks, Place { x, y, entry })
      }
    }
  }

  Wall { design, trails, marks }
}

// A strand is the piece of a ribbon in one cell. Two places give the same one here if they're on
// one strand or on its copies in other repeats, whichever way they face.
spec fn strand(design: Design, at: Place) -> Place {
  opaque
  other_end = turned_back(design, at).entry
  Place {
    x: at.x.floor_mod(design.repeat_width()),
    y: at.y.floor_mod(design.repeat_height()),
    entry: if Int(at.entry) < Int(other_end) { at.entry } else { other_end },
  }
}

// Whether a trail is a whole loop, one lap of a band, or a broken ribbon from end to end.
spec fn is_whole(design: Design, trail: Trail) -> Bool {
  opaque
  if trail.steps.size == 0 { return false }
  (start, length) = (place(trail.steps[0]), trail.steps.size)
  is_on_ribbon(design, start)
    and (every i, step in trail.steps { walk(design, start, i) == place(step) })
    and (every i in 0..length, j in 0..i {
      strand(design, place(trail.steps[i])) != strand(design, place(trail.steps[j]))
    })
    and match trail.fate {
      :closed => walk(design, start, length) == start
      :endless(dx, dy) => (dx != 0 or dy != 0) and is_lap(design, start, Lap { length, dx, dy })
      :broken =>
        walk(design, start, length) is none and onward(design, turned_back(design, start)) is none
    }
}

// A broken ribbon may also reach back behind `start`, so it's followed again from its far end.
fn whole_trail(design: Design, start: Step) -> Trail {
  proved require is_on_ribbon(design, place(start))
  claim is_whole(design, result)
  claim any step in result.steps { strand(design, place(step)) == strand(design, place(start)) }

  ahead = trail.follow(design, start)
  if ahead.fate is not :broken {
    proof passes_strands_once(design, place(start), ahead)
    prove ahead.steps[0] == start
    return ahead
  }

  end = ahead.steps[ahead.steps.size - 1]
  back = trail.follow(design, trail.reversed(design, end))
  proof returns_from_end(design, place(start), ahead.steps.size - 1, place(end), back)
  proof passes_strands_once(design, turned_back(design, place(end)), back)
  back
}

// Whether the trails are whole, and a place has a mark just if it's on a copy of that step's
// strand.
spec fn is_survey(design: Design, trails: [Trail], marks: [Mark?]) -> Bool {
  opaque
  marks.size == design.repeat_width() * design.repeat_height() * 4
    and (every found in trails { is_whole(design, found) })
    and every at: Place, mark: Mark {
      (mark_at(design, marks, at) == mark) == covers(design, trails, mark, at)
    }
}

spec fn covers(design: Design, trails: [Trail], mark: Mark, at: Place) -> Bool {
  mark.index < trails.size
    and mark.along < trails[mark.index].steps.size
    and strand(design, place(trails[mark.index].steps[mark.along])) == strand(design, at)
}

fn add_ribbon(design: Design, edit trails: List<Trail>, edit marks: List<Mark?>, start: Step) {
  proved require is_survey(design, trails, marks)
  proved require is_on_ribbon(design, place(start)) and mark_at(design, marks, place(start)) is none
  claim is_survey(design, trails, marks)
  claim mark_at(design, marks, place(start)) is not none
  claim keeps_marks(design, old marks, marks)

  found = whole_trail(design, start)
  proof is_new(design, trails, marks, found, place(start))
  for along, step in found.steps {
    invariant every at: Place, mark: Mark {
      (mark_at(design, marks, at) == mark)
        == (covers(design, trails + [found], mark, at)
          and (mark.index < trails.size or mark.along < along))
    }

    mark_strand(design, edit marks, step, Mark { index: trails.size, along })
  }

  trails.push(found)
}

fn mark_strand(design: Design, edit marks: List<Mark?>, step: Step, mark: Mark) {
  claim marks.size == (old marks).size
  claim every at: Place {
    mark_at(design, marks, at)
      == if strand(design, at) == strand(design, place(step)) {
        some(mark)
      } else {
        mark_at(design, old marks, at)
      }
  } by {
    strands_match(design, at, place(step))
    slots_match(design, at, place(step))
    slots_match(design, at, turned_back(design, place(step)))
  }

  marks[slot(design, step.x, step.y, step.entry)] = mark
  marks[slot(design, step.x, step.y, trail.reversed(design, step).entry)] = mark
}

fn slot(design: Design, x: Int, y: Int, side: Side) -> Size {
  claim result == slot_of(design, Place { x, y, entry: side })

  width = design.repeat_width()
  (y.floor_mod(design.repeat_height()) * width + x.floor_mod(width)) * 4 + Int(side)
}

// Whether the ribbon at a place does what a trail says, on the whole wall and in both directions.
spec fn shares_fate(design: Design, at: Place, found: Trail) -> Bool {
  (back, length) = (turned_back(design, at), found.steps.size)
  match found.fate {
    :closed => length > 0 and walk(design, at, length) == at
    :broken => walk(design, at, length) is none and walk(design, back, length) is none
    :endless(dx, dy) => runs_forever(design, at)
      and runs_forever(design, back)
      and (is_lap(design, at, Lap { length, dx, dy })
        or is_lap(design, back, Lap { length, dx, dy }))
  }
}

// Returns the ribbon that touches one side of a cell, anywhere on the wall.
pub fn Wall.ribbon_at(self, x: Int, y: Int, side: Side) -> Ribbon? {
  spec at = Place { x, y, entry: side }
  claim (result is not none) == @design.cell_at(x, y).touches(side)
  claim if result is some(ribbon) {
    ribbon.index < @trails.size and shares_fate(@design, at, @trails[ribbon.index])
  }

  claim if result is some(ribbon) {
    name_at(self, at) == Name { index: ribbon.index, dx: ribbon.dx, dy: ribbon.dy }
  }

  proof marks_tell_fates(self, at)
  mark = try @marks[slot(@design, x, y, side)]
  step = @trails[mark.index].steps[mark.along]
  ribbon = Ribbon { index: mark.index, dx: x - step.x, dy: y - step.y }
  :endless(lap_x, lap_y) = @trails[mark.index].fate else return ribbon

  // A band that's moved along itself is still the same band.
  laps = if lap_x != 0 { ribbon.dx.floor_div(lap_x) } else { ribbon.dy.floor_div(lap_y) }
  Ribbon { ..ribbon, dx: ribbon.dx - laps * lap_x, dy: ribbon.dy - laps * lap_y }
}

// Whether following the ribbon from `a`, one way or the other, leads to the strand at `b`.
spec fn are_joined(design: Design, a: Place, b: Place) -> Bool {
  any steps: Steps {
    leads_to(design, a, steps.count, b) or leads_to(design, turned_back(design, a), steps.count, b)
  }
}

spec fn leads_to(design: Design, from: Place, count: Int, to: Place) -> Bool {
  walk(design, from, count) is some(far) and (far == to or far == turned_back(design, to))
}

// Two places have the same Ribbon exactly when one can be reached from the other.
pub proof fn ribbons_are_told_apart(wall: Wall, a: Step, b: Step) {
  claim if wall.ribbon_at(a.x, a.y, a.entry) returns some(first)
      and wall.ribbon_at(b.x, b.y, b.entry) returns some(second) {
    (first == second) == are_joined(wall.design, place(a), place(b))
  }

  joined_have_one_name(wall, place(a), place(b))
  one_name_is_joined(wall, place(a), place(b))
}

pub fn Wall.kind(self, ribbon: Ribbon) -> Kind {
  claim is_kind(@trails[ribbon.index], result)

  kind_of(@trails[ribbon.index])
}

// Counts the ribbons of one kind in a repeat.
pub fn Wall.count(self, kind: Kind) -> Size {
  claim result == @trails.count(each => is_kind(each, kind))

  @trails.count(each => kind_of(each) == kind)
}

pub fn Wall.count_text(self, kind: Kind) -> Text { @count(kind).with_noun(kind.one, kind.many) }

// How many different tiles of the wall a trail lies on.
pub spec fn tiles_under(design: Design, trail: Trail) -> Int {
  size = design.tile.rows.size
  SpecSet.of(trail.steps.map(step => (step.x.floor_div(size), step.y.floor_div(size)))).size()
}

pub fn Wall.tile_count(self, trail: Trail) -> Size {
  claim result == tiles_under(@design, trail)

  Set.of(trail.steps.map(step => @design.tile_at(step.x, step.y))).size
}

pub fn Wall.describe(self, trail: Trail) -> Text {
  length = trail.steps.size.with_noun("cell", "cells")
  tiles = @tile_count(trail).with_noun("tile", "tiles")
  if heading_of(trail) is some(heading) {
    return "An endless band, which runs {heading.text} and repeats after {length}"
  }

  if trail.fate is :closed { return "A closed loop, {length} long, on {tiles}" }
  "A broken ribbon, {length} from end to end, on {tiles}"
}
