import ./design { Design }
import ./samples { Sample }
import ./wall { Kind }

const mirrored = "A↑,B↑ B↓,A↓"

// Each is a tile and its table.
table solution(challenge: Challenge) -> (Str, Str) {
  :ring         => ("╭╮ ╰╯", "A↑")
  :handshake    => ("╮· ╯·", "A↑,B↑")
  :fourteen     => ("╭───╮ │···│ │···│ ╰───╯ ·····", "A↑")
  :figure_eight => ("╭╮· ╰┿╮ ·╰╯", "A↑")
  :trio         => ("╭╰╯· ╮╭── ╯│╭─ ·││·", "B↓")
  :chain_mail   => ("·│· ─┿╮ ·╰┿", mirrored)
  :caravan      => ("┿─┿ ╰─╯ ╮·╭", "A→,A↓,A↑ B↑,A↑,A→")
  :little_giant => ("┿─┿ ╰─╯ ╮·╭", "A→,A↓,A↑ B↑,A↑,A→")
  :plait        => ("╭╮··· ╰┿╮·· ·╰┿╮· ··╰┿╮ ···╰╯", "A↑")
}

table near_misses(challenge: Challenge) -> List<(Str, Str)> {
  :ring         => [("╯", mirrored), ("╭╮ ╰─", "A↑")]
  :handshake    => [("╭╮ ╰╯", "A↑"), ("╯", mirrored), ("─", "A↑,A↑")]
  :fourteen     => [("╭──╮ │··│ │··│ ╰──╯", "A↑"), ("╭───╮ │···│ │···│ │···│ ╰───╯", "A↑")]
  :figure_eight => [("╭╮·· ╰┿╮· ·╰┿╮ ··╰╯", "A↑"), ("·│· ─┿╮ ·╰┿", mirrored)]
  :trio         => [("╮· ╯·", "A↑,B↑"), ("╯", mirrored)]
  :chain_mail   => [("·│╰ ─┿╮ ·╰┿", mirrored), ("╭╮· ╰┿╮ ·╰╯", "A↑"), ("┿", "A↑")]
  :caravan      => [("╯", mirrored), ("─", "A↑,A↑,A↑,A↑")]
  :little_giant => [("╭─╮ │·│ ╰─╯", "A↑")]
  :plait        => [("╭╮··· ╰┿╮·· ·╰╂╮· ··╰┿╮ ···╰╯", "A↑"), ("╭╮·· ╰┿╮· ·╰┿╮ ··╰╯", "A↑")]
}

fn wall_of(pictures: (Str, Str)) -> Wall { Wall.new(Design.of(pictures.0, pictures.1)) }

test "every challenge can be met, but not by a near miss or a blank wall" {
  challenge = each(Challenge.all)
  expect challenge.is_met(wall_of(solution(challenge)))
  for miss in near_misses(challenge) { expect not challenge.is_met(wall_of(miss)) }
  expect not challenge.is_met(wall_of(("·", "A↑")))
}

fn loops_of(wall: Wall) -> List<Trail> { wall.trails.filter(each => each.fate is :closed) }

test "Caravan needs 12 tiles, and takes more" {
  (tiles, pictures) = each(
    (11, ("╯·╰ ╭─╮ ╂┿╂", "A→,B→ B↑,A→ B←,B↓")),
    (12, ("┿╮╰ ││· ╂╯╭", "B←,B↑,B↓ B→,B↓,A←")),
    (13, ("╂─╂ ╰─╯ ╮·╭", "A→,A↓ A↓,A↑ B←,A↓")),
  )
  wall = wall_of(pictures)
  expect loops_of(wall).map(each => wall.tile_count(each)).max() == tiles
  expect Challenge.caravan.is_met(wall) == (tiles != 11)
  expect Challenge.caravan.goal.contains("12 tiles or more")
}

// A loop's length is always even.
test "Little giant needs 50 cells, and a tile of just 3 by 3" {
  (cells, is_met, pictures) = each(
    (48, false, ("┿╮╰ ╰╂╮ ╮╰┿", "A→,A↓ B←,A← A↓,A↑")),
    (50, true, ("╯╭╂ ·││ ╮╰┿", "A↓,B↓ B↑,A↓ B↓,B←")),
    (52, true, ("┿╮╰ ││· ╂╯╭", "A→,B↑,A→ B↑,B↑,B↓ B↑,B↓,B→")),
    (50, false, ("╯││╰ ─╯╰─ ──╮╭ ╮╭┿┿", "A→ B↓ B→")),
  )
  wall = wall_of(pictures)
  expect loops_of(wall).map(each => each.steps.size).max() == cells
  expect Challenge.little_giant.is_met(wall) == is_met
  expect Challenge.little_giant.goal.contains("50 cells or more with a 3×3 tile")
}

test "Chain mail is spoiled by a loop that crosses no other, by a band or by a broken ribbon" {
  (counts, pictures) = each(
    ([2, 0, 0], ("╯╭┿ ·││ ╮╰╂", "B↓,A→ B→,B↑")),
    ([1, 3, 0], ("╂─╂ │╭╯ ┿╯╭", "A→,A↓ A↑,B↑")),
    ([1, 0, 1], ("··· ╭─╮ ╰┿╯", "B↓")),
  )
  wall = wall_of(pictures)
  expect Kind.all.map(kind => wall.count(kind)) == counts
  expect not Challenge.chain_mail.is_met(wall)
}

test "Plait counts only a loop's own crossings, and wants just three" {
  expect Challenge.plait.is_met(wall_of(("┿╂┿╂ ╯╰╯╰ ──╮╭ ╮╭╂╂", "A↑,B→,A↓")))
  expect not Challenge.plait.is_met(wall_of(("╭╮···· ╰┿╮··· ·╰┿╮·· ··╰┿╮· ···╰┿╮ ····╰╯", "A↑")))
}

test "a loop crosses itself only where both ribbons are the very same one" (sample: Sample) {
  wall = Wall.new(sample.design())
  for closed in loops_of(wall) {
    crossings = closed.steps.filter(step => wall.design.cell_at(step.x, step.y).is_crossing())
    own_passes = crossings.count(step => {
      wall.ribbon_at(step.x, step.y, :north) == wall.ribbon_at(step.x, step.y, :east)
    })

    expect measure(wall, closed).own_crossings * 2 == own_passes
    expect measure(wall, closed).crosses_another == (own_passes < crossings.size)
  }
}
