import ./design { Design }
import ./samples { Sample }

const mirrored = "A↑,B↑ B↓,A↓"

// Each is a tile and its table.
table solution(challenge: Challenge) -> (Str, Str) {
  :ring         => ("╭╮ ╰╯", "A↑")
  :handshake    => ("╮· ╯·", "A↑,B↑")
  :fourteen     => ("╭───╮ │···│ │···│ ╰───╯ ·····", "A↑")
  :figure_eight => ("╭╮· ╰┿╮ ·╰╯", "A↑")
  :trio         => ("╭╰╯· ╮╭── ╯│╭─ ·││·", "B↓")
  :chain_mail   => ("·│· ─┿╮ ·╰┿", mirrored)
  :caravan      => ("┿─┿ ╰─╯ ╮·╭", "A→,A↓,A↑ B↑,A↑,A→")
  :little_giant => ("┿─┿ ╰─╯ ╮·╭", "A→,A↓,A↑ B↑,A↑,A→")
  :plait        => ("╭╮··· ╰┿╮·· ·╰┿╮· ··╰┿╮ ···╰╯", "A↑")
}

table near_misses(challenge: Challenge) -> List<(Str, Str)> {
  :ring         => [("╯", mirrored), ("╭╮ ╰─", "A↑")]
  :handshake    => [("╭╮ ╰╯", "A↑"), ("╯", mirrored), ("─", "A↑,A↑")]
  :fourteen     => [("╭──╮ │··│ │··│ ╰──╯", "A↑"), ("╭───╮ │···│ │···│ │···│ ╰───╯", "A↑")]
  :figure_eight => [("╭╮·· ╰┿╮· ·╰┿╮ ··╰╯", "A↑"), ("·│· ─┿╮ ·╰┿", mirrored)]
  :trio         => [("╮· ╯·", "A↑,B↑"), ("╯", mirrored)]
  :chain_mail   => [("·│╰ ─┿╮ ·╰┿", mirrored), ("╭╮· ╰┿╮ ·╰╯", "A↑"), ("┿", "A↑")]
  :caravan      => [("╯", mirrored), ("─", "A↑,A↑,A↑,A↑")]
  :little_giant => [("╭─╮ │·│ ╰─╯", "A↑")]
  :plait        => [("╭╮··· ╰┿╮·· ·╰╂╮· ··╰┿╮ ···╰╯", "A↑"), ("╭╮·· ╰┿╮· ·╰┿╮ ··╰╯", "A↑")]
}

fn wall_of(pictures: (Str, Str)) -> Wall { Wall.new(Design.of(pictures.0, pictures.1)) }

test "every challenge can be met, but not by a near miss or a blank wall" {
  challenge = each(Challenge.all)
  expect challenge.is_met(wall_of(solution(challenge)))
  for miss in near_misses(challenge) { expect not challenge.is_met(wall_of(miss)) }
  expect not challenge.is_met(wall_of(("·", "A↑")))
}

test "a loop crosses itself only where both ribbons are the very same one" (sample: Sample) {
  wall = Wall.new(sample.design())
  for closed in wall.trails.filter(each => each.fate is :closed) {
    crossings = closed.steps.filter(step => wall.design.cell_at(step.x, step.y).is_crossing())
    own_passes = crossings.count(step => {
      wall.ribbon_at(step.x, step.y, :north) == wall.ribbon_at(step.x, step.y, :east)
    })

    expect measure(wall, closed).own_crossings * 2 == own_passes
    expect measure(wall, closed).crosses_another == (own_passes < crossings.size)
  }
}
