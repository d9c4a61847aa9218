const from_west = Step { x: 0, y: 0, entry: :west }

fn length_and_fate(tile: Str, layout: Str) -> (Int, Fate) {
  trail = follow(Design.of(tile, layout), from_west)
  (trail.steps.size, trail.fate)
}

test "one bend makes a broken end, a loop or a band, as the table says" {
  expect length_and_fate("╯", "A↑") == (1, :broken)
  expect length_and_fate("╯", "A↑,B↑ B↓,A↓") == (4, :closed)
  expect length_and_fate("╯", "A↑,A↓ A↓,A↑") == (4, :endless(2, -2))
}

test "a ribbon goes straight through a crossing" {
  expect length_and_fate("┿", "A↑") == (1, :endless(1, 0))
  expect length_and_fate("╂", "A↑") == (1, :endless(1, 0))
}

test "ribbons that lie side by side don't join" {
  expect length_and_fate("─│ ··", "A↑") == (1, :broken)
}

test "a loop may leave its repeat and come back" {
  expect length_and_fate("╯╰ ╮╭", "A↑") == (4, :closed)
}

test "a band may take several repeats to be the same again" {
  expect length_and_fate("╮╭─ ┿╯╭ ╰─╯", "A↑") == (10, :endless(6, 0))
}
