fn usual(length: WallLength, cut: Cut) -> Fit { Fit { length, side: 200, joint: 3, cut } }

fn Fit.outline(self) -> (Int, Edge, Edge) { (@count(), @edge(:start), @edge(:end)) }

test "the overhang is cut off at the chosen edge, and an odd millimeter at the end" {
  expect usual(1850, :both).outline() == (10, :cut(88, 112), :cut(89, 111))
  expect usual(1850, :end).outline() == (10, :flush, :cut(177, 23))
  expect usual(1000, :start).outline() == (5, :cut(12, 188), :flush)
  expect usual(605, :both).outline() == (3, :flush, :cut(1, 199))
}

test "a shortfall of up to one joint is left as a gap, and any more takes another tile" {
  expect usual(606, :start).outline() == (3, :flush, :flush)
  expect usual(609, :both).outline() == (3, :gap(1), :gap(2))
  expect usual(609, :start).outline() == (3, :gap(3), :flush)
  expect usual(610, :both).outline() == (4, :cut(99, 101), :cut(100, 100))
}

test "a wall's only tile keeps what's left after both cuts" {
  expect usual(150, :both).outline() == (1, :cut(25, 150), :cut(25, 150))
  expect usual(100, :both).outline() == (1, :cut(50, 100), :cut(50, 100))
  expect Fit { length: 149, side: 600, joint: 0, cut: :both }.sliver(each(End.all)) == 149
}

test "a sliver is a cut piece of less than a quarter of the side" {
  expect usual(1850, :both).sliver(each(End.all)) is none
  expect usual(1850, :end).sliver(:end) == 23 and usual(1850, :end).sliver(:start) is none
  expect usual(1876, :end).sliver(:end) == 49 and usual(1877, :end).sliver(:end) is none
  expect Fit { length: 252, side: 202, joint: 0, cut: :start }.sliver(:start) == 50
}

test "the fit is the one that's found by laying tiles, and sharing out a millimeter at a time" (
  fit: Fit,
) {
  var pieces: List<Int> = [fit.side], reach: Int = fit.side
  while reach < fit.length - fit.joint {
    pieces.push(fit.side)
    reach += fit.joint + fit.side
  }

  var shares = [0, 0]
  for turn in 0..(reach - fit.length).abs() {
    shares[if fit.cut is :end or (fit.cut is :both and turn % 2 == 0) { 1 } else { 0 }] += 1
  }

  ends = [0, pieces.size - 1]
  if reach > fit.length {
    for at in 0..2 { pieces[ends[at]] -= shares[at] }
  }

  expect fit.count() == pieces.size and pieces.all(piece => piece > 0)
  for at, end in End.all {
    expected: Edge = if reach > fit.length {
      :cut(shares[at], pieces[ends[at]])
    } else {
      :gap(shares[at])
    }

    expect fit.edge(end) == if shares[at] == 0 { :flush } else { expected }
  }
}

test "a cell is on the wall if any of it is left" {
  expect usual(1850, :both).cells(4) == (1, 38) and usual(1000, :start).cells(4) == (0, 19)
  expect usual(1877, :end).cells(4) == (0, 36) and usual(1878, :end).cells(4) == (0, 37)
  expect usual(1877, :start).cells(4) == (3, 39) and usual(1878, :start).cells(4) == (2, 39)
  expect usual(100, :both).cells(4) == (1, 2) and usual(609, :both).cells(3) == (0, 8)
}
