import ./samples { Sample }

test "a ribbon keeps one color across cells and seams, and the color tells its kind" (
  sample: Sample,
) {
  wall = Wall.new(sample.design())
  colors = trail_colors(wall)
  for y in -8..8 {
    for x in -8..8 {
      patch = wall_patch(wall, colors, x, y)
      for side in Side.all {
        exit = patch.cell.exit(side) else continue
        ink = patch.inks[Int(side)] else panic("a ribbon has no ink")
        ribbon = wall.ribbon_at(x, y, side) else panic("a ribbon wasn't followed")
        expect Kind.all.filter(kind => shades(kind).has(ink.color)) == [wall.kind(ribbon)]
        expect patch.inks[Int(exit)]?.color == ink.color

        // A loose end is marked, and only a broken ribbon has one.
        beyond = wall_patch(wall, colors, x + side.dx, y + side.dy).inks[Int(side.opposite())]
        match beyond {
          some(joined) => { expect joined.color == ink.color and ink.tip == ink.color }
          none => { expect ink.tip != ink.color and wall.kind(ribbon) == :broken }
        }
      }
    }
  }
}

test "bands that run different ways get different shades" {
  weave = Wall.new(Design.of("┿", "A↑,A→ A→,A↑"))
  expect Set.of(trail_colors(weave)).size == 2
}
