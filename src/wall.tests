import ./samples { Sample }

// The model is written from the spec's words. It sees the wall as the midpoints of cells' sides, in
// half cells, with a strand between some pairs of them. Strands join where they share a point.
type Point = (Int, Int)
type Strand = (Point, Point)

// How many cells around a place the test compares.
const reach = 6

// Each strand's ends are measured from the middle of its cell.
table strands_shown_by(symbol: Str) -> List<Strand> {
  "╭"        => [((0, 1), (1, 0))]
  "╮"        => [((0, 1), (-1, 0))]
  "╰"        => [((0, -1), (1, 0))]
  "╯"        => [((0, -1), (-1, 0))]
  "─"        => [((-1, 0), (1, 0))]
  "│"        => [((0, -1), (0, 1))]
  "┿" or "╂" => [((-1, 0), (1, 0)), ((0, -1), (0, 1))]
  else       => []
}

// `links` says which ways the strands lead from each point of one repeat.
data Model { width: Int, height: Int, links: Map<Point, List<Point>> = Map() }

fn Model.new(design: Design) -> Model {
  span = 2 * design.tile.rows.size
  poses = design.layout.rows
  var model = Model { width: span * poses[0].size, height: span * poses.size }
  for tile_y, pose_row in poses {
    for tile_x, pose in pose_row {
      for y, row in design.tile.rows {
        for x, cell in row {
          for (from, to) in strands_shown_by(cell.symbol) {
            ends = [from, to].map(end => {
              var point = (2 * x + 1 + end.0, 2 * y + 1 + end.1)
              if pose.is_mirrored { point = (span - point.0, point.1) }
              for _ in 0..pose.turns { point = (span - point.1, point.0) }
              (point.0 + tile_x * span, point.1 + tile_y * span)
            })

            model.link(ends[0], ends[1])
            model.link(ends[1], ends[0])
          }
        }
      }
    }
  }

  model
}

fn Model.wrapped(self, point: Point) -> Point {
  (point.0.floor_mod(@width), point.1.floor_mod(@height))
}

fn Model.link(edit self, from: Point, to: Point) {
  @links.get_or_insert(@wrapped(from), []).push((to.0 - from.0, to.1 - from.1))
}

fn Model.neighbors(self, point: Point) -> List<Point> {
  ways = @links.get(@wrapped(point)) else return []
  ways.map(way => (point.0 + way.0, point.1 + way.1))
}

// Floods a ribbon on the unwrapped wall. One that's laid out straight, with every strand of a
// repeat, would be half as long as `horizon`, so any that gets that far is endless and won't be
// back.
fn Model.flood(self, start: Point) -> (Kind, Set<Point>) {
  horizon = 4 * @links.size + 4 * reach
  var waiting: List<Point> = [start], seen = Set.of([start]), kind = Kind.closed
  while waiting.pop() is some(point) {
    if max((point.0 - start.0).abs(), (point.1 - start.1).abs()) > horizon {
      kind = :endless
      continue
    }

    neighbors = @neighbors(point)
    if neighbors.size == 1 { kind = :broken }
    for next in neighbors {
      if not seen.has(next) {
        seen.add(next)
        waiting.push(next)
      }
    }
  }

  (kind, seen)
}

fn midpoint(x: Int, y: Int, side: Side) -> Point { (2 * x + 1 + side.dx, 2 * y + 1 + side.dy) }

fn compare_with_flood(wall: Wall, x: Int, y: Int, side: Side) {
  expect (wall.ribbon_at(x, y, side) is not none) == wall.design.cell_at(x, y).touches(side)
  ribbon = wall.ribbon_at(x, y, side) else return

  (kind, points) = Model.new(wall.design).flood(midpoint(x, y, side))
  expect wall.kind(ribbon) == kind
  if kind is not :endless {
    expect wall.trails[ribbon.index].steps.size == points.size - if kind is :broken { 1 } else { 0 }
  }

  for near_y in y - reach..=y + reach {
    for near_x in x - reach..=x + reach {
      for each in Side.all {
        other = wall.ribbon_at(near_x, near_y, each) else continue
        expect (other == ribbon) == points.has(midpoint(near_x, near_y, each))
      }
    }
  }
}

test "a ribbon's kind and extent match a flood of the unwrapped wall" (
  sample: Sample,
  x: i8,
  y: i8,
  side: Side,
) {
  compare_with_flood(Wall.new(sample.design()), x, y, side)
}

test "a band that doubles back for several repeats is still one ribbon" {
  sample = Sample { size: 6, width: 4, height: 2, damaged_cells: 0, seed: 3889 }
  compare_with_flood(Wall.new(sample.design()), -103, -52, :north)
}

test "every strand of the repeat is in one trail" (sample: Sample) {
  wall = Wall.new(sample.design())
  ends = Model.new(wall.design).links.values().sum(ways => ways.size)
  expect wall.trails.sum(each => each.steps.size) * 2 == ends
}

test "a band is one ribbon all the way along, and its neighbor is another" {
  wall = Wall.new(Design.of("╯", "A↑,A↓ A↓,A↑"))
  start = wall.ribbon_at(0, 0, :west)
  expect wall.ribbon_at(1_000_000, -1_000_000, :west) == start
  expect wall.ribbon_at(-1_000_000, 1_000_000, :west) == start
  expect wall.ribbon_at(2, 0, :west) != start
}

test "ribbons are counted once for each repeat" {
  wall = Wall.new(Design.of("╯·╰ ─── ╮│╭", "A↑"))
  expect Kind.all.map(kind => wall.count_text(kind))
    == ["1 closed loop", "1 endless band", "1 broken ribbon"]
  expect Wall.new(Design.of("·", "A↑")).trails.is_empty()
}

test "a slanting band is described by the way that it slants" {
  rising = Wall.new(Design.of("╯", "A↑,A↓ A↓,A↑"))
  expect rising.describe(rising.trails[0])
    .contains("runs up to the right and repeats after 4 cells")
  falling = Wall.new(Design.of("╮", "A↑,A↓ A↓,A↑"))
  expect falling.describe(falling.trails[0]).contains("runs down to the right")
}
