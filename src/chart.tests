import ./design { Design, opening_design }
import ./layout { Entry }
import ./samples { Sample }
import ./site { Measurements, Site }

// A setter knows nothing but the chart. He reads a tile's symbols, and turns it by hand.
type Picture = List<List<Char>>

fn turned_by_hand(picture: Picture) -> Picture {
  (before, after) = ("·╭╮╯╰─│┿╂".char_list(), "·╮╯╰╭│─╂┿".char_list())
  List.filled_by(picture.size, y => List.filled_by(picture.size, x => {
    after[before.find(picture[picture.size - 1 - x][y]) else panic("it isn't a symbol")]
  }))
}

// Reads the picture in the frame whose top edge is at this line, `index` frames from the left.
fn read_frame(lines: [Str], top: Size, index: Size) -> Picture {
  size = lines[top + 1..].find_where(line => line.starts_with("+")) else panic("it has no bottom")
  List.filled_by(size, y => {
    List.filled_by(size, x => lines[top + 1 + y].char_list()[index * (2 * size + 4) + 2 + 2 * x])
  })
}

// Lays one repeat as the chart's first two sections say, and uses up the tiles that they ask for.
fn lay_repeat(lines: [Str]) -> List<List<Picture>> {
  var faces = Map<Char, Picture>(), stock = Map<Char, Int>(), laid = List<List<Picture>>()
  for at, line in lines {
    if line.strip_prefix("Tile ") is some(rest) {
      face = rest.char_list()[0]
      faces[face] = read_frame(lines, at + 2, 0)
      stock[face] = rest.words().filter_map(word => word.to_int())[0]
    } else if line.chars.any(char => char is '↑' | '→' | '↓' | '←') {
      var row = List<Picture>()
      for index, label in line.words().map(word => word.char_list()) {
        var picture = faces.get(label[0]) else panic("the chart doesn't show that tile")
        turns = "↑→↓←".char_list().find(label[1]) else panic("it isn't an arrow")
        for _ in 0..turns { picture = turned_by_hand(picture) }
        expect picture == read_frame(lines, at + 1, index)
        stock.get_or_insert(label[0], 0) -= 1
        row.push(picture)
      }

      laid.push(row)
    }
  }

  expect stock.values().all(left => left == 0)
  expect lines.has("2. ONE REPEAT, {laid[0].size} across and {laid.size} down")
  laid
}

// Returns the symbol at a cell of the wall, when a repeat is laid again and again.
fn symbol_at(laid: [List<Picture>], x: Size, y: Size) -> Char {
  size = laid[0][0].size
  laid[y / size % laid.size][x / size % laid[0].size][y % size][x % size]
}

test "a setter who follows the chart lays the wall, and has no tile left over" (sample: Sample) {
  design = sample.design()
  chart = write("test", Wall.new(design))
  expect chart.lines().all(line => line.char_count() <= 80)

  laid = lay_repeat(chart.lines())
  for y in 0..2 * design.repeat_height() {
    for x in 0..2 * design.repeat_width() {
      expect "{symbol_at(laid, x, y)}" == design.cell_at(x, y).symbol
    }
  }
}

// The largest whole number of repeats that fits in `room`, or else one, in cells.
fn whole_repeats(repeat: Int, room: Int) -> Int {
  var cells = repeat
  while cells + repeat <= room { cells += repeat }
  cells
}

test "the chart's finished wall is the one that the setter has laid" (sample: Sample) {
  chart = write("test", Wall.new(sample.design()))
  lines = chart.lines()
  laid = lay_repeat(lines)
  size = laid[0][0].size

  var expected = List<Text>()
  for y in 0..whole_repeats(laid.size * size, 16) {
    var line: Text = if symbol_at(laid, 0, y) is '╮' | '╯' | '─' | '┿' | '╂' { "─" } else { " " }
    for x in 0..whole_repeats(laid[0].size * size, 32) {
      symbol = symbol_at(laid, x, y)
      line.push_char(if symbol == '·' { ' ' } else { symbol })
      line.add(if symbol is '╭' | '╰' | '─' | '┿' | '╂' { "─" } else { " " })
    }

    expected.push(line.trim_end())
  }

  heading = lines.find("3. THE FINISHED WALL") else panic("the chart has no finished wall")
  expect lines[heading + 3..].join("\n") == expected.join("\n")
}

test "the finished wall shows each tile turned or mirrored" {
  chart = write("rings", Wall.new(Design.of("╭", "A↑,B↑ B↓,A↓")))
  expect chart.ends_with("{" ╭─╮".repeat(16)}\n{" ╰─╯".repeat(16)}\n".repeat(8))
}

test "a mirror image is only painted if no turn would do" {
  expect write("hook", Wall.new(Design.of("─╮ ··", "A↑,B↑"))).contains("mirror image: 1 in each")
  bend = write("bend", Wall.new(Design.of("╯", "A↑,B↑")))
  expect bend.contains("Tile A: 2 in each") and bend.contains("A→") and not bend.contains("Tile B")
}

test "the chart ends with whole repeats of the wall" {
  chart = write("rings", Wall.new(Design.of("╭╮· ╰╯· ···", "A↑")))
  expect chart.contains("Each repeat has 1 closed loop, 0 endless bands, 0 broken ribbons.")
  expect chart.count(" ╭─╮  ".repeat(10).trim_end() + "\n") == 5
}

test "the chart has the design's name, and a count for each kind of ribbon" {
  chart = write("lale", Wall.new(Design.of("╭╮│· ╰╯│· ───╮ ────", "A↑,A↑")))
  expect chart.starts_with("Setter's chart: lale\n")
  expect chart.contains("Each repeat has 2 closed loops, 1 endless band, 4 broken ribbons.")
}

test "the chart says which ribbon is on top at each kind of crossing" {
  chart = write("weave", Wall.new(Design.of("┿", "A↑"))).replace("\n", " ")
  expect chart.contains("At {Cell.across_over.symbol} the ribbon that runs across is on top")
  expect chart.contains("at {Cell.upright_over.symbol} the upright one is")
}

// What a setter has after following a measured chart: each tile's label, and the eight ways that he
// can lay the tiles that were painted.
data Job { labels: List<List<Text>>, pictures: Map<Text, Picture> }

fn numbers_in(line: Str) -> List<Int> {
  line.words().filter_map(word => word.trim_chars(ascii_set("(),.:%")).to_int())
}

fn line_at(lines: [Str], start: Str) -> Size {
  lines.find_where(line => line.starts_with(start)) else panic("no line begins with {start}")
}

// Joins the plan's strips by their numbers, and uses up exactly the tiles that aren't spare.
fn follow_plan(lines: [Str]) -> Job {
  var labels = List<List<Text>>(), columns = List<Int>()
  for line in lines[line_at(lines, "5. THE PLAN") + 1..line_at(lines, "6. ")] {
    if line.is_empty() or line.starts_with("Columns") { continue }
    (number, some(rest)) = line.cut(':') else {
      columns = numbers_in(line)
      continue
    }

    row = numbers_in(number)[0] - 1
    if row == labels.size { labels.push([]) }
    expect columns[0] == labels[row].size + 1
    labels[row].append(rest.words().map(label => "{label}"))
    expect columns.last() == labels[row].size and columns.size == rest.words().count()
  }

  var pictures = Map<Text, Picture>(), totals = [0, 0]
  for index, letter in ["A", "B"] {
    used = labels.sum(row => row.count(label => label.starts_with(letter)))
    found = lines.find_where(line => line.starts_with("Tile {letter}"))
    expect (found is none) == (used == 0)
    at = found else continue
    [total, to_lay, spare] = numbers_in(lines[at]) else panic("it isn't an order")
    expect to_lay == used and total == used + spare
    totals[index] = total

    var painted = read_frame(lines, at + 2, 0)
    for arrow in "↑→↓←".chars {
      pictures["{letter}{arrow}"] = painted
      painted = turned_by_hand(painted)
    }
  }

  expect numbers_in(lines[line_at(lines, "Paint ")])[..2] == totals
  expect numbers_in(lines[line_at(lines, "1. THE WALL")]) == [1, labels[0].size, labels.size]
  Job { labels, pictures }
}

// Cuts a line of tiles as the chart says. Returns the pieces, the gaps' total, and the first cut.
fn follow_cuts(lines: [Str], borders: [Str], count: Size, side: Int) -> (List<Int>, Int, Int) {
  var pieces = List.filled(count, side), gaps = 0, first_cut = 0, promised = List<(Int, Int)>()
  for index, border in borders {
    line = lines[line_at(lines, "At the {border},")]
    if line.contains("for grout") { gaps += numbers_in(line)[0] }
    [lost, number, kept] = numbers_in(line) else continue
    expect number == [1, count][index]
    pieces[number - 1] -= lost
    promised.push((number - 1, kept))
    if index == 0 { first_cut = lost }
    expect lines.has("Warning! Sliver of {kept} mm at the {border}.") == (4 * kept < side)
  }

  expect promised.all(((at, kept)) => pieces[at] == kept)
  (pieces, gaps, first_cut)
}

test "a setter who follows a measured chart fills the wall exactly, with the design's tiles" (
  sample: Sample,
  real: Site,
) {
  design = sample.design_for(real)
  chart = write("test", Wall.new(design))
  lines = chart.lines()
  expect lines.all(line => line.char_count() <= 80)

  Job { labels, pictures } = follow_plan(lines)
  Measurements { width, height, tile_side, joint, .. } = real.measurements
  (across, side_gaps, left_cut) = follow_cuts(lines, ["left", "right"], labels[0].size, tile_side)
  (down, end_gaps, top_cut) = follow_cuts(lines, ["top", "bottom"], labels.size, tile_side)
  expect across.sum() + (across.size - 1) * joint + side_gaps == width
  expect down.sum() + (down.size - 1) * joint + end_gaps == height

  table_rows = design.layout.rows
  wanted = table_rows.map(row => row.map(each => {
    design.tile.posed(each).rows.map(cells => cells.flat_map(cell => cell.symbol.char_list()))
  }))

  for y, row in labels {
    expect row.size == across.size
    for x, label in row {
      entries = wanted[(design.first().row + y) % wanted.size]
      expect pictures.get(label) == entries[(design.first().column + x) % entries.size]
    }
  }

  // The pictures of the first tiles and of the finished wall agree with what he has laid.
  var row = 0
  for at in line_at(lines, "3. ")..line_at(lines, "4. ") {
    if not lines[at].chars.any(char => char is '↑' | '→' | '↓' | '←') { continue }
    for x, label in lines[at].words().list() {
      expect label == labels[row][x] and pictures.get(label) == read_frame(lines, at + 1, x)
    }

    row += 1
  }

  expect row == min(labels.size, table_rows.size)
  size = design.tile.size()
  (left, top) = (left_cut * size / tile_side, top_cut * size / tile_side)
  for y, line in lines[line_at(lines, "6. ") + 5..] {
    for x, pair in line.char_list().chunks(2) {
      symbol = pair.get(1) else continue
      laid = pictures.get(labels[(top + y) / size][(left + x) / size]) else panic("it's not laid")
      expect laid[(top + y) % size][(left + x) % size] == if symbol == ' ' { '·' } else { symbol }
    }
  }
}

fn chart_for(measurements: Measurements, design: Design = opening_design) -> Text {
  write("test", Wall.new(design.with_measurements(measurements)))
}

test "the chart gives the measurements, the order and each edge's cut" {
  chart = chart_for(Measurements { ..site.usual, width: 1850 })
  for line in [
    "The wall is 1850 mm wide and 1000 mm high.",
    "A tile's side is 200 mm, and a joint is 3 mm.",
    "Any cuts or gaps are at both left and right, and at the top.",
    "Paint 28 A and 28 B, with 10% spares.",
    "Tile A: paint 28 (25 to lay and 3 spare)",
    "At the left, cut 88 mm off column 1, which leaves 112 mm.",
    "At the right, cut 89 mm off column 10, which leaves 111 mm.",
    "At the top, cut 12 mm off row 1, which leaves 188 mm.",
    "At the bottom, row 5 meets the edge, with no cut and no gap.",
    "1: A↑ B↑ A↑ B↑ A↑ B↑ A↑ B↑ A↑ B↑",
    "2: B↓ A↓ B↓ A↓ B↓ A↓ B↓ A↓ B↓ A↓",
  ] {
    expect chart.lines().has(line)
  }

  expect chart.contains("Turn a tile to its arrow before cutting it.")
  expect chart.contains("This is the wall's top left corner") and not chart.contains("Sliver")
  expect chart_for(Measurements { ..site.usual, width: 1850, cut_across: :end })
    .contains("Warning! Sliver of 23 mm at the right.")
}

test "the chart names the edges that were chosen for the cuts" {
  (cut, words): (Cut, Str) = each(
    (:start, "the left, and at the top."),
    (:end, "the right, and at the bottom."),
    (:both, "both left and right, and at both top and bottom."),
  )
  expect chart_for(Measurements { ..site.usual, cut_across: cut, cut_down: cut }).contains(words)
}

test "the chart gives the gaps, and starts from the first tile" {
  measurements = Measurements { ..site.usual, width: 609, height: 606 }
  design = opening_design.with_measurements(measurements).starting_from(Entry { column: 1, row: 0 })
  chart = chart_for(measurements, design)
  expect chart.contains("left, leave a gap of 1 mm")
    and chart.contains("right, leave a gap of 2 mm")
  expect chart.contains("1: B↑ A↑ B↑\n2: A↓ B↓ A↓\n3: B↑ A↑ B↑\n")
  expect chart.contains("Paint 5 A and 6 B")
  expect chart_for(measurements, design.with_layout(design.layout.resized(1, 2)))
    .contains("1: A↑ A↑ A↑\n2: B↓ B↓ B↓\n3: A↑ A↑ A↑\n")
}

test "a wall of one piece has no other tile anywhere in its chart" {
  chart = chart_for(Measurements { ..site.usual, width: 150, height: 100, cut_down: :both })
  expect chart.count("cut 25 mm off column 1, which leaves 150 mm after both cuts.") == 2
  expect chart.count("cut 50 mm off row 1, which leaves 100 mm after both cuts.") == 2
  expect chart.contains("Paint 2 A and 0 B") and not chart.contains("Tile B")
  expect chart.count("A↑") == 2 and not chart.contains("B↑") and not chart.contains("↓")
  expect chart.contains("This is the whole wall") and chart.ends_with("\n\n───╂─╯\n───╯ ╭───\n")
}

test "the largest wall's chart prints in 80 columns, even under a long name" {
  (table_picture, order) =
    each(("A↑,B↑ B↓,A↓", "Paint 120000 A and 120000 B"), ("B↑", "Paint 0 A and 240000 B"))
  measurements = Measurements {
    ..site.usual,
    width: 20_000,
    height: 20_000,
    tile_side: 50,
    joint: 0,
    spare_percent: 50,
  }

  design =
    opening_design.with_layout(layout.Layout.of(table_picture)).with_measurements(measurements)
  chart = write("lâle ".repeat(30), Wall.new(design))
  expect chart.lines().all(line => line.char_count() <= 80) and chart.contains(order)
  labels = follow_plan(chart.lines()).labels
  expect labels.size == 400 and labels.all(row => row.size == 400)
}
