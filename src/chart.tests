import ./design { Design }
import ./samples { Sample }

// A setter knows nothing but the chart. He reads a tile's symbols, and turns it by hand.
type Picture = List<List<Char>>

fn turned_by_hand(picture: Picture) -> Picture {
  (before, after) = ("·╭╮╯╰─│┿╂".char_list(), "·╮╯╰╭│─╂┿".char_list())
  List.filled_by(picture.size, y => List.filled_by(picture.size, x => {
    after[before.find(picture[picture.size - 1 - x][y]) else panic("it isn't a symbol")]
  }))
}

// Reads the picture in the frame whose top edge is at this line, `index` frames from the left.
fn read_frame(lines: [Str], top: Size, index: Size) -> Picture {
  size = lines[top + 1..].find_where(line => line.starts_with("+")) else panic("it has no bottom")
  List.filled_by(size, y => {
    List.filled_by(size, x => lines[top + 1 + y].char_list()[index * (2 * size + 4) + 2 + 2 * x])
  })
}

// Lays one repeat as the chart's first two sections say, and uses up the tiles that they ask for.
fn lay_repeat(lines: [Str]) -> List<List<Picture>> {
  var faces = Map<Char, Picture>(), stock = Map<Char, Int>(), laid = List<List<Picture>>()
  for at, line in lines {
    if line.strip_prefix("Tile ") is some(rest) {
      face = rest.char_list()[0]
      faces[face] = read_frame(lines, at + 2, 0)
      stock[face] = rest.words().filter_map(word => word.to_int())[0]
    } else if line.chars.any(char => char is '↑' | '→' | '↓' | '←') {
      var row = List<Picture>()
      for index, label in line.words().map(word => word.char_list()) {
        var picture = faces.get(label[0]) else panic("the chart doesn't show that tile")
        turns = "↑→↓←".char_list().find(label[1]) else panic("it isn't an arrow")
        for _ in 0..turns { picture = turned_by_hand(picture) }
        expect picture == read_frame(lines, at + 1, index)
        stock.get_or_insert(label[0], 0) -= 1
        row.push(picture)
      }

      laid.push(row)
    }
  }

  expect stock.values().all(left => left == 0)
  expect lines.has("2. ONE REPEAT, {laid[0].size} across and {laid.size} down")
  laid
}

// Returns the symbol at a cell of the wall, when a repeat is laid again and again.
fn symbol_at(laid: [List<Picture>], x: Size, y: Size) -> Char {
  size = laid[0][0].size
  laid[y / size % laid.size][x / size % laid[0].size][y % size][x % size]
}

test "a setter who follows the chart lays the wall, and has no tile left over" (sample: Sample) {
  design = sample.design()
  chart = write("test", Wall.new(design))
  expect chart.lines().all(line => line.char_count() <= 80)

  laid = lay_repeat(chart.lines())
  for y in 0..2 * design.repeat_height() {
    for x in 0..2 * design.repeat_width() {
      expect "{symbol_at(laid, x, y)}" == design.cell_at(x, y).symbol
    }
  }
}

// The largest whole number of repeats that fits in `room`, or else one, in cells.
fn whole_repeats(repeat: Int, room: Int) -> Int {
  var cells = repeat
  while cells + repeat <= room { cells += repeat }
  cells
}

test "the chart's finished wall is the one that the setter has laid" (sample: Sample) {
  chart = write("test", Wall.new(sample.design()))
  lines = chart.lines()
  laid = lay_repeat(lines)
  size = laid[0][0].size

  var expected = List<Text>()
  for y in 0..whole_repeats(laid.size * size, 16) {
    var line: Text = if symbol_at(laid, 0, y) is '╮' | '╯' | '─' | '┿' | '╂' { "─" } else { " " }
    for x in 0..whole_repeats(laid[0].size * size, 32) {
      symbol = symbol_at(laid, x, y)
      line.push_char(if symbol == '·' { ' ' } else { symbol })
      line.add(if symbol is '╭' | '╰' | '─' | '┿' | '╂' { "─" } else { " " })
    }

    expected.push(line.trim_end())
  }

  heading = lines.find("3. THE FINISHED WALL") else panic("the chart has no finished wall")
  expect lines[heading + 3..].join("\n") == expected.join("\n")
}

test "the finished wall shows each tile turned or mirrored" {
  chart = write("rings", Wall.new(Design.of("╭", "A↑,B↑ B↓,A↓")))
  expect chart.ends_with("{" ╭─╮".repeat(16)}\n{" ╰─╯".repeat(16)}\n".repeat(8))
}

test "a mirror image is only painted if no turn would do" {
  expect write("hook", Wall.new(Design.of("─╮ ··", "A↑,B↑"))).contains("mirror image: 1 in each")
  bend = write("bend", Wall.new(Design.of("╯", "A↑,B↑")))
  expect bend.contains("Tile A: 2 in each") and bend.contains("A→") and not bend.contains("Tile B")
}

test "the chart ends with whole repeats of the wall" {
  chart = write("rings", Wall.new(Design.of("╭╮· ╰╯· ···", "A↑")))
  expect chart.contains("Each repeat has 1 closed loop, 0 endless bands, 0 broken ribbons.")
  expect chart.count(" ╭─╮  ".repeat(10).trim_end() + "\n") == 5
}

test "the chart has the design's name, and a count for each kind of ribbon" {
  chart = write("lale", Wall.new(Design.of("╭╮│· ╰╯│· ───╮ ────", "A↑,A↑")))
  expect chart.starts_with("Setter's chart: lale\n")
  expect chart.contains("Each repeat has 2 closed loops, 1 endless band, 4 broken ribbons.")
}

test "the chart says which ribbon is on top at each kind of crossing" {
  chart = write("weave", Wall.new(Design.of("┿", "A↑"))).replace("\n", " ")
  expect chart.contains("At {Cell.across_over.symbol} the ribbon that runs across is on top")
  expect chart.contains("at {Cell.upright_over.symbol} the upright one is")
}
