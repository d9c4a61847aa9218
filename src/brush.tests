import ./ink { rgb, white }
import ./pose { Pose }
import ./readback
import ./tile { Tile }

fn plain(cell: Cell) -> Patch {
  Patch.in_one_ink(cell, rgb(0, 0, 0), Ink { color: white, tip: white, line: :round })
}

fn painted(picture: Str, zoom: Zoom) -> List<Text> {
  tile = Tile.of(picture)
  var frame = Frame.new((tile.size() * zoom.cell_size, tile.size() * zoom.cell_size / 2))
  paint(edit frame, zoom, (0, 0), (x, y) => {
    plain(if 0 <= x < tile.size() and 0 <= y < tile.size() { tile.at(x, y) } else { :blank })
  })

  frame.text().lines().map(line => "{line.trim_end()}")
}

test "a ring is round" {
  expect painted("╭╮ ╰╯", :lines) == ["╭─╮", "╰─╯"]
  expect painted("╭╮ ╰╯", :near) == ["  ▄▄▄▄", " ██▀▀██", " ██▄▄██", "  ▀▀▀▀"]
}

test "lines show a crossing's top ribbon, and don't lose the lower one" {
  expect painted("·│· ─┿─ ·│·", :lines) == ["  │", "──────", "  │"]
  expect painted("·│· ─╂─ ·│·", :lines) == ["  │", "──│───", "  │"]
  expect painted("··· ─┿─ ·│·", :lines)[1] == "──┿───"
}

test "a posed cell's pixels are the cell's own pixels, posed" {
  (cell, posed, zoom) = (each(Cell.all), each(pose.all()), each(Zoom.near, Zoom.close))
  for y in 0..zoom.cell_size {
    for x in 0..zoom.cell_size {
      (source_x, source_y) = posed.source(x, y, zoom.cell_size)
      expect pixel(plain(posed.cell(cell)), zoom, x, y)
        == pixel(plain(cell), zoom, source_x, source_y)
    }
  }
}

test "glaze reaches the middle of each side that a cell touches, and no other side" {
  (cell, side, zoom) = (each(Cell.all), each(Side.all), each(Zoom.near, Zoom.close))
  last = zoom.cell_size - 1
  for along in 0..=last {
    (x, y) = [(along, 0), (last, along), (along, last), (0, along)][Int(side)]
    is_middle = (2 * along - last).abs() < zoom.ribbon_width
    expect (pixel(plain(cell), zoom, x, y) is not none) == (is_middle and cell.touches(side))
  }
}

const red = rgb(200, 0, 0)
const blue = rgb(0, 0, 200)
const black = rgb(0, 0, 0)

// The ribbon that runs across is red, and the upright one is blue. Both have white tips.
fn two_colored(cell: Cell, zoom: Zoom) -> Frame {
  across = Ink { color: red, tip: white, line: :round }
  upright = Ink { color: blue, tip: white, line: :double }
  var frame = Frame.new((zoom.cell_size, zoom.cell_size / 2))
  paint(edit frame, zoom, (0, 0), (_, _) => {
    Patch { cell, ground: black, inks: [upright, across, upright, across] }
  })

  frame
}

// Returns a word for each row of pixels. A small letter is a ribbon in shadow, o is a tip, and *
// is a tip in shadow.
fn glaze(cell: Cell, zoom: Zoom) -> Text {
  letters = Map.of_pairs([
    (red.color(), "R"),
    (rgb(100, 0, 0).color(), "r"),
    (blue.color(), "B"),
    (rgb(0, 0, 100).color(), "b"),
    (white.color(), "o"),
    (rgb(127, 127, 127).color(), "*"),
    (black.color(), "."),
  ])

  rows = readback.pixels(two_colored(cell, zoom))
  rows.map(row => row.map(color => letters.get(color) else "?").join("")).join(" ")
}

test "glaze shows a crossing's upper ribbon whole, and shades the lower one beside it" {
  expect glaze(:across_over, :near) == ".**. oRRo oRRo .**."
  expect glaze(:upright_over, :near) == ".oo. *BB* *BB* .oo."
  expect glaze(:across_over, :close)
    == "..oooo.. ..bbbb.. oRRRRRRo oRRRRRRo oRRRRRRo oRRRRRRo ..bbbb.. ..oooo.."
  expect glaze(:upright_over, :close)
    == "..oooo.. ..BBBB.. orBBBBro orBBBBro orBBBBro orBBBBro ..BBBB.. ..oooo.."
}

test "lines draw each ribbon of a crossing in its own ink" {
  (cell, expected) = each(
    (Cell.across_over, [('┿', red.color()), ('─', red.color())]),
    (Cell.upright_over, [('║', blue.color()), ('─', red.color())]),
  )
  row = readback.glyphs(two_colored(cell, :lines))[0]
  expect row.map(((char, style)) => (char, style.color)) == expected
}
