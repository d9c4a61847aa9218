import ./pose { Pose }
import ./tile { Tile }

const white = rgb(255, 255, 255)

fn plain(cell: Cell) -> Patch {
  Patch.in_one_ink(cell, rgb(0, 0, 0), Ink { color: white, tip: white, line: :round })
}

fn painted(picture: Str, zoom: Zoom) -> List<Text> {
  tile = Tile.of(picture)
  var frame = Frame.new((tile.size() * zoom.cell_size, tile.size() * zoom.cell_size / 2))
  paint(edit frame, zoom, (0, 0), (x, y) => {
    plain(if 0 <= x < tile.size() and 0 <= y < tile.size() { tile.at(x, y) } else { :blank })
  })

  frame.text().lines().map(line => "{line.trim_end()}")
}

test "a ring is round" {
  expect painted("╭╮ ╰╯", :lines) == ["╭─╮", "╰─╯"]
  expect painted("╭╮ ╰╯", :near) == ["  ▄▄▄▄", " ██▀▀██", " ██▄▄██", "  ▀▀▀▀"]
}

test "lines show a crossing's top ribbon, and don't lose the lower one" {
  expect painted("·│· ─┿─ ·│·", :lines) == ["  │", "──────", "  │"]
  expect painted("·│· ─╂─ ·│·", :lines) == ["  │", "──│───", "  │"]
  expect painted("··· ─┿─ ·│·", :lines)[1] == "──┿───"
}

test "a posed cell's pixels are the cell's own pixels, posed" {
  (cell, posed, zoom) = (each(Cell.all), each(pose.all()), each(Zoom.near, Zoom.close))
  for y in 0..zoom.cell_size {
    for x in 0..zoom.cell_size {
      (source_x, source_y) = posed.source(x, y, zoom.cell_size)
      expect pixel(plain(posed.cell(cell)), zoom, x, y)
        == pixel(plain(cell), zoom, source_x, source_y)
    }
  }
}

test "glaze reaches the middle of each side that a cell touches, and no other side" {
  (cell, side, zoom) = (each(Cell.all), each(Side.all), each(Zoom.near, Zoom.close))
  last = zoom.cell_size - 1
  for along in 0..=last {
    (x, y) = [(along, 0), (last, along), (along, last), (0, along)][Int(side)]
    is_middle = (2 * along - last).abs() < zoom.ribbon_width
    expect (pixel(plain(cell), zoom, x, y) is not none) == (is_middle and cell.touches(side))
  }
}
