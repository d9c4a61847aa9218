// Moving the marker, on the endless wall and on a real one.
import system { FakeDisk, FakeLog }
import ../area
import ../readback
import ../site { Measurements }
import ../window { Screen, down, left, measure, right, screen_after, up }

with Fs, Disk, FileInfo, FileControl = FakeDisk.new(), Log = FakeLog.new()

test "the marker names the ribbon that it's on, and singles out just that one" {
  var screen = Screen.new()
  text = screen.press("x4zz\t\t")
  expect text.contains("A closed loop, 4 cells long, on 4 tiles")
  expect text.count("┏") == 1 and text.count("╭─╮") > 1
  expect screen.press(right).contains("Move onto a ribbon")
}

test "at a crossing, the marker takes the ribbon that runs its way" {
  var screen = Screen.new()
  expect screen.press("---7\t\t{right}").contains("runs sideways and repeats after 2 cells")
  expect screen.press(down).contains("runs up and down")
}

test "riding goes around a loop, and turns back at a loose end" {
  var screen = Screen.new()
  _ = screen.press("x4\t\t  ")
  expect screen.marker() == (-1, -1)
  _ = screen.press("  ")
  expect screen.marker() == (0, 0)

  expect screen.press("\t5\t\t  ").contains("A broken ribbon, 2 cells from end to end, on 2 tiles")
  expect screen.marker() == (-1, 0)
}

test "e takes the marker to each corner in turn, where the arrows stop" {
  var screen = Screen.new()
  expect screen.press("\t\te") == screen_after("\t\t") and not screen.press("").contains("corner")
  text = screen.press(measure("1850"))
  expect text.contains("column 6, row 3.") and text.contains("e next corner")

  corners = [
    ((1, 0), "column 1, row 1.", up + left),
    ((38, 0), "column 10, row 1.", up + right),
    ((38, 19), "column 10, row 5.", down + right),
    ((1, 19), "column 1, row 5.", down + left),
  ]

  for _ in 0..2 {
    for (place, words, outward) in corners {
      expect screen.press("e{outward}").contains(words) and screen.marker() == place

      // A look around doesn't lose the turn.
      _ = screen.press(right + down + left + left + up + up)
    }
  }
}

test "at the wall's edge, a ribbon is still the endless pattern's, and riding turns back" {
  var screen = Screen.new()
  text = screen.press("---1{measure("600 600 200 0")}\t\teee")
  expect text.contains("Paint 10 A and 0 B.") and text.contains("1 closed loop")
  for key in ["", right, down, " ", " ", " "] {
    after = screen.press(key)
    expect after.contains("column 3, row 3.")
    expect after.contains("A closed loop, 4 cells long, on 4 tiles")
  }

  expect screen.press("\t5\t\t{left}").contains("An endless band")
  var columns = List<Int>()
  for _ in 0..6 {
    _ = screen.press(" ")
    columns.push(screen.marker().0)
  }

  expect columns == [0, 0, 1, 2, 2, 1]
}

test "the marker goes to the middle when the measurements change, or their design is opened" {
  var screen = Screen.new()
  expect screen.press("\t\t{measure("609 606")}").contains("column 2, row 2.")
  expect screen.press("ew\r").contains("column 1, row 1.")
  expect screen.press(measure("1000")).contains("column 3, row 2.")
  expect screen.press("e").contains("column 1, row 1.")
  expect screen.press("u").contains("column 2, row 2.")
  expect screen.press("sa\reo\r").contains("column 2, row 2.")
}

test "the marker keeps its column and row when the tile is resized" {
  var screen = Screen.new()
  expect screen.press("{measure("1850")}\t\teee\t").contains("column 10, row 5.")
  for key in "---+++++++uuuu".chars { expect screen.press("{key}").contains("column 10, row 5.") }
}

test "whatever is typed, the marker is never on plaster" (
  measurements: Measurements,
  choices: List<u8>,
) {
  var screen = Screen.new()
  screen.app.set_measurements(measurements)
  keys = "e e e + - - ] [ p f f t u r \t".split(' ').list()
    + [" ", " ", up, down, left, right, measure("150 100"), measure("420 230", -1, 1)]
  _ = screen.press("\t\t")
  for choice in choices.first_items(25) {
    frame = screen.frame_after(keys[choice % keys.size])
    expect area.is_on_wall(screen.app.design(), screen.marker().0, screen.marker().1)
    if frame.cursor is some((x, y)) { expect readback.glyphs(frame)[y][x].0 != '░' }
  }
}
