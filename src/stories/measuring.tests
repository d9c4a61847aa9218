// Giving a real wall's measurements and its first tile.
import io
import system { FakeDisk, FakeLog }
import ../design { opening_design }
import ../site { Measurements }
import ../window { Screen, down, has_words, left, measure, right, screen_after }

with Fs, Disk, FileInfo, FileControl = FakeDisk.new(), Log = FakeLog.new()

test "the box offers the usual measurements, and then the present ones" {
  var screen = Screen.new()
  offered = screen.press(each("", "\t", "\t\t") + "w")
  for words in ["Width 2000", "Height 1000", "Tile's side 200", "Joint 3", "Spares 10"] {
    expect has_words(offered, words)
  }

  expect has_words(offered, "Cut across left right both")
  expect has_words(offered, "Cut down top bottom both")
  _ = screen.press("\r")
  expect screen.app.design().site?.measurements == site.usual
  expect site.usual.cut_across == :both and site.usual.cut_down == :start

  expect has_words(screen.press(measure("1850 990 150 2 5", -1, 2) + "w"), "Width 1850")
  _ = screen.press("\r")
  expect screen.app.design().site?.measurements == Measurements {
    width: 1850,
    height: 990,
    tile_side: 150,
    joint: 2,
    spare_percent: 5,
    cut_across: :end,
    cut_down: :both,
  }
}

test "a bad value is refused with its field and range, and what was typed stays" {
  var screen = Screen.new()
  typed = each("99", "20001", "1.5", "abc", "")
  text = screen.press("w\x15{typed}\t\x15777\r")
  expect text.contains("Width must be a whole number from 100 to 20000 mm.")
  expect has_words(text, "Width {typed}".trim()) and has_words(text, "Height 777")
  expect screen.app.design() == opening_design

  // The cursor is back in the bad field.
  _ = screen.press("\x15555\r")
  expect screen.app.design().site?.measurements
    == Measurements { ..site.usual, width: 555, height: 777 }
}

test "Esc changes nothing, and what was typed is forgotten" {
  var screen = Screen.new()
  before = screen.press(each("", measure("2000")))
  _ = screen.press("w\x15555{down.repeat(5)}{left}")
  expect screen.escape() == before and has_words(screen.press("w"), "Width 2000")
}

test "the box can remove the measurements, and undo brings them back" {
  var screen = Screen.new()
  expect not screen.press("w").contains("Remove")
  expect screen.press("\rw").contains("Remove the measurements")
  expect screen.press("\x15abc{down.repeat(7)}\r") == screen_after("")
  _ = screen.press("u")
  expect screen.app.design().site?.measurements == site.usual
}

test "new measurements are unsaved work until they're undone" {
  var screen = Screen.new()
  expect screen.press("sa\r{measure("1850")}q").contains("Save first?")
  _ = screen.escape()
  _ = screen.press("uq")
  expect screen.session.has_quit()
}

test "the screen shows the tiles and the order, which follow each edit" {
  var screen = Screen.new()
  expect not screen.press("").contains("Paint")
  text = screen.press(measure("1850"))
  expect text.contains("10 across and 5 down. Paint 28 A and 28 B.") and not text.contains("Sliver")
  expect screen.press("\tm").contains("Paint 11 A and 44 B.")
  expect screen.press("\t\tx").contains("Paint 55 A and 0 B.")
  expect screen.press(measure("610 606")).contains("4 across and 3 down.")
}

test "the screen warns of each sliver, with its edge and size" {
  var screen = Screen.new()
  expect screen.press(measure("1850", -1)).contains("Sliver of 23 mm at the right.")
  expect not screen.press(measure("1877")).contains("Sliver")
  expect screen.press(measure("1850 820", -1))
    .contains("Sliver of 23 mm at the left. Sliver of 8 mm at the top.")
  expect screen.press(measure("1877", 0, 1)).contains("Sliver of 8 mm at the bottom.")
}

test "f starts the wall from the entry at the cursor, and marks it" {
  var screen = Screen.new()
  unmeasured = screen.press("\t{right}f")
  expect unmeasured == screen_after("\t{right}") and not unmeasured.contains("*")

  before = screen.press(measure("609 606"))
  expect before.contains("*A↑  B↑") and before.contains("f first tile")
  chosen = screen.press("f")
  expect chosen.contains(" A↑ *B↑") and chosen.count("*") == 1
  expect chosen.contains("Paint 5 A and 6 B.") and chosen.contains("column 2, row 2.")

  narrower = screen.press("-")
  expect narrower.contains("*A↑") and narrower.contains("Paint 7 A and 4 B.")
  expect screen.press("u{right}") == chosen
  expect screen.press("u") == before
}

test "the top left entry takes over if a preset lacks the first tile's" {
  var screen = Screen.new()
  expect screen.press("w\r\t{down}fpp").contains("*A↓  A↑")
  expect screen.press("p").contains("*A↑  B↓") and screen.press("p").contains("*A↑  A→  B←")
}

test "the first tile is unsaved work, and opens in another window" {
  var first = Screen.new(), second = Screen.new()
  expect first.press("{measure("609 606")}sa\r\t{right}f").contains("not saved")
  _ = first.press("s\r")
  expect second.press("o\r").contains(" A↑ *B↑") and second.app.design() == first.app.design()
}

test "the wall that's drawn is the plan, tile by tile" {
  var screen = Screen.new()
  text = screen.press("---1zz{measure("600 600 200 0")}\t{right}f")
  rows = text.lines().map(line => line.char_list()).filter(line => line.size == 80)
  drawn =
    rows.map(row => row[21..79].map(char => "{char}").join("")).filter(row => row.contains("░"))
  expect drawn.map(row => row.replace("░", "")).filter(row => not row.is_empty())
    == ["╮ ╭─╮ ", "╯ ╰─╯ ", "╮ ╭─╮ "]
}

test "README.md's example goes from a tile to the chart that it shows" {
  var screen = Screen.new()
  _ = screen.press("x--4{right}3{down}1{left}2")
  expect screen.press("w\x151850\r").contains("10 across and 5 down. Paint 55 A and 0 B.")
  _ = screen.press("slale\rq")
  expect screen.session.has_quit()
  expect io.read_text("shelf/lale.chart.txt").lines()[..7] == [
    "Setter's chart: lale",
    "",
    "1. THE WALL, 10 across and 5 down",
    "The wall is 1850 mm wide and 1000 mm high.",
    "A tile's side is 200 mm, and a joint is 3 mm.",
    "Any cuts or gaps are at both left and right, and at the top.",
    "Paint 55 A and 0 B, with 10% spares.",
  ]
}
