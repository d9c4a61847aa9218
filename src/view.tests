import file_details
import io
import system { FakeDisk, FakeLog }
import ./chart
import ./design { Design }
import ./disk { Spoil, files, is_link, note, spoil }
import ./layout { Layout, Preset }
import ./readback
import ./site { Measurements }
import ./tile { Tile }
import ./shelf
import ./window {
  Screen, down, has_words, left, measure, rename_to, right, screen_after, up, with_deneme,
}

with Fs, Disk, FileInfo, FileControl = FakeDisk.new(), Log = FakeLog.new()

test "the wall is glazed at first, and can be zoomed out to lines" {
  expect not screen_after("").contains("╔") and screen_after("zz").contains("╔")
  expect screen_after("zzz") == screen_after("")
}

test "the counts don't depend on how much of the wall fits" {
  var screen = Screen.new((80, each(4, 24, 100)))
  expect screen.press(each("", "z", "zz")).contains("0 broken ribbons")
}

test "the legend shows each kind's own line and color" {
  var screen = Screen.new()
  frame = screen.frame_after("")
  expect frame.text().contains("── 5 closed loops  ══ 2 endless bands  ╌╌ 0 broken ribbons")
  colors =
    frame.runs()[20].filter(run => run.style.color is :rgb(_, _, _)).map(run => run.style.color)
  expect colors == Kind.all.map(kind => picture.shades(kind)[0].color())
}

test "the wall's panel is centered on the marker, and lights up what the cursor is on" {
  (keys, spotlight) = each((right, Spotlight.cell(1, 0)), ("\t{right}", Spotlight.entry(1, 0)))
  var screen = Screen.new()
  glyphs = readback.glyphs(screen.frame_after("\t\t{right}{right}{right}{down}\t{keys}"))
  var expected = Frame.new((58, 18))
  picture.draw_wall(edit expected, screen.app.wall, :near, (3, 1), spotlight)
  expect glyphs[1..19].map(row => copy row[21..79]) == readback.glyphs(expected)
}

test "the table's cursor is on the entry that a key would turn" {
  var screen = Screen.new()
  runs = screen.frame_after("\t{right}t").runs().flat_map(row => row)
  expect runs.filter(run => run.style.reverse).map(run => run.text) == [" B→ "]
}

test "painting a cell redraws the wall" {
  var screen = Screen.new()
  expect screen.press("x").contains("0 closed loops")
  expect screen.press("1{right}2{down}4{left}").contains("4 broken ribbons")
  expect screen.press("3").contains("4 closed loops")
  expect screen.app.design().tile == Tile.of("╭╮·· ╰╯·· ···· ····")
}

test "a cell can be turned, mirrored and erased" {
  var screen = Screen.new()
  _ = screen.press("x--1t{right}3m{down}7t{left}5 ")
  expect screen.app.design().tile == Tile.of("╮╯ ·╂")
}

test "on a tile that's too large to glaze, the editor tells a crossing from a straight" {
  var screen = Screen.new()
  crossing = screen.press("x+++{right}6{down}{down}6{up}7")
  straight = screen.press("5")
  expect crossing.lines()[2].char_list()[..20] != straight.lines()[2].char_list()[..20]
}

test "the cursor wraps around, and stays on a tile that shrinks" {
  var screen = Screen.new()
  expect screen.press("{up}{left}------7").contains("Tile 1×1")
  expect screen.app.design().tile == Tile.of("┿")
  expect screen.press("++++++++++").contains("Tile 8×8")
}

test "the table's tiles can be turned and mirrored, and the table resized" {
  var screen = Screen.new()
  expect screen.press("\tt{right}m{down}tm").contains("Table your own")
  expect screen.app.design().layout == Layout.of("A→,A↑ B↓,B→")
  expect screen.press("+[").contains("A→  A↑  A→")
  _ = screen.press("----[[t")
  expect screen.app.design().layout == Layout.of("A↓")
  _ = screen.press("+++++]]]]]")
  expect screen.app.design().layout.rows.map(row => row.size) == [4, 4, 4, 4]
}

test "p goes through every preset" {
  var screen = Screen.new()
  _ = screen.press("\tt")
  for preset in Preset.all { expect screen.press("p").contains("Table {preset.name}") }
  expect screen.press("p").contains("Table straight")
}

test "a key that changes nothing isn't a step to undo, and a new change ends redo" {
  var screen = Screen.new()
  _ = screen.press("x---177u")
  expect screen.app.design().tile == Tile.of("╭")
  _ = screen.press("5r")
  expect screen.app.design().tile == Tile.of("─")
}

test "whatever is typed, undo goes back through every design and redo returns" (
  choices: List<u8>,
  columns: u8,
  rows: u8,
) {
  var screen = Screen.new((columns % 100, rows % 30))
  keys = "0 1 4 5 7 8 t m + + - x ] [ p z \t".split(' ').list() + [up, down, left, right]
  var history: List<Design> = [screen.app.design()]
  for choice in choices.first_items(20) {
    _ = screen.press(keys[choice % keys.size])
    if history.last() != screen.app.design() { history.push(screen.app.design()) }
  }

  for design in history.reversed() {
    expect screen.app.design() == design
    _ = screen.press("u")
  }

  for design in history {
    expect screen.app.design() == design
    _ = screen.press("r")
  }
}

test "the marker names the ribbon that it's on, and singles out just that one" {
  var screen = Screen.new()
  text = screen.press("x4zz\t\t")
  expect text.contains("A closed loop, 4 cells long, on 4 tiles")
  expect text.count("┏") == 1 and text.count("╭─╮") > 1
  expect screen.press(right).contains("Move onto a ribbon")
}

test "at a crossing, the marker takes the ribbon that runs its way" {
  var screen = Screen.new()
  expect screen.press("---7\t\t{right}").contains("runs sideways and repeats after 2 cells")
  expect screen.press(down).contains("runs up and down")
}

test "riding goes around a loop, and turns back at a loose end" {
  var screen = Screen.new()
  _ = screen.press("x4\t\t  ")
  expect (screen.app.marker.x, screen.app.marker.y) == (-1, -1)
  _ = screen.press("  ")
  expect (screen.app.marker.x, screen.app.marker.y) == (0, 0)

  expect screen.press("\t5\t\t  ").contains("A broken ribbon, 2 cells from end to end, on 2 tiles")
  expect (screen.app.marker.x, screen.app.marker.y) == (-1, 0)
}

test "a challenge is met only while the wall has its loop, and stays ticked in the list" {
  var screen = Screen.new()
  expect screen.press("xc\r1{right}2{down}4{left}").contains("Close a loop inside one tile.")
  expect screen.press("3").contains("Ring is met")
  expect not screen.press("u").contains("is met")
  expect screen.press("c").contains("✓ Ring")
  expect not screen.press("{up}\r").contains("Close a loop")
}

test "each challenge in the list can be chosen, and isn't ticked before it's met" {
  challenge = each(Challenge.all)
  var screen = Screen.new()
  expect screen.press("c{down.repeat(Int(challenge))}\rx").contains(challenge.goal)
  expect screen.app.challenge == challenge and not screen.press("c").contains("✓")
}

test "a challenge that the wall already meets is ticked when it's chosen, and no other is" {
  var screen = Screen.new()
  expect screen.press("x1{right}2{down}4{left}3c\r").contains("Ring is met")
  text = screen.press("c{down}\rc")
  expect text.contains("✓ Ring") and text.count("✓") == 1
}

test "the opening design leaves every challenge to do" {
  expect not each(Challenge.all).is_met(App.new().wall)
}

test "keys don't reach the tile while a dialog is open" {
  var screen = Screen.new()
  _ = screen.press("cx7p")
  expect screen.app.design() == App.new().design()
}

test "nothing is cut off on a terminal of 80 by 24, even with the largest design" {
  expect not screen_after("++++ppppc{down.repeat(8)}" + each("", "\r", "\r\t", "\r\t\t"))
    .contains("…")
}

test "a design is saved under a name, and opens in another window" {
  var first = Screen.new(), second = Screen.new()
  expect second.press("o").contains("No designs are saved in shelf yet")
  expect first.press("7p").contains("Wall (not saved)")
  expect first.press("s çini \r").contains("Saved çini.json and çini.chart.txt in shelf")
  expect not first.press(right).contains("aved")

  expect second.press("o\r").contains("Wall: çini")
  _ = second.press("u")
  expect second.app.design() == first.app.design()
}

test "saving again doesn't ask, unless another window has saved there since" {
  var first = Screen.new(), second = Screen.new()
  expect first.press("1sa\r2s\r").contains("Saved a.json")
  expect second.press("3sa\r").contains("Something else is saved as a")
  expect second.press("y").contains("Saved a.json")
  expect first.press("5s\r").contains("Something else is saved as a")
  expect first.press("n2\r").contains("Saved a2.json")
  expect shelf.load("shelf", "a") == second.app.design()
}

test "a bad name, a full disk or a damaged file is explained, and the work stays" {
  var screen = Screen.new()
  expect screen.press("1s../a\r").contains("A name can't")
  Fs.free_bytes = 0
  text = screen.press("\x15a\r")
  expect text.contains("Not saved:") and screen.app.has_unsaved_changes()

  Fs.free_bytes = 1_000_000
  expect screen.press("\r").contains("Saved a.json")
  spoil("a.json", :damaged)
  expect screen.press("o").contains("Save first?") and screen.press("d\r").contains("Can't open a")
  expect screen.app.design().tile.at(0, 0) == :south_east
}

test "quitting asks about unsaved changes, and waits for the save to succeed" {
  var screen = Screen.new()
  expect screen.press("1q").contains("Save first?") and not screen.session.has_quit()
  Fs.free_bytes = 0
  expect screen.press("sa\r").contains("Not saved:") and not screen.session.has_quit()
  Fs.free_bytes = 1_000_000
  _ = screen.press("\r")
  expect screen.session.has_quit() and shelf.load("shelf", "a") == screen.app.design()
}

test "a save that fails partway doesn't leave the older design counting as saved" {
  var screen = Screen.new()
  _ = screen.press("1sa\r")
  older = copy screen.app.design()

  // The disk fails later at each try, until that's after the design has been replaced.
  _ = screen.press("2s")
  var syncs = 0
  while shelf.load("shelf", "a") == older {
    Fs.syncs_before_failure = syncs
    expect screen.press("\r").contains("Not saved:")
    syncs += 1
  }

  _ = screen.escape()
  expect screen.press("u").contains("(not saved)") and screen.app.design() == older
  expect screen.press("q").contains("Save first?") and not screen.session.has_quit()

  Fs.syncs_before_failure = none
  _ = screen.press("s\ry")
  expect screen.session.has_quit() and shelf.load("shelf", "a") == older
}

test "a design that another window is found to have replaced counts as unsaved" {
  var first = Screen.new(), second = Screen.new()
  _ = first.press("1sa\r")
  _ = second.press("2sa\ry")
  expect first.press("s\r").contains("Something else is saved as a")
  _ = first.escape()
  expect first.press("q").contains("Save first?") and not first.session.has_quit()
}

test "leaving asks if another window has replaced the saved design" {
  var first = Screen.new(), second = Screen.new()
  _ = first.press("1sa\r")
  _ = second.press("o\r2s\r")
  text = first.press(each("q", "o"))
  expect text.contains("Save first?") and not first.session.has_quit()
  expect text.contains("a.json may no longer hold this design")
  expect first.press("s\r").contains("Something else is saved as a")
}

test "a quit that was called off doesn't follow a later save" {
  var screen = Screen.new()
  _ = screen.press("1qs")
  _ = screen.escape()
  expect screen.press("sa\r").contains("Saved a.json") and not screen.session.has_quit()
}

test "opening asks about unsaved changes" {
  var screen = Screen.new()
  expect screen.press("1sa\r2o").contains("Save first?")
  _ = screen.press("d\r")
  expect screen.app.design().tile.at(0, 0) == :south_east
}

test "the design that's picked from the list is opened, as saved and with no history" {
  var screen = Screen.new()
  _ = screen.press("1sa\r2s\x15b\r3s\x15c\r4u")
  text = screen.press("o{down}\r")
  expect text.contains("Wall: b") and not text.contains("not saved")
  expect screen.app.design().tile.at(0, 0) == :south_west
  _ = screen.press(each("u", "r"))
  expect screen.app.design() == shelf.load("shelf", "b")
}

test "saving before an open goes on to the list, and doesn't quit" {
  var screen = Screen.new()
  expect screen.press("1osa\r").contains("Open a design") and not screen.session.has_quit()
  expect shelf.load("shelf", "a") == screen.app.design()
}

test "a save under another name asks, even if that holds a copy of the last design" {
  var screen = Screen.new()
  expect screen.press("1sa\rs\x15b\r2s\x15a\r").contains("Something else is saved as a")
  expect shelf.load("shelf", "a").tile.at(0, 0) == :south_east
}

test "a folder that can't be listed is explained" {
  io.save("shelf", "This is a file.")
  expect screen_after("o").contains("Can't list the designs")
}

test "no run of keys panics, or quits with unsaved work that wasn't discarded" (choices: List<u8>) {
  var screen = Screen.new((40, 12))
  _ = screen.press("1")
  for choice in choices.first_items(40) {
    events = screen.session.active_events() + [:key(:enter, :plain), :key(:char('a'), :plain)]
    event = events[choice % events.size]
    screen.session.send_event(event)
    _ = screen.press("")
    if screen.session.has_quit() {
      expect event == :key(:char('d'), :plain)
        or screen.app.design() == App.new().design()
        or shelf.names("shelf").any(name => shelf.load("shelf", name) == screen.app.design())
      return
    }
  }
}

test "the box offers the usual measurements, and then the present ones" {
  var screen = Screen.new()
  offered = screen.press(each("", "\t", "\t\t") + "w")
  for words in ["Width 2000", "Height 1000", "Tile's side 200", "Joint 3", "Spares 10"] {
    expect has_words(offered, words)
  }

  _ = screen.press("\r")
  expect screen.app.design().site?.measurements == site.usual
  expect site.usual.cut_across == :both and site.usual.cut_down == :start

  expect has_words(screen.press(measure("1850 990 150 2 5", -1, 2) + "w"), "Width 1850")
  _ = screen.press("\r")
  expect screen.app.design().site?.measurements == Measurements {
    width: 1850,
    height: 990,
    tile_side: 150,
    joint: 2,
    spare_percent: 5,
    cut_across: :end,
    cut_down: :both,
  }
}

test "a bad value is refused with its field and range, and what was typed stays" {
  var screen = Screen.new()
  typed = each("99", "20001", "1.5", "abc", "")
  text = screen.press("w\x15{typed}\t\x15777\r")
  expect text.contains("Width must be a whole number from 100 to 20000 mm.")
  expect has_words(text, "Width {typed}".trim()) and has_words(text, "Height 777")
  expect screen.app.design() == App.new().design()

  // The cursor is back in the bad field.
  _ = screen.press("\x15555\r")
  expect screen.app.design().site?.measurements
    == Measurements { ..site.usual, width: 555, height: 777 }
}

test "Esc changes nothing, and what was typed is forgotten" {
  var screen = Screen.new()
  before = screen.press(each("", measure("2000")))
  _ = screen.press("w\x15555{down.repeat(5)}{left}")
  expect screen.escape() == before and has_words(screen.press("w"), "Width 2000")
}

test "the box can remove the measurements, and undo brings them back" {
  var screen = Screen.new()
  expect not screen.press("w").contains("Remove")
  expect screen.press("\rw").contains("Remove the measurements")
  expect screen.press("\x15abc{down.repeat(7)}\r") == screen_after("")
  _ = screen.press("u")
  expect screen.app.design().site?.measurements == site.usual
}

test "new measurements are unsaved work until they're undone" {
  var screen = Screen.new()
  expect screen.press("sa\r{measure("1850")}q").contains("Save first?")
  _ = screen.escape()
  _ = screen.press("uq")
  expect screen.session.has_quit()
}

test "the screen shows the tiles and the order, which follow each edit" {
  var screen = Screen.new()
  expect not screen.press("").contains("Paint")
  text = screen.press(measure("1850"))
  expect text.contains("10 across and 5 down. Paint 28 A and 28 B.") and not text.contains("Sliver")
  expect screen.press("\tm").contains("Paint 11 A and 44 B.")
  expect screen.press("\t\tx").contains("Paint 55 A and 0 B.")
  expect screen.press(measure("610 606")).contains("4 across and 3 down.")
}

test "the screen warns of each sliver, with its edge and size" {
  var screen = Screen.new()
  expect screen.press(measure("1850", -1)).contains("Sliver of 23 mm at the right.")
  expect not screen.press(measure("1877")).contains("Sliver")
  expect screen.press(measure("1850 820", -1))
    .contains("Sliver of 23 mm at the left. Sliver of 8 mm at the top.")
  expect screen.press(measure("1877", 0, 1)).contains("Sliver of 8 mm at the bottom.")
}

test "e takes the marker to each corner in turn, where the arrows stop" {
  var screen = Screen.new()
  expect screen.press("\t\te") == screen_after("\t\t") and not screen.press("").contains("corner")
  text = screen.press(measure("1850"))
  expect text.contains("column 6, row 3.") and text.contains("e next corner")

  corners = [
    ((1, 0), "column 1, row 1.", up + left),
    ((38, 0), "column 10, row 1.", up + right),
    ((38, 19), "column 10, row 5.", down + right),
    ((1, 19), "column 1, row 5.", down + left),
  ]

  for _ in 0..2 {
    for (place, words, outward) in corners {
      expect screen.press("e{outward}").contains(words) and screen.marker() == place

      // A look around doesn't lose the turn.
      _ = screen.press(right + down + left + left + up + up)
    }
  }
}

test "at the wall's edge, a ribbon is still the endless pattern's, and riding turns back" {
  var screen = Screen.new()
  text = screen.press("---1{measure("600 600 200 0")}\t\teee")
  expect text.contains("Paint 10 A and 0 B.") and text.contains("1 closed loop")
  for key in ["", right, down, " ", " ", " "] {
    after = screen.press(key)
    expect after.contains("column 3, row 3.")
    expect after.contains("A closed loop, 4 cells long, on 4 tiles")
  }

  expect screen.press("\t5\t\t{left}").contains("An endless band")
  var columns = List<Int>()
  for _ in 0..6 {
    _ = screen.press(" ")
    columns.push(screen.marker().0)
  }

  expect columns == [0, 0, 1, 2, 2, 1]
}

test "the marker goes to the middle when the measurements change, or their design is opened" {
  var screen = Screen.new()
  expect screen.press("\t\t{measure("609 606")}").contains("column 2, row 2.")
  expect screen.press("ew\r").contains("column 1, row 1.")
  expect screen.press(measure("1000")).contains("column 3, row 2.")
  expect screen.press("e").contains("column 1, row 1.")
  expect screen.press("u").contains("column 2, row 2.")
  expect screen.press("sa\reo\r").contains("column 2, row 2.")
}

test "the marker keeps its column and row when the tile is resized" {
  var screen = Screen.new()
  expect screen.press("{measure("1850")}\t\teee\t").contains("column 10, row 5.")
  for key in "---+++++++uuuu".chars { expect screen.press("{key}").contains("column 10, row 5.") }
}

test "whatever is typed, the marker is never on plaster" (
  measurements: Measurements,
  choices: List<u8>,
) {
  var screen = Screen.new()
  screen.app.set_measurements(measurements)
  keys = "e e e + - - ] [ p f f t u r \t".split(' ').list()
    + [" ", " ", up, down, left, right, measure("150 100"), measure("420 230", -1, 1)]
  _ = screen.press("\t\t")
  for choice in choices.first_items(25) {
    frame = screen.frame_after(keys[choice % keys.size])
    expect screen.app.design().is_on_wall(screen.marker().0, screen.marker().1)
    if frame.cursor is some((x, y)) { expect readback.glyphs(frame)[y][x].0 != '░' }
  }
}

test "f starts the wall from the entry at the cursor, and marks it" {
  var screen = Screen.new()
  unmeasured = screen.press("\t{right}f")
  expect unmeasured == screen_after("\t{right}") and not unmeasured.contains("*")

  before = screen.press(measure("609 606"))
  expect before.contains("*A↑  B↑") and before.contains("f first tile")
  chosen = screen.press("f")
  expect chosen.contains(" A↑ *B↑") and chosen.count("*") == 1
  expect chosen.contains("Paint 5 A and 6 B.") and chosen.contains("column 2, row 2.")

  narrower = screen.press("-")
  expect narrower.contains("*A↑") and narrower.contains("Paint 7 A and 4 B.")
  expect screen.press("u{right}") == chosen
  expect screen.press("u") == before
}

test "the top left entry takes over if a preset lacks the first tile's" {
  var screen = Screen.new()
  expect screen.press("w\r\t{down}fpp").contains("*A↓  A↑")
  expect screen.press("p").contains("*A↑  B↓") and screen.press("p").contains("*A↑  A→  B←")
}

test "the first tile is unsaved work, and opens in another window" {
  var first = Screen.new(), second = Screen.new()
  expect first.press("{measure("609 606")}sa\r\t{right}f").contains("not saved")
  _ = first.press("s\r")
  expect second.press("o\r").contains(" A↑ *B↑") and second.app.design() == first.app.design()
}

test "the wall that's drawn is the plan, tile by tile" {
  var screen = Screen.new()
  text = screen.press("---1zz{measure("600 600 200 0")}\t{right}f")
  rows = text.lines().map(line => line.char_list()).filter(line => line.size == 80)
  drawn =
    rows.map(row => row[21..79].map(char => "{char}").join("")).filter(row => row.contains("░"))
  expect drawn.map(row => row.replace("░", "")).filter(row => not row.is_empty())
    == ["╮ ╭─╮ ", "╯ ╰─╯ ", "╮ ╭─╮ "]
}

test "with measurements, nothing is cut off on a terminal of 80 by 24" {
  var screen = Screen.new()
  _ = screen.press("{each("++", "++++pppp")}c{down.repeat(8)}\r")
  _ = screen.press(each(measure("20000 20000 50 0 50"), measure("100 100 600", 0, 2)))
  for keys in ["", "\t", "\t", "wx\r"] {
    text = screen.press(keys)
    expect not text.contains("…") and text.contains("w wall size") and text.contains("Paint")
  }
}

// Saves three different designs from another window, and then starts afresh. The last one has a
// real wall, which doesn't start from the table's top left.
fn with_three_designs() -> Screen {
  _ = screen_after("1sdeneme\r2s\x15karanfil\r3{measure("1850 1000")}\t{right}fs\x15zambak\r")
  Screen.new()
}

test "n renames the selected design, without opening it" {
  var screen = with_three_designs()
  (before, deneme) = (files(), shelf.load("shelf", "deneme"))
  expect screen.press("o").contains("n rename")
  text = screen.press(rename_to("lale"))
  expect text.contains("Renamed deneme to lale.")
  expect screen.lists(["karanfil", "lale", "zambak"], "lale")

  others = ["karanfil.chart.txt", "karanfil.json", "zambak.chart.txt", "zambak.json"]
  expect files().size == 6 and others.all(file => files()[file] == before[file])
  expect files().has("lale.json")
  expect io.read_text("shelf/lale.chart.txt").starts_with("Setter's chart: lale\n")
  expect screen.app.design() == App.new().design() and not text.contains("Wall:")
  expect screen.press("\r").contains("Wall: lale") and screen.app.design() == deneme
}

test "the title and s follow a rename of the open design, and u doesn't reverse it" {
  var screen = with_three_designs()
  _ = screen.press("o{down}\ro{down}{rename_to("gül")}")
  text = screen.escape()
  expect text.contains("Wall: gül ─") and screen.press("u") == text
  expect screen.press("7s").count("gül") == 2
  expect screen.press("\r").contains("Saved gül.json")
  expect not files().has("karanfil.json") and not files().has("karanfil.chart.txt")
  _ = screen.press("q")
  expect screen.session.has_quit()
}

test "spaces around a new name are dropped, and the open design keeps its own name" {
  var screen = with_three_designs()
  _ = screen.press("o{down}\ro{down}{down}{rename_to("  çini 2  ")}")
  expect screen.escape().contains("Wall: karanfil ─")
  expect files().has("çini 2.json") and files().has("çini 2.chart.txt") and files().size == 6
  _ = screen.press("q")
  expect screen.session.has_quit()
}

test "a new name that's not allowed, or is taken, is refused, and what was typed stays" {
  var screen = with_three_designs()
  before = files()
  bad = "A name can't be empty, begin with a dot"
  (typed, message) = each(
    ("", bad),
    (".gizli", bad),
    ("a/b", bad),
    ("karanfil", "Something else is saved as karanfil."),
  )
  text = screen.press("o{rename_to(typed)}")
  expect text.contains(message) and screen.app.dialog == :rename("deneme", typed)
  expect typed.is_empty() or has_words(text, typed)
  expect not screen.escape().contains(message)
  expect screen.lists(["deneme", "karanfil", "zambak"], "deneme") and files() == before
}

test "the box offers the present name, and entering that, or Esc, changes nothing" {
  var screen = with_three_designs()
  spoil("deneme.chart.txt", :holding(note))
  before = files()
  row = each(0..3)
  list = screen.press("o{down.repeat(row)}")
  expect has_words(screen.press("n"), ["deneme", "karanfil", "zambak"][row])
  _ = screen.press(each("\r", "  \r", "2\x1b"))
  expect screen.press("") == list and files() == before
}

test "a name that was given spaces by hand keeps them until they're deleted" {
  var screen = with_three_designs()
  io.rename("shelf/deneme.json", "shelf/deneme .json")
  spoil("deneme.chart.txt", :removed)
  before = files()
  expect not screen.press("on\r").contains("Renamed") and files() == before
  expect screen.press("n\x7f\r").contains("Renamed") and files().has("deneme.json")
}

test "a renamed design keeps its real wall, and has the chart that saving it would write" {
  var screen = with_three_designs()
  zambak = shelf.load("shelf", "zambak")
  expect screen.press("o{down}{down}{rename_to("hamam")}\r").contains(" A↑ *B↑")
  expect screen.app.design() == zambak and zambak.site?.measurements.width == 1850
  renamed = files()
  spoil("hamam.chart.txt", :removed)
  expect screen.press("s\r").contains("Saved hamam.json") and files() == renamed
}

test "renaming a design and then back leaves every file as it was" {
  var screen = with_three_designs()
  before = files()
  expect screen.press("o{rename_to("lale")}{rename_to("deneme")}").contains("lale to deneme.")
  expect files() == before
}

test "a rename neither saves nor loses the changes on the wall, or their history" {
  var screen = with_three_designs()
  deneme = shelf.load("shelf", "deneme")
  _ = screen.press("o\r7od{rename_to("lale")}")
  expect screen.escape().contains("Wall: lale (not saved)")
  expect screen.app.design().tile.at(0, 0) == :across_over
  expect io.read_text("shelf/lale.chart.txt") == chart.write("lale", Wall.new(deneme))
  expect screen.press("u").contains("Wall: lale ─") and screen.app.design() == deneme
}

test "after a rename, the list shows what other windows have done to the folder" {
  var screen = with_three_designs()
  _ = screen.press("on")
  _ = screen_after("7sbulut\ro{down}{down}{rename_to("nar")}")
  spoil("zambak.json", :removed)
  _ = screen.press("\x15lale\r")
  expect screen.lists(["bulut", "lale", "nar"], "lale")
}

test "a window whose design was renamed by another asks before it quits" {
  var screen = with_three_designs()
  _ = screen.press("o\r")
  _ = screen_after("o{rename_to("lale")}")
  expect screen.press("q").contains("Save first?") and not screen.session.has_quit()
}

test "a rename that fails is explained, and the open design keeps its name" {
  var screen = with_three_designs()
  _ = screen.press("o\ron")
  match each(0..3) {
    0 => Fs.free_bytes = 0
    1 => spoil("deneme.json", :damaged)
    else => spoil("deneme.json", :removed)
  }

  before = files()
  text = screen.press("\x15lale\r")
  expect text.contains("Not renamed") and text.contains("Wall: deneme")
  expect screen.app.dialog == :rename("deneme", "lale") and files() == before
  _ = screen.escape()
  expect screen.app.dialog == :open(shelf.names("shelf"), 0)
}

test "if the old chart can't be removed, the list says so, and the title follows the design" {
  var screen = with_three_designs()
  spoil("deneme.chart.txt", :full_folder)
  text = screen.press("o\ro{rename_to("lale")}y")
  expect text.contains("Renamed, but the old chart may be left") and text.contains("Wall: lale")
  expect screen.lists(["karanfil", "lale", "zambak"], "lale")
}

test "in a long list, a renamed design is in view with the message and the keys, at 80 by 24" {
  for number in 10..40 {
    shelf.save("shelf", "design {number}", App.new().wall, :nothing)
  }

  var screen = Screen.new()
  name = "z".repeat(each(4, 40, 240))
  text = screen.press("o{rename_to(name)}")
  expect text.contains("Renamed design 10 to") and not has_words(text, "design 11")
  expect has_words(text, "design 39") and has_words(text, "n rename")

  box = screen.press("n/\r")
  expect box.contains("A name can't") and box.count("back") == 1 and not box.contains("…")
}

test "a save asks before it drops a chart's notes, even if nothing was painted" {
  var screen = with_deneme()
  spoil("deneme.chart.txt", :noted)
  before = files()
  painted = each("5", "")
  text = screen.press("o\r{painted}s\r")
  expect text.contains("deneme.chart.txt") and not text.contains("Saved")
  expect not text.contains("Something else") and not text.contains("…")

  _ = screen.press(each("n", "\x1b"))
  expect files() == before and screen.app.has_unsaved_changes() == (painted == "5")
  expect screen.press("s\ry").contains("Saved deneme.json")
  expect shelf.load("shelf", "deneme") == screen.app.design()
  expect io.read_text("shelf/deneme.chart.txt") == chart.write("deneme", screen.app.wall)
  expect screen.press("6s\r").contains("Saved deneme.json")
}

test "a rename asks before it drops a chart's notes" {
  var screen = with_deneme()
  spoil("deneme.chart.txt", :noted)
  before = files()
  text = screen.press("o{rename_to("lale")}")
  expect text.contains("deneme.chart.txt") and not text.contains("…")

  expect not screen.press(each("n", "\x1b")).contains("Renamed")
  expect files() == before and screen.lists(["deneme"], "deneme")
  expect screen.press("{rename_to("lale")}y").contains("Renamed deneme to lale.")
  expect files().keys() == ["lale.chart.txt", "lale.json"]
  expect io.read_text("shelf/lale.chart.txt") == chart.write("lale", App.new().wall)
}

test "neither a save nor a rename asks about a chart that's untouched or missing" {
  var screen = with_deneme()
  if each(true, false) { spoil("deneme.chart.txt", :removed) }
  (keys, message) = each(("o\r5s\r", "Saved deneme.json"), ("o{rename_to("lale")}", "Renamed"))
  expect screen.press(keys).contains(message)
}

test "the longest question fits a terminal of 80 by 24" {
  name = "w".repeat(245)
  _ = screen_after("s{name}\r")
  io.save("shelf/{name}.chart.txt", note)
  text = screen_after("5s{name}\r")
  expect text.contains("Something else") and text.contains("afresh.") and not text.contains("…")
  expect has_words(text, "y replace n rename escape back")
}

const another = shelf.encode(Design.of("┿", "A↑"))

// What may be done to each of a design's files while a window has it.
const design_spoils: List<Spoil> = [:untouched, :holding(another), :damaged, :removed]
const chart_spoils: List<Spoil> = [:untouched, :noted, :noted_and_unreadable, :removed]

fn is_in_a_file(text: Str) -> Bool { Fs.files.any((_, bytes) => bytes.contains(text)) }

// Presses a key, which may only lose notes or another's design if it's a yes to a question on them.
fn Screen.press_with_care(edit self, key: Str) -> Text {
  question = @press("")
  at_stake = [(note, "deneme.chart.txt"), (another[..], "Something else is saved")].filter(
    ((contents, _)) => is_in_a_file(contents)
  )
  text = @press(key)
  for (contents, words) in at_stake {
    expect is_in_a_file(contents) or (key == "y" and question.contains(words))
  }

  text
}

// These bring a window to the Enter that saves over deneme or renames it.
const ways_to_write = ["o\r5s", "5sdeneme", "on\x15lale"]

test "whatever was done to a design's files, one question covers all that would be lost" {
  set_time_limit(120s)
  var screen = with_deneme()
  _ = screen.press(each(ways_to_write))
  spoil("deneme.json", each(design_spoils))
  spoil("deneme.chart.txt", each(chart_spoils))
  before = copy Fs.files
  if not has_words(screen.press_with_care("\r"), "y replace") { return }
  expect Fs.files == before

  answer = each("y", "n", "\x1b")
  text = screen.press_with_care(answer)
  expect if answer == "y" {
    text.contains("Saved") or text.contains("Renamed")
  } else {
    Fs.files == before
  }
}

test "a yes doesn't cover what came to be at stake while the question was open" {
  set_time_limit(120s)
  var screen = with_deneme()
  _ = screen.press(each(ways_to_write))
  if each(true, false) {
    spoil("deneme.chart.txt", :noted)
  } else {
    spoil("deneme.json", :holding(another))
  }

  if each(true, false) { spoil("deneme.chart.txt", :removed) }
  var text = screen.press_with_care("\r")
  (file, spoils): (Literal, List<Spoil>) =
    each(("deneme.json", design_spoils), ("deneme.chart.txt", chart_spoils))
  spoil(file, each(spoils))
  for _ in 0..2 {
    if has_words(text, "y replace") { text = screen.press_with_care("y") }
  }

  expect not has_words(text, "y replace")
}

test "a design whose files are links can only be saved under another name" {
  var screen = with_deneme()
  spoil("deneme.json", :near_link)
  spoil("deneme.chart.txt", :near_link)
  before = copy Fs.files
  text = screen.press("o\r5s\r")
  expect is_link("deneme.json") and is_link("deneme.chart.txt") and Fs.files == before
  expect text.contains("Not saved: deneme.json is a link.")
  expect screen.press("\x15lale\r").contains("Saved lale.json")
}

test "a save is refused, with no question, if just the chart is a link" {
  var screen = with_deneme()
  spoil("deneme.chart.txt", :far_link)
  before = copy Fs.files
  expect screen.press(each(ways_to_write[..2]) + "\r")
    .contains("Not saved: deneme.chart.txt is a link.")
  expect is_link("deneme.chart.txt") and Fs.files == before
  _ = screen.escape()
  expect screen.press("q").contains("Save first?")
}

const oddities: List<Spoil> = [
  :untouched,
  :noted,
  :private,
  :read_only,
  :unreadable,
  :full_folder,
  :near_link,
  :far_link,
  :broken_link,
]

// Tells each file from a copy of it, and has its permissions and the time of its last change.
fn shelf_entries() -> List<(Text, Int, Int, system.FileTime)> {
  io.list_names("shelf").map(file => {
    found = file_details.metadata("shelf/{file}", follow: false) else panic("it was listed")
    (file, found.inode, found.mode, found.modified)
  })
}

test "whatever its files are, a save leaves every link alone, and all else unless it succeeds" {
  set_time_limit(120s)
  var screen = with_deneme()
  _ = screen.press("o\r5s")
  spoil("deneme.json", each(oddities))
  spoil("deneme.chart.txt", each(oddities))

  // The disk may have no room, or room for the design but not for its chart.
  match each(0..3) {
    0 => {}
    1 => Fs.free_bytes = 0
    else => Fs.max_file_size = 1000
  }

  (contents, entries) = (copy Fs.files, shelf_entries())
  links = io.list_names("shelf").filter(file => is_link(file))
  var text = screen.press("\r")
  if not links.is_empty() { expect links.any(file => text.contains("{file} is a link")) }
  if has_words(text, "y replace") { text = screen.press("y") }

  if text.contains("Saved deneme.json") {
    expect links.is_empty() and files().keys() == ["deneme.chart.txt", "deneme.json"]
  } else {
    expect text.contains("Not saved") and Fs.files == contents and shelf_entries() == entries
  }
}

test "a yes doesn't replace a chart that became a link while the question was open" {
  var screen = with_deneme()
  spoil("deneme.chart.txt", :noted)
  _ = screen.press("o\r5s\r")
  spoil("deneme.chart.txt", each(:near_link, :far_link))
  expect screen.press("y").contains("is a link") and is_link("deneme.chart.txt")
}

// Has just saved lale, and has the list open with deneme selected.
fn listing_after_lale() -> Screen {
  var screen = with_deneme()
  _ = screen.press("5slale\ro")
  screen
}

test "Enter in the list asks if another window has replaced the design, and s returns to the list" {
  var first = listing_after_lale(), second = Screen.new()
  mine = copy first.app.design()
  _ = second.press("o{down}\r6s\r")
  expect first.press("\r").contains("Save first?") and first.app.design() == mine
  _ = first.press("s 2\r")
  expect first.lists(["deneme", "lale 2", "lale"], "deneme")
  expect first.press("\r").contains("Wall: deneme") and first.app.dialog is :closed
  expect shelf.load("shelf", "lale 2") == mine
    and shelf.load("shelf", "lale") == second.app.design()
}

test "Enter in the list asks if the design's file was removed, and Esc keeps it on the wall" {
  var screen = listing_after_lale()
  mine = copy screen.app.design()
  spoil("lale.json", :removed)
  text = screen.press("\r")
  expect text.contains("Save first?") and not text.contains("…")
  if each(true, false) {
    expect screen.escape().contains("Wall: lale") and screen.app.design() == mine
    expect screen.press("q").contains("Save first?")
  } else {
    expect screen.press("d").contains("Wall: deneme") and screen.app.dialog is :closed
    expect screen.app.design() == App.new().design()
  }
}

test "Enter in the list doesn't ask if the design is in its file, or was discarded on the way" {
  var screen = with_deneme()
  _ = screen.press(each("5slale\ro", "5od", "5od{rename_to("a")}{rename_to("deneme")}"))
  expect screen.press("\r").contains("Wall: deneme") and screen.app.dialog is :closed
}

// Each of these paints and saves deneme, and then quits or opens the first design in the list. Some
// keys answer questions that may not come, and otherwise do nothing.
const ways_to_leave = [
  "5s\r q d",
  "5s\r o \r d \r",
  "5 o s \r y \r d \r",
  "5 o d \x1b s\r y o \r d \r",
  "5s\r o d n \x1b \r d \r",
  "5s\r o \r s \r y \r d \r",
]

test "whenever its file is lost, a design is only given up if it's in a file or was discarded" {
  set_time_limit(120s)
  var screen = with_deneme()
  _ = screen.press("sa\ro{down}\r")
  keys = each(ways_to_leave).split(' ').list()
  lost_before = each(1..keys.size)
  loss = each(Spoil.holding(shelf.encode(Design.of("┿", "A↑"))), :damaged, :removed)
  var is_discarded = false
  for turn, key in keys {
    if turn == lost_before { spoil("deneme.json", loss) }
    if screen.app.dialog is :closed { is_discarded = false }
    if key == "d" and screen.press("").contains("Save first?") { is_discarded = true }

    mine = copy screen.app.design()
    is_left = screen.press(key).contains("Wall: a ") or screen.session.has_quit()
    if is_left {
      expect is_discarded or is_in_a_file(shelf.encode(mine))
      return
    }
  }

  panic("the design was never left")
}

test "if the design can't be opened after a discard, the list says why, and mine stays" {
  var screen = listing_after_lale()
  spoil("lale.json", :removed)
  spoil("deneme.json", :damaged)
  text = screen.press("\rd")
  expect text.contains("Can't open deneme") and text.contains("Wall: lale (not saved)")
  expect screen.lists(["deneme"], "deneme")
}
