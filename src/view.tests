// What the screen shows. The tests of what the keys do are in stories/.
import system { FakeDisk, FakeLog }
import ./readback
import ./window { Screen, down, measure, right, screen_after, up }

with Fs, Disk, FileInfo, FileControl = FakeDisk.new(), Log = FakeLog.new()

test "the wall is glazed at first, and can be zoomed out to lines" {
  expect not screen_after("").contains("╔") and screen_after("zz").contains("╔")
  expect screen_after("zzz") == screen_after("")
}

test "the counts don't depend on how much of the wall fits" {
  var screen = Screen.new((80, each(4, 24, 100)))
  expect screen.press(each("", "z", "zz")).contains("0 broken ribbons")
}

test "the legend shows each kind's own line and color" {
  var screen = Screen.new()
  frame = screen.frame_after("")
  expect frame.text().contains("── 5 closed loops  ══ 2 endless bands  ╌╌ 0 broken ribbons")
  colors =
    frame.runs()[20].filter(run => run.style.color is :rgb(_, _, _)).map(run => run.style.color)
  expect colors == Kind.all.map(kind => picture.colors_of(kind)[0].color())
}

test "the wall's panel is centered on the marker, and lights up what the cursor is on" {
  (keys, spotlight) =
    each((right, Spotlight.cell(1, 0)), ("\t{right}", Spotlight.entry(Entry { column: 1, row: 0 })))
  var screen = Screen.new()
  glyphs = readback.glyphs(screen.frame_after("\t\t{right}{right}{right}{down}\t{keys}"))
  var expected = Frame.new((58, 18))
  picture.draw_wall(edit expected, screen.app.editor.wall, :near, (3, 1), spotlight, :true_color)
  expect glyphs[1..19].map(row => copy row[21..79]) == readback.glyphs(expected)
}

test "the table's cursor is on the entry that a key would turn" {
  var screen = Screen.new()
  runs = screen.frame_after("\t{right}t").runs().flat_map(row => row)
  expect runs.filter(run => run.style.reverse).map(run => run.text) == [" B→ "]
}

test "on a tile that's too large to glaze, the editor tells a crossing from a straight" {
  var screen = Screen.new()
  crossing = screen.press("x+++{right}6{down}{down}6{up}7")
  straight = screen.press("5")
  expect crossing.lines()[2].char_list()[..20] != straight.lines()[2].char_list()[..20]
}

test "nothing is cut off on a terminal of 80 by 24, even with the largest design" {
  expect not screen_after("++++ppppc{down.repeat(8)}" + each("", "\r", "\r\t", "\r\t\t"))
    .contains("…")
}

test "with measurements, nothing is cut off on a terminal of 80 by 24" {
  var screen = Screen.new()
  _ = screen.press("{each("++", "++++pppp")}c{down.repeat(8)}\r")
  _ = screen.press(each(measure("20000 20000 50 0 50"), measure("100 100 600", 0, 2)))
  for keys in ["", "\t", "\t", "wx\r"] {
    text = screen.press(keys)
    expect not text.contains("…") and text.contains("w wall size") and text.contains("Paint")
  }
}
