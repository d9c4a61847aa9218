// Painting the tile, arranging the table, and undo.
import system { FakeDisk, FakeLog }
import ../app { Focus }
import ../design { Design, opening_design }
import ../layout { Layout, Preset }
import ../tile { Tile }
import ../window { Screen, down, left, right, screen_after, up }

with Fs, Disk, FileInfo, FileControl = FakeDisk.new(), Log = FakeLog.new()

test "painting a cell redraws the wall" {
  var screen = Screen.new()
  expect screen.press("x").contains("0 closed loops")
  expect screen.press("1{right}2{down}4{left}").contains("4 broken ribbons")
  expect screen.press("3").contains("4 closed loops")
  expect screen.app.design().tile == Tile.of("╭╮·· ╰╯·· ···· ····")
}

test "a cell can be turned, mirrored and erased" {
  var screen = Screen.new()
  _ = screen.press("x--1t{right}3m{down}7t{left}5 ")
  expect screen.app.design().tile == Tile.of("╮╯ ·╂")
}

test "Backspace and Delete erase a cell, as 0 does" {
  expect screen_after(each("\x7f", "\x1b[3~")) == screen_after("0")
  expect screen_after("0") != screen_after("")
}

test "Shift-Tab goes through the panels backward" {
  var screen = Screen.new()
  for panel in [Focus.wall, :layout, :tile] {
    _ = screen.press("\x1b[Z")
    expect screen.app.focus == panel
  }
}

test "the cursor wraps around, and stays on a tile that shrinks" {
  var screen = Screen.new()
  expect screen.press("{up}{left}------7").contains("Tile 1×1")
  expect screen.app.design().tile == Tile.of("┿")
  expect screen.press("++++++++++").contains("Tile 8×8")
}

test "the table's tiles can be turned and mirrored, and the table resized" {
  var screen = Screen.new()
  expect screen.press("\tt{right}m{down}tm").contains("Table your own")
  expect screen.app.design().layout == Layout.of("A→,A↑ B↓,B→")
  expect screen.press("+[").contains("A→  A↑  A→")
  _ = screen.press("----[[t")
  expect screen.app.design().layout == Layout.of("A↓")
  _ = screen.press("+++++]]]]]")
  expect screen.app.design().layout.rows.map(row => row.size) == [4, 4, 4, 4]
}

test "p goes through every preset" {
  var screen = Screen.new()
  _ = screen.press("\tt")
  for preset in Preset.all { expect screen.press("p").contains("Table {preset.name}") }
  expect screen.press("p").contains("Table straight")
}

test "keys don't reach the tile while a dialog is open" {
  var screen = Screen.new()
  _ = screen.press("cx7p")
  expect screen.app.design() == opening_design
}

test "a key that changes nothing isn't a step to undo, and a new change ends redo" {
  var screen = Screen.new()
  _ = screen.press("x---177u")
  expect screen.app.design().tile == Tile.of("╭")
  _ = screen.press("5r")
  expect screen.app.design().tile == Tile.of("─")
}

test "whatever is typed, undo goes back through every design and redo returns" (
  choices: List<u8>,
  columns: u8,
  rows: u8,
) {
  var screen = Screen.new((columns % 100, rows % 30))
  keys = "0 1 4 5 7 8 t m + + - x ] [ p z \t".split(' ').list() + [up, down, left, right]
  var history: List<Design> = [screen.app.design()]
  for choice in choices.first_items(20) {
    _ = screen.press(keys[choice % keys.size])
    if history.last() != screen.app.design() { history.push(screen.app.design()) }
  }

  for design in history.reversed() {
    expect screen.app.design() == design
    _ = screen.press("u")
  }

  for design in history {
    expect screen.app.design() == design
    _ = screen.press("r")
  }
}
