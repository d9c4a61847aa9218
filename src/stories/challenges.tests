// Choosing a challenge, and meeting it.
import system { FakeDisk, FakeLog }
import ../challenge { Challenge }
import ../design { opening_design }
import ../wall { Wall }
import ../window { Screen, down, left, right, up }

with Fs, Disk, FileInfo, FileControl = FakeDisk.new(), Log = FakeLog.new()

test "a challenge is met only while the wall has its loop, and stays ticked in the list" {
  var screen = Screen.new()
  expect screen.press("xc\r1{right}2{down}4{left}").contains("Close a loop inside one tile.")
  expect screen.press("3").contains("Ring is met")
  expect not screen.press("u").contains("is met")
  expect screen.press("c").contains("✓ Ring")
  expect not screen.press("{up}\r").contains("Close a loop")
}

test "each challenge in the list can be chosen, and isn't ticked before it's met" {
  challenge = each(Challenge.all)
  var screen = Screen.new()
  expect screen.press("c{down.repeat(Int(challenge))}\rx").contains(challenge.goal)
  expect screen.app.editor.progress.chosen == challenge and not screen.press("c").contains("✓")
}

test "a challenge that the wall already meets is ticked when it's chosen, and no other is" {
  var screen = Screen.new()
  expect screen.press("x1{right}2{down}4{left}3c\r").contains("Ring is met")
  text = screen.press("c{down}\rc")
  expect text.contains("✓ Ring") and text.count("✓") == 1
}

test "the opening design leaves every challenge to do" {
  expect not each(Challenge.all).is_met(Wall.new(opening_design))
}
