// Leaving a design, by quitting or by opening another.
import io
import system { FakeDisk, FakeLog }
import ../design { Design, opening_design }
import ../disk { Spoil, is_in_a_file, note, spoil }
import ../shelf
import ../window { Screen, down, rename_to, screen_after, with_deneme }

with Fs, Disk, FileInfo, FileControl = FakeDisk.new(), Log = FakeLog.new()

// Has just saved lale, and has the list open with deneme selected.
fn listing_after_lale() -> Screen {
  var screen = with_deneme()
  _ = screen.press("5slale\ro")
  screen
}

// Each of these paints and saves deneme, and then quits or opens the first design in the list. Some
// keys answer questions that may not come, and otherwise do nothing.
const ways_to_leave = [
  "5s\r q d",
  "5s\r o \r d \r",
  "5 o s \r y \r d \r",
  "5 o d \x1b s\r y o \r d \r",
  "5s\r o d n \x1b \r d \r",
  "5s\r o \r s \r y \r d \r",
]

test "quitting asks about unsaved changes, and waits for the save to succeed" {
  var screen = Screen.new()
  expect screen.press("1q").contains("Save first?") and not screen.session.has_quit()
  Fs.free_bytes = 0
  expect screen.press("sa\r").contains("Not saved:") and not screen.session.has_quit()
  Fs.free_bytes = 1_000_000
  _ = screen.press("\r")
  expect screen.session.has_quit() and shelf.load("shelf", "a") == screen.app.design()
}

test "a quit that was called off doesn't follow a later save" {
  var screen = Screen.new()
  _ = screen.press("1qs")
  _ = screen.escape()
  expect screen.press("sa\r").contains("Saved a.json") and not screen.session.has_quit()
}

test "a quit waits for a yes about the chart's notes, and a no calls it off" {
  var screen = with_deneme()
  spoil("deneme.chart.txt", :noted)
  expect screen.press("o\r5qs\r").contains("deneme.chart.txt")
  expect screen.press("n").contains("(not saved)") and not screen.session.has_quit()
  expect is_in_a_file(note)
  expect screen.press("s\ry").contains("Saved deneme.json") and not screen.session.has_quit()

  spoil("deneme.chart.txt", :noted)
  _ = screen.press("6qs\r")
  expect not screen.session.has_quit()
  _ = screen.press("y")
  expect screen.session.has_quit() and shelf.load("shelf", "deneme") == screen.app.design()
}

test "a design that another window is found to have replaced counts as unsaved" {
  var first = Screen.new(), second = Screen.new()
  _ = first.press("1sa\r")
  _ = second.press("2sa\ry")
  expect first.press("s\r").contains("Something else is saved as a")
  _ = first.escape()
  expect first.press("q").contains("Save first?") and not first.session.has_quit()
}

test "leaving asks if another window has replaced the saved design" {
  var first = Screen.new(), second = Screen.new()
  _ = first.press("1sa\r")
  _ = second.press("o\r2s\r")
  text = first.press(each("q", "o"))
  expect text.contains("Save first?") and not first.session.has_quit()
  expect text.contains("a.json may no longer hold this design")
  expect first.press("s\r").contains("Something else is saved as a")
}

test "opening asks about unsaved changes" {
  var screen = Screen.new()
  expect screen.press("1sa\r2o").contains("Save first?")
  _ = screen.press("d\r")
  expect screen.app.design().tile.at(0, 0) == :south_east
}

test "the design that's picked from the list is opened, as saved and with no history" {
  var screen = Screen.new()
  _ = screen.press("1sa\r2s\x15b\r3s\x15c\r4u")
  text = screen.press("o{down}\r")
  expect text.contains("Wall: b") and not text.contains("not saved")
  expect screen.app.design().tile.at(0, 0) == :south_west
  _ = screen.press(each("u", "r"))
  expect screen.app.design() == shelf.load("shelf", "b")
}

test "saving before an open goes on to the list, and doesn't quit" {
  var screen = Screen.new()
  expect screen.press("1osa\r").contains("Open a design") and not screen.session.has_quit()
  expect shelf.load("shelf", "a") == screen.app.design()
}

test "a folder that can't be listed is explained" {
  io.save("shelf", "This is a file.")
  expect screen_after("o").contains("Can't list the designs")
}

test "Enter in the list asks if another window has replaced the design, and s returns to the list" {
  var first = listing_after_lale(), second = Screen.new()
  mine = copy first.app.design()
  _ = second.press("o{down}\r6s\r")
  expect first.press("\r").contains("Save first?") and first.app.design() == mine
  _ = first.press("s 2\r")
  expect first.lists(["deneme", "lale 2", "lale"], "deneme")
  expect first.press("\r").contains("Wall: deneme") and first.app.dialog is :closed
  expect shelf.load("shelf", "lale 2") == mine
    and shelf.load("shelf", "lale") == second.app.design()
}

test "Enter in the list asks if the design's file was removed, and Esc keeps it on the wall" {
  var screen = listing_after_lale()
  mine = copy screen.app.design()
  spoil("lale.json", :removed)
  text = screen.press("\r")
  expect text.contains("Save first?") and not text.contains("…")
  if each(true, false) {
    expect screen.escape().contains("Wall: lale") and screen.app.design() == mine
    expect screen.press("q").contains("Save first?")
  } else {
    expect screen.press("d").contains("Wall: deneme") and screen.app.dialog is :closed
    expect screen.app.design() == opening_design
  }
}

test "Enter in the list doesn't ask if the design is in its file, or was discarded on the way" {
  var screen = with_deneme()
  _ = screen.press(each("5slale\ro", "5od", "5od{rename_to("a")}{rename_to("deneme")}"))
  expect screen.press("\r").contains("Wall: deneme") and screen.app.dialog is :closed
}

test "a discard only covers that visit to the list" {
  var screen = with_deneme()
  _ = screen.press("5od\x1b")
  _ = screen.press("slale\ro")
  spoil("lale.json", :removed)
  expect screen.press("\r").contains("Save first?")
}

test "if the design can't be opened after a discard, the list says why, and mine stays" {
  var screen = listing_after_lale()
  spoil("lale.json", :removed)
  spoil("deneme.json", :damaged)
  text = screen.press("\rd")
  expect text.contains("Can't open deneme") and text.contains("Wall: lale (not saved)")
  expect screen.lists(["deneme"], "deneme")
}

test "no run of keys panics, or quits with unsaved work that wasn't discarded" (choices: List<u8>) {
  var screen = Screen.new((40, 12))
  _ = screen.press("1")
  for choice in choices.first_items(40) {
    events = screen.session.active_events() + [:key(:enter, :plain), :key(:char('a'), :plain)]
    event = events[choice % events.size]
    screen.session.send_event(event)
    _ = screen.press("")
    if screen.session.has_quit() {
      expect event == :key(:char('d'), :plain)
        or screen.app.design() == opening_design
        or shelf.names("shelf").any(name => shelf.load("shelf", name) == screen.app.design())
      return
    }
  }
}

test "whenever its file is lost, a design is only given up if it's in a file or was discarded" {
  set_time_limit(120s)
  var screen = with_deneme()
  _ = screen.press("sa\ro{down}\r")
  keys = each(ways_to_leave).split(' ').list()
  lost_before = each(1..keys.size)
  loss = each(Spoil.holding(shelf.encode(Design.of("┿", "A↑"))), :damaged, :removed)
  var is_discarded = false
  for turn, key in keys {
    if turn == lost_before { spoil("deneme.json", loss) }
    if screen.app.dialog is :closed { is_discarded = false }
    if key == "d" and screen.press("").contains("Save first?") { is_discarded = true }

    mine = copy screen.app.design()
    is_left = screen.press(key).contains("Wall: a ") or screen.session.has_quit()
    if is_left {
      expect is_discarded or is_in_a_file(shelf.encode(mine))
      return
    }
  }

  panic("the design was never left")
}
