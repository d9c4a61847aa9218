// The question before a save or a rename loses another design or a chart's notes.
import io
import system { FakeDisk, FakeLog }
import ../chart
import ../design { Design, opening_design }
import ../disk { Spoil, files, is_in_a_file, note, spoil }
import ../shelf
import ../wall { Wall }
import ../window { Screen, has_words, rename_to, screen_after, with_deneme }

with Fs, Disk, FileInfo, FileControl = FakeDisk.new(), Log = FakeLog.new()

const another = shelf.encode(Design.of("┿", "A↑"))

// What may be done to each of a design's files while a window has it.
const design_spoils: List<Spoil> = [:untouched, :holding(another), :damaged, :removed]
const chart_spoils: List<Spoil> = [:untouched, :noted, :noted_and_unreadable, :removed]

// These bring a window to the Enter that saves over deneme or renames it.
const ways_to_write = ["o\r5s", "5sdeneme", "on\x15lale"]

// Presses a key, which may only lose notes or another's design if it's a yes to a question on them.
fn press_with_care(edit screen: Screen, key: Str) -> Text {
  question = screen.press("")
  at_stake = [(note, "deneme.chart.txt"), (another[..], "Something else is saved")].filter(
    ((contents, _)) => is_in_a_file(contents)
  )
  text = screen.press(key)
  for (contents, words) in at_stake {
    expect is_in_a_file(contents) or (key == "y" and question.contains(words))
  }

  text
}

test "saving again doesn't ask, unless another window has saved there since" {
  var first = Screen.new(), second = Screen.new()
  expect first.press("1sa\r2s\r").contains("Saved a.json")
  expect second.press("3sa\r").contains("Something else is saved as a")
  expect second.press("y").contains("Saved a.json")
  expect first.press("5s\r").contains("Something else is saved as a")
  expect first.press("n2\r").contains("Saved a2.json")
  expect shelf.load("shelf", "a") == second.app.design()
}

test "a question about just another design doesn't mention notes, and n goes back to the name" {
  var screen = with_deneme()
  before = files()
  box = screen.press("5sdeneme")
  text = screen.press("\r")
  expect text.contains("Something else is saved as deneme.")
  expect not text.contains("chart") and not text.contains("notes")
  expect screen.press("n") == box and has_words(box, "deneme") and files() == before
}

test "a save under another name asks, even if that holds a copy of the last design" {
  var screen = Screen.new()
  expect screen.press("1sa\rs\x15b\r2s\x15a\r").contains("Something else is saved as a")
  expect shelf.load("shelf", "a").tile.at(0, 0) == :south_east
}

test "a save asks before it drops a chart's notes, even if nothing was painted" {
  var screen = with_deneme()
  spoil("deneme.chart.txt", :noted)
  before = files()
  painted = each("5", "")
  text = screen.press("o\r{painted}s\r")
  expect text.contains("deneme.chart.txt") and not text.contains("Saved")
  expect not text.contains("Something else") and not text.contains("…")

  _ = screen.press(each("n", "\x1b"))
  expect files() == before and screen.app.has_unsaved_changes() == (painted == "5")
  expect screen.press("s\ry").contains("Saved deneme.json")
  expect shelf.load("shelf", "deneme") == screen.app.design()
  expect io.read_text("shelf/deneme.chart.txt") == chart.write("deneme", screen.app.editor.wall)
  expect screen.press("6s\r").contains("Saved deneme.json")
}

test "a rename asks before it drops a chart's notes" {
  var screen = with_deneme()
  spoil("deneme.chart.txt", :noted)
  before = files()
  text = screen.press("o{rename_to("lale")}")
  expect text.contains("deneme.chart.txt") and not text.contains("…")

  expect not screen.press(each("n", "\x1b")).contains("Renamed")
  expect files() == before and screen.lists(["deneme"], "deneme")
  expect screen.press("{rename_to("lale")}y").contains("Renamed deneme to lale.")
  expect files().keys() == ["lale.chart.txt", "lale.json"]
  expect io.read_text("shelf/lale.chart.txt") == chart.write("lale", Wall.new(opening_design))
}

test "neither a save nor a rename asks about a chart that's untouched or missing" {
  var screen = with_deneme()
  if each(true, false) { spoil("deneme.chart.txt", :removed) }
  (keys, message) = each(("o\r5s\r", "Saved deneme.json"), ("o{rename_to("lale")}", "Renamed"))
  expect screen.press(keys).contains(message)
}

test "the longest question fits a terminal of 80 by 24" {
  name = "w".repeat(245)
  _ = screen_after("s{name}\r")
  io.save("shelf/{name}.chart.txt", note)
  text = screen_after("5s{name}\r")
  expect text.contains("Something else") and text.contains("afresh.") and not text.contains("…")
  expect has_words(text, "y replace n rename escape back")
}

test "whatever was done to a design's files, one question covers all that would be lost" {
  set_time_limit(120s)
  var screen = with_deneme()
  _ = screen.press(each(ways_to_write))
  spoil("deneme.json", each(design_spoils))
  spoil("deneme.chart.txt", each(chart_spoils))
  before = copy Fs.files
  if not has_words(press_with_care(edit screen, "\r"), "y replace") { return }
  expect Fs.files == before

  answer = each("y", "n", "\x1b")
  text = press_with_care(edit screen, answer)
  expect if answer == "y" {
    text.contains("Saved") or text.contains("Renamed")
  } else {
    Fs.files == before
  }
}

test "a yes doesn't cover what came to be at stake while the question was open" {
  set_time_limit(120s)
  var screen = with_deneme()
  _ = screen.press(each(ways_to_write))
  if each(true, false) {
    spoil("deneme.chart.txt", :noted)
  } else {
    spoil("deneme.json", :holding(another))
  }

  if each(true, false) { spoil("deneme.chart.txt", :removed) }
  var text = press_with_care(edit screen, "\r")
  (file, spoils): (Literal, List<Spoil>) =
    each(("deneme.json", design_spoils), ("deneme.chart.txt", chart_spoils))
  spoil(file, each(spoils))
  for _ in 0..2 {
    if has_words(text, "y replace") { text = press_with_care(edit screen, "y") }
  }

  expect not has_words(text, "y replace")
}
