// Saving a design, and the saves that are refused.
import file_details
import io
import system { FakeDisk, FakeLog }
import ../disk { Spoil, files, is_link, spoil }
import ../shelf
import ../window { Screen, has_words, right, with_deneme }

with Fs, Disk, FileInfo, FileControl = FakeDisk.new(), Log = FakeLog.new()

test "a design is saved under a name, and opens in another window" {
  var first = Screen.new(), second = Screen.new()
  expect second.press("o").contains("No designs are saved in shelf yet")
  expect first.press("7p").contains("Wall (not saved)")
  expect first.press("s çini \r").contains("Saved çini.json and çini.chart.txt in shelf")
  expect not first.press(right).contains("aved")

  expect second.press("o\r").contains("Wall: çini")
  _ = second.press("u")
  expect second.app.design() == first.app.design()
}

test "a bad name, a full disk or a damaged file is explained, and the work stays" {
  var screen = Screen.new()
  expect screen.press("1s../a\r").contains("A name can't")
  Fs.free_bytes = 0
  text = screen.press("\x15a\r")
  expect text.contains("Not saved:") and screen.app.has_unsaved_changes()

  Fs.free_bytes = 1_000_000
  expect screen.press("\r").contains("Saved a.json")
  spoil("a.json", :damaged)
  expect screen.press("o").contains("Save first?") and screen.press("d\r").contains("Can't open a")
  expect screen.app.design().tile.at(0, 0) == :south_east
}

test "a save that fails partway doesn't leave the older design counting as saved" {
  var screen = Screen.new()
  _ = screen.press("1sa\r")
  older = copy screen.app.design()

  // The disk fails later at each try, until that's after the design has been replaced.
  _ = screen.press("2s")
  var syncs = 0
  while shelf.load("shelf", "a") == older {
    Fs.syncs_before_failure = syncs
    expect screen.press("\r").contains("Not saved:")
    syncs += 1
  }

  _ = screen.escape()
  expect screen.press("u").contains("(not saved)") and screen.app.design() == older
  expect screen.press("q").contains("Save first?") and not screen.session.has_quit()

  Fs.syncs_before_failure = none
  _ = screen.press("s\ry")
  expect screen.session.has_quit() and shelf.load("shelf", "a") == older
}

test "the hidden files that a crash leaves aren't listed, and the next save removes them" {
  var screen = with_deneme()
  before = files()
  io.copy_file("shelf/deneme.chart.txt", "shelf/.new-chart")
  io.rename("shelf/deneme.chart.txt", "shelf/.old-chart")
  _ = screen.press("o")
  expect screen.lists(["deneme"], "deneme")
  expect screen.press("\rs\r").contains("Saved deneme.json") and files() == before
}

test "a terminal that's resized is filled, and the box keeps what was typed" {
  var screen = with_deneme()
  small = screen.frame_after("5slal")
  screen.session.resize((120, 40))
  large = screen.press("")
  expect large.lines()[0].char_count() == 120 and large.lines()[39].contains("q quit")
  expect has_words(large, "lal")

  screen.session.resize((80, 24))
  expect screen.frame_after("").runs() == small.runs()
  expect screen.press("e\r").contains("Saved lale.json")
}

test "a design whose files are links can only be saved under another name" {
  var screen = with_deneme()
  spoil("deneme.json", :near_link)
  spoil("deneme.chart.txt", :near_link)
  before = copy Fs.files
  text = screen.press("o\r5s\r")
  expect is_link("deneme.json") and is_link("deneme.chart.txt") and Fs.files == before
  expect text.contains("Not saved: deneme.json is a link.")
  expect screen.press("\x15lale\r").contains("Saved lale.json")
}

test "a save is refused, with no question, if just the chart is a link" {
  var screen = with_deneme()
  spoil("deneme.chart.txt", :far_link)
  before = copy Fs.files
  expect screen.press(each("o\r5s", "5sdeneme") + "\r")
    .contains("Not saved: deneme.chart.txt is a link.")
  expect is_link("deneme.chart.txt") and Fs.files == before
  _ = screen.escape()
  expect screen.press("q").contains("Save first?")
}

test "a yes doesn't replace a chart that became a link while the question was open" {
  var screen = with_deneme()
  spoil("deneme.chart.txt", :noted)
  _ = screen.press("o\r5s\r")
  spoil("deneme.chart.txt", each(:near_link, :far_link))
  expect screen.press("y").contains("is a link") and is_link("deneme.chart.txt")
}

const oddities: List<Spoil> = [
  :untouched,
  :noted,
  :private,
  :read_only,
  :unreadable,
  :full_folder,
  :near_link,
  :far_link,
  :broken_link,
]

// Tells each file from a copy of it, and has its permissions and the time of its last change.
fn shelf_entries() -> List<(Text, Int, Int, system.FileTime)> {
  io.list_names("shelf").map(file => {
    found = file_details.metadata("shelf/{file}", follow: false) else panic("it was listed")
    (file, found.inode, found.mode, found.modified)
  })
}

test "whatever its files are, a save leaves every link alone, and all else unless it succeeds" {
  set_time_limit(120s)
  var screen = with_deneme()
  _ = screen.press("o\r5s")
  spoil("deneme.json", each(oddities))
  spoil("deneme.chart.txt", each(oddities))

  // The disk may have no room, or room for the design but not for its chart.
  match each(0..3) {
    0 => {}
    1 => Fs.free_bytes = 0
    else => Fs.max_file_size = 1000
  }

  (contents, entries) = (copy Fs.files, shelf_entries())
  links = io.list_names("shelf").filter(file => is_link(file))
  var text = screen.press("\r")
  if not links.is_empty() { expect links.any(file => text.contains("{file} is a link")) }
  if has_words(text, "y replace") { text = screen.press("y") }

  if text.contains("Saved deneme.json") {
    expect links.is_empty() and files().keys() == ["deneme.chart.txt", "deneme.json"]
  } else {
    expect text.contains("Not saved") and Fs.files == contents and shelf_entries() == entries
  }
}
