// Renaming a design from the list.
import io
import system { FakeDisk, FakeLog }
import ../app { Pick }
import ../chart
import ../design { opening_design }
import ../disk { Spoil, files, is_link, note, spoil }
import ../shelf
import ../wall { Wall }
import ../window { Screen, down, has_words, measure, rename_to, right, screen_after, with_deneme }

with Fs, Disk, FileInfo, FileControl = FakeDisk.new(), Log = FakeLog.new()

// Saves three different designs from another window, and then starts afresh. The last one has a
// real wall, which doesn't start from the table's top left.
fn with_three_designs() -> Screen {
  _ = screen_after("1sdeneme\r2s\x15karanfil\r3{measure("1850 1000")}\t{right}fs\x15zambak\r")
  Screen.new()
}

test "n renames the selected design, without opening it" {
  var screen = with_three_designs()
  (before, deneme) = (files(), shelf.load("shelf", "deneme"))
  expect screen.press("o").contains("n rename")
  text = screen.press(rename_to("lale"))
  expect text.contains("Renamed deneme to lale.")
  expect screen.lists(["karanfil", "lale", "zambak"], "lale")

  others = ["karanfil.chart.txt", "karanfil.json", "zambak.chart.txt", "zambak.json"]
  expect files().size == 6 and others.all(file => files()[file] == before[file])
  expect files().has("lale.json")
  expect io.read_text("shelf/lale.chart.txt").starts_with("Setter's chart: lale\n")
  expect screen.app.design() == opening_design and not text.contains("Wall:")
  expect screen.press("\r").contains("Wall: lale") and screen.app.design() == deneme
}

test "the title and s follow a rename of the open design, and u doesn't reverse it" {
  var screen = with_three_designs()
  _ = screen.press("o{down}\ro{down}{rename_to("gül")}")
  text = screen.escape()
  expect text.contains("Wall: gül ─") and screen.press("u") == text
  expect screen.press("7s").count("gül") == 2
  expect screen.press("\r").contains("Saved gül.json")
  expect not files().has("karanfil.json") and not files().has("karanfil.chart.txt")
  _ = screen.press("q")
  expect screen.session.has_quit()
}

test "spaces around a new name are dropped, and the open design keeps its own name" {
  var screen = with_three_designs()
  _ = screen.press("o{down}\ro{down}{down}{rename_to("  çini 2  ")}")
  expect screen.escape().contains("Wall: karanfil ─")
  expect files().has("çini 2.json") and files().has("çini 2.chart.txt") and files().size == 6
  _ = screen.press("q")
  expect screen.session.has_quit()
}

test "a new name that's not allowed, or is taken, is refused, and what was typed stays" {
  var screen = with_three_designs()
  before = files()
  bad = "A name can't be empty, begin with a dot"
  (typed, message) = each(
    ("", bad),
    (".gizli", bad),
    ("a/b", bad),
    ("karanfil", "Something else is saved as karanfil."),
  )
  text = screen.press("o{rename_to(typed)}")
  expect text.contains(message)
    and screen.app.dialog == :name(:rename(Pick { name: "deneme" }), typed)
  expect typed.is_empty() or has_words(text, typed)
  expect not screen.escape().contains(message)
  expect screen.lists(["deneme", "karanfil", "zambak"], "deneme") and files() == before
}

test "the box offers the present name, and entering that, or Esc, changes nothing" {
  var screen = with_three_designs()
  spoil("deneme.chart.txt", :holding(note))
  before = files()
  row = each(0..3)
  list = screen.press("o{down.repeat(row)}")
  expect has_words(screen.press("n"), ["deneme", "karanfil", "zambak"][row])
  _ = screen.press(each("\r", "  \r", "2\x1b"))
  expect screen.press("") == list and files() == before
}

test "a name that was given spaces by hand keeps them until they're deleted" {
  var screen = with_three_designs()
  io.rename("shelf/deneme.json", "shelf/deneme .json")
  spoil("deneme.chart.txt", :removed)
  before = files()
  expect not screen.press("on\r").contains("Renamed") and files() == before
  expect screen.press("n\x7f\r").contains("Renamed") and files().has("deneme.json")
}

test "a renamed design keeps its real wall, and has the chart that saving it would write" {
  var screen = with_three_designs()
  zambak = shelf.load("shelf", "zambak")
  expect screen.press("o{down}{down}{rename_to("hamam")}\r").contains(" A↑ *B↑")
  expect screen.app.design() == zambak and zambak.site?.measurements.width == 1850
  renamed = files()
  spoil("hamam.chart.txt", :removed)
  expect screen.press("s\r").contains("Saved hamam.json") and files() == renamed
}

test "renaming a design and then back leaves every file as it was" {
  var screen = with_three_designs()
  before = files()
  expect screen.press("o{rename_to("lale")}{rename_to("deneme")}").contains("lale to deneme.")
  expect files() == before
}

test "a rename removes a chart that's a link, and keeps what it led to" {
  var screen = with_deneme()
  (link, target): (Spoil, Path) =
    each((:near_link, "shelf/orders/deneme.chart.txt"), (:far_link, "setter/deneme.chart.txt"))
  spoil("deneme.chart.txt", link)
  before = io.read(target)

  // A link out of the folder can't be read, so it may have notes.
  var text = screen.press("o{rename_to("lale")}")
  if link is :far_link {
    expect text.contains("deneme.chart.txt") and is_link("deneme.chart.txt")
    text = screen.press("y")
  }

  expect text.contains("Renamed deneme to lale.")
  expect not io.exists("shelf/deneme.chart.txt") and not is_link("lale.chart.txt")
  expect io.read_text("shelf/lale.chart.txt") == chart.write("lale", screen.app.editor.wall)
  expect io.read(target) == before
}

test "a rename neither saves nor loses the changes on the wall, or their history" {
  var screen = with_three_designs()
  deneme = shelf.load("shelf", "deneme")
  _ = screen.press("o\r7od{rename_to("lale")}")
  expect screen.escape().contains("Wall: lale (not saved)")
  expect screen.app.design().tile.at(0, 0) == :across_over
  expect io.read_text("shelf/lale.chart.txt") == chart.write("lale", Wall.new(deneme))
  expect screen.press("u").contains("Wall: lale ─") and screen.app.design() == deneme
}

test "after a rename, the list shows what other windows have done to the folder" {
  var screen = with_three_designs()
  _ = screen.press("on")
  _ = screen_after("7sbulut\ro{down}{down}{rename_to("nar")}")
  spoil("zambak.json", :removed)
  _ = screen.press("\x15lale\r")
  expect screen.lists(["bulut", "lale", "nar"], "lale")
}

test "a window whose design was renamed by another asks before it quits" {
  var screen = with_three_designs()
  _ = screen.press("o\r")
  _ = screen_after("o{rename_to("lale")}")
  expect screen.press("q").contains("Save first?") and not screen.session.has_quit()
}

test "a rename that fails is explained, and the open design keeps its name" {
  var screen = with_three_designs()
  _ = screen.press("o\ron")
  match each(0..3) {
    0 => Fs.free_bytes = 0
    1 => spoil("deneme.json", :damaged)
    else => spoil("deneme.json", :removed)
  }

  before = files()
  text = screen.press("\x15lale\r")
  expect text.contains("Not renamed") and text.contains("Wall: deneme")
  expect screen.app.dialog == :name(:rename(Pick { name: "deneme" }), "lale") and files() == before
  _ = screen.escape()
  expect screen.app.dialog == :open(shelf.names("shelf"), 0, false)
}

test "if the old chart can't be removed, the list says so, and the title follows the design" {
  var screen = with_three_designs()
  spoil("deneme.chart.txt", :full_folder)
  text = screen.press("o\ro{rename_to("lale")}y")
  expect text.contains("Renamed, but the old chart may be left") and text.contains("Wall: lale")
  expect screen.lists(["karanfil", "lale", "zambak"], "lale")
}

test "in a long list, a renamed design is in view with the message and the keys, at 80 by 24" {
  for number in 10..40 {
    shelf.save("shelf", "design {number}", Wall.new(opening_design))
  }

  var screen = Screen.new()
  name = "z".repeat(each(4, 40, 240))
  text = screen.press("o{rename_to(name)}")
  expect text.contains("Renamed design 10 to") and not has_words(text, "design 11")
  expect has_words(text, "design 39") and has_words(text, "n rename")

  box = screen.press("n/\r")
  expect box.contains("A name can't") and box.count("back") == 1 and not box.contains("…")
}
