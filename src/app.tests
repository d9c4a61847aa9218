import io
import sim
import system { FakeDisk, FakeLog }
import ./cell { Cell }
import ./disk { spoil }

with Fs, Disk, FileInfo, FileControl = FakeDisk.new(), Log = FakeLog.new()

fn is_on_disk(app: App) -> Bool {
  Fs.files.get("shelf/a.json") == shelf.encode(app.design()).bytes
}

test "whatever fails in a save, a design only counts as saved if it's the one in the file" {
  var app = App.new(:true_color)
  app.editor.paint(:across)
  app.save_as("shelf", "a")
  expect not app.has_unsaved_changes() and is_on_disk(app)

  app.editor.paint(:upright)
  simulate(() => app.save_as("shelf", "a"))
  expect app.has_unsaved_changes() or is_on_disk(app)
  app.editor.undo()
  expect app.has_unsaved_changes() or is_on_disk(app)
}

test "a failed save under another name leaves the design saved" {
  var app = App.new(:true_color)
  app.editor.paint(:across)
  app.save_as("shelf", "a")
  Fs.free_bytes = 0
  app.save_as("shelf", "b")
  expect app.notice?.is_error == true and not app.has_unsaved_changes()
}

// What a painter may do in a window, or to a file behind every window's back.
type Act = paint(Cell) | undo | save | replace | open | remove_file | damage_file

data Turn { in_second_window: Bool, under_second_name: Bool, act: Act }

fn play(edit app: App, act: Act, name: Name) {
  file: Literal = if name == "a" { "a.json" } else { "b.json" }
  match act {
    :paint(cell) => app.editor.paint(cell)
    :undo => app.editor.undo()
    :save => app.save_as("shelf", name)
    :replace => app.save("shelf", name, Consent { replacing: :anything })
    :open => app.open("shelf", name)
    :remove_file => spoil(file, :removed)
    :damage_file => spoil(file, :damaged)
  }
}

fn leaves_unasked(take app: App, leaving: Leaving) -> Bool {
  app.dialog = :closed
  app.ask_to_leave("shelf", leaving)
  app.dialog is not :unsaved(_)
}

test "whatever two windows do, one only leaves unasked if its design can be had again" (
  turns: List<Turn>,
  leaving: Leaving,
) {
  var windows = [App.new(:true_color), App.new(:true_color)]
  for edit app in windows { app.editor.paint(:across) }
  for edit app in windows { app.save_as("shelf", "a") }
  expect windows.all(app => leaves_unasked(app, leaving))

  for turn in turns.first_items(12) {
    name: Name = if turn.under_second_name { "b" } else { "a" }
    play(edit windows[if turn.in_second_window { 1 } else { 0 }], turn.act, name)
    for app in windows {
      expect not leaves_unasked(app, leaving)
        or Fs.files.values().has(shelf.encode(app.design()).into_bytes())
    }
  }
}

test "whichever call fails in a rename, the open design is still saved, under the name in its title" {
  var app = App.new(:true_color)
  app.editor.paint(:across)
  app.save_as("shelf", "a")
  Fs.failing_calls = [each(0..=80)]
  app.rename("shelf", Pick { name: "a" }, "b")
  Fs.failing_calls = []
  app.check_file("shelf")
  expect app.saved?.name == shelf.names("shelf")[0] and not app.has_unsaved_changes()
}

// The designs in the folder, whatever they're called.
fn contents() -> List<Text> {
  shelf.names("shelf").map(name => io.read_text("shelf/{name}.json")).sorted()
}

test "whatever two windows have done, a rename loses no design, and lists what's there" (
  turns: List<Turn>,
) {
  var windows = [App.new(:true_color), App.new(:true_color)]
  for edit app in windows { app.save_as("shelf", "a") }
  for turn in turns.first_items(12) {
    (name, other): (Name, Name) = if turn.under_second_name { ("b", "a") } else { ("a", "b") }
    edit app = windows[if turn.in_second_window { 1 } else { 0 }]
    play(edit app, turn.act, name)

    before = contents()
    app.dialog = :closed
    app.rename("shelf", Pick { name }, other)
    expect contents() == before
    if app.dialog is :open(listed, row, _) {
      expect listed == shelf.names("shelf") and listed[row] == other
    }

    expect app.design() == opening_design
      or not leaves_unasked(app, :to_quit)
      or before.has(shelf.encode(app.design()))
  }
}
