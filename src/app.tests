import sim
import system { FakeDisk, FakeLog }

with Fs, Disk, FileInfo, FileControl = FakeDisk.new(), Log = FakeLog.new()

fn is_on_disk(app: App) -> Bool {
  Fs.files.get("shelf/a.json") == shelf.encode(app.design()).bytes
}

test "whatever fails in a save, a design only counts as saved if it's the one in the file" {
  var app = App.new()
  app.paint(:across)
  app.save_as("shelf", "a")
  expect not app.has_unsaved_changes() and is_on_disk(app)

  app.paint(:upright)
  simulate(() => app.save_as("shelf", "a"))
  expect app.has_unsaved_changes() or is_on_disk(app)
  app.undo()
  expect app.has_unsaved_changes() or is_on_disk(app)
}

test "a failed save under another name leaves the design saved" {
  var app = App.new()
  app.paint(:across)
  app.save_as("shelf", "a")
  Fs.free_bytes = 0
  app.save_as("shelf", "b")
  expect app.notice?.is_error == true and not app.has_unsaved_changes()
}
