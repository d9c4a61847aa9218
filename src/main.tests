// These tests run the real main on a fake terminal. Time is simulated, so waiting takes no time.
import sockets { FakeSignals }
import system { FakeDisk, FakeEnv, FakeLog, FakeStdin, FakeStdout }
import tasks
import unix { FakeTerminal }
import extra/tui
import ./readback

with Env = FakeEnv.new(),
  Fs, Disk, FileInfo, FileControl = FakeDisk.new(),
  Log = FakeLog.new(),
  Signals = FakeSignals.new(),
  Stdin = FakeStdin { input: [], stays_open: true },
  Stdout, Console = FakeStdout.new(),
  Terminal = FakeTerminal.new()

test "q quits, and the terminal is put back" {
  // If the q were lost, the program would rightly keep running.
  run_as_written()
  Stdin.after(2s, "q")
  expect main() == 0 and Terminal.mode is :normal
  expect Stdout.out.contains("Tile")
}

test "Ctrl-C isn't a success" {
  run_as_written()
  Stdin.after(1s, "\x03")
  expect main() == 130
}

test "the terminal is put back after SIGTERM" {
  run_as_written()  // If the signal were lost, the program would rightly keep running.
  Signals.after(1s, :term)
  _ = main()
  expect Terminal.mode is :normal and Signals.exit_signal == :term
}

test "it says so if there's no terminal" {
  Terminal.attached = false
  expect main() == 1 and Log.lines.any(line => line.contains("can't use the terminal"))
}

fn first_cell(name: shelf.Name) -> Text { shelf.load("designs", name).tile.at(0, 0).symbol }

test "work that's interrupted is saved under a new name each time" {
  run_as_written()
  Stdin.after(1s, "1\x03")
  expect main() == 130 and Log.lines.any(line => line.contains("saved as unsaved"))

  Stdin.after(1s, "2")
  Signals.after(2s, :hup)
  _ = main()
  expect first_cell("unsaved") == "╭" and first_cell("unsaved-2") == "╮"
}

test "an interrupted design is rescued if its file was removed after the save" {
  run_as_written()
  Stdin.after(1s, "1sa\r")
  Stdin.after(3s, "\x03")
  _ = tasks.cancel_when(main, () => {
    _ = tasks.sleep(2s)
    io.remove("designs/a.json")
    _ = tasks.sleep(1m)
  })

  expect first_cell("unsaved") == "╭"
}

test "a colleague's rescued work, which can't be read, doesn't stop a rescue" {
  run_as_written()
  Fs.files["designs/unsaved.json"] = []
  Fs.denied = ["designs/unsaved.json"]
  Stdin.after(1s, "1")
  Signals.after(2s, :hup)
  _ = main()
  expect first_cell("unsaved-2") == "╭"
}

test "work that can't be saved is printed" {
  run_as_written()
  Fs.free_bytes = 0
  Stdin.after(1s, "7\x03")
  expect main() == 1 and Stdout.out.contains(`[["across_over",`)
}

test "work that's discarded isn't saved" {
  run_as_written()
  Stdin.after(1s, "1qd")
  expect main() == 0 and shelf.names("designs").is_empty()
}

test "designs are kept in the folder that's named" {
  run_as_written()
  Env.arguments = ["workshop"]
  Stdin.after(1s, "1sa\rq")
  expect main() == 0 and shelf.names("workshop") == ["a"] and shelf.names("designs").is_empty()
}

test "with 16 colors, no ribbon is drawn in the ground's blue" {
  run_as_written()
  Env.vars["TERM"] = each("xterm", "screen")

  // The marker is on a loop, on a band, or on a wall that has broken ribbons.
  Stdin.after(1s, each("\t\t", "\t\t\x1b[B", "5\t\t") + each("", "z", "zz"))
  Stdin.after(2s, "\x03")
  _ = main()

  var pane = tui.Pane.new(80, 24, 0)
  _ = pane.push(Stdout.out.cut_bytes("\x1b[?1049l").0)
  glyphs = readback.glyphs(pane.frame(0)).flat_map(row => row)
  expect glyphs.any(((char, style)) => char == ' ' and style.background == :blue)
  expect glyphs.all(((char, style)) => char == ' ' or style.color != :blue)
}
