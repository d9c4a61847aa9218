// onetile [FOLDER]
//
// Runs the pattern toy on the terminal until the painter quits.
import cli
import io
import screen_io { ScreenIo }
import sockets
import terminal
import unix { SignalKind }
import extra/term_ui as ui
import ./app { App }
import ./shelf
import ./view

// Shows what one tile becomes when it covers a wall.
data Options {
  folder: cli.File?,  // where designs and their charts are kept, if not in ./designs
}

Options is cli.Cli { folder as "FOLDER" }

// How long the view has to finish after a signal such as SIGTERM.
const time_to_stop = 5s

// Takes over the terminal, runs the view until it ends, and then puts the terminal back. Returns
// how it ended, and any signal that stopped it.
fn run_on_screen(edit app: App, folder: Path) -> (ui.Ending, SignalKind?) {
  terminal.full_screen(time_to_stop, screen => with ScreenIo = screen.io() {
    ui.run(
      edit app,
      ui.Options { uses_mouse: false },
      (edit draft, edit provider) => with ui.View = edit provider { view.show(edit draft, folder) },
    )
  })
}

// Keeps the work of a painter who was never asked about it. Returns whether it was saved.
fn rescue(app: App, folder: Path) -> Bool {
  name = shelf.rescue(folder, app.wall) catch e {
    Log.line("onetile: can't save your changes, so the design is printed here: {e}")
    Console.print(shelf.encode(app.design()))
    return false
  }

  Log.line("onetile: your changes are saved as {name}")
  true
}

// Returns the exit code, and any signal that the program should end by instead.
fn run(folder: Path) -> (u8, SignalKind?) {
  var app = App.new(terminal.palette(:output))
  (exit_code, received): (u8, SignalKind?) = match run_on_screen(edit app, folder) {
    (:quit, signal) => (0, signal)
    (:interrupted, signal) => (130, signal)  // as a shell reports Ctrl-C
  } catch e {
    (io.report(1, "onetile: can't use the terminal: {e}"), none)
  }

  is_lost = not app.has_quit and app.would_lose_work(folder) and not rescue(app, folder)
  (if is_lost { 1 } else { exit_code }, received)
}

fn main() -> u8 {
  options = cli.read<Options>("onetile") catch e { return cli.report(e) }
  folder: Path = if options.folder is some(named) { named.path() } else { "designs" }

  // The screen still gets these signals while it's shown. Once it's gone, none can stop the rescue.
  (exit_code, received) = sockets.ignore_signals([:int, :term, :hup, :quit], () => run(folder))

  // This starts a countdown to the signal's exit, so it has to come after the rescue.
  if received is some(signal) { Signals.exit_with_signal(signal) }
  exit_code
}
