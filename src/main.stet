// onetile [FOLDER]
//
// Runs the pattern toy on the terminal until the painter quits.
import cli
import io
import screen_io { ScreenIo }
import terminal
import extra/term_ui as ui
import ./app { App }
import ./shelf
import ./view

// Shows what one tile becomes when it covers a wall.
data Options {
  folder: cli.File?,  // where designs and their charts are kept, if not in ./designs
}

Options is cli.Cli { folder as "FOLDER" }

// How long the program has to finish after a signal such as SIGTERM.
const time_to_stop = 5s

// Takes over the terminal, runs the view until it ends, and then puts the terminal back.
fn run_on_screen(edit app: App, folder: Path) -> ui.Ending {
  (ending, received) = terminal.full_screen(time_to_stop, screen => with ScreenIo = screen.io() {
    ui.run(
      edit app,
      ui.Options { uses_mouse: false },
      (edit draft, edit provider) => with ui.View = edit provider { view.show(edit draft, folder) },
    )
  })

  // If a signal stopped the program, it exits by that signal once main has returned.
  if received is some(signal) { Signals.exit_with_signal(signal) }
  ending
}

// Keeps the work of a painter who was never asked about it. Returns whether it was saved.
fn rescue(app: App, folder: Path) -> Bool {
  name = shelf.rescue(folder, app.wall) catch e {
    Log.line("onetile: can't save your changes, so the design is printed here: {e}")
    Console.print(shelf.encode(app.design()))
    return false
  }

  Log.line("onetile: your changes are saved as {name}")
  true
}

fn main() -> u8 {
  options = cli.read<Options>("onetile") catch e { return cli.report(e) }
  folder: Path = if options.folder is some(named) { named.path() } else { "designs" }
  var app = App.new()
  exit_code: u8 = match run_on_screen(edit app, folder) {
    :quit => 0
    :interrupted => 130  // as a shell reports Ctrl-C
  } catch e {
    io.report(1, "onetile: can't use the terminal: {e}")
  }

  if not app.has_quit and app.would_lose_work(folder) and not rescue(app, folder) { return 1 }
  exit_code
}
