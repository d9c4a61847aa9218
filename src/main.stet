// onetile [FOLDER]
//
// Runs the pattern toy on the terminal until the painter quits.
import cli
import io
import screen_io { ScreenIo }
import sockets
import tasks
import terminal
import unix { SignalKind }
import extra/term_ui as ui
import ./app { App }
import ./outbox { Backlog, Outbox, Unsent }
import ./shelf
import ./view

// Shows what one tile becomes when it covers a wall.
data Options {
  folder: cli.File?,  // where designs and their charts are kept, if not in ./designs
}

Options is cli.Cli { folder as "FOLDER" }

const stop_signals: List<SignalKind> = [:int, :term, :hup, :quit]

// Runs the view until it ends, and rescues any unsaved work without waiting for the terminal.
// Returns how the view ended, and sets `is_lost` if the rescue failed.
fn run_view(edit app: App, folder: Path, edit is_lost: Bool) -> ui.Ending {
  ending = with ScreenIo = Outbox {} {
    ui.run(
      edit app,
      ui.Options { uses_mouse: false },
      (edit draft, edit provider) => with ui.View = edit provider { view.show(edit draft, folder) },
    )
  }

  // Neither the signal that ended the view nor another one can stop this.
  sockets.ignore_signals(stop_signals, () => tasks.uncanceled(forever, () => {
    if not app.has_quit { app.check_file(folder) }
    is_lost = not app.has_quit and app.has_unsaved_changes() and not rescue(app, folder)
    _ = outbox.wait_until_sent()
  }))

  ending
}

// Keeps the work of a painter who was never asked about it. Returns whether it was saved.
fn rescue(app: App, folder: Path) -> Bool {
  name = shelf.rescue(folder, app.editor.wall) catch e {
    Log.line("onetile: can't save your changes, so the design is printed here: {e}")
    return false
  }

  Log.line("onetile: your changes are saved as {name}")
  true
}

// Takes over the terminal, runs the view, and then puts the terminal back. Returns the exit code,
// and any signal that the program should end by instead.
fn run(folder: Path) -> (u8, SignalKind?) {
  var app = App.new(terminal.palette(:output)), is_lost = false

  // A signal sets no time limit, since a frozen terminal may take any time to come back.
  (exit_code, received): (u8, SignalKind?) = terminal.full_screen(forever, screen => {
    with ScreenIo = screen.io(), Unsent = Backlog.new() {
      ending = outbox.send_during(() => run_view(edit app, folder, edit is_lost))
      if ending is :quit { u8(0) } else { 130 }  // as a shell reports Ctrl-C
    }
  }) catch e {
    (io.report(1, "onetile: can't use the terminal: {e}"), none)
  }

  if is_lost { Console.print(shelf.encode(app.design())) }
  (if is_lost { 1 } else { exit_code }, received)
}

fn main() -> u8 {
  options = cli.read<Options>("onetile") catch e { return cli.report(e) }
  folder: Path = if options.folder is some(named) { named.path() } else { "designs" }

  // The screen still gets these signals while it's shown. Once it's gone, none can stop the print.
  (exit_code, received) = sockets.ignore_signals(stop_signals, () => run(folder))

  if received is some(signal) { Signals.exit_with_signal(signal) }
  exit_code
}
