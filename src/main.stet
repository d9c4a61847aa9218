// onetile [FOLDER]
//
// Runs the pattern toy on the terminal until the painter quits.
import cli
import io
import screen_io { ScreenIo }
import sockets
import tasks
import terminal
import unix { SignalKind }
import extra/term_ui as ui
import ./app { App }
import ./outbox { Outbox, ScreenViaOutbox }
import ./shelf
import ./view

// Shows what one tile becomes when it covers a wall.
data Options {
  folder: cli.File?,  // where designs and their charts are kept, if not in ./designs
}

Options is cli.Cli { folder as "FOLDER" }

const stop_signals: List<SignalKind> = [:int, :term, :hup, :quit]

fn run_view(edit app: App, folder: Path) -> ui.Ending {
  with ScreenIo = ScreenViaOutbox {} {
    ui.run(
      edit app,
      ui.Options { uses_mouse: false },
      (edit draft, edit provider) => with ui.View = edit provider { view.show(edit draft, folder) },
    )
  }
}

// Neither the signal that ended the view nor another one can stop this.
fn rescue_and_finish_drawing(edit app: App, folder: Path) {
  sockets.ignore_signals(stop_signals, () => tasks.uncanceled(forever, () => {
    {
      if app.rescue(folder) is some(name) { Log.line("onetile: your changes are saved as {name}") }
    } catch e {
      Log.line("onetile: can't save your changes, so the design is printed here: {e}")
    }

    _ = outbox.wait_until_sent()
  }))
}

// Runs the view, and then ends in this order: it rescues any unsaved work, waits for the terminal,
// puts that back, and prints the work if it's still unsaved. Returns the exit code, and any signal
// that the program should end by instead.
fn run(folder: Path) -> (u8, SignalKind?) {
  var app = App.new(terminal.palette(:output))

  // A signal sets no time limit, since a frozen terminal may take any time to come back.
  (exit_code, received): (u8, SignalKind?) = terminal.full_screen(forever, screen => {
    with ScreenIo = screen.io(), Outbox = outbox.new() {
      outbox.send_during(() => {
        ending = run_view(edit app, folder)
        rescue_and_finish_drawing(edit app, folder)
        if ending is :quit { u8(0) } else { 130 }  // as a shell reports Ctrl-C
      })
    }
  }) catch e {
    (io.report(1, "onetile: can't use the terminal: {e}"), none)
  }

  if not app.needs_rescue() { return (exit_code, received) }
  Console.print(shelf.encode(app.design()))
  (1, received)
}

fn main() -> u8 {
  options = cli.read<Options>("onetile") catch e { return cli.report(e) }
  folder: Path = if options.folder is some(named) { named.path() } else { "designs" }

  // The screen still gets these signals while it's shown. Once it's gone, none can stop the print.
  (exit_code, received) = sockets.ignore_signals(stop_signals, () => run(folder))

  if received is some(signal) { Signals.exit_with_signal(signal) }
  exit_code
}
