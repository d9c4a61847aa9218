// These tests run main on a simulated machine, since only that can end it as a signal does.
import unix { SignalKind }
import server/scenarios { HostProcess, becomes_true, start_command }
import ./main

// The disk is slow, so that the rescue takes a while.
fn with_unsaved_work(story: fn(HostProcess)) {
  scenarios.run(main.main, autostart: false, () => {
    window = start_command("", has_terminal: true)
    window.type_text("1")
    expect becomes_true(1s, () => window.terminal_output().contains("not saved"))
    scenarios.set_disk_fault(:slow(100ms))
    story(window)
  })
}

test "pressing Ctrl-C twice doesn't stop the rescue" with scenarios {
  with_unsaved_work(window => {
    window.type_text("\x03")
    scenarios.wait(50ms)

    // The second one comes as a signal if the terminal has been put back by then.
    window.signal(:int)
    expect window.wait_for_exit(10s) == 130
    expect scenarios.read_file("designs/unsaved.json") is not none
  })
}

const stops: List<SignalKind> = [:int, :term, :hup, :quit]

fn is_rescued() -> Bool {
  scenarios.read_file("designs/unsaved.json") is some(saved) and saved.contains(`[["south_east",`)
}

test "however it's stopped, and whenever it's stopped again, the work is rescued" with scenarios {
  with_unsaved_work(window => {
    if each(true, false) { window.type_text("\x03") } else { window.signal(each(stops)) }
    scenarios.wait(each(0ms, 50ms, 250ms))
    window.signal(each(stops))
    expect window.wait_for_exit(10s) is not none and is_rescued()
  })
}

test "a signal that comes during a save doesn't leave the design without its chart" with scenarios {
  with_unsaved_work(window => {
    window.type_text("sa\r")
    expect becomes_true(10s, () => window.terminal_output().contains("Saved a.json"))
    window.type_text("2s\r")
    scenarios.wait(200ms * each(0..8))
    window.signal(:term)
    expect window.wait_for_exit(10s) is not none
    expect scenarios.read_file("designs/a.chart.txt") is not none
  })
}
