// Stops the built program, PROGRAM, while its folder is locked, and checks that it lives to print
// the design.
import exec
import io
import net
import settings
import tasks

fn wait_for(terminal: net.Conn, text: Str) {
  var output = List<u8>()
  while not output.contains(text) {
    more = tasks.limit_waits(30s, () => terminal.next()) catch _ { none }
    output.extend(more else panic("it didn't show {text}"))
  }
}

fn main() {
  io.make_folders("busy")
  _lock = io.lock("busy/")
  program = settings.program("PROGRAM") else panic("PROGRAM isn't set")
  options = exec.Start {
    input: :terminal,
    output: :terminal,
    rows: 24,
    columns: 80,
    input_permit: exec.any_input(),
  }

  :started(child) = exec.start("{program} busy", options) else panic("it didn't start")
  terminal = Exec.stream(child, :input) else panic("it has no terminal")
  wait_for(terminal, "Tile")
  terminal.add("1".bytes)
  wait_for(terminal, "not saved")
  :done = Exec.signal(child, :term, false) else panic("it can't be signaled")

  wait_for(terminal, `[["south_east",`)
  if not exec.wait_for_end(child) is :killed(_) { panic("it didn't end by the signal") }
}
