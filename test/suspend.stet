// Suspends the built program, PROGRAM, under a shell, and brings it back. A simulated machine has
// no job control, and resumes it at once.
import exec
import io
import extra/tui
import ./emulator { wait_for }

fn main() {
  options = exec.Start {
    input: :terminal,
    output: :terminal,
    error: :terminal,
    rows: 24,
    columns: 80,
    input_permit: exec.any_input(),
  }

  :started(shell) = exec.start("sh -i", options) else panic("it didn't start")
  terminal = Exec.stream(shell, :input) else panic("it has no terminal")
  var screen = tui.Pane.new(80, 24, 0)
  terminal.add("\"$PROGRAM\"\r".bytes)
  wait_for(terminal, edit screen, "q quit")
  terminal.add("5".bytes)
  wait_for(terminal, edit screen, "2 broken ribbons")
  before = screen.frame(0).runs()

  terminal.add("\x1a".bytes)
  wait_for(terminal, edit screen, "Stopped")
  if screen.frame(0).text().contains("Tile") { panic("the terminal wasn't put back") }

  // The shell will end with the program's exit code.
  terminal.add("fg; exit\r".bytes)
  wait_for(terminal, edit screen, "q quit")
  if screen.frame(0).runs() != before { panic("the screen changed to {screen.frame(0).text()}") }

  terminal.add("uq".bytes)
  wait_for(terminal, edit screen, "Stopped")  // The shell's screen is back.
  if not exec.wait_for_end(shell) is :exited(0) { panic("it didn't end cleanly") }
  if io.exists("designs") { panic("something was written") }
}
