// Types the largest design and wall into the built program, PROGRAM, on a large terminal of its
// own, and checks what it draws and saves.
import exec
import io
import settings
import tasks
import extra/tui
import ./emulator { wait_for }

fn main() {
  program = settings.program("PROGRAM") else panic("PROGRAM isn't set")
  options = exec.Start {
    input: :terminal,
    output: :terminal,
    rows: 70,
    columns: 240,
    input_permit: exec.any_input(),
  }

  :started(child) = exec.start(program, options) else panic("it didn't start")
  terminal = Exec.stream(child, :input) else panic("it has no terminal")
  var screen = tui.Pane.new(240, 70, 0)
  wait_for(terminal, edit screen, "Tile 4×4")

  // A tile of 8 by 8 crossings, in a table of 4 by 4, has a band along every row and column.
  row = "7\x1b[C8\x1b[C".repeat(4) + "\x1b[B"
  terminal.add("++++pppp{row.repeat(8)}".bytes)
  wait_for(terminal, edit screen, "64 endless bands")
  terminal.add("sweave\r".bytes)
  wait_for(terminal, edit screen, "Saved weave.json")
  chart = io.read_text("designs/weave.chart.txt")
  if not chart.contains("0 closed loops, 64 endless bands") { panic("the chart is wrong: {chart}") }

  terminal.add("x".bytes)
  wait_for(terminal, edit screen, "0 endless bands")
  terminal.add("od\r".bytes)
  wait_for(terminal, edit screen, "64 endless bands")

  // The largest wall, of the smallest tiles, with the most spares.
  terminal.add("w\x1520000\t\x1520000\t\x1550\t\x150\t\x1550\r".bytes)
  wait_for(terminal, edit screen, "400 across and 400 down. Paint 240000 A and 0 B.")
  terminal.add("1\t\teee".bytes)
  wait_for(terminal, edit screen, "column 400, row 400")
  terminal.add("\t\x1b[C2s\r".bytes)
  wait_for(terminal, edit screen, "Saved weave.json")
  plan = io.read_text("designs/weave.chart.txt")
  if not plan.contains("Paint 120000 A and 120000 B") { panic("the order is wrong") }
  if plan.lines().any(line => line.char_count() > 80) { panic("the plan is too wide") }

  // Its chart's name is the longest that most disks allow. One more letter is too many.
  longest = "w".repeat(245)
  terminal.add("on\x15{longest}w\r".bytes)
  wait_for(terminal, edit screen, "Not renamed")
  terminal.add("\x7f\r".bytes)
  wait_for(terminal, edit screen, "Renamed weave to")
  files = io.list_names("designs")
  if files != ["{longest}.chart.txt", "{longest}.json"] { panic("the folder holds {files}") }

  terminal.add("n\x15weave\r".bytes)
  wait_for(terminal, edit screen, "to weave.")
  if io.read_text("designs/weave.chart.txt") != plan { panic("renaming changed the chart") }

  terminal.add("\rq".bytes)

  // Read to the end, since it can't end while the terminal's buffer is full.
  while tasks.limit_waits(10s, () => terminal.next()) is not none {}
  if not exec.wait_for_end(child) is :exited(0) { panic("it didn't end cleanly") }
}
