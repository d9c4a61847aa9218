// The program's window, for tests to type into and read. Its designs are in the folder "shelf".
import extra/term_ui as ui
import extra/tui { Frame }
import ./app { App }
import ./view

pub const up = "\x1b[A"
pub const down = "\x1b[B"
pub const right = "\x1b[C"
pub const left = "\x1b[D"

// The keys that open the box, retype its first few numbers, and apply them. Each cut is a number of
// steps to the right of the one that's shown.
pub fn measure(numbers: Str, cut_across: Int = 0, cut_down: Int = 0) -> Text {
  typed = numbers.words().list()
  fields = List.filled_by(5, i => if i < typed.size { "\x15{typed[i]}" } else { "" })
  cuts =
    [cut_across, cut_down].map(steps => (if steps < 0 { left } else { right }).repeat(steps.abs()))
  "w{(fields + cuts).join("\t")}\r"
}

pub fn rename_to(typed: Str) -> Text { "n\x15{typed}\r" }

// A Session runs the view with no terminal.
pub data Screen { app: App, session: ui.Session }

pub fn Screen.new(size: (Int, Int) = (80, 24)) -> Screen {
  Screen { app: App.new(:true_color), session: ui.Session.new(size) }
}

pub fn Screen.frame_after(edit self, keys: Str) -> Frame {
  @session.send_keys(keys, uses_alt: false)
  @session.render((edit provider) => with ui.View = edit provider { view.show(edit @app, "shelf") })
}

// Returns the text on the screen after these keys are typed.
pub fn Screen.press(edit self, keys: Str) -> Text { @frame_after(keys).text() }

pub fn Screen.escape(edit self) -> Text {
  @session.send_event(:key(:escape, :plain))
  @press("")
}

pub fn Screen.marker(self) -> (Int, Int) { @app.editor.marker.place() }

// Whether the list is open with just these names, and with that one selected.
pub fn Screen.lists(edit self, names: [Str], selected: Str) -> Bool {
  text = @press("")
  :open(listed, row, _) = @app.dialog else return false
  listed.join("/") == names.join("/")
    and listed[row] == selected
    and names.all(name => has_words(text, name))
}

pub fn screen_after(keys: Str) -> Text {
  var screen = Screen.new()
  screen.press(keys)
}

// Saves the opening design from another window, and then starts afresh.
pub fn with_deneme() -> Screen {
  _ = screen_after("sdeneme\r")
  Screen.new()
}

// Whether a line has these words in a row, however far apart.
pub fn has_words(text: Str, words: Str) -> Bool {
  text.replace("│", " ")
    .lines()
    .any(line => " {line.words().list().join(" ")} ".contains(" {words} "))
}
