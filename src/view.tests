// A Session runs the view with no terminal.
type Screen { app: App, session: ui.Session }

fn Screen.new(size: (Int, Int) = (80, 24)) -> Screen {
  Screen { app: App.new(), session: ui.Session.new(size) }
}

// Returns the text on the screen after these keys are typed.
fn Screen.press(edit self, keys: Str) -> Text {
  @session.send_keys(keys, uses_alt: false)
  @session.render((edit provider) => with ui.View = edit provider { show(edit @app) }).text()
}

fn screen_after(keys: Str) -> Text {
  var screen = Screen.new()
  screen.press(keys)
}

test "the wall is glazed at first, and can be zoomed out to lines" {
  expect screen_after("").contains("██") and not screen_after("zz").contains("██")
  expect screen_after("zzz") == screen_after("")
}

test "the counts don't depend on how much of the wall fits" {
  var screen = Screen.new((80, each(4, 24, 100)))
  expect screen.press(each("", "z", "zz")).contains("0 broken ribbons")
}
