// Holds what the view draws until the terminal takes it. A view that drew on the terminal itself
// couldn't return while that's frozen, so its work couldn't be rescued.
import screen_io { ScreenIo }
import tasks

pub type Backlog { unsent: Text = "", is_closed: Bool = false, notify: tasks.Notify }

pub shared port Unsent = Backlog { text, is_empty, is_open, changes, add, drop_first, close }

pub fn Backlog.new() -> Backlog { Backlog { notify: tasks.Notify.new() } }

fn Backlog.text(self) -> Text { @unsent }
fn Backlog.is_empty(self) -> Bool { @unsent.is_empty() }
fn Backlog.is_open(self) -> Bool { not @is_closed }
fn Backlog.changes(self) -> tasks.Notify { @notify }

fn Backlog.add(edit self, more: Str) {
  @unsent.add(more)
  @notify.wake_all()
}

fn Backlog.drop_first(edit self, size: Size) {
  @unsent = copy @unsent[size..]
  @notify.wake_all()
}

fn Backlog.close(edit self) {
  @is_closed = true
  @notify.wake_all()
}

// A screen whose every wait for the terminal can be canceled.
pub data Outbox {}

pub Outbox is ScreenIo {
  forward size, palette, is_full_screen, hold, release, read, wait_for_resize

  // This waits for the last frame, so that frames don't pile up behind a slow terminal.
  fn draw(self, text: Str) -> ScreenIo.draw {
    if not wait_until_sent() { return :canceled }
    Unsent.add(text)
    :done
  }

  fn write(self, text: Str) { Unsent.add(text) }

  fn suspend(self) -> ScreenIo.suspend {
    if wait_until_sent() { ScreenIo.suspend() } else { :canceled }
  }
}

// Returns false if the wait is canceled.
pub fn wait_until_sent() -> Bool { Unsent.changes().wait_until(() => Unsent.is_empty()) }

// Runs `work`, while another task sends all that it draws to the terminal, even after a signal.
pub fn send_during<R: Plain>(work: fn() -> R) -> R {
  (outcome, _) = tasks.all(
    () => {
      finished = work()
      Unsent.close()
      finished
    },
    () => tasks.uncanceled(forever, send),
  )

  outcome
}

fn send() {
  while Unsent.is_open() or not Unsent.is_empty() {
    _ = Unsent.changes().wait_until(() => not (Unsent.is_open() and Unsent.is_empty()))
    text = Unsent.text()
    _ = ScreenIo.draw(text)
    Unsent.drop_first(text.size)
  }
}
