// Holds what the view draws until the terminal takes it. A view that drew on the terminal itself
// couldn't return while that's frozen, so its work couldn't be rescued.
//
// The view draws on a ScreenViaOutbox, which adds to the Outbox, which `send_during` empties.
import screen_io { ScreenIo }
import tasks

// The text that has been drawn, but that the terminal hasn't taken yet.
pub shared port Outbox = OutboxState { text, is_empty, is_open, changes, add, drop_first, close }

type OutboxState { unsent: Text = "", is_closed: Bool = false, notify: tasks.Notify }

pub fn new() -> OutboxState { OutboxState { notify: tasks.Notify.new() } }

fn OutboxState.text(self) -> Text { @unsent }
fn OutboxState.is_empty(self) -> Bool { @unsent.is_empty() }
fn OutboxState.is_open(self) -> Bool { not @is_closed }
fn OutboxState.changes(self) -> tasks.Notify { @notify }

fn OutboxState.add(edit self, more: Str) {
  @unsent.add(more)
  @notify.wake_all()
}

fn OutboxState.drop_first(edit self, size: Size) {
  @unsent = copy @unsent[size..]
  @notify.wake_all()
}

fn OutboxState.close(edit self) {
  @is_closed = true
  @notify.wake_all()
}

// Stands in for the real screen. Its every wait for the terminal can be canceled.
pub data ScreenViaOutbox {}

pub ScreenViaOutbox is ScreenIo {
  forward size, palette, is_full_screen, hold, release, read, wait_for_resize

  // This waits for the last frame, so that frames don't pile up behind a slow terminal.
  fn draw(self, text: Str) -> ScreenIo.draw {
    if not wait_until_sent() { return :canceled }
    Outbox.add(text)
    :done
  }

  fn write(self, text: Str) { Outbox.add(text) }

  fn suspend(self) -> ScreenIo.suspend {
    if wait_until_sent() { ScreenIo.suspend() } else { :canceled }
  }
}

// Returns false if the wait is canceled.
pub fn wait_until_sent() -> Bool { Outbox.changes().wait_until(() => Outbox.is_empty()) }

// Runs `work`, while another task sends all that it draws to the terminal, even after a signal.
pub fn send_during<R: Plain>(work: fn() -> R) -> R {
  (outcome, _) = tasks.all(
    () => {
      finished = work()
      Outbox.close()
      finished
    },
    () => tasks.uncanceled(forever, send),
  )

  outcome
}

fn send() {
  while Outbox.is_open() or not Outbox.is_empty() {
    _ = Outbox.changes().wait_until(() => not (Outbox.is_open() and Outbox.is_empty()))
    text = Outbox.text()
    _ = ScreenIo.draw(text)
    Outbox.drop_first(text.size)
  }
}
