// Notices when the terminal has fallen behind, as on a stalled connection.
//
// The system and the connection can buffer a whole word, and once they're full, term_ui soon runs
// its timers without drawing. A word that moved on regardless would be sent unseen. So each draw
// ends with a request for the terminal's status, and the reply confirms that the draw arrived.
import screen_io { ScreenIo }
import tasks
import ./backlog { Backlog }
import ./input { InputSorter, Sorted }

const status_request = "\x1b[5n"

// How long to wait for the last replies before giving the terminal back.
const time_to_settle = 1s

pub shared port Output = Backlog {
  begin_draw,
  end_draw,
  confirm,
  forget,
  begin_pause,
  is_pause_unseen,
  is_behind,
  is_silent,
  has_replies_to_drain,
  should_hold_back_input,
}

default Output = Backlog.new()

shared port Input = InputSorter { sort, release, escape_deadline }

default Input = InputSorter.new()

// Passes everything on to the real screen, and tells Output about each draw and each reply.
pub data WatchedScreen {}

pub WatchedScreen is ScreenIo {
  forward size, palette, is_full_screen, hold, release, write, wait_for_resize

  fn draw(self, text: Str) -> ScreenIo.draw {
    Output.begin_draw(Clock.monotonic())
    outcome = ScreenIo.draw(text + status_request)
    Output.end_draw()
    outcome
  }

  // term_ui takes a reply that pauses for keys, and runs the whole view again for one that
  // doesn't, so they're left out.
  fn read(self, max_bytes: Size) -> ScreenIo.read {
    loop {
      wait = Input.escape_deadline().map(deadline => deadline - Clock.monotonic()) else forever
      if wait <= 0s { return :bytes(Input.release()) }
      outcome = tasks.limit_waits(wait, () => ScreenIo.read(max_bytes))
      if outcome is :timed_out and not tasks.is_canceled() { continue }
      :bytes(bytes) = outcome else return outcome
      keys = take_replies(bytes)
      if not keys.is_empty() { return :bytes(keys) }
    }
  }

  fn suspend(self) -> ScreenIo.suspend {
    settle()
    ScreenIo.suspend()
  }
}

// Confirms a draw for each reply, and returns the keys.
fn take_replies(bytes: [u8]) -> List<u8> {
  now = Clock.monotonic()
  Sorted { keys, replies } = Input.sort(bytes, now)
  for _ in 0..replies { Output.confirm(now) }
  if Output.should_hold_back_input(now) { keys } else { keys + Input.release() }
}

// Reads the replies that are still on their way, which would otherwise be typed at the shell.
pub fn settle() {
  tasks.limit_waits(
    time_to_settle,
    () => while Output.has_replies_to_drain() {
      match ScreenIo.read(1) {
        :bytes(bytes) => _ = take_replies(bytes)
        :closed | :timed_out | :canceled | :malformed => break
      }
    },
  )

  // Keys that came meanwhile are dropped, and that includes an Esc that's still held back.
  if Input.escape_deadline() is not none { _ = Input.release() }
  Output.forget()
}
