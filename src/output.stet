// Notices when the terminal has fallen behind, as on a stalled connection.
//
// The system and the connection can buffer a whole word, and once they're full, term_ui soon runs
// its timers without drawing. A word that moved on regardless would be sent unseen. So each draw
// ends with a request for the terminal's status, and the reply confirms that the draw arrived.
import screen_io { ScreenIo }
import tasks
import ./backlog { Backlog }

const status_request = "\x1b[5n"
const status_reply = "\x1b[0n"

// How long to wait for the last replies before giving the terminal back.
const time_to_settle = 1s

pub shared port Output = Backlog {
  begin_draw,
  end_draw,
  confirm,
  forget,
  begin_pause,
  is_pause_unseen,
  is_behind,
  is_silent,
  expects_confirmation,
}

default Output = Backlog.new()

// The bytes of a reply may come in separate reads. This is how many of them have come.
type ReplyScanner { matched: Size = 0 }

shared port Replies = ReplyScanner { count_in }

default Replies = ReplyScanner {}

fn ReplyScanner.count_in(edit self, input: [u8]) -> Int {
  var count = 0
  for byte in input {
    if byte != status_reply[@matched] { @matched = 0 }
    if byte == status_reply[@matched] { @matched += 1 }
    if @matched == status_reply.size { (count, @matched) = (count + 1, 0) }
  }

  count
}

// Passes everything on to the real screen, and tells Output about each draw and each reply.
pub data WatchedScreen {}

pub WatchedScreen is ScreenIo {
  forward size, palette, is_full_screen, hold, release, write, wait_for_resize

  fn draw(self, text: Str) -> ScreenIo.draw {
    Output.begin_draw(Clock.monotonic())
    outcome = ScreenIo.draw(text + status_request)
    Output.end_draw()
    outcome
  }

  // term_ui ignores a reply, but would run the whole view again for each, so they're left out.
  fn read(self, max_bytes: Size) -> ScreenIo.read {
    loop {
      outcome = ScreenIo.read(max_bytes)
      :bytes(input) = outcome else return outcome
      confirm_draws(input)
      keys = input.replace(status_reply, "")
      if not keys.is_empty() { return :bytes(keys) }
    }
  }

  fn suspend(self) -> ScreenIo.suspend {
    settle()
    ScreenIo.suspend()
  }
}

fn confirm_draws(input: [u8]) {
  for _ in 0..Replies.count_in(input) { Output.confirm(Clock.monotonic()) }
}

// Reads the replies that are still on their way, which would otherwise be typed at the shell.
pub fn settle() {
  tasks.limit_waits(
    time_to_settle,
    () => while Output.expects_confirmation() {
      match ScreenIo.read(1) {
        :bytes(input) => confirm_draws(input)
        :closed | :timed_out | :canceled | :malformed => break
      }
    },
  )

  Output.forget()
}
