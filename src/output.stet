// Notices when the terminal has stopped taking output, as on a stalled connection.
//
// term_ui waits half a second for such a terminal, and then runs its timers again without drawing.
// A word that moved on with them would be sent unseen.
import screen_io { ScreenIo }

pub shared port Output = Backlog { begin_draw, end_draw, is_behind }

default Output = Backlog {}

pub type Backlog { draws: Int = 0 }

fn Backlog.begin_draw(edit self) { @draws += 1 }
fn Backlog.end_draw(edit self) { @draws -= 1 }

// Whether the terminal has yet to take something that was drawn.
fn Backlog.is_behind(self) -> Bool { @draws > 0 }

// Passes everything on to the real screen, and tells Output about each draw.
pub data WatchedScreen {}

pub WatchedScreen is ScreenIo {
  forward size, palette, is_full_screen, hold, release, write, read, wait_for_resize, suspend

  fn draw(self, text: Str) -> ScreenIo.draw {
    Output.begin_draw()
    outcome = ScreenIo.draw(text)
    Output.end_draw()
    outcome
  }
}
