// Terminals that stall or are far away, for running the real view and its input and output on.
// Time is simulated, so waiting takes no time.
import colors
import random
import screen_io { ScreenIo }
import sockets { FakeSignals }
import system { FakeEnv, FakeLog, FakeStdin, FakeStdout }
import tasks
import terminal
import unix { FakeTerminal }
import extra/tui
import ../alphabet { capitals }
import ../app { App }
import ../main
import ../pace { per_minute }
import ../practice { Practice }
import ./key_codes { ctrl_c }
import ./reader
import ./sample

// A file of tests that uses these terminals needs the same providers.
with Camera = Film {},
  Env = FakeEnv.new(),
  Log = FakeLog.new(),
  Shell = Leftovers {},
  Signals = FakeSignals.new(),
  Stdin = FakeStdin { input: [], stays_open: true },
  Stdout, Console = FakeStdout.new(),
  Terminal = FakeTerminal.new()

// What the terminal took, and when.
pub data Film { draws: List<(MonotonicTime, Text)> = [] }

pub shared port Camera = Film { record, all, last_time }

pub fn Film.record(edit self, time: MonotonicTime, text: Str) { @draws.push((time, text)) }
pub fn Film.all(self) -> List<(MonotonicTime, Text)> { @draws }
pub fn Film.last_time(self) -> MonotonicTime? { @draws.last()?.0 }

// An 80 by 24 terminal that takes no output for a while.
pub data StallingScreen { stops: MonotonicTime, resumes: MonotonicTime }

pub StallingScreen is ScreenIo {
  forward is_full_screen, hold, release, write, read, wait_for_resize, suspend

  fn size(self) -> (Int, Int) { (80, 24) }
  fn palette(self) -> colors.ColorSupport { :ansi256 }

  fn draw(self, text: Str) -> ScreenIo.draw {
    now = Clock.monotonic()
    if @stops <= now < @resumes { _ = tasks.sleep(@resumes - now) }
    Camera.record(Clock.monotonic(), text)
    :done
  }
}

// A connection that accepts any amount of output at once, as ssh does, and delivers it later. Its
// stall is timed from the start of the word.
pub data Link {
  one_way: Duration = 1ms,
  bytes_per_ms: Int = 10_000,
  stops: Duration = 0s,
  stall: Duration = 0s,
  // Each draw takes up to this much longer to arrive, but none overtakes another.
  jitter: Duration = 0s,
  seed: Int = 0,
  // Draws from this time on are shown, but any replies are left to the test.
  replies_until: Duration = 1h,
}

// Each draw is confirmed after 30 to 130 ms.
pub const uneven = Link { one_way: 15ms, jitter: 100ms }

fn Link.delay(self, since_start: Duration) -> Duration {
  var luck = random.new(@seed * 1_000_000 + since_start.ms())
  @one_way + Duration.from_ms(luck.below(@jitter.ms() + 1))
}

// How many replies were left for the shell, each time that the program was suspended.
pub data Leftovers { counts: List<Int> = [] }

pub shared port Shell = Leftovers { add, all }

pub fn Leftovers.add(edit self, count: Int) { @counts.push(count) }
pub fn Leftovers.all(self) -> List<Int> { @counts }

// An 80 by 24 terminal at the far end of a link.
pub data RemoteScreen { link: Link, start: MonotonicTime }

pub RemoteScreen is ScreenIo {
  forward is_full_screen, hold, release, write, read, wait_for_resize

  // A real suspension stops every task, but here one goes on reading. So the replies that are
  // unread or on their way have to be counted before any time passes.
  fn suspend(self) -> ScreenIo.suspend {
    unread = Stdin.input + Stdin.scheduled.flat_map(((_, bytes)) => copy bytes)
    Shell.add(unread.utf8_lossy().count("[0n"))
    _ = tasks.sleep(5s)
    :resumed
  }

  fn size(self) -> (Int, Int) { (80, 24) }
  fn palette(self) -> colors.ColorSupport { :ansi256 }

  fn draw(self, text: Str) -> ScreenIo.draw {
    now = Clock.monotonic()
    var arrives = max(now + @link.delay(now - @start), Camera.last_time() else now)
    arrives += Duration.from_ms(text.size / @link.bytes_per_ms)
    stops = @start + @link.stops
    if arrives >= stops { arrives = max(arrives, stops + @link.stall) }
    Camera.record(arrives, text)

    var pane = tui.Pane.new(80, 24, 0)
    replies = pane.push(text.bytes)
    if not replies.is_empty() and now - @start < @link.replies_until {
      Stdin.after(arrives - now + @link.one_way, replies)
    }

    :done
  }
}

// Runs the session over the link, and returns the app as it is two minutes later.
pub fn run_over(link: Link, practice: Practice) -> App {
  run_as_written()
  var app = sample.app_during(practice)
  Stdin.after(2m, ctrl_c)
  _ = terminal.full_screen(5s, screen => with ScreenIo = screen.io() {
    with ScreenIo = RemoteScreen { link, start: Clock.monotonic() } { main.run_view(edit app) }
  })

  app
}

pub fn send_over(link: Link, practice: Practice) -> Practice {
  :practice(sent) = run_over(link, practice).screen else panic("the session ended")
  sent
}

pub fn screen_at(time: MonotonicTime) -> Text {
  var pane = tui.Pane.new(80, 24, 0)
  for (arrived, text) in Camera.all() {
    if arrived <= time { _ = pane.push(text.bytes) }
  }

  pane.frame(0).text()
}

// Returns the letters that stood on the screen for this long. A dip takes a tenth of a second to
// see.
pub fn letters_seen(draws: [(MonotonicTime, Text)], hold: Duration = 100ms) -> Text {
  var pane = tui.Pane.new(80, 24, 0), seen = "", last = ""
  for at, (time, text) in draws[..draws.size - 1] {
    _ = pane.push(text.bytes)
    stood = draws[at + 1].0 - time
    if stood < 100ms { continue }
    pose = reader.read_pose(pane.frame(0), reader.usual_signaler)
    if (pose == "_" or stood >= hold) and pose != last {
      seen += pose
      last = pose
    }
  }

  seen.replace("_", "")
}

// Returns the poses that could be read for a tenth of a second, over one draw or several.
pub fn poses_read(draws: [(MonotonicTime, Text)]) -> Text {
  var pane = tui.Pane.new(80, 24, 0), spans = List<(Text, Duration)>()
  for at, (time, text) in draws[..draws.size - 1] {
    _ = pane.push(text.bytes)
    pose = reader.read_pose(pane.frame(0), reader.usual_signaler)
    if spans.last()?.0 != pose { spans.push((pose, 0s)) }
    spans[spans.size - 1].1 += draws[at + 1].0 - time
  }

  spans.filter(((_, lasted)) => lasted >= 100ms).map(((pose, _)) => pose).join("")
}

// A stall can freeze a swing in another letter's pose, so more than the word may be seen.
pub fn expect_each_letter_was_held(sent: Practice) {
  hold = 30s / per_minute(sent.pace)
  seen = letters_seen(Camera.all(), hold)
  var unseen = capitals(sent.attempt.word)
  for letter in seen.chars { unseen = unseen.trim_prefix("{letter}") }
  expect unseen == ""
}
