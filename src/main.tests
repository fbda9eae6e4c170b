// These tests run the real main on a fake terminal. Time is simulated, so waiting takes no time.
import colors
import random
import sockets { FakeSignals }
import system { FakeEnv, FakeLog, FakeStdin, FakeStdout }
import tasks
import unix { FakeTerminal }
import extra/tui
import ./alphabet { capitals }
import ./backlog { Backlog }
import ./output { Output }
import ./pace { Pace, fastest, per_minute, slowest }
import ./practice { Practice }
import ./testing/key_codes { ctrl_c, ctrl_z, escape }
import ./testing/paces { at_30, at_60, at_75, at_85, at_100, at_120, at_150 }
import ./testing/reader
import ./testing/sample { sending }

with Env = FakeEnv.new(),
  Log = FakeLog.new(),
  Shell = Leftovers {},
  Signals = FakeSignals.new(),
  Stdin = FakeStdin { input: [], stays_open: true },
  Stdout, Console = FakeStdout.new(),
  Terminal = FakeTerminal.new()

test "Esc quits, and the terminal is put back" {
  // If the Esc were lost, the program would rightly keep running.
  run_as_written()
  Stdin.after(2s, escape)
  expect main() == 0 and Terminal.mode is :normal
  expect Stdout.out.contains("quit")
}

test "Ctrl-C isn't a success, but the report is still printed" {
  run_as_written()
  Stdin.after(1s, "\r")
  Stdin.after(30s, "\r")
  Stdin.after(31s, ctrl_c)
  expect main() == 130
  expect Stdout.out.contains("0 of 1 word read cleanly, using 7 letters.\nLetters to work on: ")
}

test "the terminal is put back after SIGTERM" {
  run_as_written()  // If the signal were lost, the program would rightly keep running.
  Signals.after(1s, :term)
  _ = main()
  expect Terminal.mode is :normal and Signals.exit_signal == :term
}

test "it says so if there's no terminal" {
  Terminal.attached = false
  expect main() == 1 and Log.lines.any(line => line.contains("can't use the terminal"))
}

// What the terminal took, and when.
type Film { draws: List<(MonotonicTime, Text)> = [] }

shared port Camera = Film { record, all, last_time }

fn Film.record(edit self, time: MonotonicTime, text: Str) { @draws.push((time, text)) }
fn Film.all(self) -> List<(MonotonicTime, Text)> { @draws }
fn Film.last_time(self) -> MonotonicTime? { @draws.last()?.0 }

// An 80 by 24 terminal that takes no output for a while.
type StallingScreen { stops: MonotonicTime, resumes: MonotonicTime }

StallingScreen is ScreenIo {
  forward is_full_screen, hold, release, write, read, wait_for_resize, suspend

  fn size(self) -> (Int, Int) { (80, 24) }
  fn palette(self) -> colors.ColorSupport { :ansi256 }

  fn draw(self, text: Str) -> ScreenIo.draw {
    now = Clock.monotonic()
    if @stops <= now < @resumes { _ = tasks.sleep(@resumes - now) }
    Camera.record(Clock.monotonic(), text)
    :done
  }
}

// Returns the letters that stood on the screen for this long. A dip takes a tenth of a second to
// see.
fn letters_seen(draws: [(MonotonicTime, Text)], hold: Duration = 100ms) -> Text {
  var pane = tui.Pane.new(80, 24, 0), seen = "", last = ""
  for at, (time, text) in draws[..draws.size - 1] {
    _ = pane.push(text.bytes)
    stood = draws[at + 1].0 - time
    if stood < 100ms { continue }
    pose = reader.read_pose(pane.frame(0), reader.usual_signaler)
    if (pose == "_" or stood >= hold) and pose != last {
      seen += pose
      last = pose
    }
  }

  seen.replace("_", "")
}

test "the word waits for a terminal that stops taking output" with Camera = Film {} {
  run_as_written()
  practice = Practice.new(:first, fastest, 1)
  var app = sample.app_during(practice)

  // The flags are at rest, or holding a letter, when the terminal stops.
  stops = Clock.monotonic() + each(0ms, 500ms, 1130ms, 1610ms)
  Stdin.after(30s, ctrl_c)
  _ = terminal.full_screen(time_to_stop, screen => with ScreenIo = screen.io() {
    with ScreenIo = StallingScreen { stops, resumes: stops + 10s } { run_view(edit app) }
  })

  expect letters_seen(Camera.all()) == capitals(practice.word)
}

// A connection that accepts any amount of output at once, as ssh does, and delivers it later. Its
// stall is timed from the start of the word.
data Link {
  one_way: Duration = 1ms,
  bytes_per_ms: Int = 10_000,
  stops: Duration = 0s,
  stall: Duration = 0s,
  // Each draw takes up to this much longer to arrive, but none overtakes another.
  jitter: Duration = 0s,
  seed: Int = 0,
  // Draws from this time on are shown, but any replies are left to the test.
  replies_until: Duration = 1h,
}

fn Link.delay(self, since_start: Duration) -> Duration {
  var luck = random.new(@seed * 1_000_000 + since_start.ms())
  @one_way + Duration.from_ms(luck.below(@jitter.ms() + 1))
}

// An 80 by 24 terminal at the far end of a link.
type RemoteScreen { link: Link, start: MonotonicTime }

// How many replies were left for the shell, each time that the program was suspended.
type Leftovers { counts: List<Int> = [] }

shared port Shell = Leftovers { add, all }

fn Leftovers.add(edit self, count: Int) { @counts.push(count) }
fn Leftovers.all(self) -> List<Int> { @counts }

RemoteScreen is ScreenIo {
  forward is_full_screen, hold, release, write, read, wait_for_resize

  // A real suspension stops every task, but here one goes on reading. So the replies that are
  // unread or on their way have to be counted before any time passes.
  fn suspend(self) -> ScreenIo.suspend {
    unread = Stdin.input + Stdin.scheduled.flat_map(((_, bytes)) => copy bytes)
    Shell.add(unread.utf8_lossy().count("[0n"))
    _ = tasks.sleep(5s)
    :resumed
  }

  fn size(self) -> (Int, Int) { (80, 24) }
  fn palette(self) -> colors.ColorSupport { :ansi256 }

  fn draw(self, text: Str) -> ScreenIo.draw {
    now = Clock.monotonic()
    var arrives = max(now + @link.delay(now - @start), Camera.last_time() else now)
    arrives += Duration.from_ms(text.size / @link.bytes_per_ms)
    stops = @start + @link.stops
    if arrives >= stops { arrives = max(arrives, stops + @link.stall) }
    Camera.record(arrives, text)

    var pane = tui.Pane.new(80, 24, 0)
    replies = pane.push(text.bytes)
    if not replies.is_empty() and now - @start < @link.replies_until {
      Stdin.after(arrives - now + @link.one_way, replies)
    }

    :done
  }
}

// Runs the session over the link, and returns the app as it is two minutes later.
fn run_over(link: Link, practice: Practice) -> App {
  run_as_written()
  var app = sample.app_during(practice)
  Stdin.after(2m, ctrl_c)
  _ = terminal.full_screen(time_to_stop, screen => with ScreenIo = screen.io() {
    with ScreenIo = RemoteScreen { link, start: Clock.monotonic() } { run_view(edit app) }
  })

  app
}

fn send_over(link: Link, practice: Practice) -> Practice {
  :practice(sent) = run_over(link, practice).screen else panic("the session ended")
  sent
}

test "the word waits for a connection that stalls but keeps taking output" with Camera = Film {} {
  sent = send_over(Link { stops: 500ms, stall: 5s }, Practice.new(:first, fastest, 1))
  expect letters_seen(Camera.all()) == capitals(sent.word)
}

// A stall can freeze a swing in another letter's pose, so more than the word may be seen.
fn expect_each_letter_was_held(sent: Practice) {
  hold = 30s / per_minute(sent.pace)
  seen = letters_seen(Camera.all(), hold)
  var unseen = capitals(sent.word)
  for letter in seen.chars { unseen = unseen.trim_prefix("{letter}") }
  expect unseen == ""
}

test "each letter and dip is held on the screen, whenever a link stalls" with Camera = Film {} {
  set_time_limit(120s)
  (pace, one_way) = each((fastest, 1ms), (fastest, 20ms), (at_60, 100ms))

  // These go through the whole word, and fall on different frames of each letter.
  stops = 900ms + 17s * each(0..22) / per_minute(pace)
  link = Link { one_way, stops, stall: each(300ms, 3s) }
  expect_each_letter_was_held(send_over(link, Practice.new(:first, pace, 1)))
}

test "a word counts over a distant link, but not over one too slow for it" with Camera = Film {} {
  (link, is_too_slow) = each(
    (Link {}, false),
    (Link { one_way: 300ms }, false),
    (Link { bytes_per_ms: 11 }, true),
    (Link { bytes_per_ms: 30, one_way: 10ms }, true),
  )

  sent = send_over(link, Practice.new(:first, fastest, 1))
  expect sent.signal.is_finished() and sent.signal.was_held_up() == is_too_slow
  expect_each_letter_was_held(sent)
}

test "the terminal's replies aren't taken for keys, or left for the shell" with Camera = Film {} {
  run_as_written()
  var app = sample.app_during(Practice.new(:first, fastest, 1))

  // Ctrl-C comes in the middle of a swing, with replies still on their way.
  Stdin.after(1220ms, "a")
  Stdin.after(1300ms, ctrl_c)
  _ = terminal.full_screen(time_to_stop, screen => with ScreenIo = screen.io() {
    remote = RemoteScreen { link: Link { one_way: 100ms }, start: Clock.monotonic() }
    _ = with ScreenIo = remote { run_view(edit app) }
    expect tasks.limit_waits(5s, () => ScreenIo.read(100)) is :timed_out
  })

  expect app.screen is :practice(practice) and practice.answer == [some(:a)]
}

fn screen_at(time: MonotonicTime) -> Text {
  var pane = tui.Pane.new(80, 24, 0)
  for (arrived, text) in Camera.all() {
    if arrived <= time { _ = pane.push(text.bytes) }
  }

  pane.frame(0).text()
}

test "a scout who types what a stall showed isn't marked down" with Camera = Film {} {
  start = Clock.monotonic()
  Stdin.after(10s, "acafe\r")
  Stdin.after(12s, "\r")
  Stdin.after(14s, escape)
  app = run_over(Link { stops: 1110ms, stall: 1s }, sending("CAFE", at_60))
  expect letters_seen(Camera.all(), 500ms).starts_with("ACAFE")

  verdict = screen_at(start + 11s)
  expect verdict.contains("It was CAFE. The word was held up, so it doesn't count.")
  expect verdict.starts_with("Word 1  60 letters") and verdict.contains("You typed A")
  expect screen_at(start + 13s).starts_with("Word 2  60 letters")
  expect app.screen is :menu and app.last_report.is_empty()
}

test "a miss counts if the stall comes after the flags reach the last letter"
    with Camera = Film {} {
  // The flags reach the E after 4,320 ms.
  start = Clock.monotonic()
  Stdin.after(each(4360ms, 5s, 9s), "cafd\r")
  sent = send_over(Link { stops: 4400ms, stall: 3s }, sending("CAFE", at_60))
  expect screen_at(start + 10s).contains("It was CAFE. Easing off to 50.")
  expect sent.tally.needing_work() == [:e]
}

// Each draw is confirmed after 30 to 130 ms.
const uneven = Link { one_way: 15ms, jitter: 100ms }

test "a pace can be earned over an uneven connection" with Camera = Film {} {
  start = Clock.monotonic()
  practice = Practice.new(:first, at_30, 1)

  // A copy of the session says which words will be sent. Each is given 20 seconds.
  var ahead = copy practice
  for count in 1..=5 {
    Stdin.after(20s * count - 2s, "{capitals(ahead.word)}\r")
    Stdin.after(20s * count, if count < 5 { "\r" } else { escape })
    sample.answer(edit ahead)
  }

  app = run_over(uneven, practice)
  for at, pace in [30, 35, 42, 50, 60] {
    verdict = screen_at(start + 20s * (at + 1) - 1s)
    expect verdict.contains("is right! Speeding up") and verdict.contains("  {pace} letters")
  }

  expect app.last_report[0] == "Sustained pace: 42 letters a minute"
}

// Sends the word over a link that's near or far, and checks that no frame of it had to wait.
fn expect_no_pause(practice: Practice, jitter: Duration) {
  var unpaused = copy practice
  sent = send_over(Link { one_way: each(1ms, 150ms), jitter, seed: practice.pace }, practice)
  _ = sample.watch(edit unpaused)
  expect sent.signal == unpaused.signal and not sent.signal.was_held_up()
}

test "100 ms of unevenness never pauses a word at 60 or slower" with Camera = Film {} {
  set_time_limit(120s)
  expect_no_pause(sending("EGG", each(slowest..=at_60)), 100ms)
}

test "each pace bears as much unevenness as README.md says" with Camera = Film {} {
  (pace, ms) = each(
    (at_60, 125),
    (at_75, 100),
    (at_85, 88),
    (at_100, 75),
    (at_120, 62),
    (at_150, 50),
    (fastest, 50),
  )
  expect_no_pause(sending("EGG", pace), Duration.from_ms(ms))
}

test "a repeat bears as much unevenness as its own pace does" with Camera = Film {} {
  var practice = sending("EGG", fastest)
  for _ in 0..4 {
    sample.watch_to_last_letter(edit practice)
    practice.ask_again()
  }

  expect practice.sending_pace() == at_60
  expect_no_pause(practice, 125ms)
}

// Returns the poses that could be read for a tenth of a second, over one draw or several.
fn poses_read(draws: [(MonotonicTime, Text)]) -> Text {
  var pane = tui.Pane.new(80, 24, 0), spans = List<(Text, Duration)>()
  for at, (time, text) in draws[..draws.size - 1] {
    _ = pane.push(text.bytes)
    pose = reader.read_pose(pane.frame(0), reader.usual_signaler)
    if spans.last()?.0 != pose { spans.push((pose, 0s)) }
    spans[spans.size - 1].1 += draws[at + 1].0 - time
  }

  spans.filter(((_, lasted)) => lasted >= 100ms).map(((pose, _)) => pose).join("")
}

test "each letter and dip is seen over an uneven link, at every pace" with Camera = Film {} {
  set_time_limit(120s)
  (pace, jitter) = (each(slowest..=fastest), each(100ms, 300ms))
  sent = send_over(Link { ..uneven, jitter, seed: pace }, sending("EGG", pace))
  var unseen = "EG_G"
  for pose in poses_read(Camera.all()).chars { unseen = unseen.trim_prefix("{pose}") }
  expect unseen == ""

  // At faster paces, a late draw and then a quick one can cut a pose's stillness below half.
  if pace <= at_60 { expect_each_letter_was_held(sent) }
}

test "a stall on an uneven link makes the word wait, at every pace" with Camera = Film {} {
  set_time_limit(120s)
  pace = each(slowest..=fastest)

  // The stall begins half way through the A. It lasts for three letters, and at least 3 seconds.
  letter = 1m / per_minute(pace)
  link = Link { ..uneven, stops: 1s + letter * 3 / 2, stall: max(3s, letter * 3) }
  sent = send_over(link, sending("GAFFE", pace))
  expect sent.signal.was_held_up()
  expect_each_letter_was_held(sent)
  if pace <= at_60 { expect letters_seen(Camera.all(), letter / 2) == "GAFFE" }
}

test "Ctrl-Z leaves no reply for the shell, and the word then goes on" with Camera = Film {} {
  // These are in the first swing, just after it, and in the second.
  Stdin.after(1050ms, "a")
  Stdin.after(each(1100ms, 1210ms, 1400ms, 2150ms), ctrl_z)
  sent = send_over(Link { one_way: 100ms }, sending("CAFE", at_60))
  expect Shell.all() == [0]
  expect sent.answer == [some(:a)] and sent.signal.is_finished()
  expect_each_letter_was_held(sent)
}

test "nor does a second Ctrl-Z, however soon it follows the first" with Camera = Film {} {
  // The program is back after about 6,400 ms, and draws the whole screen again.
  Stdin.after(1210ms, ctrl_z)
  Stdin.after(6s + 100ms * each(5..15), ctrl_z)
  sent = send_over(Link { one_way: 100ms }, sending("CAFE", at_60))
  expect Shell.all() == [0, 0] and sent.signal.is_finished()
}

test "a word that a long stall swallowed isn't held against a scout who typed a key"
    with Camera = Film {} {
  start = Clock.monotonic()
  Stdin.after(10s, "cafe\r")
  Stdin.after(12s, "\r")
  Stdin.after(12300ms, "a")
  Stdin.after(70s, "\x7f\r")
  Stdin.after(72s, "\r")
  Stdin.after(74s, escape)
  app = run_over(Link { stops: 12300ms, stall: 42s }, sending("CAFE", at_60))
  expect screen_at(start + 71s).contains("The word was held up, so it doesn't count.")
  expect screen_at(start + 73s).starts_with("Word 3  75 letters")
  expect app.last_report[1..]
    == ["1 of 1 word read cleanly, using 7 letters.", "No letters stood out as needing work."]
}

// Times from the start of the first word, which has its first letter after a second.
type EarlyMs = Int where 5 <= it <= 2000
type LateMs = Int where 0 <= it <= 95_000

table Stroke | sends: Str {
  letter     | "q"
  erase      | "\x7f"
  chart      | "?"
  repaint    | "\x0c"
}

// Sends BED in a run of the program of its own, and returns whether it was held up.
fn is_held_up(link: Link, strokes: [(Duration, Stroke)]) -> Bool {
  for (time, stroke) in strokes { Stdin.after(time, stroke.sends) }
  with Camera = Film {}, Output = Backlog.new() {
    var sent = send_over(link, sending("BED", fastest))
    sent.check()
    sent.verdict?.is_counted == false
  }
}

test "a stall that holds a word up when nothing is typed does so whatever is typed" (
  stops: EarlyMs,
  stall: LateMs,
  strokes: List<(EarlyMs, Stroke)>,
) {
  link = Link { stops: Duration.from_ms(stops), stall: Duration.from_ms(stall) }
  timed = strokes.map(((ms, stroke)) => (Duration.from_ms(ms), stroke))
  if is_held_up(link, []) { expect is_held_up(link, timed) }
}

test "a stall from the pause to well into the word holds it up, with a key typed as it begins" {
  (one_way, stops) = each((1ms, 5ms), (1ms, 500ms), (100ms, 150ms), (1ms, 990ms))
  link = Link { one_way, stops, stall: each(2s, 29s, 31s, 42s, 95s) }
  expect is_held_up(link, []) and is_held_up(link, [(stops, :letter)])
}

test "a word waits unharmed for a stall that began before it, and isn't blamed after a long one"
    with Camera = Film {} {
  // The stall begins on the first word's verdict, where a key may be pressed too.
  start = Clock.monotonic()
  Stdin.after(5s, "bed\r")
  verdict_keys = each("", "?")
  Stdin.after(7s, verdict_keys)
  (next, stall) = each((8s, 5s), (8s, 29s), (8s, 42s), (30s, 42s), (45s, 42s), (45s, 90s))
  Stdin.after(next, "\r")
  Stdin.after(next + 300ms, each("", "q"))
  Stdin.after(110s, "\r")
  sent = send_over(Link { stops: 6s, stall }, sending("BED", fastest))
  expect screen_at(start + 111s).starts_with("Word 2")

  // It waits for 30 seconds from the first draw that the stall catches.
  caught = if verdict_keys.is_empty() { next } else { 7s }
  expect sent.words_checked == if 6s + stall < caught + 30s { 2 } else { 1 }
}

test "no word is held against a scout who presses keys blindly through a stall"
    with Camera = Film {} {
  (keys, gap) = (each("\r", "q\r", "\t", "\t\r\r"), each(3s, 7s, 31s))
  stops = each(5ms, 900ms)
  for count in 0..100s.ms() / gap.ms() { Stdin.after(stops + gap * count, keys) }
  sent = send_over(Link { stops, stall: 110s }, sending("BED", fastest))
  expect sent.words_checked == 0 and sent.pace == fastest
}

test "Ctrl-Z during a stall doesn't let the word go by unseen" with Camera = Film {} {
  Stdin.after(500ms, "q")
  Stdin.after(each(600ms, 1100ms), ctrl_z)
  sent = send_over(Link { stops: 500ms, stall: 20s }, sending("BED", fastest))
  expect sent.signal.was_held_up()
  expect_each_letter_was_held(sent)
}

test "Alt-Backspace erases, and Esc with another key still ends the session" with Camera = Film {} {
  start = Clock.monotonic()
  Stdin.after(10s, "cab")
  Stdin.after(11s, each("\x1b\x7f", "\x1b\x08"))
  Stdin.after(12s, "fe\r")
  Stdin.after(14s, "\r")
  Stdin.after(16s, "{escape}q")
  app = run_over(Link {}, sending("CAFE", at_60))
  expect screen_at(start + 13s).contains("CAFE is right!") and Clock.monotonic() < start + 17s
  expect app.last_report[1] == "1 of 1 word read cleanly, using 7 letters."
}

const reply = "\x1b[0n"

// The second word has finished by 20 seconds, when the scout types C and the replies stop.
fn type_c_unconfirmed() -> App {
  Stdin.after(10s, "cafe\r\r")
  Stdin.after(20s, "c")
  run_over(Link { replies_until: 20s }, sending("CAFE", at_60))
}

test "a reply that pauses isn't taken for keys" with Camera = Film {} {
  (cut, pause) = each((1, 200ms), (2, 1500ms), (3, 1500ms))
  Stdin.after(20002ms, reply[..cut])
  Stdin.after(20002ms + pause, reply[cut..])
  expect type_c_unconfirmed().screen is :practice(practice) and practice.answer == [some(:c)]
}

test "Esc waits a second for a reply that doesn't come, and otherwise not" with Camera = Film {} {
  start = Clock.monotonic()
  is_answered = each(false, true)
  if is_answered { Stdin.after(20002ms, reply) }
  Stdin.after(21s, escape)
  _ = type_c_unconfirmed()
  ended = start + if is_answered { 21050ms } else { 22050ms }
  expect screen_at(ended - 10ms).starts_with("Word 2")
  expect screen_at(ended + 10ms).contains("1 of 1 word")
}

// Each key that works on an answer. The last two are Alt-Backspace.
table AnswerKey | sends: Str | types: Str? {
  n             | "n"        | "N"
  c             | "C"        | "C"
  blank         | " "        | "_"
  erase         | "\x7f"     | none
  alt_delete    | "\x1b\x7f" | none
  alt_ctrl_h    | "\x1b\x08" | none
}

type TogetherMs = Int where 0 <= it < 50
type FirstPauseMs = Int where 0 <= it < 1000
type PauseMs = Int where 0 <= it <= 2000

// A key or a reply, with the pauses between its bytes.
type Arrival = key(AnswerKey, TogetherMs) | reply(FirstPauseMs, PauseMs, PauseMs)

// With more, a reply could be given up for lost.
type Arrivals = List<Arrival> where it.size <= 12

// Sends the bytes with these pauses between them, and returns the time of the last.
fn send_bytes(bytes: [u8], start: Duration, pauses: [Int]) -> Duration {
  var time = start
  for at, byte in bytes {
    if at > 0 { time += Duration.from_ms(pauses[at - 1]) }
    Stdin.after(time, [byte])
  }

  time
}

test "the answer is just what was typed, however keys and replies are mixed and delayed" (
  arrivals: Arrivals,
) with Camera = Film {} {
  var time = 5s, typed = "", owed = 0
  for arrival in arrivals {
    time += 100ms
    match arrival {
      :key(key, gap) => {
        time = send_bytes(key.sends.bytes, time, [gap])

        // Each key that changes the answer is drawn, and so is owed a reply.
        if key.types is not none or not typed.is_empty() { owed += 1 }
        if key.types is some(shown) { typed += shown } else { _ = typed.pop() }
      }
      :reply(first, second, third) => if owed > 0 {
        time = send_bytes(reply.bytes, time, [first, second, third])
        owed -= 1
      }
    }
  }

  sent = send_over(Link { replies_until: 5s }, sending("BED", fastest))
  expect sent.answer.map(key => key?.capital() else "_").join("") == typed
}

test "the rest of a reply is no key, even after its draw has been given up" with Camera = Film {} {
  cut = each(2, 3)
  Stdin.after(20002ms, reply[..cut])
  Stdin.after(each(21s, 60s), "a")
  Stdin.after(100s, reply[cut..])
  expect type_c_unconfirmed().screen is :practice(practice)
    and practice.answer == [some(:c), some(:a)]
}

test "the terminal's very first reply may pause too" with Camera = Film {} {
  Stdin.after(2ms, reply[..1])
  Stdin.after(200ms, reply[1..])
  expect send_over(Link { replies_until: 0s }, sending("BED", fastest)).answer.is_empty()
}

test "Esc doesn't wait on a terminal that never replies" with Camera = Film {} {
  (start, pressed) = (Clock.monotonic(), each(1500ms, 40s))
  Stdin.after(pressed - 100ms, "a")
  Stdin.after(pressed, escape)
  _ = run_over(Link { replies_until: 0s }, sending("BED", fastest))
  expect screen_at(start + pressed + 60ms).contains("Starting pace")
}

test "Esc during a swing waits only for the next reply" with Camera = Film {} {
  start = Clock.monotonic()
  Stdin.after(1300ms, escape)
  _ = run_over(Link { one_way: 50ms }, sending("CAFE", at_60))
  expect screen_at(start + 1430ms).contains("Starting pace")
}
