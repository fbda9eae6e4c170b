// These tests stall the terminal, and check that the word waits or isn't held against the scout.
import screen_io { ScreenIo }
import sockets { FakeSignals }
import system { FakeEnv, FakeLog, FakeStdin, FakeStdout }
import terminal
import unix { FakeTerminal }
import ./alphabet { capitals }
import ./backlog { Backlog }
import ./main
import ./output { Output }
import ./pace { fastest, per_minute, slowest }
import ./practice { Practice }
import ./testing/fake_terminal {
  Camera, Film, Leftovers, Link, Shell, StallingScreen, expect_each_letter_was_held, letters_seen,
  run_over, screen_at, send_over, uneven,
}
import ./testing/key_codes { ctrl_c, ctrl_z, escape }
import ./testing/paces { at_60, at_175 }
import ./testing/sample { sending }

with Camera = Film {},
  Env = FakeEnv.new(),
  Log = FakeLog.new(),
  Shell = Leftovers {},
  Signals = FakeSignals.new(),
  Stdin = FakeStdin { input: [], stays_open: true },
  Stdout, Console = FakeStdout.new(),
  Terminal = FakeTerminal.new()

test "the word waits for a terminal that stops taking output" {
  run_as_written()
  practice = Practice.new(:first, fastest, 1)
  var app = sample.app_during(practice)

  // The flags are at rest, or holding a letter, when the terminal stops.
  stops = Clock.monotonic() + each(0ms, 500ms, 1130ms, 1610ms)
  Stdin.after(30s, ctrl_c)
  _ = terminal.full_screen(5s, screen => with ScreenIo = screen.io() {
    with ScreenIo = StallingScreen { stops, resumes: stops + 10s } { main.run_view(edit app) }
  })

  expect letters_seen(Camera.all()) == capitals(practice.attempt.word)
}

test "the word waits for a connection that stalls but keeps taking output" {
  sent = send_over(Link { stops: 500ms, stall: 5s }, Practice.new(:first, fastest, 1))
  expect letters_seen(Camera.all()) == capitals(sent.attempt.word)
}

test "each letter and dip is held on the screen, whenever a link stalls" {
  set_time_limit(120s)
  (pace, one_way) = each((fastest, 1ms), (fastest, 20ms), (at_60, 100ms))

  // These go through the whole word, and fall on different frames of each letter.
  stops = 900ms + 17s * each(0..22) / per_minute(pace)
  link = Link { one_way, stops, stall: each(300ms, 3s) }
  expect_each_letter_was_held(send_over(link, Practice.new(:first, pace, 1)))
}

test "a stall on an uneven link makes the word wait, at every pace" {
  set_time_limit(120s)
  pace = each(slowest..=fastest)

  // The stall begins half way through the A. It lasts for three letters, and at least 3 seconds.
  letter = 1m / per_minute(pace)
  link = Link { ..uneven, stops: 1s + letter * 3 / 2, stall: max(3s, letter * 3) }
  sent = send_over(link, sending("GAFFE", pace))
  expect sent.attempt.signal.was_held_up()
  expect_each_letter_was_held(sent)
  if pace <= at_60 { expect letters_seen(Camera.all(), letter / 2) == "GAFFE" }
}

test "a scout who types what a stall showed isn't marked down" {
  start = Clock.monotonic()
  Stdin.after(10s, "acafe\r")
  Stdin.after(12s, "\r")
  Stdin.after(14s, escape)
  app = run_over(Link { stops: 1110ms, stall: 1s }, sending("CAFE", at_60))
  expect letters_seen(Camera.all(), 500ms).starts_with("ACAFE")

  verdict = screen_at(start + 11s)
  expect verdict.contains("It was CAFE. The word was held up, so it doesn't count.")
  expect verdict.starts_with("Word 1  60 letters") and verdict.contains("You typed A")
  expect screen_at(start + 13s).starts_with("Word 2  60 letters")
  expect app.screen is :menu and app.last_report.is_empty()
}

test "a miss counts if the stall comes after the flags reach the last letter" {
  // The flags reach the E after 4,320 ms.
  start = Clock.monotonic()
  Stdin.after(each(4360ms, 5s, 9s), "cafd\r")
  sent = send_over(Link { stops: 4400ms, stall: 3s }, sending("CAFE", at_60))
  expect screen_at(start + 10s).contains("It was CAFE. Easing off to 50.")
  expect sent.tally.needing_work() == [:e]
}

test "a word that a long stall swallowed isn't held against a scout who typed a key" {
  start = Clock.monotonic()
  Stdin.after(10s, "cafe\r")
  Stdin.after(12s, "\r")
  Stdin.after(12300ms, "a")
  Stdin.after(70s, "\x7f\r")
  Stdin.after(72s, "\r")
  Stdin.after(74s, escape)
  app = run_over(Link { stops: 12300ms, stall: 42s }, sending("CAFE", at_60))
  expect screen_at(start + 71s).contains("The word was held up, so it doesn't count.")
  expect screen_at(start + 73s).starts_with("Word 3  75 letters")
  expect app.last_report[1..]
    == ["1 of 1 word read cleanly, using 7 letters.", "No letters stood out as needing work."]
}

// Times from the start of the first word, which has its first letter after a second.
type EarlyMs = Int where 5 <= it <= 2000
type LateMs = Int where 0 <= it <= 95_000

table Stroke | sends: Str {
  letter     | "q"
  erase      | "\x7f"
  chart      | "?"
  repaint    | "\x0c"
}

// Sends BED in a run of the program of its own, and returns whether it was held up.
fn is_held_up(link: Link, strokes: [(Duration, Stroke)]) -> Bool {
  for (time, stroke) in strokes { Stdin.after(time, stroke.sends) }
  with Camera = Film {}, Output = Backlog.new() {
    var sent = send_over(link, sending("BED", fastest))
    sent.check()
    sent.attempt.verdict?.outcome == :excused
  }
}

test "a stall that holds a word up when nothing is typed does so whatever is typed" (
  stops: EarlyMs,
  stall: LateMs,
  strokes: List<(EarlyMs, Stroke)>,
) {
  link = Link { stops: Duration.from_ms(stops), stall: Duration.from_ms(stall) }
  timed = strokes.map(((ms, stroke)) => (Duration.from_ms(ms), stroke))
  if is_held_up(link, []) { expect is_held_up(link, timed) }
}

test "a stall from the pause to well into the word holds it up, with a key typed as it begins" {
  (one_way, stops) = each((1ms, 5ms), (1ms, 500ms), (100ms, 150ms), (1ms, 990ms))
  link = Link { one_way, stops, stall: each(2s, 29s, 31s, 42s, 95s) }
  expect is_held_up(link, []) and is_held_up(link, [(stops, :letter)])
}

test "a word waits unharmed for a stall that began before it, and isn't blamed after a long one" {
  // The stall begins on the first word's verdict, where a key may be pressed too.
  start = Clock.monotonic()
  Stdin.after(5s, "bed\r")
  verdict_keys = each("", "?")
  Stdin.after(7s, verdict_keys)
  (next, stall) = each((8s, 5s), (8s, 29s), (8s, 42s), (30s, 42s), (45s, 42s), (45s, 90s))
  Stdin.after(next, "\r")
  Stdin.after(next + 300ms, each("", "q"))
  Stdin.after(110s, "\r")
  sent = send_over(Link { stops: 6s, stall }, sending("BED", fastest))
  expect screen_at(start + 111s).starts_with("Word 2")

  // It waits for 30 seconds from the first draw that the stall catches.
  caught = if verdict_keys.is_empty() { next } else { 7s }
  expect sent.words_checked == if 6s + stall < caught + 30s { 2 } else { 1 }
}

test "no word is held against a scout who presses keys blindly through a stall" {
  (keys, gap) = (each("\r", "q\r", "\t", "\t\r\r"), each(3s, 7s, 31s))
  stops = each(5ms, 900ms)
  for count in 0..100s.ms() / gap.ms() { Stdin.after(stops + gap * count, keys) }
  sent = send_over(Link { stops, stall: 110s }, sending("BED", fastest))
  expect sent.words_checked == 0 and sent.pace == fastest
}

test "Ctrl-Z during a stall doesn't let the word go by unseen" {
  Stdin.after(500ms, "q")
  Stdin.after(each(600ms, 1100ms), ctrl_z)
  sent = send_over(Link { stops: 500ms, stall: 20s }, sending("BED", fastest))
  expect sent.attempt.signal.was_held_up()
  expect_each_letter_was_held(sent)
}

test "a terminal that stops confirming draws makes one word wait, and holds up all that follow" {
  start = Clock.monotonic()
  practice = Practice.new(:first, at_175, 1)

  // A copy of the session says which words will be sent. Each verdict is up for two seconds.
  var ahead = copy practice
  checked = [8s, 46s, 54s, 62s]
  for at, time in checked {
    Stdin.after(time, "{capitals(ahead.attempt.word)}\r")
    Stdin.after(time + 2s, if at < 3 { "\r" } else { escape })
    sample.answer(edit ahead)
  }

  app = run_over(Link { replies_until: 10s }, practice)
  expect screen_at(start + 9s).contains("is right! Speeding up to 200.")
  expect screen_at(start + 39s) == screen_at(start + 10100ms)
  for at, time in checked[1..] {
    expect screen_at(start + time - 100ms).contains("Take your time")
    verdict = screen_at(start + time + 1s)
    expect verdict.starts_with("Word {at + 2}  200 letters")
    expect verdict.contains("is right! The word was held up, so it doesn't count toward your pace.")
    expect verdict.contains("The connection can't keep up. Start again slower.") == (at == 2)
  }

  expect app.last_report[0].starts_with("No sustained pace yet")
  expect app.last_report[1] == "4 of 4 words read cleanly, using 7 letters."
}
