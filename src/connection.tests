// These tests send words over slow, distant and uneven connections. Stalls are in stalls.tests.
import sockets { FakeSignals }
import system { FakeEnv, FakeLog, FakeStdin, FakeStdout }
import unix { FakeTerminal }
import ./alphabet { capitals }
import ./pace { fastest, slowest }
import ./practice { Practice }
import ./testing/fake_terminal {
  Camera, Film, Leftovers, Link, Shell, expect_each_letter_was_held, poses_read, run_over,
  screen_at, send_over, uneven,
}
import ./testing/key_codes { escape }
import ./testing/paces { at_25, at_30, at_60, at_75, at_85, at_100, at_120, at_150 }
import ./testing/sample { sending }

with Camera = Film {},
  Env = FakeEnv.new(),
  Log = FakeLog.new(),
  Shell = Leftovers {},
  Signals = FakeSignals.new(),
  Stdin = FakeStdin { input: [], stays_open: true },
  Stdout, Console = FakeStdout.new(),
  Terminal = FakeTerminal.new()

test "a word counts over a distant link, but not over one too slow for it" {
  (link, is_too_slow) = each(
    (Link {}, false),
    (Link { one_way: 300ms }, false),
    (Link { bytes_per_ms: 11 }, true),
    (Link { bytes_per_ms: 30, one_way: 10ms }, true),
  )

  sent = send_over(link, Practice.new(:first, fastest, 1))
  expect sent.attempt.signal.is_finished() and sent.attempt.signal.was_held_up() == is_too_slow
  expect_each_letter_was_held(sent)
}

test "a narrow connection holds words up as README.md says" {
  (kbits_per_second, pace, is_held_up) =
    each((1000, at_60, false), (500, at_60, true), (256, at_25, true))
  sent = send_over(Link { bytes_per_ms: kbits_per_second / 8 }, sending("CAFE", pace))
  expect sent.attempt.signal.is_finished() and sent.attempt.signal.was_held_up() == is_held_up
}

test "a pace can be earned over an uneven connection" {
  start = Clock.monotonic()
  practice = Practice.new(:first, at_30, 1)

  // A copy of the session says which words will be sent. Each is given 20 seconds.
  var ahead = copy practice
  for count in 1..=5 {
    Stdin.after(20s * count - 2s, "{capitals(ahead.attempt.word)}\r")
    Stdin.after(20s * count, if count < 5 { "\r" } else { escape })
    sample.answer(edit ahead)
  }

  app = run_over(uneven, practice)
  for at, pace in [30, 35, 42, 50, 60] {
    verdict = screen_at(start + 20s * (at + 1) - 1s)
    expect verdict.contains("is right! Speeding up") and verdict.contains("  {pace} letters")
  }

  expect app.last_report[0] == "Sustained pace: 42 letters a minute"
}

// Sends the word over a link that's near or far, and checks that no frame of it had to wait.
fn expect_no_pause(practice: Practice, jitter: Duration) {
  var unpaused = copy practice
  sent = send_over(Link { one_way: each(1ms, 150ms), jitter, seed: practice.pace }, practice)
  _ = sample.watch(edit unpaused)
  expect sent.attempt.signal == unpaused.attempt.signal and not sent.attempt.signal.was_held_up()
}

test "100 ms of unevenness never pauses a word at 60 or slower" {
  set_time_limit(120s)
  expect_no_pause(sending("EGG", each(slowest..=at_60)), 100ms)
}

test "each pace bears as much unevenness as README.md says" {
  (pace, ms) = each(
    (at_60, 125),
    (at_75, 100),
    (at_85, 88),
    (at_100, 75),
    (at_120, 62),
    (at_150, 50),
    (fastest, 50),
  )
  expect_no_pause(sending("EGG", pace), Duration.from_ms(ms))
}

test "a repeat bears as much unevenness as its own pace does" {
  var practice = sending("EGG", fastest)
  for _ in 0..4 {
    sample.watch_to_last_letter(edit practice)
    practice.ask_again()
  }

  expect practice.attempt.sending_pace() == at_60
  expect_no_pause(practice, 125ms)
}

test "each letter and dip is seen over an uneven link, at every pace" {
  set_time_limit(120s)
  (pace, jitter) = (each(slowest..=fastest), each(100ms, 300ms))
  sent = send_over(Link { ..uneven, jitter, seed: pace }, sending("EGG", pace))
  var unseen = "EG_G"
  for pose in poses_read(Camera.all()).chars { unseen = unseen.trim_prefix("{pose}") }
  expect unseen == ""

  // At faster paces, a late draw and then a quick one can cut a pose's stillness below half.
  if pace <= at_60 { expect_each_letter_was_held(sent) }
}
