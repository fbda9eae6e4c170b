// These tests mix keys with the terminal's replies, whole or split. No reply may be taken for a key
// or left for the shell.
import screen_io { ScreenIo }
import sockets { FakeSignals }
import system { FakeEnv, FakeLog, FakeStdin, FakeStdout }
import tasks
import terminal
import unix { FakeTerminal }
import ./app { App }
import ./main
import ./pace { fastest }
import ./practice { Practice }
import ./testing/fake_terminal {
  Camera, Film, Leftovers, Link, RemoteScreen, Shell, expect_each_letter_was_held, run_over,
  screen_at, send_over,
}
import ./testing/key_codes { ctrl_c, ctrl_z, escape }
import ./testing/paces { at_60 }
import ./testing/sample { sending }

with Camera = Film {},
  Env = FakeEnv.new(),
  Log = FakeLog.new(),
  Shell = Leftovers {},
  Signals = FakeSignals.new(),
  Stdin = FakeStdin { input: [], stays_open: true },
  Stdout, Console = FakeStdout.new(),
  Terminal = FakeTerminal.new()

const reply = "\x1b[0n"

test "the terminal's replies aren't taken for keys, or left for the shell" {
  run_as_written()
  var app = sample.app_during(Practice.new(:first, fastest, 1))

  // Ctrl-C comes in the middle of a swing, with replies still on their way.
  Stdin.after(1220ms, "a")
  Stdin.after(1300ms, ctrl_c)
  _ = terminal.full_screen(5s, screen => with ScreenIo = screen.io() {
    remote = RemoteScreen { link: Link { one_way: 100ms }, start: Clock.monotonic() }
    _ = with ScreenIo = remote { main.run_view(edit app) }
    expect tasks.limit_waits(5s, () => ScreenIo.read(100)) is :timed_out
  })

  expect app.screen is :practice(practice) and practice.attempt.answer == [some(:a)]
}

test "Ctrl-Z leaves no reply for the shell, and the word then goes on" {
  // These are in the first swing, just after it, and in the second.
  Stdin.after(1050ms, "a")
  Stdin.after(each(1100ms, 1210ms, 1400ms, 2150ms), ctrl_z)
  sent = send_over(Link { one_way: 100ms }, sending("CAFE", at_60))
  expect Shell.all() == [0]
  expect sent.attempt.answer == [some(:a)] and sent.attempt.signal.is_finished()
  expect_each_letter_was_held(sent)
}

test "nor does a second Ctrl-Z, however soon it follows the first" {
  // The program is back after about 6,400 ms, and draws the whole screen again.
  Stdin.after(1210ms, ctrl_z)
  Stdin.after(6s + 100ms * each(5..15), ctrl_z)
  sent = send_over(Link { one_way: 100ms }, sending("CAFE", at_60))
  expect Shell.all() == [0, 0] and sent.attempt.signal.is_finished()
}

// The second word has finished by 20 seconds, when the scout types C and the replies stop.
fn type_c_unconfirmed() -> App {
  Stdin.after(10s, "cafe\r\r")
  Stdin.after(20s, "c")
  run_over(Link { replies_until: 20s }, sending("CAFE", at_60))
}

test "a reply that pauses isn't taken for keys" {
  (cut, pause) = each((1, 200ms), (2, 1500ms), (3, 1500ms))
  Stdin.after(20002ms, reply[..cut])
  Stdin.after(20002ms + pause, reply[cut..])
  expect type_c_unconfirmed().screen is :practice(practice)
    and practice.attempt.answer == [some(:c)]
}

test "the rest of a reply is no key, even after its draw has been given up" {
  cut = each(2, 3)
  Stdin.after(20002ms, reply[..cut])
  Stdin.after(each(21s, 60s), "a")
  Stdin.after(100s, reply[cut..])
  expect type_c_unconfirmed().screen is :practice(practice)
    and practice.attempt.answer == [some(:c), some(:a)]
}

test "the terminal's very first reply may pause too" {
  Stdin.after(2ms, reply[..1])
  Stdin.after(200ms, reply[1..])
  sent = send_over(Link { replies_until: 0s }, sending("BED", fastest))
  expect sent.attempt.answer.is_empty()
}

test "Alt-Backspace erases, and Esc with another key still ends the session" {
  start = Clock.monotonic()
  Stdin.after(10s, "cab")
  Stdin.after(11s, each("\x1b\x7f", "\x1b\x08"))
  Stdin.after(12s, "fe\r")
  Stdin.after(14s, "\r")
  Stdin.after(16s, "{escape}q")
  app = run_over(Link {}, sending("CAFE", at_60))
  expect screen_at(start + 13s).contains("CAFE is right!") and Clock.monotonic() < start + 17s
  expect app.last_report[1] == "1 of 1 word read cleanly, using 7 letters."
}

test "Esc waits a second for a reply that doesn't come, and otherwise not" {
  start = Clock.monotonic()
  is_answered = each(false, true)
  if is_answered { Stdin.after(20002ms, reply) }
  Stdin.after(21s, escape)
  _ = type_c_unconfirmed()
  ended = start + if is_answered { 21050ms } else { 22050ms }
  expect screen_at(ended - 10ms).starts_with("Word 2")
  expect screen_at(ended + 10ms).contains("1 of 1 word")
}

test "Esc doesn't wait on a terminal that never replies" {
  (start, pressed) = (Clock.monotonic(), each(1500ms, 40s))
  Stdin.after(pressed - 100ms, "a")
  Stdin.after(pressed, escape)
  _ = run_over(Link { replies_until: 0s }, sending("BED", fastest))
  expect screen_at(start + pressed + 60ms).contains("Starting pace")
}

test "Esc during a swing waits only for the next reply" {
  start = Clock.monotonic()
  Stdin.after(1300ms, escape)
  _ = run_over(Link { one_way: 50ms }, sending("CAFE", at_60))
  expect screen_at(start + 1430ms).contains("Starting pace")
}

// Each key that works on an answer. The last two are Alt-Backspace.
table AnswerKey | sends: Str | types: Str? {
  n             | "n"        | "N"
  c             | "C"        | "C"
  blank         | " "        | "_"
  erase         | "\x7f"     | none
  alt_delete    | "\x1b\x7f" | none
  alt_ctrl_h    | "\x1b\x08" | none
}

type TogetherMs = Int where 0 <= it < 50
type FirstPauseMs = Int where 0 <= it < 1000
type PauseMs = Int where 0 <= it <= 2000

// A key or a reply, with the pauses between its bytes.
type Arrival = key(AnswerKey, TogetherMs) | reply(FirstPauseMs, PauseMs, PauseMs)

// With more, a reply could be given up for lost.
type Arrivals = List<Arrival> where it.size <= 12

// Sends the bytes with these pauses between them, and returns the time of the last.
fn send_bytes(bytes: [u8], start: Duration, pauses: [Int]) -> Duration {
  var time = start
  for at, byte in bytes {
    if at > 0 { time += Duration.from_ms(pauses[at - 1]) }
    Stdin.after(time, [byte])
  }

  time
}

test "the answer is just what was typed, however keys and replies are mixed and delayed" (
  arrivals: Arrivals,
) {
  var time = 5s, typed = "", owed = 0
  for arrival in arrivals {
    time += 100ms
    match arrival {
      :key(key, gap) => {
        time = send_bytes(key.sends.bytes, time, [gap])

        // Each key that changes the answer is drawn, and so is owed a reply.
        if key.types is not none or not typed.is_empty() { owed += 1 }
        if key.types is some(shown) { typed += shown } else { _ = typed.pop() }
      }
      :reply(first, second, third) => if owed > 0 {
        time = send_bytes(reply.bytes, time, [first, second, third])
        owed -= 1
      }
    }
  }

  sent = send_over(Link { replies_until: 5s }, sending("BED", fastest))
  expect sent.attempt.answer.map(key => key?.capital() else "_").join("") == typed
}
