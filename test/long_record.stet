// Practices through the built program with 5,000 sessions kept, and kills it after a word.
import exec
import io
import time
import extra/tui
import /src/history { History }
import /src/lesson { Lesson }
import /src/practice { Practice }
import /src/record_file { RecordFile }
import /src/testing/key_codes { escape, right }
import /src/testing/paces { at_250 }
import /src/testing/sample
import ./pty { wait_for }

const sessions = 5000

// This leaves room for a busy machine. Each step usually takes a few milliseconds.
const longest_wait = 2s

// Every tenth letter is taken for another.
fn long_history() -> History {
  var history = History.new(), letters = 0
  for number in 0..sessions {
    lesson = Lesson.all[number % Lesson.all.size]
    var practice = Practice.new(lesson, at_250, u64(number), history.tally)
    for _ in 0..5 {
      keys = practice.attempt.word.map(letter => {
        letters += 1
        some(if letters % 10 == 0 { practice.attempt.word[0] } else { letter })
      })

      sample.answer_with(edit practice, keys)
    }

    history = history.after(practice, time.date(Clock.now()))
  }

  history
}

fn promptly<E>(step: Str, work: fn() fails E) {
  began = Clock.monotonic()
  work()
  took = Clock.monotonic() - began
  Console.print("{step} took {took}")
  if took > longest_wait { panic("{step} took {took}") }
}

fn main() {
  var file = RecordFile { folder: "semaphore", name: "Ann" }
  io.make_folders(file.folder)
  file.save(long_history())

  var screen = tui.Pane.new(80, 24, 0)
  child = pty.start(80, 24, "Ann")
  terminal = Exec.stream(child, :input) else panic("it has no terminal")
  promptly("starting", () => wait_for(terminal, edit screen, "Practicing as Ann"))
  terminal.add("p".bytes)
  promptly("listing the sessions", () => wait_for(terminal, edit screen, "Progress for Ann"))

  terminal.add((escape + right.repeat(20) + "\r").bytes)
  wait_for(terminal, edit screen, "Take your time")
  terminal.add("\r".bytes)
  promptly("checking a word", () => wait_for(terminal, edit screen, "Easing off"))

  var other_screen = tui.Pane.new(80, 24, 0)
  other = pty.start(80, 24, "ann")
  other_terminal = Exec.stream(other, :input) else panic("it has no terminal")
  wait_for(other_terminal, edit other_screen, "in use")
  if not exec.wait_for_end(other) is :exited(1) { panic("the second copy didn't exit with 1") }

  _ = Exec.signal(child, :kill, false)
  _ = exec.wait_for_end(child)
  _lock = file.lock()
  if file.load().sessions.size != sessions + 1 { panic("the word wasn't kept") }
}
