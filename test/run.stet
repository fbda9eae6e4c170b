// Types into the built program, PROGRAM, on a terminal of its own, and checks what it draws.
import exec
import tasks
import extra/tui
import /src/testing/key_codes { escape, right }
import ./pty { wait_for }

fn main() {
  child = pty.start(200, 60)
  terminal = Exec.stream(child, :input) else panic("it has no terminal")
  var screen = tui.Pane.new(200, 60, 0)
  wait_for(terminal, edit screen, "Starting pace")

  // Read one word wrongly at top speed, with the chart open and a repeat. J and Q aren't in the
  // first lesson.
  terminal.add((right.repeat(20) + "?\r").bytes)
  wait_for(terminal, edit screen, "Word 1  250 letters a minute")
  terminal.add("jqj".bytes)
  wait_for(terminal, edit screen, "J Q J")
  terminal.add("\x7f\x7f\x7f".bytes)
  wait_for(terminal, edit screen, "Take your time")
  terminal.add("\t".bytes)
  wait_for(terminal, edit screen, "Word 1 again  175 letters a minute")
  wait_for(terminal, edit screen, "Type as you read")
  wait_for(terminal, edit screen, "Take your time")
  terminal.add("jqjqjqj\r".bytes)
  wait_for(terminal, edit screen, "Easing off to 200")

  // Take no output for longer than any word lasts. The rest of the word has to be sent afterward.
  terminal.add("?\r".bytes)
  wait_for(terminal, edit screen, "Word 2")
  _ = tasks.sleep(5s)
  resumed = Clock.monotonic()
  wait_for(terminal, edit screen, "Take your time")
  if Clock.monotonic() - resumed < 300ms { panic("the word went on while it couldn't be seen") }

  terminal.add(escape.bytes)
  wait_for(terminal, edit screen, "Letters to work on")

  // Only the report that's left behind has a letter's details on one line.
  terminal.add("q".bytes)
  wait_for(terminal, edit screen, ": missed ")
  wait_for(terminal, edit screen, "You asked for 1 again.")

  // Read to the end, since it can't end while the terminal's buffer is full.
  while tasks.limit_waits(10s, () => terminal.next()) is not none {}
  if not exec.wait_for_end(child) is :exited(0) { panic("it didn't end cleanly") }
}
