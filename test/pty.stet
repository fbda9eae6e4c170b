// Runs the built program, PROGRAM, on a terminal of its own, with its records in ./semaphore.
import exec
import net
import settings
import tasks
import extra/tui

pub fn start(columns: Int, rows: Int, name: Text? = none) -> exec.Child {
  program = settings.program("PROGRAM") else panic("PROGRAM isn't set")
  options = exec.Start {
    input: :terminal,
    output: :terminal,
    error: :terminal,
    rows,
    columns,
    settings: [exec.EnvVar { name: "XDG_DATA_HOME", value: "." }],
    input_permit: exec.any_input(),
  }

  command: Command = if name is some(given) {
    "{program} {exec.any_argument(given)}"
  } else {
    program
  }

  :started(child) = exec.start(command, options) else panic("it didn't start")
  child
}

// Plays the program's output on `screen`, which is a terminal emulator, until that shows `text`.
pub fn wait_for(terminal: net.Conn, edit screen: tui.Pane, text: Str) {
  while not screen.frame(0).text().contains(text) {
    output = tasks.limit_waits(10s, () => terminal.next()) catch _ { none }
    replies = screen.push(output else panic("it didn't show {text}, but {screen.frame(0).text()}"))
    terminal.add(replies.bytes)
  }
}
