// semaphore
//
// Practice at reading flag semaphore, on the whole terminal.
import cli
import io
import screen_io { ScreenIo }
import terminal
import extra/term_ui as ui
import ./app { App }
import ./output { WatchedScreen }
import ./view

// Practice reading flag semaphore from an animated signaler.
data Options is cli.Cli {}

// How long the program has to finish after a signal such as SIGTERM.
const time_to_stop = 5s

// No key here needs the mouse or Alt, and Esc has to work even if another key follows it at once.
const screen_options = ui.Options { uses_mouse: false, uses_alt: false }

fn run_view(edit app: App) -> ui.Ending {
  ending = with ScreenIo = WatchedScreen {} {
    ui.run(edit app, screen_options, (edit draft, edit provider) => with ui.View = edit provider {
      view.show(edit draft)
    })
  }

  output.settle()
  ending
}

// Takes over the terminal, runs the view until it ends, and then puts the terminal back.
fn run_on_screen(edit app: App) -> ui.Ending {
  (ending, received) =
    terminal.full_screen(time_to_stop, screen => with ScreenIo = screen.io() { run_view(edit app) })

  // If a signal stopped the program, it exits by that signal once main has returned.
  if received is some(signal) { Signals.exit_with_signal(signal) }
  ending
}

fn main() -> u8 {
  _ = cli.read<Options>("semaphore") catch e { return cli.report(e) }
  var app = App.new(Random.bytes(8).load_le64(0))
  ending = run_on_screen(edit app) catch e {
    return io.report(1, "semaphore: can't use the terminal: {e}")
  }

  // The report stays on the terminal, however the program ended.
  app.finish()
  for line in app.last_report { Console.print(line) }

  match ending {
    :quit => 0
    :interrupted => 130  // as a shell reports Ctrl-C
  }
}
