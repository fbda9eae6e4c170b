// semaphore [NAME] [--data FOLDER]
//
// Practice at reading flag semaphore, on the whole terminal.
import cli
import io
import printf
import screen_io { ScreenIo }
import settings
import system
import terminal
import zone
import extra/term_ui as ui
import ./app { App }
import ./output { WatchedScreen }
import ./profile { Profile }
import ./record_file { Name, Problem, RecordFile }
import ./view

// Practice reading flag semaphore from an animated signaler.
data Options {
  name: Name?,             // who's practicing; with no name, nothing is read or saved
  data_folder: cli.File?,  // where scouts' records are kept
}

Options is cli.Cli { name as "NAME", data_folder as "--data FOLDER" }

// How long the program has to finish after a signal such as SIGTERM.
const time_to_stop = 5s

// No key here needs the mouse or Alt, and Esc has to work even if another key follows it at once.
const screen_options = ui.Options { uses_mouse: false, uses_alt: false }

pub fn run_view(edit app: App) -> ui.Ending {
  ending = with ScreenIo = WatchedScreen {} {
    ui.run(edit app, screen_options, (edit draft, edit provider) => with ui.View = edit provider {
      view.show(edit draft)
    })
  }

  output.settle()
  ending
}

// Takes over the terminal, runs the view until it ends, and then puts the terminal back.
fn run_on_screen(edit app: App) -> ui.Ending {
  (ending, received) =
    terminal.full_screen(time_to_stop, screen => with ScreenIo = screen.io() { run_view(edit app) })

  // If a signal stopped the program, it exits by that signal once main has returned.
  if received is some(signal) { Signals.exit_with_signal(signal) }
  ending
}

fn usual_data_folder() -> Path {
  settings.path("XDG_DATA_HOME/semaphore")
    else settings.path("LOCALAPPDATA/semaphore")
    else settings.path("HOME/.local/share/semaphore")
    else fail settings.invalid("HOME", "it isn't set")
}

pub fn main() -> u8 {
  options = cli.read<Options>("semaphore") catch e { return cli.report(e) }
  name = options.name else return run(none)
  (folder, local_zone) = (
    options.data_folder?.path() else usual_data_folder(),
    zone.local(system.time_zone()),
  ) catch e {
    return io.report(2, "semaphore: {e}")
  }

  file = RecordFile { folder, name }
  _lock = file.lock() catch e { return refuse(file, e) }
  run(Profile.load(file, local_zone) catch e { return refuse(file, e) })
}

fn refuse(file: RecordFile, problem: Problem) -> u8 {
  trouble = match problem {
    :in_use => "is in use by another copy of this program"
    :damaged => "is damaged: {file.path().display()}"
    :unreadable(cause) => "is unreadable: {cause.unquoted()}"
  }

  io.report(1, "semaphore: {system.unquoted_line("{file.name}'s record {trouble}")}")
}

fn run(take profile: Profile?) -> u8 {
  var app = App.new(Random.bytes(8).load_le64(0), profile)
  ending = run_on_screen(edit app) catch e {
    return io.report(1, "semaphore: can't use the terminal: {e}")
  }

  // The report stays on the terminal, however the program ended.
  app.finish()
  app.save()
  for line in app.last_report { Console.print(line) }
  if app.save_warning() is some(warning) { Console.print(printf.replace_control_chars(warning)) }

  match ending {
    :quit => 0
    :interrupted => 130  // as a shell reports Ctrl-C
  }
}
