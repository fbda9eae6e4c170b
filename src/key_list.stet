// The keys that are listed at the bottom of the screen.
//
// The layout depends on how many rows they take. ui.key_help can't say until the layout has been
// chosen, so in some windows the two would keep changing each other, and lose keys.
import extra/term_ui as ui
import extra/tui { Run }
import ./app { App }
import ./widgets { muted }

// Each key's name, and what it does.
pub type KeyList { entries: List<(Text, Text)> }

// Returns the keys that work while the screen is in view.
pub fn KeyList.in_view(app: App) -> KeyList {
  own: List<(Text, Text)> = match app.screen {
    :menu if app.profile is none => [("enter", "start")]
    :menu => [("enter", "start"), ("p", "progress")]
    :progress => []
    :report(_) => [("enter", "practice again")]
    :practice(practice) => {
      verdict = practice.attempt.verdict else return while_sending(app, ("escape", "finish"))
      count = verdict.marks.count(mark => mark.is_mistake())
      step = "next mistake ({app.shown_mistake + 1} of {count})"
      if count > 1 { [("right", step), ("enter", "next word")] } else { [("enter", "next word")] }
    }
  }

  KeyList { entries: own + on_every_screen(app) }
}

// Returns the keys that work while the chart covers the screen.
pub fn KeyList.covered(app: App) -> KeyList {
  typing: List<(Text, Text)> = if app.answering() is not none {
    [("space", "don't know"), ("backspace", "erase")]
  } else {
    []
  }

  KeyList { entries: typing + on_every_screen(app) }
}

// Returns the keys that work while the signaler is in view, for a window with no row to spare.
pub fn KeyList.shortened(app: App) -> KeyList { while_sending(app, ("esc", "end")) }

// These only fit in 80 columns with shorter words than the other screens use.
fn while_sending(app: App, escape: (Text, Text)) -> KeyList {
  KeyList {
    entries: [
      ("enter", "check"),
      ("tab", "again"),
      ("space", "blank"),
      ("backspace", "erase"),
      ("?", if app.is_chart_open { "hide" } else { "chart" }),
      escape,
    ],
  }
}

fn on_every_screen(app: App) -> List<(Text, Text)> {
  escape = match app.screen {
    :practice(_) => "finish"
    :progress => "back"
    :menu | :report(_) => "quit"
  }

  [("?", if app.is_chart_open { "hide chart" } else { "chart" }), ("escape", escape)]
}

pub fn KeyList.rows(self, columns: Size) -> Int { tui.wrap(@runs(), columns).size }

pub fn KeyList.show(self) { ui.styled_text(@runs()) }

fn KeyList.runs(self) -> List<Run> {
  var runs = List<Run>()
  for at, (key, help) in @entries {
    runs.push(Run { text: if at == 0 { "{key} " } else { "  {key} " } })
    runs.push(Run { text: help, style: muted })
  }

  runs
}
