// Shows each missed pose beside the one that it was mistaken for.
import extra/term_ui as ui
import extra/tui { Run, Style }
import ./alphabet { Letter }
import ./figure { Arms }
import ./marking { Mark }
import ./widgets { bad, good, muted, signaler }

// One mistake is shown at a time, so that its poses can be large. `shown` says which.
pub fn show(marks: [Mark], edit shown: Size) {
  var mistakes = List<Size>()
  for at, mark in marks {
    if mark.is_mistake() { mistakes.push(at) }
  }

  current = mistakes[shown]
  ui.row(() => {
    pose_with_caption(marks[current].sent(), "Sent", good)
    pose_with_caption(marks[current].typed(), "You typed", bad)
  })

  letter_row("Sent ", marks, current, mark => mark.sent())
  letter_row("Typed", marks, current, mark => mark.typed())

  if mistakes.size > 1 {
    help = "next mistake ({shown + 1} of {mistakes.size})"
    if ui.is_pressed(:right, help: help) { shown = (shown + 1) % mistakes.size }
    if ui.is_pressed(:left) { shown = (shown - 1).floor_mod(mistakes.size) }
  }
}

fn pose_with_caption(letter: Letter?, caption: Str, style: Style) {
  ui.column(width: :fill, () => {
    if letter is some(known) {
      signaler(Arms.holding(known.pose()))
      ui.label("{caption} {known.capital()}", style: style, align: :center)
    } else {
      ui.spacer()
      ui.label("{caption} nothing here", style: muted, align: :center)
    }
  })
}

fn letter_row(title: Str, marks: [Mark], current: Size, letter_of: fn(Mark) -> Letter?) {
  var runs: List<Run> = [Run { text: "{title} ", style: muted }]
  for at, mark in marks {
    style = if mark.is_mistake() { Style { ..bad, reverse: at == current } } else { Style {} }
    runs.push(Run { text: " {letter_of(mark)?.capital() else "_"} ", style })
  }

  ui.styled_text(runs, wraps: false, align: :center)
}
