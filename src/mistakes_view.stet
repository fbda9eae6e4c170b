// Shows each missed pose beside the one that it was mistaken for.
import extra/term_ui as ui
import extra/tui { Run, Style }
import ./alphabet { Letter }
import ./chart { diagram_columns, diagram_rows }
import ./figure { Arms }
import ./marking { Mark }
import ./widgets { bad, good, muted, say_too_small, signaler }

// The word as it was sent, and as it was typed.
const letter_rows = 2

// One mistake is shown at a time, so that its poses can be large. `shown` says which.
pub fn show(marks: [Mark], edit shown: Size) {
  var mistakes = List<Size>()
  for at, mark in marks {
    if mark.is_mistake() { mistakes.push(at) }
  }

  current = mistakes[shown]
  ui.with_size((columns, rows) => {
    // Each pose has a row below it for its caption.
    figures_fit = figure.rows_within(columns / 2, rows - letter_rows - 1) >= figure.min_rows
    poses(marks[current], if figures_fit { :figure } else { :diagram }, columns / 2)

    if rows >= diagram_rows + letter_rows {
      letter_row("Sent ", marks, current, mark => mark.sent())
      letter_row("Typed", marks, current, mark => mark.typed())
    }
  })

  if mistakes.size > 1 {
    if ui.is_pressed(:right) { shown = (shown + 1) % mistakes.size }
    if ui.is_pressed(:left) { shown = (shown - 1).floor_mod(mistakes.size) }
  }
}

type Drawing = figure | diagram

// Each pose has this many columns.
fn poses(mistake: Mark, drawing: Drawing, columns: Int) {
  typed = if columns >= "You typed A".size { "You typed" } else { "Typed" }
  ui.row(height: :fill, () => {
    pose_with_caption(mistake.sent(), drawing, "Sent", good)
    pose_with_caption(mistake.typed(), drawing, typed, bad)
  })
}

fn pose_with_caption(letter: Letter?, drawing: Drawing, caption: Str, style: Style) {
  ui.column(width: :fill, () => {
    known = letter else return no_pose(drawing, "{caption} nothing here")
    match drawing {
      :figure => signaler(Arms.holding(known.pose()))
      :diagram => diagram(known)
    }

    ui.label("{caption} {known.capital()}", style: style, align: :center)
  })
}

// Beside a diagram the caption wraps, since the window may be too narrow to show much of it.
fn no_pose(drawing: Drawing, caption: Str) {
  ui.spacer()
  match drawing {
    :figure => ui.label(caption, style: muted, align: :center)
    :diagram => ui.text(caption, style: muted, align: :center)
  }
}

// A diagram that lost a line would show the wrong pose. The caption takes the place of its gap.
fn diagram(letter: Letter) {
  ui.canvas((edit frame) => {
    if frame.columns < diagram_columns or frame.rows < diagram_rows - 1 {
      return say_too_small(edit frame)
    }

    chart.draw_diagram(edit frame, frame.columns / 2, frame.rows - 2, letter)
  })
}

fn letter_row(title: Str, marks: [Mark], current: Size, letter_of: fn(Mark) -> Letter?) {
  var runs: List<Run> = [Run { text: "{title} ", style: muted }]
  for at, mark in marks {
    style = if mark.is_mistake() { Style { ..bad, reverse: at == current } } else { Style {} }
    runs.push(Run { text: " {letter_of(mark)?.capital() else "_"} ", style })
  }

  ui.styled_text(runs, wraps: false, align: :center)
}
