// Shows each missed pose beside the one that it was mistaken for.
import extra/term_ui as ui
import extra/tui { Run, Style }
import ./alphabet { Letter }
import ./chart { diagram_columns, diagram_rows }
import ./figure { Arms }
import ./marking { Mark }
import ./widgets { bad, good, muted, say_too_small, signaler }

// The word as it was sent, and as it was typed.
const letter_rows = 2

// One mistake is shown at a time, so that its poses can be large. `shown` says which.
pub fn show(marks: [Mark], edit shown: Size) {
  var mistakes = List<Size>()
  for at, mark in marks {
    if mark.is_mistake() { mistakes.push(at) }
  }

  current = mistakes[shown]
  ui.with_size((columns, rows) => {
    // Each pose has a row below it for its caption.
    if figure.rows_within(columns / 2, rows - letter_rows - 1) >= figure.min_rows {
      figures(marks[current])
    } else {
      diagrams(marks[current], columns / 2)
    }

    if rows >= diagram_rows + letter_rows {
      letter_row("Sent ", marks, current, mark => mark.sent())
      letter_row("Typed", marks, current, mark => mark.typed())
    }
  })

  if mistakes.size > 1 {
    if ui.is_pressed(:right) { shown = (shown + 1) % mistakes.size }
    if ui.is_pressed(:left) { shown = (shown - 1).floor_mod(mistakes.size) }
  }
}

fn figures(mistake: Mark) {
  ui.row(() => {
    figure_with_caption(mistake.sent(), "Sent", good)
    figure_with_caption(mistake.typed(), "You typed", bad)
  })
}

fn figure_with_caption(letter: Letter?, caption: Str, style: Style) {
  ui.column(width: :fill, () => {
    if letter is some(known) {
      signaler(Arms.holding(known.pose()))
      ui.label("{caption} {known.capital()}", style: style, align: :center)
    } else {
      ui.spacer()
      ui.label("{caption} nothing here", style: muted, align: :center)
    }
  })
}

// Each diagram has this many columns.
fn diagrams(mistake: Mark, columns: Int) {
  typed = if columns >= "You typed A".size { "You typed" } else { "Typed" }
  ui.row(height: :fill, () => {
    diagram_with_caption(mistake.sent(), "Sent", good)
    diagram_with_caption(mistake.typed(), typed, bad)
  })
}

fn diagram_with_caption(letter: Letter?, caption: Str, style: Style) {
  ui.column(width: :fill, () => {
    if letter is some(known) {
      // A diagram that lost a line would show the wrong pose. The caption takes the place of its
      // gap.
      ui.canvas((edit frame) => {
        if frame.columns < diagram_columns or frame.rows < diagram_rows - 1 {
          return say_too_small(edit frame)
        }

        chart.draw_diagram(edit frame, frame.columns / 2, frame.rows - 2, known)
      })

      ui.label("{caption} {known.capital()}", style: style, align: :center)
    } else {
      ui.spacer()
      ui.text("{caption} nothing here", style: muted, align: :center)
    }
  })
}

fn letter_row(title: Str, marks: [Mark], current: Size, letter_of: fn(Mark) -> Letter?) {
  var runs: List<Run> = [Run { text: "{title} ", style: muted }]
  for at, mark in marks {
    style = if mark.is_mistake() { Style { ..bad, reverse: at == current } } else { Style {} }
    runs.push(Run { text: " {letter_of(mark)?.capital() else "_"} ", style })
  }

  ui.styled_text(runs, wraps: false, align: :center)
}
