// Styles and pieces that several screens use.
import extra/term_ui as ui
import extra/tui { Frame, Style }
import ./figure { Arms }
import ./pace { Pace, per_minute }

pub const strong = Style { bold: true }
pub const muted = Style { dim: true }
pub const good = Style { color: :green, bold: true }
pub const bad = Style { color: :red, bold: true }

pub fn pace_text(pace: Pace) -> Text { "{per_minute(pace)} letters a minute" }

// Fills its space with the signaler, who stands on the bottom row. A figure that would be too small
// to read is left out, since it could teach the wrong pose.
pub fn signaler(arms: Arms) {
  ui.canvas((edit frame) => {
    rows = figure.rows_within(frame.columns, frame.rows)
    if rows < figure.min_rows { return say_too_small(edit frame) }

    left = (frame.columns - figure.columns_for(rows)) / 2
    figure.draw(edit frame, left, frame.rows - rows, rows, arms)
  })
}

pub fn say_too_small(edit frame: Frame) {
  frame.put(0, frame.rows / 2, "(window too small)", muted)
}
