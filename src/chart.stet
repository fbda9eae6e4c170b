// Draws the chart of poses, as seen by someone who faces the signaler.
import extra/tui { Frame, Style }
import ./alphabet { Direction, Letter }
import ./figure { Arms }
import ./widgets { strong }

// Where there's no room for figures, each letter is drawn with a line for each flag. The sizes
// include a gap.
pub const diagram_columns = 6
pub const diagram_rows = 4

// Returns the fewest columns in which this many letters fit, or none if there are too few rows.
pub fn columns_needed(count: Int, rows: Int) -> Int? {
  per_column = (rows + 1) / diagram_rows
  if per_column < 1 { none } else { count.ceil_div(per_column) * diagram_columns }
}

// The frame has to be as wide as `columns_needed` says.
pub fn draw(edit frame: Frame, letters: [Letter]) {
  for rows in reverse figure.min_rows..frame.rows {
    across = frame.columns / (figure.columns_for(rows) + 1)
    if across * (frame.rows / (rows + 1)) >= letters.size {
      return draw_figures(edit frame, letters, across, rows)
    }
  }

  draw_diagrams(edit frame, letters)
}

fn draw_figures(edit frame: Frame, letters: [Letter], across: Int, rows: Int) {
  columns = figure.columns_for(rows)
  for at, letter in letters {
    (left, top) = (at % across * (columns + 1), at / across * (rows + 1))
    figure.draw(edit frame, left, top, rows, Arms.holding(letter.pose()))
    frame.put(left + columns / 2, top + rows, letter.capital(), strong)
  }
}

fn draw_diagrams(edit frame: Frame, letters: [Letter]) {
  // They're spread over as many rows as fit, which leaves the widest gaps between them.
  across = letters.size.ceil_div((frame.rows + 1) / diagram_rows)
  spacing = min(frame.columns / across, 2 * diagram_columns)
  margin = (frame.rows + 1 - letters.size.ceil_div(across) * diagram_rows) / 2
  for at, letter in letters {
    column = at % across * spacing + spacing / 2
    row = margin + at / across * diagram_rows + 1
    draw_diagram(edit frame, column, row, letter)
  }
}

// The letter goes in this cell, and its flags around it.
pub fn draw_diagram(edit frame: Frame, column: Int, row: Int, letter: Letter) {
  frame.put(column, row, letter.capital(), strong)
  for flag in [letter.right_hand, letter.left_hand] {
    (offset, line) = stroke(flag)
    frame.put(column + offset, row + flag.y, line, Style { color: :red, bold: true })
  }
}

// The diagonal lines from the box-drawing set.
const rising = "\u{2571}"
const falling = "\u{2572}"

// Returns a flag's line, and the column where it starts, counted from the letter's.
table stroke(flag: Direction) -> (Int, Str) {
  :down or :up => (0, "│")
  :left        => (-2, "──")
  :right       => (1, "──")
  :low_left    => (-1, rising)
  :high_right  => (1, rising)
  :high_left   => (-1, falling)
  :low_right   => (1, falling)
}
