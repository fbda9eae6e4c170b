// Reads a pose off the screen as a scout would, from where the flags' colors are. It knows nothing
// of how the figure is drawn, apart from those colors.
import extra/tui { Color, Frame }
import ./standard

// A part of the screen that holds one figure, in its middle and at its full height.
pub data Area { left: Int, top: Int, columns: Int, rows: Int }

// The part of an 80 by 24 window that the signaler fills.
pub const usual_signaler = Area { left: 0, top: 1, columns: 80, rows: 21 }

fn is_cloth(color: Color) -> Bool { color is :numbered(196) | :numbered(220) }

// Returns the pixels of cloth in the area, as offsets from its middle in picture heights.
fn cloth_in(frame: Frame, area: Area) -> List<(F64, F64)> {
  var found = List<(F64, F64)>()
  height = F64(2 * area.rows)
  for row, runs in frame.runs()[area.top..area.top + area.rows] {
    var column = -area.left
    for run in runs {
      for char in run.text.chars {
        upper = char is '▀' | '█' and is_cloth(run.style.color)
        lower = is_cloth(if char is '▄' | '█' { run.style.color } else { run.style.background })
        for half, is_set in [upper, lower] {
          if is_set and 0 <= column < area.columns {
            x = F64(column) + 0.5 - F64(area.columns) / 2.0
            found.push((x / height, (F64(2 * row + half) + 0.5) / height - 0.5))
          }
        }

        column += 1
      }
    }
  }

  found
}

// Roughly where a flag's cloth is for each position, going clockwise from straight down.
const places = [
  (0.0, 0.37),
  (-0.25, 0.3),
  (-0.43, 0.06),
  (-0.36, -0.22),
  (0.0, -0.42),
  (0.36, -0.22),
  (0.43, 0.06),
  (0.25, 0.3),
]

// Returns the letter that's shown, _ for the rest position, or ? for anything else.
pub fn read_pose(frame: Frame, area: Area) -> Text {
  cloth = cloth_in(frame, area)
  var votes = [0; 8]
  for (x, y) in cloth {
    nearest = places.find_min_by(place => (place.0 - x).hypot(place.1 - y)) else panic("no places")
    votes[nearest] += 1
  }

  var flags = List<Int>()
  for position, count in votes {
    if count * 4 > cloth.size { flags.push(position) }
  }

  match flags {
    [only] => standard.meaning(only, only)
    [one, other] => standard.meaning(one, other)
    else => "?"
  }
}

pub fn cells_of(frame: Frame) -> List<List<Char>> {
  frame.text().lines().map(line => line.char_list())
}

fn cell(cells: [List<Char>], column: Int, row: Int) -> Char { cells.get(row)?.get(column) else ' ' }

// Returns each capital letter, with its column and row.
pub fn labels(cells: [List<Char>]) -> List<(Text, Int, Int)> {
  var found = List<(Text, Int, Int)>()
  for row, line in cells {
    for column, char in line {
      if char is 'A'..='Z' { found.push(("{char}", column, row)) }
    }
  }

  found
}

// Returns what the lines around this cell mean, or ? unless there are two.
pub fn read_diagram(cells: [List<Char>], column: Int, row: Int) -> Text {
  var flags = List<Int>()
  for y in -1..=1 {
    for x in -1..=1 {
      line = if x == 0 {
        '│'
      } else if y == 0 {
        '─'
      } else if x == y {
        '\u{2572}'
      } else {
        '\u{2571}'
      }

      if cell(cells, column + x, row + y) == line { flags.push(standard.position(x, y)) }
    }
  }

  if flags.size == 2 { standard.meaning(flags[0], flags[1]) } else { "?" }
}

// Returns the label, and the meaning, of each diagram in the screen's first columns.
pub fn diagrams(frame: Frame, columns: Int) -> List<(Text, Text)> {
  cells = cells_of(frame).map(line => copy line.first_items(columns))
  read = labels(cells).map(((label, x, y)) => (label, read_diagram(cells, x, y)))
  read.filter(((_, meaning)) => meaning != "?")
}
