import ./lesson { Lesson }
import ./reader { Area }
import ./standard

fn cells_of(frame: Frame) -> List<List<Char>> { frame.text().lines().map(line => line.char_list()) }

fn cell(cells: [List<Char>], column: Int, row: Int) -> Char { cells.get(row)?.get(column) else ' ' }

// Returns each letter on the chart, with its column and row.
fn labels(cells: [List<Char>]) -> List<(Text, Int, Int)> {
  var found = List<(Text, Int, Int)>()
  for row, line in cells {
    for column, char in line {
      if char is 'A'..='Z' { found.push(("{char}", column, row)) }
    }
  }

  found
}

test "each diagram shows its letter's standard pose, in the narrowest space that's allowed" {
  letters = each(Lesson.all).letters()
  rows = each(3, 7, 14, 22, 50)
  var frame = Frame.new((columns_needed(letters.size, rows) else panic("three rows will do"), rows))
  draw(edit frame, letters)
  cells = cells_of(frame)
  expect labels(cells).map(label => label.0) == letters.map(letter => letter.capital())

  for (label, column, row) in labels(cells) {
    var flags = List<Int>()
    for y in -1..=1 {
      for x in -1..=1 {
        line = if x == 0 {
          '│'
        } else if y == 0 {
          '─'
        } else if x == y {
          '\u{2572}'
        } else {
          '\u{2571}'
        }

        if cell(cells, column + x, row + y) == line { flags.push(standard.position(x, y)) }
      }
    }

    expect flags.size == 2 and standard.meaning(flags[0], flags[1]) == label
  }
}

test "with room to spare, each letter is below a figure that's signaling it" {
  var frame = Frame.new((140, 40))
  draw(edit frame, Letter.all)
  found = labels(cells_of(frame))
  expect found.size == 26
  for (label, column, row) in found {
    area = Area { left: column - 9, top: row - 8, columns: 18, rows: 8 }
    expect reader.read_pose(frame, area) == label
  }
}
