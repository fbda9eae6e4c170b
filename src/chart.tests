import ./lesson { Lesson }
import ./testing/reader { Area, cells_of, labels, read_diagram }

test "each diagram shows its letter's standard pose, in the narrowest space that's allowed" {
  letters = each(Lesson.all).letters()
  rows = each(3, 7, 14, 22, 50)
  var frame = Frame.new((columns_needed(letters.size, rows) else panic("three rows will do"), rows))
  draw(edit frame, letters)
  cells = cells_of(frame)
  expect labels(cells).map(label => label.0) == letters.map(letter => letter.capital())

  for (label, column, row) in labels(cells) { expect read_diagram(cells, column, row) == label }
}

test "with room to spare, each letter is below a figure that's signaling it" {
  var frame = Frame.new((140, 40))
  draw(edit frame, Letter.all)
  found = labels(cells_of(frame))
  expect found.size == 26
  for (label, column, row) in found {
    area = Area { left: column - 9, top: row - 8, columns: 18, rows: 8 }
    expect reader.read_pose(frame, area) == label
  }
}
