import ./alphabet { Letter, rest }
import ./testing/reader { Area }

fn picture(pose: Pose, rows: Int) -> Frame {
  var frame = Frame.new((columns_for(rows), rows))
  draw(edit frame, 0, 0, rows, Arms.holding(pose))
  frame
}

fn read_back(pose: Pose, rows: Int) -> Text {
  reader.read_pose(picture(pose, rows), Area { left: 0, top: 0, columns: columns_for(rows), rows })
}

test "someone who faces the figure reads the right letter, at every size" {
  rows = each(min_rows..=30)
  for letter in Letter.all { expect read_back(letter.pose(), rows) == letter.capital() }
  expect read_back(rest, rows) == "_"
}

test "B's flag is at the left edge of the screen, and nothing is at the right" {
  lines = picture(Letter.b.pose(), 20).text().lines().map(line => line.char_list())
  expect lines.any(line => line.first_items(3).any(char => char != ' '))
  expect lines.all(line => line.size < 30)
}

test "the figure stands on the last row, and a raised flag reaches the first" {
  rows = each(min_rows, 21, 60)
  text = picture(Letter.d.pose(), rows).text()
  expect not text.lines()[0].is_blank() and not text.lines()[rows - 1].is_blank()
}

test "the largest picture for a space fits in it" (columns: u8, rows: u8) {
  fitted = rows_within(columns, rows)
  expect fitted <= rows and columns_for(fitted) <= columns
  expect fitted == rows or columns_for(fitted + 1) > columns
}

test "a swing goes from one pose to the other, by the arm's own side" {
  up = Letter.d.pose()
  expect Arms.swinging(rest, up, 0.0) == Arms.holding(rest)
  expect Arms.swinging(rest, up, 0.5) == Arms.holding(Letter.b.pose())
  expect Arms.swinging(rest, up, 1.0) == Arms.holding(up)
}

test "every swing starts exactly on its first pose, and ends exactly on its second" {
  poses = Letter.all.map(letter => letter.pose()) + [rest]
  for from in poses {
    for to in poses {
      expect Arms.swinging(from, to, 0.0) == Arms.holding(from)
      expect Arms.swinging(from, to, 1.0) == Arms.holding(to)
    }
  }
}
