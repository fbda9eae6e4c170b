// These tests check the poses that are shown for a mistake, as figures or as diagrams.
import extra/tui { Frame }
import ./pace { fastest }
import ./testing/key_codes { left, right }
import ./testing/paces { at_150 }
import ./testing/reader { Area }
import ./testing/sample { sending }
import ./testing/scout { Scout }

// Returns the two poses that are side by side after a mistake.
fn Scout.compared_poses(edit self) -> (Text, Text) {
  frame = @look()
  half = Area { left: 0, top: 1, columns: 40, rows: 18 }
  (reader.read_pose(frame, half), reader.read_pose(frame, Area { ..half, left: 40 }))
}

test "each missed pose is shown beside the one it was mistaken for" {
  var scout = Scout.practicing(at_150)
  word = scout.watch()
  (first, last) = (word[..1], word[word.size - 1..])
  screen = scout.press("q{word[1..word.size - 1]}w\r")
  expect screen.contains("Sent {first}") and screen.contains("You typed Q")
  expect screen.contains("It was {word}.") and screen.contains("1 of 2")
  expect scout.compared_poses() == (first, "Q")
  expect scout.press(right).contains("2 of 2") and scout.compared_poses() == (last, "W")
  expect scout.press(right).contains("1 of 2") and scout.press(left).contains("2 of 2")

  // The next word's mistakes start from the first again.
  _ = scout.press("\r")
  next = scout.watch()
  _ = scout.press("z{next[1..]}\r")
  expect scout.compared_poses() == (next[..1], "Z")
}

test "a letter that was left out, or added, is shown by itself" {
  var scout = Scout.practicing(at_150)
  word = scout.watch()
  expect scout.press(" {word[1..]}z\r").contains("You typed nothing here")
  expect scout.compared_poses() == (word[..1], "?")
  expect scout.press(right).contains("Sent nothing here") and scout.compared_poses() == ("?", "Z")
}

test "a short or narrow window shows a mistake's poses" {
  var scout = Scout.during(sending("BED", fastest, :whole))
  scout.session.resize(each((80, 11), (80, 12), (30, 20)))
  scout.wait(3s)
  screen = scout.press("beg\r")
  expect not screen.contains("window too small")
  expect reader.diagrams(scout.look(), 80) == [("D", "D"), ("G", "G")]
  expect screen.lines().any(line => line.words().list().join(" ") == "Sent D You typed G")
}

test "in the smallest window, a letter that was left out or added has a diagram by itself" {
  var scout = Scout.during(sending("BED", fastest, :whole), (18, 15))
  scout.wait(3s)
  expect scout.press(" edz\r").contains("nothing")
    and reader.diagrams(scout.look(), 9) == [("B", "B")]
  expect scout.press(right).contains("Typed Z")
    and reader.diagrams(scout.look(), 18) == [("Z", "Z")]
}

// C has to be on the left and D on the right, each above its name, as figures or as diagrams.
fn expect_c_beside_d(frame: Frame) {
  lines = frame.text().lines()
  row = lines.find_where(line => line.contains("Sent C")) else panic("no C in {frame.text()}")
  expect lines[row].contains("You typed D") or lines[row].contains("Typed D")
  (c_at, d_at) = (lines[row].cut_text("Sent C").0.size + 3, lines[row].cut_text("yped D").0.size)

  // The figure for D reaches the top of its picture.
  if lines.find_where(line => ["▀", "▄", "█"].any(block => line.contains(block))) is some(top) {
    columns = figure.columns_for(row - top)
    area = Area { left: c_at - columns / 2, top, columns, rows: row - top }
    expect reader.read_pose(frame, area) == "C"
    expect reader.read_pose(frame, Area { ..area, left: d_at - columns / 2 }) == "D"
  } else {
    expect reader.diagrams(frame, d_at + 6) == [("C", "C"), ("D", "D")]
  }
}

test "any window that can send a word can show a mistake, and say what came of it" {
  set_time_limit(120s)

  // The longest word, several mistakes and a hold-up leave the least room for the poses.
  has_chart = each(false, true)
  (gap, outcome) = each((20ms, "200."), (1s, "count."), (1s, "slower."))
  var sender = Scout.during(sending("CABBAGE", fastest))
  if outcome == "slower." {
    sender = Scout.during(sample.twice_held_up("CABBAGE", fastest))
  }

  if has_chart { _ = sender.press("?") }
  var checker = Scout.new(sender.app)
  _ = checker.watch(gap)

  for columns in 1..=90 {
    for rows in 1..=20 {
      var scout = Scout.new(sender.app, (columns, rows))
      _ = scout.look()
      if scout.is_waiting() { continue }
      scout.app = checker.app
      screen = scout.press("dabbagz\r")
      expect screen.contains("CABBAGE.") and screen.contains(outcome)
      expect not screen.contains("too small")
      expect_c_beside_d(scout.look())
    }
  }
}
