// These tests check the layout: where the chart goes, and what works in a window of each size.
import ./lesson { Lesson }
import ./pace { fastest }
import ./practice { Practice }
import ./testing/key_codes { down, escape, left, right, up }
import ./testing/paces { at_150, at_250 }
import ./testing/reader { Area }
import ./testing/sample { sending }
import ./testing/scout { Scout }

test "? calls up a chart of the chosen letters, and hides it again" {
  var scout = Scout.new()
  screen = scout.press("?")
  expect screen.contains("──B") and screen.contains("F──") and not screen.contains("R──")
  expect scout.press(down.repeat(4)).contains("──R──")
  expect not scout.press("?").contains("──")
}

test "the word goes on beside the chart, and the report says how often that was open" {
  var scout = Scout.practicing(fastest)
  expect scout.press("?").contains("──B")
  _ = scout.watch()
  expect scout.press("{scout.word()}\r").contains("is right!")

  // A look at the chart between words doesn't help with the next one.
  _ = scout.press("???\r")
  scout.read_words(2, is_watched: true)
  screen = scout.press(escape)
  expect screen.contains("Sustained pace: 250") and screen.contains("The chart was open for 1.")
}

test "the chart narrows to leave room for the signaler" {
  var scout = Scout.practicing(at_150)
  scout.session.resize((60, 18))
  screen = scout.press("?")
  expect screen.contains("──B") and screen.contains("Type as you read")
}

test "in a small window the chart covers the signaler, who waits" {
  var scout = Scout.practicing(at_150)
  scout.session.resize((40, 14))
  expect scout.press("?").contains("──B") and scout.is_waiting()
  _ = scout.press("?")
  expect not scout.is_waiting()
}

test "a letter that's looked up and typed while the chart covers the signaler is kept" {
  var scout = Scout.during(Practice.new(:whole, fastest, 0))
  scout.session.resize((70, 24))
  screen = scout.press("a?bc")
  expect scout.press("?").lines()[21].trim() == "A B C"
  expect screen.contains("──R──") and screen.lines()[22].trim() == "A B C"
}

test "in a window too small for the chart, the word waits and the answer can still be typed" {
  var scout = Scout.during(Practice.new(:whole, at_250, 1), (40, 14))
  scout.wait(500ms)
  screen = scout.press("?")
  expect screen.contains("Make the window larger to see the chart.")
  expect not screen.contains("enter") and not screen.contains("tab")

  _ = scout.press("ab")
  scout.wait(6s)
  expect scout.press("?").lines()[11].trim() == "A B"
  scout.expect_to_read_word(Area { left: 0, top: 1, columns: 40, rows: 10 })
}

test "every key reaches the answer, in any window, with the chart open or closed" {
  (lesson, has_chart) = (each(Lesson.first, Lesson.whole), each(false, true))
  start = Practice.new(lesson, fastest, 1)
  for columns in 1..100 by 7 {
    for rows in 1..30 by 3 {
      var scout = Scout.during(start, (columns, rows))
      if has_chart { _ = scout.press("?") }
      _ = scout.press("aQ x\x7fz")
      expect scout.practice().attempt.answer == [some(:a), some(:q), none, some(:z)]
    }
  }
}

test "the word waits while the window is too small" {
  var scout = Scout.practicing(at_150)
  scout.session.resize((60, 10))
  expect scout.press("").contains("Make the window larger") and scout.is_waiting()
  scout.session.advance(1m)
  scout.session.resize((80, 24))
  word = scout.watch()
  expect scout.press("{word}\r").contains("is right! Speeding up")
}

test "in any window, the word moves only while the signaler is on the screen" {
  (columns, has_chart) = (each(1..=90), each(false, true))
  for rows in 1..=26 {
    var scout = Scout.practicing(at_150)
    scout.session.resize((columns, rows))
    screen = scout.press(if has_chart { "?" } else { "" })
    if scout.is_waiting() {
      expect columns < 80 or rows < 24
    } else {
      figure_rows = screen.lines().count(line => ["▀", "▄", "█"].any(block => line.contains(block)))
      expect figure_rows >= 6 and not screen.contains("too small")
    }
  }
}

test "a word is sent, repeated and marked at 72 by 11 and at 26 by 13" {
  var scout = Scout.during(sending("BED", fastest))
  (columns, rows) = each((72, 11), (26, 13))
  scout.session.resize((columns, rows))
  area = Area { left: 0, top: 1, columns, rows: 8 }
  expect scout.watch_poses(area) == "_BED_"
  expect scout.press("\t").starts_with("Word 1 again  175") and scout.watch_poses(area) == "_BED_"
  _ = scout.press("beg\r")
  expect reader.diagrams(scout.look(), columns) == [("D", "D"), ("G", "G")]
}

// The narrowest window that can send a word, for each number of rows.
const least_columns = [(11, 70), (12, 39), (13, 24), (14, 20), (15, 18)]

test "a word is sent in any window that's at least as large as one of the smallest" {
  (rows, least) = each(least_columns)
  for columns in least..=90 {
    var scout = Scout.practicing(fastest)
    scout.session.resize((columns, rows))
    screen = scout.press("")
    expect not scout.is_waiting()
    expect ["enter", "tab", "space", "erase", "chart", "esc"].all(word => screen.contains(word))
  }
}

type Action =
  | enter
  | again
  | letter(u8)
  | blank
  | erase
  | chart
  | finish
  | arrow(Bool, Bool)
  | wait
  | resize(u8, u8)

test "no keys or window sizes break the screen" (actions: List<Action>) {
  var scout = Scout.practicing(fastest)
  for action in actions {
    match action {
      :enter => _ = scout.press("\r")
      :again => _ = scout.press("\t")
      :letter(code) => _ = scout.press("{Char('a' + code % 26)}")
      :blank => _ = scout.press(" ")
      :erase => _ = scout.press("\x7f")
      :chart => _ = scout.press("?")
      :finish => _ = scout.press(escape)
      :arrow(is_vertical, is_forward) => {
        arrows = if is_vertical { [up, down] } else { [left, right] }
        _ = scout.press(arrows[if is_forward { 1 } else { 0 }])
      }
      :wait => {
        scout.skip_to_end()
        _ = scout.look()
      }
      :resize(columns, rows) => {
        scout.session.resize((Int(columns) / 2, Int(rows) / 6))
        _ = scout.look()
      }
    }
  }
}
