// These tests check what the menu offers, and the session that it starts.
import ./testing/key_codes { down, escape, left, right, up }
import ./testing/paces { at_150 }
import ./testing/scout { Scout }

test "the menu starts on the first seven letters, and chooses the letters and the pace" {
  var scout = Scout.new()
  expect scout.press(up).contains(">  7 letters: A B C D E F G")
  expect scout.press(down.repeat(9) + up).contains("> 21 letters: add Q T U Y")
  expect scout.press(left.repeat(30)).contains("10 letters a minute")
  expect scout.press(right.repeat(30) + left + "\r").starts_with("Word 1  200 letters a minute")
  scout.read_words(1, is_watched: true)
  expect scout.press(escape).contains("using 21 letters")
}

test "the letters that the menu lists are the ones on the chart, and the only ones sent" {
  lesson = each(0..5)
  var scout = Scout.new()
  menu = scout.press(down.repeat(lesson) + right.repeat(20))
  rows = menu.lines().filter(line => line.contains(" letters: "))[..lesson + 1]
  listed = Set.of(rows.flat_map(row => row.char_list().filter(char => char is 'A'..='Z')))
  chart = scout.press("\r?")
    .lines()[1..23]
    .flat_map(line => line.char_list().last_items(max(line.char_count() - 44, 0)))
  expect Set.of(chart.filter(char => char is 'A'..='Z')) == listed

  _ = scout.press("?")
  for _ in 0..6 {
    word = scout.watch()
    expect word == scout.word() and word.char_list().all(char => listed.has(char))
    _ = scout.press("{word}\r\r")
  }
}

test "the next session starts afresh, at the pace that was sustained" {
  var scout = Scout.practicing(at_150)
  scout.read_words(3, is_watched: true)
  _ = scout.press(escape)
  expect scout.press("\r\r").lines()[0].trim() == "Word 1  150 letters a minute"

  // With no word checked, there's nothing new to report.
  expect scout.press(escape).contains("Starting pace")
  expect scout.app.last_report[0] == "Sustained pace: 150 letters a minute"
}

test "with no name, the menu has no progress to show" {
  var scout = Scout.new()
  menu = scout.press("")
  expect scout.press("pP") == menu and not menu.contains("progress")
}
