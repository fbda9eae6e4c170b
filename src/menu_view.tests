// These tests check what the menu offers, and the session that it starts.
import system { FakeDisk }
import ./testing/key_codes { down, escape, left, right, up }
import ./testing/paces { at_150 }
import ./testing/scout { Scout, today, seven_letters, thirteen_letters }

with Fs, Disk, FileInfo, FileControl = FakeDisk.new()

test "the menu starts on the first seven letters, and chooses the letters and the pace" {
  var scout = Scout.new()
  expect scout.press(up).contains(">  7 letters: A B C D E F G")
  expect scout.press(down.repeat(9) + up).contains("> 21 letters: add Q T U Y")
  expect scout.press(left.repeat(30)).contains("10 letters a minute")
  expect scout.press(right.repeat(30) + left + "\r").starts_with("Word 1  200 letters a minute")
  scout.read_words(1, is_watched: true)
  expect scout.press(escape).contains("using 21 letters")
}

test "the letters that the menu lists are the ones on the chart, and the only ones sent" {
  lesson = each(0..5)
  var scout = Scout.new()
  menu = scout.press(down.repeat(lesson) + right.repeat(20))
  rows = menu.lines().filter(line => line.contains(" letters: "))[..lesson + 1]
  listed = Set.of(rows.flat_map(row => row.char_list().filter(char => char is 'A'..='Z')))
  chart = scout.press("\r?")
    .lines()[1..23]
    .flat_map(line => line.char_list().last_items(max(line.char_count() - 44, 0)))
  expect Set.of(chart.filter(char => char is 'A'..='Z')) == listed

  _ = scout.press("?")
  for _ in 0..6 {
    word = scout.watch()
    expect word == scout.word() and word.char_list().all(char => listed.has(char))
    _ = scout.press("{word}\r\r")
  }
}

test "the next session starts afresh, at the pace that was sustained" {
  var scout = Scout.practicing(at_150)
  scout.read_words(3, is_watched: true)
  _ = scout.press(escape)
  expect scout.press("\r\r").lines()[0].trim() == "Word 1  150 letters a minute"

  // With no word checked, there's nothing new to report.
  expect scout.press(escape).contains("Starting pace")
  expect scout.app.last_report[0] == "Sustained pace: 150 letters a minute"
}

test "with no name, the menu has no progress to show" {
  var scout = Scout.new()
  menu = scout.press("")
  expect scout.press("pP") == menu and not menu.contains("progress")
}

test "the menu shows a scout's own best, and offers each lesson's pace until one is chosen" {
  var ann = Scout.named("Ann")
  expect ann.press("").contains("Practicing as Ann") and ann.choice() == (seven_letters, "25")
  _ = ann.press("\r?")
  _ = ann.answer(ann.word())
  _ = ann.press("?\r")
  ann.read_words(3)

  ann = Scout.named("ANN")
  expect ann.progress().1 == ["{today()}  7 letters, 4 of 4 clean, chart open for 1, pace 30"]
  expect ann.choice() == ("{seven_letters} best 30", "30")
  expect ann.choice(down) == (thirteen_letters, "25")
  expect ann.choice(left + up) == ("{seven_letters} best 30", "21")
  expect ann.choice("P{escape}{down}") == (thirteen_letters, "21")

  var ben = Scout.named("Ben")
  expect not ben.press("").contains("best") and ben.choice() == (seven_letters, "25")
  expect ben.progress() == (["None"], ["None yet"])
}

test "each visit to the menu opens on the last lesson, at the pace last sustained there" {
  var ann = Scout.named("Ann")
  _ = ann.press("{down}{right.repeat(20)}\r?")
  ann.read_words(3)
  expect ann.choice("{escape}?\r") == ("{thirteen_letters} best 250", "250")

  _ = ann.press("{left.repeat(3)}\r?")
  ann.read_words(3)
  expect ann.choice("{escape}?\r") == ("{thirteen_letters} best 250", "150")

  // A session with no word isn't the last, and the pace that was chosen for it is forgotten.
  expect ann.choice("{down}{left}\r{escape}") == ("{thirteen_letters} best 250", "150")
  ann = Scout.named("Ann")
  expect ann.choice() == ("{thirteen_letters} best 250", "150")
    and ann.choice(up) == (seven_letters, "25")
}
