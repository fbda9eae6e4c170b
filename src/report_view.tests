// These tests end a session, and read its report.
import ./pace { fastest }
import ./testing/key_codes { escape }
import ./testing/paces { at_60, at_120 }
import ./testing/reader { Area }
import ./testing/scout { Scout }

test "the first session in README.md goes as it's shown there" {
  var scout = Scout.new()
  expect scout.press("?\r").starts_with("Word 1  25 letters a minute")
  scout.read_words(3)
  _ = scout.press("{escape}q")
  expect scout.session.has_quit()
    and scout.app.last_report == [
      "Sustained pace: 25 letters a minute",
      "3 of 3 words read cleanly, using 7 letters. The chart was open for 3.",
      "No letters stood out as needing work.",
    ]
}

test "a session ends with the pace that was sustained, and the letters that need work" {
  var scout = Scout.practicing(at_120)
  scout.read_words(4, is_watched: true)
  expect scout.press("").lines()[0].ends_with("Sustained: 150")
  word = scout.watch()
  _ = scout.press("z{word[1..]}\r")

  screen = scout.press(escape)
  expect screen.contains("Sustained pace: 150 letters a minute")
  expect screen.contains("4 of 5 words read cleanly, using 7 letters.")
  expect screen.contains("Letters to work on: {word[..1]}\n") and screen.contains("read as Z")
  expect not scout.session.has_quit()
  _ = scout.press(escape)
  expect scout.session.has_quit()
}

test "the report draws each letter that needs work above its name" {
  var scout = Scout.practicing(fastest)
  _ = scout.watch()
  _ = scout.press("\r{escape}")
  frame = scout.look()
  lines = frame.text().lines()

  // GAFFE was missed, and F twice.
  expect lines[4].trim() == "Letters to work on: F A E G"
  names = lines[19].words().list()
  expect names == ["F", "A", "E", "G"]
  for at, name in names {
    expect reader.read_pose(frame, Area { left: 20 * at, top: 10, columns: 20, rows: 9 }) == name
  }
}

test "two clean words aren't a pace, and the word that was under way isn't a miss" {
  var scout = Scout.practicing(fastest)
  scout.read_words(2, is_watched: true)
  screen = scout.press(escape)
  expect screen.contains("No sustained pace yet") and screen.contains("2 of 2 words")
  expect screen.contains("No letters stood out")
}

test "the report says nothing of a repeat that Esc dropped, or that was a held-up miss" {
  var scout = Scout.practicing(at_60)
  scout.read_words(1, is_watched: true)
  scout.skip_to_end()
  expect scout.press("").starts_with("Word 2  75 letters")
  expect scout.press("\t").starts_with("Word 2 again  50 letters")
  scout.wait(2s)
  if each(false, true) {
    _ = scout.watch(50ms)
    expect scout.press("\r").contains("held up")
  }

  expect not scout.press(escape).contains("asked")
  expect scout.app.last_report[1] == "1 of 1 word read cleanly, using 7 letters."
}

test "the words that were asked for again come after those with the chart open" {
  var scout = Scout.practicing(fastest)
  for keys in ["??\t", "\r\r", "\r\r", "\t", "\t", "\r{escape}"] {
    scout.skip_to_end()
    _ = scout.press(keys)
  }

  words =
    "0 of 3 words read cleanly, using 7 letters. The chart was open for 1. You asked for 2 again."
  expect scout.app.last_report[1] == words
  expect scout.press("").words().list().join(" ").contains(words)
}
