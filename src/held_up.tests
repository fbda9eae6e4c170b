// These tests check what becomes of a word whose frames were late, or whose signaler was hidden.
import ./pace { fastest }
import ./practice { Practice }
import ./testing/key_codes { escape }
import ./testing/paces { at_50, at_100, at_150 }
import ./testing/sample { sending }
import ./testing/scout { Scout }

test "a word that was held up says so" {
  var scout = Scout.practicing(fastest)
  word = scout.watch(50ms)
  expect scout.press("{word}\r").contains("doesn't count toward your pace")
}

test "a held-up miss breaks no run, and is left out of the report" {
  var scout = Scout.practicing(at_50)
  scout.read_words(2, is_watched: true)

  // The chart fits beside the signaler, so it's no reason for the miss to count.
  _ = scout.press(each("", "?"))
  _ = scout.watch(50ms)
  screen = scout.press("\r")
  expect screen.starts_with("Word 3  75 letters") and screen.contains("You typed nothing")
  if scout.app.is_chart_open { _ = scout.press("?") }
  expect scout.press("").contains("The word was held up, so it doesn't count.")

  expect scout.press("\r").starts_with("Word 4  75 letters")
  scout.read_words(1, is_watched: true)
  _ = scout.press(escape)
  expect scout.app.last_report == [
    "Sustained pace: 50 letters a minute",
    "3 of 3 words read cleanly, using 7 letters.",
    "No letters stood out as needing work.",
  ]
}

test "a miss counts if the chart or a small window held the word up" {
  var scout = Scout.during(sending("HELM", at_100, :whole))
  scout.session.resize((70, 24))
  scout.wait(1300ms)
  if each(true, false) {
    _ = scout.press("?")
    scout.wait(2s)
    _ = scout.press("?")
  } else {
    scout.session.resize((70, 8))
    scout.wait(2s)
    scout.session.resize((70, 24))
  }

  scout.wait(3s)
  expect scout.practice().attempt.signal.was_held_up()
  expect scout.press("heln\r").contains("It was HELM. Easing off to 85.")
  _ = scout.press(escape)
  expect scout.app.last_report.last() == "  M: missed 1 of 1, read as N"
}

test "looking poses up after the last letter doesn't make a held-up miss count" {
  var scout = Scout.during(Practice.new(:whole, fastest, 0))
  _ = scout.watch(50ms)
  scout.session.resize((70, 24))
  expect not scout.press("?").contains("check")
  scout.wait(2s)
  expect scout.press("?\r").contains("The word was held up, so it doesn't count.")
}

test "in any window, a word is noted as hidden just if it has to wait there" {
  (columns, has_chart) = (each(1..=90), each(false, true))
  for rows in 1..=26 {
    var scout = Scout.practicing(at_150)
    _ = scout.press(if has_chart { "?" } else { "" })
    scout.session.resize((columns, rows))
    _ = scout.look()
    is_waiting = scout.is_waiting()
    expect scout.practice().attempt.was_hidden == is_waiting
    if has_chart { continue }

    // Each later word is judged afresh, even if no frame is drawn between the keys that start it.
    for keys in ["\r\r", "\r\r", "{escape}\r\r"] {
      scout.skip_to_end()
      _ = scout.press(keys)
      expect scout.is_waiting() == is_waiting and scout.practice().attempt.was_hidden == is_waiting
    }
  }
}

test "a repeat that begins in a window that's too small is noted as hidden" {
  var scout = Scout.practicing(fastest)
  _ = scout.watch()
  scout.session.resize((80, 8))
  scout.wait(1s)
  expect not scout.practice().attempt.was_hidden
  _ = scout.press("\t")
  expect scout.is_waiting() and scout.practice().attempt.was_hidden
}

const advice = "The connection can't keep up. Start again slower."

test "from the third held-up word in a row, the scout is told to start again slower" {
  var scout = Scout.practicing(at_100)
  is_read = each(false, true)
  for number in 1..=4 {
    word = scout.watch(50ms)
    screen = scout.press(if is_read { "{word}\r" } else { "\r" })
    expect screen.starts_with("Word {number}  100 letters") and screen.contains("doesn't count")
    expect screen.contains(advice) == (number >= 3)
    _ = scout.press("\r")
  }
}

test "a word that's on time, or that the scout hid, ends a run of held-up words" {
  var scout = Scout.during(sample.twice_held_up("BED", fastest))
  if each(false, true) {
    scout.session.resize((80, 8))
    scout.wait(100ms)
    scout.session.resize((80, 24))
    _ = scout.watch(50ms)
  } else {
    _ = scout.watch()
  }

  expect not scout.press(each("bed\r", "\r")).contains(advice)
  for count in 1..=3 {
    _ = scout.press("\r")
    _ = scout.watch(50ms)
    expect scout.press("\r").contains(advice) == (count == 3)
  }
}
