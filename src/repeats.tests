// These tests ask for a word again with Tab.
import ./pace { fastest }
import ./testing/key_codes { escape }
import ./testing/paces { at_21, at_60 }
import ./testing/sample { sending }
import ./testing/scout { Scout }

// Watches until Enter works, and returns how long that took.
fn Scout.time_to_last_letter(edit self) -> Duration {
  var taken = 0s
  while not @practice().attempt.can_check() {
    @wait(20ms)
    taken += 20ms
  }

  taken
}

test "Tab sends the word again more slowly, and keeps what was typed" {
  var scout = Scout.during(sending("CAFE", at_60))
  _ = scout.watch()
  screen = scout.press("ca\t")
  expect screen.starts_with("Word 1 again  42 letters") and screen.lines()[22].trim() == "C A"

  // That's a second at rest, three letters at 42 a minute, and a swing.
  var timed = Scout.new(scout.app)
  expect timed.time_to_last_letter() == 1s + 1420ms * 3 + 400ms
  scout.expect_to_read_word()
  expect scout.press("").lines()[22].trim() == "C A"
  expect scout.press("fe\r").contains("CAFE is right! Staying at 60.")
  expect scout.press("\r").lines()[0] == "Word 2  60 letters a minute"

  words = "1 of 1 word read cleanly, using 7 letters. You asked for 1 again."
  expect scout.press(escape).contains(words) and scout.app.last_report[1] == words
}

test "repeats slow down as far as 10, each with its dip, and a miss eases off from the first pace" {
  var scout = Scout.during(sending("ADD", at_21))
  scout.skip_to_end()
  for pace in [15, 10, 10] {
    expect scout.press("\t").starts_with("Word 1 again  {pace} letters")
    scout.expect_to_read_word()
  }

  expect scout.press("ad \r").contains("It was ADD. Easing off to 18.")
  _ = scout.press(escape)
  expect scout.app.last_report[1..] == [
    "0 of 1 word read cleanly, using 7 letters. You asked for 1 again.",
    "Letters to work on: D",
    "  D: missed 1 of 2",
  ]
}

test "Tab and Enter wait for the last letter of each sending, and typing and erasing don't" {
  var scout = Scout.during(sending("BED", fastest))
  for title in ["Word 1  250", "Word 1 again  175", "Word 1 again  120"] {
    while not scout.practice().attempt.can_check() {
      screen = scout.press("\t\rb")
      expect screen.starts_with(title) and screen.lines()[22].trim() == "B"
      _ = scout.press("\x7f")
      scout.wait(20ms)
    }

    expect not scout.press("\t").starts_with(title)
  }
}

fn Scout.expect_tab_to_do_nothing(edit self) {
  before = @look()
  _ = @press("\t")
  expect @look().runs() == before.runs()
}

test "Tab does nothing on the menu, behind the chart, on a verdict or on the report" {
  var scout = Scout.new()
  scout.expect_tab_to_do_nothing()
  _ = scout.press("\r")
  scout.skip_to_end()
  scout.session.resize((40, 14))
  for (keys, shown) in [("?", "──B"), ("?\r", "It was"), (escape, "0 of 1 word")] {
    expect scout.press(keys).contains(shown)
    scout.expect_tab_to_do_nothing()
  }
}

test "the top row has a repeat's number and pace at any width that can send it" {
  var scout = Scout.practicing(fastest)
  scout.skip_to_end()
  scout.session.resize((each(18..=40), 15))
  expect scout.press("\t").starts_with("Word 1 again  175")
}
