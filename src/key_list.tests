// These tests check that the keys on the last row fit, and are the ones that work.
import ./lesson { Lesson }
import ./pace { fastest }
import ./practice { Practice }
import ./testing/key_codes { escape, right }
import ./testing/paces { at_60 }
import ./testing/scout { Scout }

test "the last row lists Tab with the other keys in 80 columns, with the chart closed or open" {
  var scout = Scout.practicing(at_60)
  (keys, chart) = each(("", "chart"), ("?", "hide"))
  expect scout.press(keys).lines()[23]
    == "enter check  tab again  space blank  backspace erase  ? {chart}  escape finish"
}

// Returns a scout whose first word has gone by in this window.
fn after_word(lesson: Lesson, window: (Int, Int)) -> Scout {
  var scout = Scout.during(Practice.new(lesson, fastest, 1), window)
  scout.skip_to_end()
  scout
}

test "where the chart nearly fits beside the signaler, Enter and Tab work or aren't listed" {
  (lesson, window) = each((3, (72, 21)), (0, (62, 13)), (1, (66, 17)), (2, (72, 17)))
  var scout = after_word(Lesson.all[lesson], window)
  screen = scout.press("a?")
  is_in_view = screen.contains("█")
  expect screen.contains("enter") == is_in_view and screen.contains("tab") == is_in_view
  (key, outcome) = each(("\r", "It was"), ("\t", "Word 1 again"))
  expect scout.press(key).contains(outcome) == is_in_view
}

test "where the chart nearly fits beside a verdict, Enter and the arrow work or aren't listed" {
  (lesson, window) = each((2, (60, 25)), (3, (66, 25)))
  var scout = after_word(Lesson.all[lesson], window)
  screen = scout.press("\r?")
  is_in_view = screen.contains("It was")
  expect screen.contains("enter") == is_in_view and screen.contains("right") == is_in_view
  (key, outcome) = each(("\r", "Word 2"), (right, "(2 of"))
  expect scout.press(key).contains(outcome) == is_in_view
}

// Each screen, and the keys that lead to it from the end of a word. * stands for the word.
table Scene    | keys: Str {
  menu         | escape
  signaler     | "a"
  clean        | "*\r"
  one_mistake  | "*z\r"
  all_mistakes | "\r"
  report       | "\r{escape}"
}

table ListedKey | sends: Str {
  enter         | "\r"
  tab           | "\t"
  right         | right
  space         | " "
  backspace     | "\x7f"
  escape        | escape
}

// Returns where these keys leave the program, in this window.
fn outcome_of(keys: Str, app: App, window: (Int, Int)) -> Text {
  var scout = Scout.new(app, window)
  _ = scout.press(keys)
  if scout.session.has_quit() { return "quit" }
  :practice(practice) = scout.app.screen else return "at menu: {scout.app.screen is :menu}"
  progress = (practice.word_number, practice.attempt.answer.size, practice.attempt.sending_pace())
  "{progress} checked: {practice.attempt.verdict is not none}, mistake {scout.app.shown_mistake}"
}

test "in any window with the chart open, each key that's listed works as in a large one" {
  set_time_limit(120s)
  (lesson, scene) = (each(Lesson.all), each(Scene.all))
  var scout = after_word(lesson, (120, 40))
  _ = scout.press(scene.keys.replace("*", scout.word()))
  _ = scout.press("?")
  ignored = outcome_of("", scout.app, (120, 40))
  usual = ListedKey.all.map(key => outcome_of(key.sends, scout.app, (120, 40)))

  // The chart covers any screen that's narrower, and the keys take one row in any that's wider.
  for columns in 44..=80 {
    for rows in 4..=30 {
      scout.session.resize((columns, rows))
      last_rows = scout.look().text().replace("is right!", "").lines().last_items(2).join(" ")
      for key in ListedKey.all {
        if last_rows.contains(key.name) {
          outcome = outcome_of(key.sends, scout.app, (columns, rows))
          expect outcome == usual[Int(key)] and outcome != ignored
        } else if key == :enter {
          expect outcome_of(key.sends, scout.app, (columns, rows)) == ignored
        }
      }
    }
  }
}
