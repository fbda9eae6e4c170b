import ./testing/paces { at_25, at_30, at_35, at_50, at_75, at_85, at_150 }
import ./testing/sample { day, practiced }

test "a session is kept only if it has a word" {
  expect practiced(History.new(), :first, at_25, words: 0) == History.new()
  expect practiced(History.new(), :third, at_25, words: 4).sessions == [
    Session {
      date: day,
      lesson: :third,
      words_clean: 4,
      words_checked: 4,
      words_with_chart: 0,
      sustained: at_30,
    },
  ]
}

test "each lesson has its own best and last pace, and a session with none changes neither" {
  var history = History.new()
  for (lesson, start, words) in [
    (Lesson.first, at_50, 3),
    (:first, at_35, 3),
    (:second, at_85, 3),
    (:first, at_150, 2),
  ] {
    history = practiced(history, lesson, Pace(start), words)
  }

  expect history.best_pace(:first) == at_50 and history.last_pace(:first) == at_35
  expect history.best_pace(:second) == at_85 and history.last_pace(:second) == at_85
  expect history.best_pace(:whole) is none and history.last_pace(:whole) is none
}

test "clean words from two sessions don't add up to a pace" {
  history = practiced(practiced(History.new(), :first, at_50, words: 2), :first, at_75, words: 2)
  expect history.sessions.size == 2 and history.best_pace(:first) is none
}
