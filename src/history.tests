import ./testing/sample { day, practiced }

test "a session is kept only if it has a word" {
  expect practiced(History.new(), :first, 5, words: 0) == History.new()
  expect practiced(History.new(), :third, 5, words: 4).sessions == [
    Session {
      date: day,
      lesson: :third,
      words_clean: 4,
      words_checked: 4,
      words_with_chart: 0,
      sustained: 6,
    },
  ]
}

test "each lesson has its own best and last pace, and a session with none changes neither" {
  var history = History.new()
  for (lesson, start, words) in [
    (Lesson.first, 9, 3),
    (:first, 7, 3),
    (:second, 12, 3),
    (:first, 15, 2),
  ] {
    history = practiced(history, lesson, Pace(start), words)
  }

  expect history.best_pace(:first) == 9 and history.last_pace(:first) == 7
  expect history.best_pace(:second) == 12 and history.last_pace(:second) == 12
  expect history.best_pace(:whole) is none and history.last_pace(:whole) is none
}

test "clean words from two sessions don't add up to a pace" {
  history = practiced(practiced(History.new(), :first, 9, words: 2), :first, 11, words: 2)
  expect history.sessions.size == 2 and history.best_pace(:first) is none
}
