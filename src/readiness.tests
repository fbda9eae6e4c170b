import ./marking { Mark }
import ./testing/paces { at_30 }
import ./testing/sample { day }

const just_enough = Session {
  date: day,
  lesson: :first,
  words_clean: 9,
  words_checked: 9,
  words_with_chart: 0,
  sustained: at_30,
}

// Each of A to G has been read rightly three times, and then these marks were made.
fn tally_with(marks: [Mark]) -> Tally {
  round = Lesson.first.letters().map(letter => Mark.right(letter))
  Tally.new().after(round + round + round).after(marks)
}

test "a letter may be four right readings from being worked off, but not five" {
  expect shortfall(just_enough, tally_with([:skipped(:d)])).is_empty()
  five_left = tally_with([:skipped(:d), :right(:d), :mistaken(:a, :d)])
  expect shortfall(just_enough, five_left).troublesome == [:d]
}

test "a letter that was never missed, or is outside the lesson, holds nobody back" {
  marks = List.filled(3, Mark.mistaken(:z, :g))
  expect tally_with(marks).of(:g).trouble == 6 and tally_with(marks).of(:z).trouble == 12
  expect shortfall(just_enough, tally_with(marks)).is_empty()
}

test "a session with no sustained pace is too slow" {
  expect shortfall(Session { ..just_enough, sustained: none }, tally_with([])).is_too_slow
}
