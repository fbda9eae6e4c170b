// Returns the pace of each word after the first.
fn paces_after(start: Pace, grades: [Grade]) -> List<Int> {
  var readings = List<Reading>(), pace = start, paces = List<Int>()
  for grade in grades {
    latest = Reading { pace, grade }
    pace = next_pace(readings, latest)
    readings.push(latest)
    paces.push(pace)
  }

  paces
}

test "each clean word speeds the signaler up until the first mistake" {
  expect paces_after(5, [:clean, :clean, :clean, :slip]) == [6, 7, 8, 7]
}

test "after a mistake, it takes three clean words to start speeding up again" {
  expect paces_after(5, [:slip, :clean, :clean, :clean, :clean]) == [4, 4, 4, 5, 6]
}

test "a lost word eases off twice as far as a slip" {
  expect paces_after(5, [:lost, :slip]) == [3, 2]
}

test "the pace stays on the ladder" {
  expect paces_after(1, [:lost, :slip]) == [slowest, slowest]
  expect paces_after(fastest, [:clean]) == [fastest]
}
