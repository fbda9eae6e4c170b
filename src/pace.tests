// Returns the pace of each word after the first.
fn paces_after(start: Pace, grades: [Grade]) -> List<Int> {
  var readings = List<Reading>(), pace = start, paces = List<Int>()
  for grade in grades {
    latest = Reading { pace, grade }
    pace = next_pace(readings, latest)
    readings.push(latest)
    paces.push(pace)
  }

  paces
}

test "each clean word speeds the signaler up until the first mistake" {
  expect paces_after(5, [:clean, :clean, :clean, :slip]) == [6, 7, 8, 7]
}

test "after a mistake, two steps take three clean words each, and the rest take one" {
  expect paces_after(5, [Grade.slip] + List.filled(8, Grade.clean)) == [4, 4, 4, 5, 5, 5, 6, 7, 8]
}

test "a lost word straight after another mistake eases off twice as far" {
  expect paces_after(9, [:lost, :lost, :slip, :clean, :lost]) == [8, 6, 5, 5, 4]
}

test "the pace stays on the ladder" {
  expect paces_after(1, [:lost, :slip]) == [slowest, slowest]
  expect paces_after(fastest, [:clean]) == [fastest]
}

fn clean(pace: Pace) -> Reading { Reading { pace, grade: :clean } }
fn slip(pace: Pace) -> Reading { Reading { pace, grade: :slip } }

test "there's no pace to report without three clean words in a row" {
  expect sustained([]) is none
  expect sustained([clean(5), clean(6)]) is none
  expect sustained([clean(5), clean(6), slip(7), clean(6), clean(6), slip(6)]) is none
}

test "a run counts at the pace of its slowest word" {
  expect sustained([clean(5), clean(6), clean(7)]) == 5
  expect sustained([clean(5), clean(6), clean(7), slip(8), clean(7), clean(7), clean(7)]) == 7
}

test "one lucky word changes nothing" {
  expect sustained([clean(4), clean(4), clean(4), clean(fastest)]) == 4
}

test "a lucky run doesn't count at a pace that was usually missed" {
  expect sustained([slip(9), slip(9), clean(9), clean(9), clean(9)]) == 8
}

test "a scout with a firm limit is told exactly that limit" {
  limit: Pace = each(slowest..=fastest)
  beyond: Grade = each(:slip, :lost)
  var readings = List<Reading>(), pace: Pace = usual_start
  for _ in 0..20 {
    latest = if pace <= limit { clean(pace) } else { Reading { pace, grade: beyond } }
    pace = next_pace(readings, latest)
    readings.push(latest)
  }

  expect sustained(readings) == limit
}
