import ./testing/paces { at_12, at_21, at_25, at_30, at_35, at_42, at_50 }

// Returns the pace of each word after the first.
fn paces_after(start: Pace, grades: [Grade]) -> List<Int> {
  var readings = List<Reading>(), pace = start, paces = List<Int>()
  for grade in grades {
    latest = Reading { pace, grade }
    pace = next_pace(readings, latest)
    readings.push(latest)
    paces.push(pace)
  }

  paces
}

test "each clean word speeds the signaler up until the first mistake" {
  expect paces_after(at_25, [:clean, :clean, :clean, :slip]) == [at_30, at_35, at_42, at_35]
}

test "after a mistake, two steps take three clean words each, and the rest take one" {
  expect paces_after(at_25, [Grade.slip] + List.filled(8, Grade.clean))
    == [at_21, at_21, at_21, at_25, at_25, at_25, at_30, at_35, at_42]
}

test "a lost word straight after another mistake eases off twice as far" {
  expect paces_after(at_50, [:lost, :lost, :slip, :clean, :lost])
    == [at_42, at_30, at_25, at_25, at_21]
}

test "the pace stays on the ladder" {
  expect paces_after(at_12, [:lost, :slip]) == [slowest, slowest]
  expect paces_after(fastest, [:clean]) == [fastest]
}

fn clean(pace: Pace) -> Reading { Reading { pace, grade: :clean } }
fn slip(pace: Pace) -> Reading { Reading { pace, grade: :slip } }

test "there's no pace to report without three clean words in a row" {
  expect sustained([]) is none
  expect sustained([clean(at_25), clean(at_30)]) is none
  climb = [clean(at_25), clean(at_30), slip(at_35)]
  expect sustained(climb + [clean(at_30), clean(at_30), slip(at_30)]) is none
}

test "a run counts at the pace of its slowest word" {
  climb = [clean(at_25), clean(at_30), clean(at_35)]
  expect sustained(climb) == at_25
  expect sustained(climb + [slip(at_42), clean(at_35), clean(at_35), clean(at_35)]) == at_35
}

test "one lucky word changes nothing" {
  expect sustained([clean(at_21), clean(at_21), clean(at_21), clean(fastest)]) == at_21
}

test "a lucky run doesn't count at a pace that was usually missed" {
  expect sustained([slip(at_50), slip(at_50), clean(at_50), clean(at_50), clean(at_50)]) == at_42
}

test "a scout with a firm limit is told exactly that limit" {
  limit: Pace = each(slowest..=fastest)
  beyond: Grade = each(:slip, :lost)
  var readings = List<Reading>(), pace: Pace = usual_start
  for _ in 0..20 {
    latest = if pace <= limit { clean(pace) } else { Reading { pace, grade: beyond } }
    pace = next_pace(readings, latest)
    readings.push(latest)
  }

  expect sustained(readings) == limit
}
