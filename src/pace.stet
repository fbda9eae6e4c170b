// How fast the signaler goes, and how that follows the scout's readings.

// Each speed is about a fifth faster than the one before it.
const letters_per_minute = [
  10, 12, 15, 18, 21, 25, 30, 35, 42, 50, 60, 75, 85, 100, 120, 150, 175, 200, 250,
]

pub const slowest = 0
pub const fastest = 18
pub const usual_start = 5

// A step on the ladder of speeds. Scouts' records hold these, so the ladder can't be renumbered.
pub type Pace = Int where slowest <= it <= fastest

pub fn per_minute(pace: Pace) -> Int { letters_per_minute[pace] }

claim every one: Pace, other: Pace { (one < other) == (per_minute(one) < per_minute(other)) }

pub fn faster(pace: Pace) -> Pace { min(pace + 1, fastest) }
pub fn slower(pace: Pace) -> Pace { max(pace - 1, slowest) }

// `lost` means that more than half of the word was wrong.
pub type Grade = clean | slip | lost

// One word, with how fast it was sent and how well it was read. How long the scout took to answer
// isn't recorded, so it can't affect anything.
pub data Reading {
  pace: Pace,
  grade: Grade,
  // Whether it was read cleanly, but only after it was asked for again.
  needed_repeat: Bool = false,
}

// How many clean words in a row show that the scout can keep up.
pub const run_needed = 3

// Returns the number of clean words since the last mistake.
pub fn clean_run(readings: [Reading]) -> Int {
  last_mistake = readings.find_last_where(reading => reading.grade != :clean) else -1
  readings.size - 1 - last_mistake
}

// Until the first mistake, each clean word speeds the signaler up, so that the scout's limit is
// found quickly. After one, the next two steps each take a whole run, which gives the scout time to
// show what they can sustain. If both runs are clean, the limit is higher, and the search resumes.
pub fn next_pace(earlier: [Reading], latest: Reading) -> Pace {
  claim if latest.grade == :clean { latest.pace <= result <= latest.pace + 1 }
  claim if latest.grade != :clean { result < latest.pace or result == slowest }
  claim if latest.grade == :clean
      and earlier.last_items(5).all(reading => reading.grade == :clean) {
    result > latest.pace or result == fastest
  }

  run = clean_run(earlier)
  is_searching = run == earlier.size or run + 1 >= 2 * run_needed
  is_struggling = run == 0 and not earlier.is_empty()

  // A word that needed a repeat takes no step, so one that fell on it is still due.
  is_step_due = run + 1 >= run_needed
    and earlier.last_items(run + 1 - run_needed).all(reading => reading.needed_repeat)
  match latest.grade {
    :clean if is_searching or is_step_due => faster(latest.pace)
    :clean => latest.pace
    :lost if is_struggling => slower(slower(latest.pace))
    :slip | :lost => slower(latest.pace)
  }
}

fn Reading.is_clean_at(self, pace: Pace) -> Bool { @grade == :clean and @pace >= pace }

// A pace is sustained by a run of clean words at that pace or faster. In a long session a run can
// come by chance, so there must also be that many such words for each one that was missed at this
// pace.
fn is_sustained(readings: [Reading], pace: Pace) -> Bool {
  claim result == meets_standard(readings, pace)

  var run = 0, has_run = false
  for at, reading in readings {
    invariant 0 <= run <= at
    invariant (run >= 1) == (at >= 1 and kept_up(readings[at - 1], pace))
    invariant (run >= 2) == (run >= 1 and at >= 2 and kept_up(readings[at - 2], pace))
    invariant has_run == has_three_in_a_row(readings, at, pace)

    run = if reading.is_clean_at(pace) { run + 1 } else { 0 }
    if run >= run_needed { has_run = true }
  }

  clean = readings.count(reading => reading.is_clean_at(pace))
  missed = readings.count(reading => reading.grade != :clean and reading.pace == pace)
  has_run and clean >= run_needed * missed
}

spec fn kept_up(reading: Reading, pace: Int) -> Bool {
  reading.grade == :clean and reading.pace >= pace
}

spec fn has_three_in_a_row(readings: [Reading], end: Int, pace: Int) -> Bool {
  any at in 2..min(end, readings.size) {
    kept_up(readings[at - 2], pace)
      and kept_up(readings[at - 1], pace)
      and kept_up(readings[at], pace)
  }
}

spec fn meets_standard(readings: [Reading], pace: Int) -> Bool {
  has_three_in_a_row(readings, readings.size, pace)
    and readings.count(reading => kept_up(reading, pace))
      >= 3 * readings.count(reading => reading.pace == pace and reading.grade != :clean)
}

// Returns the fastest pace that the readings show the scout can sustain, if there is one.
pub fn sustained(readings: [Reading]) -> Pace? {
  claim if result is some(pace) { meets_standard(readings, pace) }
  claim every other: Pace {
    if meets_standard(readings, other) { result is some(pace) and pace >= other }
  }

  // Whichever word was the lucky one, two others were read perfectly at that pace or faster.
  claim if result is some(pace) {
    every lucky in 0..readings.size {
      any one in 0..readings.size {
        any other in 0..one {
          one != lucky
            and other != lucky
            and readings[one].grade == :clean
            and readings[one].pace >= pace
            and readings[other].grade == :clean
            and readings[other].pace >= pace
        }
      }
    }
  }

  for pace in reverse slowest..fastest + 1 {
    if is_sustained(readings, pace) { return pace }
  }

  none
}
