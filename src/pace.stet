// How fast the signaler goes, and how that follows the scout's readings.

// Each speed is about a fifth faster than the one before it.
const letters_per_minute = [
  10, 12, 15, 18, 21, 25, 30, 35, 42, 50, 60, 75, 85, 100, 120, 150, 175, 200, 250,
]

pub const slowest = 0
pub const fastest = 18
pub const usual_start = 5

// A step on the ladder of speeds.
pub type Pace = Int where slowest <= it <= fastest

pub fn per_minute(pace: Pace) -> Int { letters_per_minute[pace] }

claim every one: Pace, other: Pace { (one < other) == (per_minute(one) < per_minute(other)) }

pub fn faster(pace: Pace) -> Pace { min(pace + 1, fastest) }
pub fn slower(pace: Pace) -> Pace { max(pace - 1, slowest) }

// `lost` means that more than half of the word was wrong.
pub type Grade = clean | slip | lost

// One word, with how fast it was sent and how well it was read. How long the scout took to answer
// isn't recorded, so it can't affect anything.
pub data Reading { pace: Pace, grade: Grade }

// How many clean words in a row show that the scout can keep up.
pub const run_needed = 3

// Returns the number of clean words since the last mistake.
pub fn clean_run(readings: [Reading]) -> Int {
  last_mistake = readings.find_last_where(reading => reading.grade != :clean) else -1
  readings.size - 1 - last_mistake
}

// Until the first mistake, each clean word speeds the signaler up, so that the scout's limit is
// found quickly. After a mistake it takes a run of them, so that most words are sent at a pace that
// the scout can follow, and there's time to show it.
pub fn next_pace(earlier: [Reading], latest: Reading) -> Pace {
  claim if latest.grade == :clean { latest.pace <= result <= latest.pace + 1 }
  claim if latest.grade != :clean { result < latest.pace or result == slowest }
  claim if latest.grade == :clean and latest.pace < fastest {
    (result > latest.pace) == earlier.last_items(2).all(reading => reading.grade == :clean)
  }

  match latest.grade {
    :clean if clean_run(earlier) >= min(earlier.size, run_needed - 1) => faster(latest.pace)
    :clean => latest.pace
    :slip => slower(latest.pace)
    :lost => slower(slower(latest.pace))
  }
}
