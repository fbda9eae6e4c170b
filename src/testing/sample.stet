// Sessions and histories for tests to start from, and the steps of playing one with no screen.
//
// The program doesn't use this. It isn't a .tests file, since the scripts in test/ need it too.
import time { Date }
import ../alphabet { Letter, capitals }
import ../app { App }
import ../history { History }
import ../lesson { Lesson }
import ../pace { Pace }
import ../practice { Practice }
import ../signal { frame_time }

pub const day: Date = Date.of(2027, 1, 6) else panic("that's a date")

// Returns the first seed that passes this test.
pub fn seed_where(is_wanted: fn(u64) -> Bool) -> u64 {
  for seed in 0..10_000 {
    if is_wanted(u64(seed)) { return u64(seed) }
  }

  panic("no seed draws the words that were wanted")
}

// Returns a new session whose first word passes this test.
pub fn sending_where(lesson: Lesson, pace: Pace, is_wanted: fn(Str) -> Bool) -> Practice {
  start = seed_where(seed => is_wanted(capitals(Practice.new(lesson, pace, seed).attempt.word)))
  Practice.new(lesson, pace, start)
}

// Returns a new session whose first word is this one.
pub fn sending(word: Str, pace: Pace, lesson: Lesson = :first) -> Practice {
  sending_where(lesson, pace, drawn => drawn == word)
}

// Returns a session on the first lesson that has had two words held up, and is sending this one.
pub fn twice_held_up(word: Str, pace: Pace) -> Practice {
  after_two_held_up(
    pace,
    seed_where(seed => capitals(after_two_held_up(pace, seed).attempt.word) == word),
  )
}

fn after_two_held_up(pace: Pace, seed: u64) -> Practice {
  var practice = Practice.new(:first, pace, seed)
  for _ in 0..2 { answer_with(edit practice, [], gap: 1s) }
  practice
}

// Returns the app of a scout who gave no name, and is in this session.
pub fn app_during(take practice: Practice) -> App {
  App { ..App.new(1), lesson: practice.lesson, screen: :practice(practice) }
}

// Plays the whole word with this long between frames, and returns the time at its end.
pub fn watch(edit practice: Practice, gap: Duration = frame_time) -> Duration {
  var now = 0s
  while not practice.attempt.signal.is_finished() {
    now += gap
    practice.tick(now)
  }

  now
}

// Plays the word only until it can be checked.
pub fn watch_to_last_letter(edit practice: Practice, gap: Duration = frame_time) {
  var now = 0s
  while not practice.attempt.can_check() {
    now += gap
    practice.tick(now)
  }
}

// Returns the keys for the word, with a blank wherever it has this letter.
fn keys_for(practice: Practice, blind_to: Letter?) -> List<Letter?> {
  practice.attempt.word.map(letter => if letter == blind_to { none } else { some(letter) })
}

pub fn type_word(edit practice: Practice) {
  for key in keys_for(practice, none) { practice.type_key(key) }
}

// Watches the word, checks these keys as its answer, and goes on to the next.
pub fn answer_with(edit practice: Practice, keys: [Letter?], gap: Duration = frame_time) {
  watch_to_last_letter(edit practice, gap)
  for key in keys { practice.type_key(key) }
  practice.check()
  practice.next_word()
}

// Answers rightly, apart from a blank wherever the word has this letter.
pub fn answer(edit practice: Practice, blind_to: Letter? = none) {
  answer_with(edit practice, keys_for(practice, blind_to))
}

// Returns the history after a session of this many words.
pub fn practiced(
  history: History,
  lesson: Lesson,
  start: Pace,
  words: Int,
  blind_to: Letter? = none,
) -> History {
  var practice = Practice.new(lesson, start, u64(history.sessions.size), history.tally)
  for _ in 0..words { answer(edit practice, blind_to) }
  history.after(practice, day)
}
