// Sessions and histories for tests to start from, and the steps of playing one with no screen.
//
// The program doesn't use this. It isn't a .tests file, since the scripts in test/ need it too.
import time { Date }
import ../alphabet { Letter }
import ../history { History }
import ../lesson { Lesson }
import ../pace { Pace }
import ../practice { Practice }
import ../signal { frame_time }

pub const day: Date = Date.of(2027, 1, 6) else panic("that's a date")

// Plays the whole word with this long between frames, and returns the time at its end.
pub fn watch(edit practice: Practice, gap: Duration = frame_time) -> Duration {
  var now = 0s
  while not practice.signal.is_finished() {
    now += gap
    practice.tick(now)
  }

  now
}

// Plays the word only until it can be checked.
pub fn watch_to_last_letter(edit practice: Practice, gap: Duration = frame_time) {
  var now = 0s
  while not practice.can_check() {
    now += gap
    practice.tick(now)
  }
}

// Returns the keys for the word, with a blank wherever it has this letter.
fn keys_for(practice: Practice, blind_to: Letter?) -> List<Letter?> {
  practice.word.map(letter => if letter == blind_to { none } else { some(letter) })
}

pub fn type_word(edit practice: Practice) {
  for key in keys_for(practice, none) { practice.type_key(key) }
}

// Watches the word, checks these keys as its answer, and goes on to the next.
pub fn answer_with(edit practice: Practice, keys: [Letter?], gap: Duration = frame_time) {
  watch_to_last_letter(edit practice, gap)
  for key in keys { practice.type_key(key) }
  practice.check()
  practice.next_word()
}

// Answers rightly, apart from a blank wherever the word has this letter.
pub fn answer(edit practice: Practice, blind_to: Letter? = none) {
  answer_with(edit practice, keys_for(practice, blind_to))
}

// Returns the history after a session of this many words.
pub fn practiced(
  history: History,
  lesson: Lesson,
  start: Pace,
  words: Int,
  blind_to: Letter? = none,
) -> History {
  var practice = Practice.new(lesson, start, u64(history.sessions.size), history.tally)
  for _ in 0..words { answer(edit practice, blind_to) }
  history.after(practice, day)
}
