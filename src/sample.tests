// Sessions and histories for tests to start from.
import time { Date }
import ./alphabet { Letter }
import ./history { History }
import ./lesson { Lesson }
import ./pace { Pace }
import ./practice { Practice }

pub const day: Date = Date.of(2027, 1, 6) else panic("that's a date")

// Checks the word, with a blank wherever it has this letter, and goes on to the next.
pub fn answer(edit practice: Practice, blind_to: Letter? = none) {
  while not practice.can_check() { practice.tick(0s) }
  for letter in copy practice.word {
    practice.type_key(if letter == blind_to { none } else { letter })
  }

  practice.check()
  practice.next_word()
}

// Returns the history after a session of this many words.
pub fn practiced(
  history: History,
  lesson: Lesson,
  start: Pace,
  words: Int,
  blind_to: Letter? = none,
) -> History {
  var practice = Practice.new(lesson, start, u64(history.sessions.size), history.tally)
  for _ in 0..words { answer(edit practice, blind_to) }
  history.after(practice, day)
}
