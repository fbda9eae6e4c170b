// Decides when a scout is ready for more letters.
import ./alphabet { Letter }
import ./history { History, Session }
import ./lesson { Lesson }
import ./pace { per_minute }
import ./tally { Tally }

pub const pace_needed = 30
pub const readings_needed = 3
const most_work_left = 4

// What stands between a scout and the next lesson.
pub data Shortfall {
  is_too_slow: Bool,
  used_chart: Bool,
  // The lesson's letters that haven't been read rightly often enough, and that need too much work.
  seldom_read: List<Letter>,
  troublesome: List<Letter>,
}

pub fn Shortfall.is_empty(self) -> Bool {
  not @is_too_slow and not @used_chart and @seldom_read.is_empty() and @troublesome.is_empty()
}

spec fn is_ready(session: Session, tally: Tally) -> Bool {
  session.sustained is some(pace)
    and per_minute(pace) >= 30
    and session.words_with_chart == 0
    and every letter in session.lesson.letters() {
      tally.of(letter).sent - tally.of(letter).missed >= 3
        and not (tally.of(letter).missed > 0 and tally.of(letter).trouble > 4)
    }
}

// The tally is that of all sessions, up to the end of this one.
pub fn shortfall(session: Session, tally: Tally) -> Shortfall {
  claim result.is_empty() == is_ready(session, tally)

  letters = session.lesson.letters()
  Shortfall {
    is_too_slow: not (session.sustained is some(pace) and per_minute(pace) >= pace_needed),
    used_chart: session.words_with_chart != 0,
    seldom_read: letters.filter(letter => tally.of(letter).read_rightly() < readings_needed),
    troublesome: letters.filter(
      letter => tally.of(letter).missed > 0 and tally.of(letter).trouble > most_work_left
    ),
  }
}

// Returns the lesson that the menu opens on. The tally only changes when a session is kept, so this
// still judges the last one as it ended, even if the program was killed.
pub fn suggested_lesson(history: History) -> Lesson {
  claim if history.sessions.last() is some(last) {
    if is_ready(last, history.tally) and last.lesson != :whole {
      Int(result) == Int(last.lesson) + 1
    } else {
      result == last.lesson
    }
  } else {
    result == :first
  }

  last = history.sessions.last() else return :first
  next = last.lesson.next() else return last.lesson
  if shortfall(last, history.tally).is_empty() { next } else { last.lesson }
}
