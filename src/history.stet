// What's remembered of a scout from one practice to the next.
import bytes { Bytes }
import time { Date }
import ./lesson { Lesson }
import ./pace { Pace, sustained }
import ./practice { Practice }
import ./tally { Tally }

pub data Session {
  // The local date on which it started.
  date: Date,
  lesson: Lesson,
  words_clean: Int,
  words_checked: Int,
  words_with_chart: Int,
  sustained: Pace?,
}

pub type History {
  // The oldest is first.
  pub readonly sessions: List<Session>,
  pub readonly tally: Tally,
}

pub History is Bytes { is_saved = true }

pub fn History.new() -> History { History { sessions: [], tally: Tally.new() } }

// Returns the history as it would be if a session that began from it ended now. Since that's worked
// out afresh after each word, no word can be added twice.
pub fn History.after(take self, practice: Practice, date: Date) -> History {
  claim if practice.words_checked == 0 { result == old self }

  // Earlier sessions are left alone, and the new one's pace rests on its own words.
  claim if practice.words_checked != 0 {
    result.tally == practice.overall
      and result.sessions.size == (old @sessions).size + 1
      and result.sessions[..result.sessions.size - 1] == old @sessions
      and result.sessions.last() is some(added)
      and added.date == date
      and added.lesson == practice.lesson
      and added.words_clean == practice.words_clean
      and added.words_checked == practice.words_checked
      and added.words_with_chart == practice.words_with_chart
      and added.sustained == sustained(practice.readings)
  }

  if practice.words_checked == 0 { return self }
  session = Session {
    date,
    lesson: practice.lesson,
    words_clean: practice.words_clean,
    words_checked: practice.words_checked,
    words_with_chart: practice.words_with_chart,
    sustained: sustained(practice.readings),
  }

  @sessions.push(session)
  @tally = practice.overall
  self
}

pub fn History.best_pace(self, lesson: Lesson) -> Pace? {
  claim if result is some(best) {
    any session in @sessions { session.lesson == lesson and session.sustained == best }
  }

  claim every session in @sessions {
    if session.lesson == lesson and session.sustained is some(pace) {
      result is some(best) and best >= pace
    }
  }

  @sessions.filter_map(session => session.pace_in(lesson)).max()
}

// Returns the pace that was last sustained in this lesson.
pub fn History.last_pace(self, lesson: Lesson) -> Pace? {
  claim if result is some(pace) {
    any session in @sessions { session.lesson == lesson and session.sustained == pace }
  }

  @sessions.last_where(session => session.pace_in(lesson) is not none)?.sustained
}

fn Session.pace_in(self, lesson: Lesson) -> Pace? {
  if @lesson == lesson { @sustained } else { none }
}
