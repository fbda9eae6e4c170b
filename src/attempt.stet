// One word of a session, from its first sending to its verdict.
import ./lesson { Word }
import ./marking { Answer, Mark }
import ./pace { Grade, Pace }
import ./signal { Signal }

// What becomes of a word that's been checked.
pub type Outcome =
  | counted    // It's in the report and the letters' records, and counts toward the pace.
  | only_kept  // It's in the report and the letters' records, but leaves the pace alone.
  | excused    // Its mistakes are shown, but it counts for nothing.

// A stall can freeze a swing in another letter's pose, so a miss may not be the scout's doing.
// But one who stops the word to look poses up still needs the signaler to ease off.
table outcome_of(was_held_up: Bool, is_clean: Bool, was_hidden: Bool) -> Outcome {
  false | _     | _     => :counted
  true  | true  | _     => :only_kept
  true  | false | true  => :counted
  true  | false | false => :excused
}

pub data Verdict { marks: List<Mark>, grade: Grade, outcome: Outcome }

pub data Attempt {
  word: Word,
  first_pace: Pace,
  // The pace of the latest repeat, if the word has been asked for again.
  repeat_pace: Pace? = none,
  // The latest sending.
  signal: Signal,
  // Whether the stopwatch of a sending before that one showed it to be held up.
  was_held_up_earlier: Bool = false,
  // Whether any sending went on before its last letter while the terminal was silent. A stopwatch
  // doesn't show that.
  went_on_unseen: Bool = false,
  // Whether the chart or a small window hid the signaler before the last letter of any sending.
  was_hidden: Bool = false,
  has_chart_helped: Bool,
  answer: Answer = [],
  verdict: Verdict? = none,
}

pub fn Attempt.new(take word: Word, pace: Pace, has_chart_helped: Bool = false) -> Attempt {
  Attempt { signal: Signal.new(word, pace), word, first_pace: pace, has_chart_helped }
}

pub spec fn Attempt.is_new(self) -> Bool {
  @signal.is_at_start()
    and @answer.is_empty()
    and @verdict is none
    and not @was_hidden
    and @repeat_pace is none
    and not @was_held_up_earlier
    and not @went_on_unseen
}

// Returns the pace of the latest sending.
pub fn Attempt.sending_pace(self) -> Pace { @repeat_pace else @first_pace }

// A word that's guessed from its first letters, and cut short, wouldn't have been read at its pace.
pub fn Attempt.can_check(self) -> Bool { @verdict is none and @signal.has_shown_word() }

// What was typed during a stall stays in the answer, so a repeat that's on time doesn't undo one.
pub fn Attempt.was_held_up(self) -> Bool {
  claim result == (@was_held_up_earlier or @went_on_unseen or @signal.was_held_up())

  @was_held_up_earlier or @went_on_unseen or @signal.was_held_up()
}

pub fn Attempt.was_held_up_by_terminal(self) -> Bool { @was_held_up() and not @was_hidden }

pub fn Attempt.judge(self) -> Verdict {
  claim (result.grade == :clean) == @is_right()

  marks = marking.mark(@word, @answer)
  grade = marking.grade(marks)
  Verdict { marks, grade, outcome: outcome_of(@was_held_up(), grade == :clean, @was_hidden) }
}

pub spec fn Attempt.is_right(self) -> Bool { @answer.filter_map(key => key) == @word }

// Whether the last sending was at this pace and kept to it, and nothing else held it up.
pub spec fn Attempt.went_by_at(self, pace: Pace) -> Bool {
  @signal.sends(@word, pace)
    and @signal.kept_pace(@word, pace)
    and not @was_held_up_earlier
    and not @went_on_unseen
}
