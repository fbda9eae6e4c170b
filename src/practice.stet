// One session: words are sent, typed and checked, one after another.
import ./alphabet { Letter }
import ./deck { Deck }
import ./lesson { Lesson, Word }
import ./marking { Answer, Mark }
import ./pace { Grade, Pace, Reading, next_pace, per_minute, slower }
import ./signal { Signal, slow_words_are_noticed }
import ./tally { Tally }

// This many words in a row that the terminal alone held up show that the pace is too fast for it.
const too_many_held_up = 3

pub data Verdict {
  marks: List<Mark>,
  grade: Grade,
  // The pace of the word's first sending.
  sent_at: Pace,
  // This is false for a word that was held up, unless the scout hid the signaler and missed it.
  is_counted: Bool,
}

pub type Practice {
  pub readonly lesson: Lesson,
  deck: Deck,
  // How each letter has gone in this session, and in all of the scout's sessions together.
  pub readonly tally: Tally,
  pub readonly overall: Tally,
  // The words that count toward the pace.
  pub readonly readings: List<Reading> = [],
  pub readonly word_number: Int = 1,
  // These are for the report, and leave out a miss that didn't count.
  pub readonly words_checked: Int = 0,
  pub readonly words_clean: Int = 0,
  pub readonly words_with_chart: Int = 0,
  pub readonly words_repeated: Int = 0,
  is_chart_open: Bool = false,
  has_chart_helped: Bool = false,
  // Whether the chart or a small window hid the signaler before this word's last letter, in any of
  // its sendings.
  pub readonly was_hidden: Bool = false,
  // Whether this word was held up in a way that the stopwatch in `signal` doesn't show: in an
  // earlier sending, or by going on while the terminal was silent.
  was_held_up_earlier: Bool = false,
  // How many words in a row the terminal alone has held up.
  held_up_run: Int = 0,
  // The pace at which this word was first sent, or that of the next one once it's been checked.
  pub readonly pace: Pace,
  // The pace of this word's latest repeat, if it's been asked for again.
  pub readonly repeat_pace: Pace? = none,
  pub readonly word: Word,
  pub readonly signal: Signal,
  pub readonly answer: Answer = [],
  pub readonly verdict: Verdict? = none,
}
  // The signal is always the one for this word, at the pace that's shown for it.
  claim @signal.sends(@word, @sending_pace())
  claim @sending_pace() <= (@verdict?.sent_at else @pace)

  // Only the letters that the scout chose are ever sent.
  claim @deck.lesson == @lesson and @lesson.allows(@word)
  claim every method { @lesson == old @lesson }

  // No word is recorded twice.
  claim @readings.size <= @words_checked

spec fn Practice.is_at_new_word(self) -> Bool {
  @signal.is_at_start()
    and @answer.is_empty()
    and @verdict is none
    and not @was_hidden
    and @repeat_pace is none
    and not @was_held_up_earlier
}

// Returns the pace of this word's latest sending.
pub fn Practice.sending_pace(self) -> Pace { @repeat_pace else @verdict?.sent_at else @pace }

// What was typed during a stall stays in the answer, so a repeat that's on time doesn't undo one.
fn Practice.was_held_up(self) -> Bool {
  claim result == (@was_held_up_earlier or @signal.was_held_up())

  @was_held_up_earlier or @signal.was_held_up()
}

pub fn Practice.new(
  lesson: Lesson,
  pace: Pace,
  seed: u64,
  earlier: Tally = Tally.new(),
) -> Practice {
  claim result.lesson == lesson and result.pace == pace and result.readings.is_empty()
  claim result.is_at_new_word() and result.tally == Tally.new()
  claim result.overall == earlier and result.words_checked == 0

  var deck = Deck.new(lesson, seed)
  word = deck.draw(earlier)
  Practice {
    lesson,
    deck,
    tally: Tally.new(),
    overall: earlier,
    pace,
    word,
    signal: Signal.new(word, pace),
  }
}

// This is the only way that time reaches a session.
pub fn Practice.tick(edit self, now: Duration) {
  // Time moves the flags and nothing else, and once they're down it changes nothing at all.
  claim identical(self, Practice { ..old self, signal: @signal })
  claim if (old @signal).is_finished() { identical(self, old self) }

  // It never plays extra frames to catch up.
  claim @signal == (old @signal).after_tick(now)

  @signal.tick(now)
}

// The scout can type while the word is being sent, or afterward. A blank is none.
pub fn Practice.type_key(edit self, key: Letter?) {
  claim identical(self, Practice { ..old self, answer: @answer })
  claim @answer == if @verdict is none { old @answer + [key] } else { old @answer }

  if @verdict is none { @answer.push(key) }
}

pub fn Practice.erase_key(edit self) {
  claim identical(self, Practice { ..old self, answer: @answer })
  claim @answer == (old @answer)[..@answer.size]
  claim @answer.size == max((old @answer).size - if @verdict is none { 1 } else { 0 }, 0)

  if @verdict is none { _ = @answer.pop() }
}

pub fn Practice.note_chart(edit self, is_open: Bool) {
  claim identical(self, Practice {
    ..old self,
    is_chart_open: is_open,
    has_chart_helped: @has_chart_helped,
  })

  @is_chart_open = is_open
  if is_open { @has_chart_helped = true }
}

pub fn Practice.note_hidden(edit self) {
  claim identical(self, Practice { ..old self, was_hidden: @was_hidden })

  // Once Enter works it makes no difference, so that a scout can take their time with the chart.
  claim @was_hidden == if @signal.has_shown_word() { old @was_hidden } else { true }

  if not @signal.has_shown_word() { @was_hidden = true }
}

// Call this if a frame is played that may not reach the screen. That holds the word up.
pub fn Practice.note_unseen(edit self) {
  claim identical(self, Practice { ..old self, was_held_up_earlier: @was_held_up_earlier })

  // Once Enter works it makes no difference, so that it never matters when that's pressed.
  claim if @signal.has_shown_word() { identical(self, old self) } else { @was_held_up() }

  if not @signal.has_shown_word() { @was_held_up_earlier = true }
}

// A word that's guessed from its first letters, and cut short, wouldn't have been read at its pace.
pub fn Practice.can_check(self) -> Bool { @verdict is none and @signal.has_shown_word() }

// Starts the word again, two steps slower than it was last sent.
pub fn Practice.ask_again(edit self) {
  spec is_ready = (old @verdict) is none and (old @signal).has_shown_word()
  spec last_pace = (old @repeat_pace) else (old @pace)
  claim if is_ready {
    @repeat_pace is some(repeat)
      and repeat == max(last_pace - 2, 0)
      and @signal.sends(old @word, repeat)
      and @signal.is_at_start()
      and not @can_check()
  } else {
    identical(self, old self)
  }

  // Asking never makes the word faster, loses what was typed or counts anything.
  claim per_minute(@sending_pace()) <= per_minute((old self).sending_pace())
  claim identical(self, Practice {
    ..old self,
    signal: @signal,
    repeat_pace: @repeat_pace,
    was_held_up_earlier: @was_held_up_earlier,
  })

  // A stall is neither forgotten nor made up.
  claim if is_ready {
    @was_held_up_earlier == (old @was_held_up_earlier or (old @signal).was_held_up())
  }

  if not @can_check() { return }
  pace = slower(slower(@sending_pace()))
  @was_held_up_earlier = @was_held_up()
  @repeat_pace = pace
  @signal = Signal.new(@word, pace)
}

spec fn Practice.is_right(self) -> Bool { @answer.filter_map(key => key) == @word }

// Whether the last sending was at this pace and kept to it, and nothing else held it up.
spec fn Practice.went_by_at(self, pace: Pace) -> Bool {
  @signal.sends(@word, pace) and @signal.kept_pace(@word, pace) and not @was_held_up_earlier
}

pub fn Practice.check(edit self) {
  spec is_ready = (old @verdict) is none and (old @signal).has_shown_word()
  claim @word == old @word and @answer == old @answer and @signal == old @signal
  claim @repeat_pace == old @repeat_pace and @was_held_up_earlier == old @was_held_up_earlier
  claim if is_ready { @verdict is not none } else { identical(self, old self) }

  // A miss of a word that the terminal alone held up is shown, and only adds to the run of
  // such words.
  spec is_excused = (old self).was_held_up() and not (old @was_hidden) and not (old self).is_right()
  claim if is_excused {
    identical(self, Practice { ..old self, verdict: @verdict, held_up_run: @held_up_run })
  }

  claim if is_ready {
    @held_up_run == if @was_held_up() and not @was_hidden { old @held_up_run + 1 } else { 0 }
  }

  // Any other word is recorded once, unless it was clean and held up. It's recorded as clean only
  // if it was typed exactly, and then at the pace of its last sending. A miss is at its first.
  claim if is_ready and not is_excused and not (@is_right() and @was_held_up()) {
    @readings.size == (old @readings).size + 1
      and @readings[..@readings.size - 1] == old @readings
      and @readings[@readings.size - 1].pace
        == (if @is_right() { (old self).sending_pace() } else { old @pace })
      and (@readings[@readings.size - 1].grade == :clean) == @is_right()
  } else {
    @readings == old @readings and @pace == old @pace
  }

  // The scout gets no credit for a pace at which the word didn't really go by, and no blame unless
  // they hid it themselves.
  claim every reading in @readings[(old @readings).size..] {
    if reading.grade == :clean {
      @went_by_at(reading.pace)
    } else {
      @was_hidden or @went_by_at(@repeat_pace else reading.pace)
    }
  }

  claim if @is_right() { @pace >= old @pace } else { @pace <= old @pace }
  claim if @is_right() and @repeat_pace is not none { @pace == old @pace }

  // A miss eases off from the word's first pace, whether or not it was repeated.
  claim every reading in @readings[(old @readings).size..] {
    if reading.grade != :clean { @pace == next_pace(old @readings, reading) }
  }

  // The marks that are shown are the ones that are tallied.
  claim if is_ready { @verdict?.marks == marking.mark(@word, @answer) }
  claim if is_ready and not is_excused {
    @tally == (old @tally).after(marking.mark(@word, @answer))
      and @overall == (old @overall).after(marking.mark(@word, @answer))
      and @words_checked == old @words_checked + 1
      and @words_clean == old @words_clean + (if @is_right() { 1 } else { 0 })
      and @words_repeated == old @words_repeated + (if @repeat_pace is none { 0 } else { 1 })
  }

  // The scout is told that a word counted just if it did.
  claim if is_ready {
    @verdict?.is_counted == (@readings.size > (old @readings).size)
  }

  // A letter is never counted as missed unless it was in the word, and the word was misread.
  claim every letter: Letter {
    if @tally.of(letter).missed != (old @tally).of(letter).missed {
      @word.has(letter) and not @is_right()
    }
  }

  claim every letter: Letter {
    if @overall.of(letter).missed != (old @overall).of(letter).missed {
      @word.has(letter) and not @is_right()
    }
  }

  proof slow_words_are_noticed(@signal, @word, @sending_pace())
  if not @can_check() { return }
  marks = marking.mark(@word, @answer)
  grade = marking.grade(marks)
  prove every letter: Letter {
    if marks.count(mark => mark.blames(letter)) > 0 { @word.has(letter) and not @is_right() }
  }

  // A stall can freeze a swing in another letter's pose, so a miss may not be the scout's doing.
  // But one who stops the word to look poses up still needs the signaler to ease off.
  is_counted = not @was_held_up() or (grade != :clean and @was_hidden)
  @verdict = Verdict { marks, grade, sent_at: @pace, is_counted }
  @held_up_run = if @was_held_up() and not @was_hidden { @held_up_run + 1 } else { 0 }
  if grade != :clean and not is_counted { return }

  @tally = @tally.after(marks)
  @overall = @overall.after(marks)
  @words_checked += 1
  if grade == :clean { @words_clean += 1 }
  if @has_chart_helped { @words_with_chart += 1 }
  if @repeat_pace is not none { @words_repeated += 1 }

  if not is_counted { return }
  if grade == :clean and @repeat_pace is some(pace) {
    // The word was only read at the repeat's pace, so it earns no more than that, and no step up.
    @readings.push(Reading { pace, grade, needed_repeat: true })
  } else {
    latest = Reading { pace: @pace, grade }
    @pace = next_pace(@readings, latest)
    @readings.push(latest)
  }
}

// Held-up words change no pace, so only the scout can slow the signaler down then.
pub fn Practice.has_outrun_connection(self) -> Bool { @held_up_run >= too_many_held_up }

// Returns the lesson's letters that need work, but not by this session alone, with the worst first.
pub fn Practice.left_from_before(self) -> List<Letter> {
  claim every letter: Letter {
    result.has(letter)
      == (@lesson.letters().has(letter)
        and @overall.of(letter).missed > 0
        and @overall.of(letter).trouble > 0
        and not (@tally.of(letter).missed > 0 and @tally.of(letter).trouble > 0))
  }

  (taught, reported) = (@lesson.letters(), @tally.needing_work())
  @overall.needing_work().filter(letter => taught.has(letter) and not reported.has(letter))
}

// A word can't be passed over without being checked.
pub fn Practice.next_word(edit self) {
  claim if old @verdict is none { identical(self, old self) } else { @is_at_new_word() }
  claim @pace == old @pace and @readings == old @readings and @tally == old @tally
  claim @overall == old @overall

  if @verdict is none { return }
  @word_number += 1
  @word = @deck.draw(@overall)
  @signal = Signal.new(@word, @pace)
  @answer = []
  @verdict = none
  @has_chart_helped = @is_chart_open
  @was_hidden = false
  @was_held_up_earlier = false
  @repeat_pace = none
}

// The next three functions are only here for their claims. Each puts a key off by one frame,
// however late that is. By repeating that, any key can be put off for any length of time.

// It makes no difference whether a key is pressed before a frame or after it.
pub fn typing_later_costs_nothing(
  practice: Practice,
  key: Letter?,
  is_erase: Bool,
  now: Duration,
) -> ProofOnly<Bool> {
  claim result

  var quick = copy practice, slow = copy practice
  if is_erase { quick.erase_key() } else { quick.type_key(key) }
  quick.tick(now)
  slow.tick(now)
  if is_erase { slow.erase_key() } else { slow.type_key(key) }
  proof_only(identical(slow, quick))
}

// Once Enter works, pressing it later gives the same outcome.
pub fn checking_later_costs_nothing(practice: Practice, now: Duration) -> Bool {
  require practice.can_check()

  claim result

  var quick = copy practice, slow = copy practice
  quick.check()
  slow.tick(now)
  slow.check()
  slow.verdict == quick.verdict
    and slow.readings == quick.readings
    and slow.pace == quick.pace
    and slow.tally == quick.tally
    and slow.overall == quick.overall
}

// Once Tab works, pressing it later gives the same repeat.
pub fn asking_later_costs_nothing(practice: Practice, now: Duration) -> ProofOnly<Bool> {
  require practice.can_check()

  claim result

  var quick = copy practice, slow = copy practice
  quick.ask_again()
  slow.tick(now)
  slow.ask_again()
  proof_only(identical(slow, quick))
}
