// One session: words are sent, typed and checked, one after another.
import ./alphabet { Letter }
import ./attempt { Attempt, Verdict }
import ./deck { Deck }
import ./lesson { Lesson }
import ./marking
import ./pace { Grade, Pace, Reading, next_pace, per_minute, slower }
import ./signal { Signal, slow_words_are_noticed }
import ./tally { Tally }

// This many words in a row that the terminal alone held up show that the pace is too fast for it.
const too_many_held_up = 3

pub type Practice {
  pub readonly lesson: Lesson,
  deck: Deck,
  // How each letter has gone in this session, and in all of the scout's sessions together.
  pub readonly tally: Tally,
  pub readonly overall: Tally,
  // The words that count toward the pace.
  pub readonly readings: List<Reading> = [],
  pub readonly word_number: Int = 1,
  // These are for the report, and leave out a miss that didn't count.
  pub readonly words_checked: Int = 0,
  pub readonly words_clean: Int = 0,
  pub readonly words_with_chart: Int = 0,
  pub readonly words_repeated: Int = 0,
  is_chart_open: Bool = false,
  // How many words in a row the terminal alone has held up.
  held_up_run: Int = 0,
  // The pace for a new word. Checking a word moves it on, ready for the next.
  pub readonly pace: Pace,
  // All that's about the present word. Each word gets a new one.
  pub readonly attempt: Attempt,
}
  // The signal is always the one for this word, at the pace that's shown for it.
  claim @attempt.signal.sends(@attempt.word, @attempt.sending_pace())
  claim @attempt.sending_pace() <= @attempt.first_pace
  claim if @attempt.verdict is none { @attempt.first_pace == @pace }

  // Only the letters that the scout chose are ever sent.
  claim @deck.lesson == @lesson and @lesson.allows(@attempt.word)
  claim every method { @lesson == old @lesson }

  // No word is recorded twice.
  claim @readings.size <= @words_checked

pub fn Practice.new(
  lesson: Lesson,
  pace: Pace,
  seed: u64,
  earlier: Tally = Tally.new(),
) -> Practice {
  claim result.lesson == lesson and result.pace == pace and result.readings.is_empty()
  claim result.attempt.is_new() and result.tally == Tally.new()
  claim result.overall == earlier and result.words_checked == 0

  var deck = Deck.new(lesson, seed)
  word = deck.draw(earlier)
  attempt = Attempt.new(word, pace)
  Practice { lesson, deck, tally: Tally.new(), overall: earlier, pace, attempt }
}

// This is the only way that time reaches a session.
pub fn Practice.tick(edit self, now: Duration) {
  // Time moves the flags and nothing else, and once they're down it changes nothing at all.
  claim identical(self, Practice { ..old self, attempt: @attempt })
  claim identical(@attempt, Attempt { ..old @attempt, signal: @attempt.signal })
  claim if (old @attempt.signal).is_finished() { identical(self, old self) }

  // It never plays extra frames to catch up.
  claim @attempt.signal == (old @attempt.signal).after_tick(now)

  @attempt.signal.tick(now)
}

// The scout can type while the word is being sent, or afterward. A blank is none.
pub fn Practice.type_key(edit self, key: Letter?) {
  claim identical(self, Practice { ..old self, attempt: @attempt })
  claim identical(@attempt, Attempt { ..old @attempt, answer: @attempt.answer })
  claim @attempt.answer
    == if @attempt.verdict is none { old @attempt.answer + [key] } else { old @attempt.answer }

  if @attempt.verdict is none { @attempt.answer.push(key) }
}

pub fn Practice.erase_key(edit self) {
  claim identical(self, Practice { ..old self, attempt: @attempt })
  claim identical(@attempt, Attempt { ..old @attempt, answer: @attempt.answer })
  claim @attempt.answer == (old @attempt.answer)[..@attempt.answer.size]
  claim @attempt.answer.size
    == max((old @attempt.answer).size - if @attempt.verdict is none { 1 } else { 0 }, 0)

  if @attempt.verdict is none { _ = @attempt.answer.pop() }
}

pub fn Practice.note_chart(edit self, is_open: Bool) {
  claim identical(self, Practice { ..old self, is_chart_open: is_open, attempt: @attempt })
  claim identical(@attempt, Attempt { ..old @attempt, has_chart_helped: @attempt.has_chart_helped })

  @is_chart_open = is_open
  if is_open { @attempt.has_chart_helped = true }
}

pub fn Practice.note_hidden(edit self) {
  claim identical(self, Practice { ..old self, attempt: @attempt })
  claim identical(@attempt, Attempt { ..old @attempt, was_hidden: @attempt.was_hidden })

  // Once Enter works it makes no difference, so that a scout can take their time with the chart.
  claim @attempt.was_hidden
    == if @attempt.signal.has_shown_word() { old @attempt.was_hidden } else { true }

  if not @attempt.signal.has_shown_word() { @attempt.was_hidden = true }
}

// Call this if a frame is played that may not reach the screen. That holds the word up.
pub fn Practice.note_unseen(edit self) {
  claim identical(self, Practice { ..old self, attempt: @attempt })
  claim identical(@attempt, Attempt { ..old @attempt, went_on_unseen: @attempt.went_on_unseen })

  // Once Enter works it makes no difference, so that it never matters when that's pressed.
  claim if @attempt.signal.has_shown_word() {
    identical(self, old self)
  } else {
    @attempt.was_held_up()
  }

  if not @attempt.signal.has_shown_word() { @attempt.went_on_unseen = true }
}

// Starts the word again, two steps slower than it was last sent.
pub fn Practice.ask_again(edit self) {
  spec is_ready = (old @attempt.verdict) is none and (old @attempt.signal).has_shown_word()
  spec last_pace = (old @attempt.repeat_pace) else (old @pace)
  claim if is_ready {
    @attempt.repeat_pace is some(repeat)
      and repeat == max(last_pace - 2, 0)
      and @attempt.signal.sends(old @attempt.word, repeat)
      and @attempt.signal.is_at_start()
      and not @attempt.can_check()
  } else {
    identical(self, old self)
  }

  // Asking never makes the word faster, loses what was typed or counts anything.
  claim per_minute(@attempt.sending_pace()) <= per_minute((old @attempt).sending_pace())
  claim identical(self, Practice { ..old self, attempt: @attempt })
  claim identical(@attempt, Attempt {
    ..old @attempt,
    signal: @attempt.signal,
    repeat_pace: @attempt.repeat_pace,
    was_held_up_earlier: @attempt.was_held_up_earlier,
  })

  // A stall is neither forgotten nor made up.
  claim if is_ready {
    @attempt.was_held_up_earlier
      == (old @attempt.was_held_up_earlier or (old @attempt.signal).was_held_up())
  }

  if not @attempt.can_check() { return }
  pace = slower(slower(@attempt.sending_pace()))
  if @attempt.signal.was_held_up() { @attempt.was_held_up_earlier = true }
  @attempt.repeat_pace = pace
  @attempt.signal = Signal.new(@attempt.word, pace)
}

pub fn Practice.check(edit self) {
  spec is_ready = (old @attempt.verdict) is none and (old @attempt.signal).has_shown_word()
  claim identical(@attempt, Attempt { ..old @attempt, verdict: @attempt.verdict })
  claim if is_ready { @attempt.verdict is not none } else { identical(self, old self) }

  // A miss of a word that the terminal alone held up is shown, and only adds to the run of
  // such words.
  spec is_excused =
    (old @attempt).was_held_up() and not (old @attempt.was_hidden) and not (old @attempt).is_right()
  claim if is_excused {
    identical(self, Practice { ..old self, attempt: @attempt, held_up_run: @held_up_run })
  }

  claim if is_ready {
    @held_up_run
      == if @attempt.was_held_up() and not @attempt.was_hidden { old @held_up_run + 1 } else { 0 }
  }

  // Any other word is recorded once, unless it was clean and held up. It's recorded as clean only
  // if it was typed exactly, and then at the pace of its last sending. A miss is at its first.
  claim if is_ready and not is_excused and not (@attempt.is_right() and @attempt.was_held_up()) {
    @readings.size == (old @readings).size + 1
      and @readings[..@readings.size - 1] == old @readings
      and @readings[@readings.size - 1].pace
        == (if @attempt.is_right() { (old @attempt).sending_pace() } else { old @pace })
      and (@readings[@readings.size - 1].grade == :clean) == @attempt.is_right()
  } else {
    @readings == old @readings and @pace == old @pace
  }

  // The scout gets no credit for a pace at which the word didn't really go by, and no blame unless
  // they hid it themselves.
  claim every reading in @readings[(old @readings).size..] {
    if reading.grade == :clean {
      @attempt.went_by_at(reading.pace)
    } else {
      @attempt.was_hidden or @attempt.went_by_at(@attempt.repeat_pace else reading.pace)
    }
  }

  claim if @attempt.is_right() { @pace >= old @pace } else { @pace <= old @pace }
  claim if @attempt.is_right() and @attempt.repeat_pace is not none { @pace == old @pace }

  // A miss eases off from the word's first pace, whether or not it was repeated.
  claim every reading in @readings[(old @readings).size..] {
    if reading.grade != :clean { @pace == next_pace(old @readings, reading) }
  }

  // The marks that are shown are the ones that are tallied.
  claim if is_ready {
    @attempt.verdict?.marks == marking.mark(@attempt.word, @attempt.answer)
  }

  claim if is_ready and not is_excused {
    @tally == (old @tally).after(marking.mark(@attempt.word, @attempt.answer))
      and @overall == (old @overall).after(marking.mark(@attempt.word, @attempt.answer))
      and @words_checked == old @words_checked + 1
      and @words_clean == old @words_clean + (if @attempt.is_right() { 1 } else { 0 })
      and @words_repeated
        == old @words_repeated + (if @attempt.repeat_pace is none { 0 } else { 1 })
  }

  // The scout is told that a word counted, or was excused, just if it did or was.
  claim if is_ready {
    @attempt.verdict is some(verdict)
      and (verdict.outcome == :counted) == (@readings.size > (old @readings).size)
      and (verdict.outcome == :excused) == is_excused
  }

  // A letter is never counted as missed unless it was in the word, and the word was misread.
  claim every letter: Letter {
    if @tally.of(letter).missed != (old @tally).of(letter).missed {
      @attempt.word.has(letter) and not @attempt.is_right()
    }
  }

  claim every letter: Letter {
    if @overall.of(letter).missed != (old @overall).of(letter).missed {
      @attempt.word.has(letter) and not @attempt.is_right()
    }
  }

  proof slow_words_are_noticed(@attempt.signal, @attempt.word, @attempt.sending_pace())
  if not @attempt.can_check() { return }
  verdict = @attempt.judge()
  prove every letter: Letter {
    if verdict.marks.count(mark => mark.blames(letter)) > 0 {
      @attempt.word.has(letter) and not @attempt.is_right()
    }
  }

  @attempt.verdict = verdict
  @held_up_run = if @attempt.was_held_up_by_terminal() { @held_up_run + 1 } else { 0 }
  match verdict.outcome {
    :counted => {
      @keep(verdict)
      @count_toward_pace(verdict.grade)
    }
    :only_kept => @keep(verdict)
    :excused => {}
  }
}

// Adds the word to the report and the letters' records.
fn Practice.keep(edit self, verdict: Verdict) {
  @tally = @tally.after(verdict.marks)
  @overall = @overall.after(verdict.marks)
  @words_checked += 1
  if verdict.grade == :clean { @words_clean += 1 }
  if @attempt.has_chart_helped { @words_with_chart += 1 }
  if @attempt.repeat_pace is not none { @words_repeated += 1 }
}

fn Practice.count_toward_pace(edit self, grade: Grade) {
  // The word has been checked and kept.
  proved require @attempt.verdict is not none and @readings.size < @words_checked

  claim @readings.size == (old @readings).size + 1
    and @readings[..@readings.size - 1] == old @readings

  if grade == :clean and @attempt.repeat_pace is some(pace) {
    // The word was only read at the repeat's pace, so it earns no more than that, and no step up.
    @readings.push(Reading { pace, grade, needed_repeat: true })
  } else {
    latest = Reading { pace: @attempt.first_pace, grade }
    @pace = next_pace(@readings, latest)
    @readings.push(latest)
  }
}

// Held-up words change no pace, so only the scout can slow the signaler down then.
pub fn Practice.has_outrun_connection(self) -> Bool { @held_up_run >= too_many_held_up }

// Returns the lesson's letters that need work, but not by this session alone, with the worst first.
pub fn Practice.left_from_before(self) -> List<Letter> {
  claim every letter: Letter {
    result.has(letter)
      == (@lesson.letters().has(letter)
        and @overall.of(letter).missed > 0
        and @overall.of(letter).trouble > 0
        and not (@tally.of(letter).missed > 0 and @tally.of(letter).trouble > 0))
  }

  (taught, reported) = (@lesson.letters(), @tally.needing_work())
  @overall.needing_work().filter(letter => taught.has(letter) and not reported.has(letter))
}

// A word can't be passed over without being checked.
pub fn Practice.next_word(edit self) {
  claim if old @attempt.verdict is none { identical(self, old self) } else { @attempt.is_new() }
  claim @pace == old @pace and @readings == old @readings and @tally == old @tally
  claim @overall == old @overall

  if @attempt.verdict is none { return }
  @word_number += 1
  word = @deck.draw(@overall)
  @attempt = Attempt.new(word, @pace, has_chart_helped: @is_chart_open)
}

// The next three functions are only here for their claims. Each puts a key off by one frame,
// however late that is. By repeating that, any key can be put off for any length of time.

// It makes no difference whether a key is pressed before a frame or after it.
pub fn typing_later_costs_nothing(
  practice: Practice,
  key: Letter?,
  is_erase: Bool,
  now: Duration,
) -> ProofOnly<Bool> {
  claim result

  var quick = copy practice, slow = copy practice
  if is_erase { quick.erase_key() } else { quick.type_key(key) }
  quick.tick(now)
  slow.tick(now)
  if is_erase { slow.erase_key() } else { slow.type_key(key) }
  proof_only(identical(slow, quick))
}

// Once Enter works, pressing it later gives the same outcome.
pub fn checking_later_costs_nothing(practice: Practice, now: Duration) -> Bool {
  require practice.attempt.can_check()

  claim result

  var quick = copy practice, slow = copy practice
  quick.check()
  slow.tick(now)
  slow.check()
  slow.attempt.verdict == quick.attempt.verdict
    and slow.readings == quick.readings
    and slow.pace == quick.pace
    and slow.tally == quick.tally
    and slow.overall == quick.overall
}

// Once Tab works, pressing it later gives the same repeat.
pub fn asking_later_costs_nothing(practice: Practice, now: Duration) -> ProofOnly<Bool> {
  require practice.attempt.can_check()

  claim result

  var quick = copy practice, slow = copy practice
  quick.ask_again()
  slow.tick(now)
  slow.ask_again()
  proof_only(identical(slow, quick))
}
