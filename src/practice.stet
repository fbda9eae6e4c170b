// One session: words are sent, typed and checked, one after another.
import ./alphabet { Letter }
import ./deck { Deck }
import ./lesson { Lesson, Word }
import ./marking { Answer, Mark }
import ./pace { Grade, Pace, Reading, next_pace }
import ./signal { Signal }
import ./tally { Tally }

pub data Verdict {
  marks: List<Mark>,
  grade: Grade,
  sent_at: Pace,
  // This is false for a clean word that reached the screen more slowly than its pace.
  is_counted: Bool,
}

pub type Practice {
  pub readonly lesson: Lesson,
  deck: Deck,
  pub readonly tally: Tally,
  // The words that count toward the pace.
  pub readonly readings: List<Reading> = [],
  pub readonly words_checked: Int = 0,
  pub readonly words_clean: Int = 0,
  pub readonly words_with_chart: Int = 0,
  is_chart_open: Bool = false,
  has_chart_helped: Bool = false,
  // The pace of the word that's being sent, or of the next one once it's been checked.
  pub readonly pace: Pace,
  pub readonly word: Word,
  pub readonly signal: Signal,
  pub readonly answer: Answer = [],
  pub readonly verdict: Verdict? = none,
}

pub fn Practice.new(lesson: Lesson, pace: Pace, seed: u64) -> Practice {
  var deck = Deck.new(lesson, seed)
  tally = Tally.new()
  word = deck.draw(tally)
  Practice { lesson, deck, tally, pace, word, signal: Signal.new(word, pace) }
}

// This is the only way that time reaches a session.
pub fn Practice.tick(edit self, now: Duration) {
  // Time moves the flags and nothing else, and once they're down it changes nothing at all.
  claim identical(self, Practice { ..old self, signal: @signal })
  claim if (old @signal).is_finished() { identical(self, old self) }

  @signal.tick(now)
}

// The scout can type while the word is being sent, or afterward. A blank is none.
pub fn Practice.type_key(edit self, key: Letter?) {
  if @verdict is none { @answer.push(key) }
}

pub fn Practice.erase_key(edit self) {
  if @verdict is none { _ = @answer.pop() }
}

pub fn Practice.note_chart(edit self, is_open: Bool) {
  @is_chart_open = is_open
  if is_open { @has_chart_helped = true }
}

// A word that's guessed from its first letters, and cut short, wouldn't have been read at its pace.
pub fn Practice.can_check(self) -> Bool { @verdict is none and @signal.has_shown_word() }

pub fn Practice.check(edit self) {
  claim @word == old @word and @answer == old @answer

  // A reading is added only for a whole word, and is clean only if that word was typed exactly.
  claim @readings == old @readings or {
    (old self).can_check()
      and @readings.size == (old @readings).size + 1
      and @readings[..@readings.size - 1] == old @readings
      and @readings[@readings.size - 1].pace == old @pace
      and (@readings[@readings.size - 1].grade == :clean)
        == (@answer.filter_map(key => key) == @word)
  }

  claim if (old self).can_check() and not @signal.was_held_up() {
    @readings.size == (old @readings).size + 1
  }

  claim if @answer.filter_map(key => key) == @word {
    @pace >= old @pace
  } else {
    @pace <= old @pace
  }

  if not @can_check() { return }
  marks = marking.mark(@word, @answer)
  grade = marking.grade(@word, @answer)
  for mark in marks { @tally.add(mark) }
  @words_checked += 1
  if grade == :clean { @words_clean += 1 }
  if @has_chart_helped { @words_with_chart += 1 }

  is_counted = grade != :clean or not @signal.was_held_up()
  @verdict = Verdict { marks, grade, sent_at: @pace, is_counted }
  if is_counted {
    latest = Reading { pace: @pace, grade }
    @pace = next_pace(@readings, latest)
    @readings.push(latest)
  }
}

// A word can't be passed over without being checked.
pub fn Practice.next_word(edit self) {
  if @verdict is none { return }
  @word = @deck.draw(@tally)
  @signal = Signal.new(@word, @pace)
  @answer = []
  @verdict = none
  @has_chart_helped = @is_chart_open
}
