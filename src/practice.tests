import random
import ./lesson { Word }
import ./pace { fastest, slowest, sustained }
import ./signal { frame_time }
import ./testing/paces {
  at_25, at_30, at_35, at_42, at_50, at_60, at_75, at_85, at_100, at_120, at_175, at_200,
}
import ./testing/sample { type_word, watch }

test "a clean word speeds the next one up, and a mistake slows it down" {
  var practice = Practice.new(:whole, at_85, 1)
  _ = watch(edit practice)
  type_word(edit practice)
  practice.check()
  expect practice.attempt.verdict?.grade == :clean and practice.pace == at_100

  practice.next_word()
  expect practice.attempt.signal == Signal.new(practice.attempt.word, at_100)
    and practice.attempt.answer.is_empty()
  _ = watch(edit practice)
  type_word(edit practice)
  practice.erase_key()
  practice.check()
  expect practice.attempt.verdict?.grade == :slip and practice.pace == at_85
  expect practice.tally.needing_work() == practice.attempt.word.last_items(1)
  expect (practice.words_checked, practice.words_clean) == (2, 1)
}

// Returns the words of many short sessions, in which the scout is blind to one letter or to none.
fn words_sent(blind_to: Letter?) -> List<Word> {
  var words = List<Word>()
  for seed in 0..20 {
    var practice = Practice.new(:first, fastest, u64(seed))
    for _ in 0..10 {
      words.push(practice.attempt.word)
      sample.answer(edit practice, blind_to)
      expect practice.tally.needing_work().all(letter => letter == blind_to)
    }
  }

  words
}

test "a scout who can't read one letter is blamed for no other, and is soon sent more of it" {
  usual = words_sent(none)
  for letter in Lesson.first.letters() {
    without = words_sent(letter).count(word => not word.has(letter))
    expect without * 4 < usual.count(word => not word.has(letter)) * 3
  }
}

test "a word can't be checked early, checked twice or passed over" {
  var practice = Practice.new(:first, at_85, 1)
  type_word(edit practice)
  typed = copy practice
  practice.check()
  practice.next_word()
  expect practice.attempt.verdict is none
    and practice.attempt.word == typed.attempt.word
    and practice.attempt.answer == typed.attempt.answer

  _ = watch(edit practice)
  practice.check()
  practice.check()
  expect practice.readings.size == 1
}

test "a word that the terminal slowed down can't raise the pace, and only eases it if it was hidden" {
  var practice = Practice.new(:whole, at_85, 1)
  _ = watch(edit practice, 2 * frame_time)
  type_word(edit practice)
  practice.check()
  expect practice.attempt.verdict?.outcome == :only_kept
    and practice.readings.is_empty()
    and practice.pace == at_85

  practice.next_word()
  _ = watch(edit practice, 2 * frame_time)
  practice.check()
  expect practice.pace == at_85

  // The signaler is hidden before the first letter, so the delay is still the terminal's.
  practice.next_word()
  practice.note_hidden()
  _ = watch(edit practice, 2 * frame_time)
  practice.check()
  expect practice.pace == at_75
}

// Returns a session in which the scout waits this long before each key.
fn session_with_delay(is_right: [Bool], delay: Duration) -> Practice {
  var practice = Practice.new(:first, at_120, 1)
  for right in is_right {
    var now = watch(edit practice)
    for letter in copy practice.attempt.word {
      now += delay
      practice.tick(now)
      practice.type_key(letter)
    }

    if not right { practice.erase_key() }
    practice.check()
    practice.next_word()
  }

  practice
}

test "an hour between keys gives the same session as no time at all" (is_right: [Bool; 8]) {
  (quick, slow) = (session_with_delay(is_right, 0s), session_with_delay(is_right, 1h))
  expect quick.readings == slow.readings and quick.tally == slow.tally and quick.pace == slow.pace
}

// A terminal whose frames come on time, except for one that's a second late.
data Frames { late: Int, shown: Int = 0, now: Duration = 0s }

fn Frames.show(edit self, edit practice: Practice, count: Int) {
  for _ in 0..count {
    @now += if @shown == @late { 1s } else { frame_time }
    @shown += 1
    practice.tick(@now)
  }
}

// The scout starts typing when the word starts, and lets this many frames go by before each key.
// Enter is pressed as soon after the last key as it works.
fn Practice.type_along(edit self, keys: [Letter], frames_per_key: Int, late_frame: Int) {
  var frames = Frames { late: late_frame }
  for key in keys {
    frames.show(edit self, frames_per_key)
    @type_key(key)
  }

  while not @attempt.can_check() { frames.show(edit self, 1) }
  @check()
}

test "typing along with the word ends the same at any speed, whichever frame is late" {
  start = Practice.new(:first, at_200, 1)
  keys = each(copy start.attempt.word, start.attempt.word.reversed())
  var counted = 0
  for late_frame in 0..200 {
    var quick = copy start
    quick.type_along(keys, 0, late_frame)
    counted += quick.readings.size
    for frames_per_key in [1, 15, 20, 25, 200] {
      var slow = copy start
      slow.type_along(keys, frames_per_key, late_frame)
      expect slow.attempt.verdict == quick.attempt.verdict and slow.readings == quick.readings
      expect slow.tally == quick.tally and slow.pace == quick.pace
    }
  }

  // Some of those frames held the word up, and some didn't.
  expect 0 < counted < 200
}

test "a scout who's sure up to a limit, and gets a third of the words beyond it, is seldom told more" {
  var told = List<Int>()
  for seed in 0..40 {
    var practice = Practice.new(:first, at_85, u64(seed)), luck = random.new(seed)
    for _ in 0..25 {
      is_read = practice.pace <= at_120 or luck.below(3) == 0
      if is_read { sample.answer(edit practice) } else { sample.answer_with(edit practice, []) }
    }

    told.push(sustained(practice.readings) else panic("the scout is sure of slow words"))
  }

  // Six lucky words in a row do happen, and can't be told from skill.
  expect told.all(pace => pace >= at_120) and told.count(pace => pace == at_120) >= 36
}

// Returns a tally in which this letter was left blank once.
fn one_miss(letter: Letter) -> Tally { Tally.new().after([:skipped(letter)]) }

test "an earlier session's miss is drilled and worked off, but isn't this session's" {
  seed = u64(each(0..10))
  var practice = Practice.new(:whole, fastest, seed, one_miss(:j))
  var deck = Deck.new(:whole, seed), as_one = one_miss(:j)
  while practice.tally.of(:j).sent < 4 {
    expect practice.attempt.word == deck.draw(as_one) and practice.overall.needing_work() == [:j]
    for letter in practice.attempt.word { as_one.add(:right(letter)) }
    sample.answer(edit practice)
    expect practice.overall == as_one and practice.tally.of(:j).missed == 0
  }

  expect practice.overall.needing_work().is_empty()
}

// Watches a sending with each of these gaps between its frames, and asks for all but the first.
fn Practice.watch_sendings(edit self, gaps: [Duration]) {
  for at, gap in gaps {
    if at > 0 { @ask_again() }
    _ = watch(edit self, gap)
  }
}

table Turn    | sendings: Int | is_right: Bool {
  right       | 1             | true
  wrong       | 1             | false
  right_again | 2             | true
  wrong_again | 2             | false
}

// Returns the pace that follows each word.
fn Practice.play(edit self, turns: [Turn]) -> List<Int> {
  var paces = List<Int>()
  for turn in turns {
    @watch_sendings(List.filled(turn.sendings, frame_time))
    if turn.is_right { sample.answer(edit self) } else { sample.answer_with(edit self, []) }
    paces.push(@pace)
  }

  paces
}

test "each repeat is the same word from rest, two steps slower, and the word counts once" {
  first: Pace = each(slowest..=fastest)
  var practice = Practice.new(:first, first, 1)
  type_word(edit practice)
  var once = copy practice
  for times in 1..=11 {
    _ = watch(edit practice)
    practice.ask_again()

    // These come too soon.
    practice.ask_again()
    practice.check()
    expect practice.attempt.signal == Signal.new(once.attempt.word, max(first - 2 * times, slowest))
    expect practice.attempt.answer == once.attempt.answer and practice.attempt.verdict is none
  }

  (_, _) = (watch(edit practice), watch(edit once))
  practice.check()
  once.check()
  expect practice.tally == once.tally and practice.overall == once.overall
  expect (practice.words_checked, practice.words_clean, practice.readings.size) == (1, 1, 1)
  expect practice.pace == first
}

test "words that needed a repeat earn its pace, and not the one at which they were first sent" {
  var practice = Practice.new(:first, at_60, 1)
  expect practice.play([:right_again, :right_again, :right_again]) == [at_60, at_60, at_60]
  expect sustained(practice.readings) == at_42
}

test "asking for the hard words doesn't join the lucky ones into a run" {
  var practice = Practice.new(:first, fastest, 1)
  _ = practice.play([:right, :right, :right_again, :right, :right])
  expect sustained(practice.readings) == at_175
}

test "a miss after a repeat is a miss at the first pace, and eases off from there" {
  var practice = Practice.new(:first, at_60, 1)
  expect practice.play([:wrong_again, :wrong_again, :right_again, :wrong])
    == [at_50, at_35, at_35, at_30]
  expect practice.readings.map(reading => reading.pace) == [at_60, at_50, at_25, at_35]
}

test "a repeat that's read counts toward a step, and a step that falls on it is only put off" {
  var early = Practice.new(:first, at_60, 1), late = Practice.new(:first, at_60, 1)
  expect early.play([:wrong, :right, :right_again, :right, :right])
    == [at_50, at_50, at_50, at_60, at_60]
  expect late.play([:wrong, :right, :right, :right_again]) == [at_50, at_50, at_50, at_50]
  expect late.play([:right, :right, :right_again, :right]) == [at_60, at_60, at_60, at_75]
}

test "a word with any sending that the terminal held up earns no pace, and no blame" {
  var practice = Practice.new(:first, at_60, 1), gaps = [frame_time; 3]
  gaps[each(0..3)] = 2 * frame_time
  is_right = each(false, true)
  practice.watch_sendings(gaps)
  if is_right { type_word(edit practice) }
  practice.check()
  expect practice.readings.is_empty() and practice.pace == at_60
  expect practice.tally.needing_work().is_empty()
  expect practice.words_checked == if is_right { 1 } else { 0 }

  practice.next_word()
  expect practice.play([:right]) == [at_75]
}

test "a word that's held up three times is only one held-up word" {
  var practice = Practice.new(:first, at_60, 1)
  for words in 1..=3 {
    practice.watch_sendings([2 * frame_time; 3])
    practice.check()
    expect practice.has_outrun_connection() == (words == 3)
    practice.next_word()
  }
}
