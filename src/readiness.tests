// These tests check when a scout is ready for more letters, and what they're told of it.
import system { FakeDisk }
import ./marking { Mark }
import ./practice { Practice }
import ./testing/key_codes { down, escape, right, up }
import ./testing/paces { at_10, at_30 }
import ./testing/sample
import ./testing/scout { Scout, seven_letters, thirteen_letters }

with Fs, Disk, FileInfo, FileControl = FakeDisk.new()

const just_enough = Session {
  date: sample.day,
  lesson: :first,
  words_clean: 9,
  words_checked: 9,
  words_with_chart: 0,
  sustained: at_30,
}

// Each of A to G has been read rightly three times, and then these marks were made.
fn tally_with(marks: [Mark]) -> Tally {
  round = Lesson.first.letters().map(letter => Mark.right(letter))
  Tally.new().after(round + round + round).after(marks)
}

test "a letter may be four right readings from being worked off, but not five" {
  expect shortfall(just_enough, tally_with([:skipped(:d)])).is_empty()
  five_left = tally_with([:skipped(:d), :right(:d), :mistaken(:a, :d)])
  expect shortfall(just_enough, five_left).troublesome == [:d]
}

test "a letter that was never missed, or is outside the lesson, holds nobody back" {
  marks = List.filled(3, Mark.mistaken(:z, :g))
  expect tally_with(marks).of(:g).trouble == 6 and tally_with(marks).of(:z).trouble == 12
  expect shortfall(just_enough, tally_with(marks)).is_empty()
}

test "a session with no sustained pace is too slow" {
  expect shortfall(Session { ..just_enough, sustained: none }, tally_with([])).is_too_slow
}

// Ways in which a session can fall short, and what the report then says.
table Fault | step: Str {
  slow      | "sustain 30 or more"
  chart     | "keep the chart closed for a session"
  two_fs    | "read F rightly 3 times in all"
  two_ds    | "work more on D"
}

// Whether a session of this many clean words, and one more with blanks for its Ds, has no other
// fault than this one.
fn has_only(fault: Fault?, start: Practice, clean_words: Int) -> Bool {
  var practice = copy start
  for _ in 0..clean_words { sample.answer(edit practice) }
  if practice.attempt.word.count(letter => letter == :d) != if fault == :two_ds { 2 } else { 1 } {
    return false
  }

  sample.answer(edit practice, blind_to: :d)
  Lesson.first.letters().all(letter => {
    count = practice.tally.of(letter).read_rightly()
    if letter == :f and fault == :two_fs { count == 2 } else { count >= 3 }
  })
}

// Reads from 10 letters a minute up to a sustained 30, and leaves a blank for D in the last word.
fn almost_perfect(fault: Fault?) -> Scout {
  clean_words = if fault == :slow { 8 } else { 9 }
  found = sample.seed_where(seed => has_only(fault, Practice.new(:first, at_10, seed), clean_words))
  var scout = Scout.named("Ann")
  scout.app.screen = :practice(Practice.new(:first, at_10, found))
  if fault == :chart { _ = scout.press("??") }
  scout.read_words(clean_words)
  _ = scout.answer(scout.word().replace("D", " "))
  scout
}

test "a scout who's ready is told the next letters, and the menu opens on them" {
  var ann = almost_perfect(none)
  var after_kill = Scout.named("Ann")
  ready = "You're ready for more letters: H, I, K, L, M and N."
  screen = ann.press(escape)
  expect screen.contains("Sustained pace: 30") and screen.contains(ready)
  expect ann.app.last_report.last() == ready
  expect ann.choice("\r") == (thirteen_letters, "25")
    and after_kill.choice() == (thirteen_letters, "25")

  // That lasts until another session is kept, which can be on any lesson.
  expect ann.choice("{up}\r{escape}") == (thirteen_letters, "25")
  _ = ann.press("{up}\r")
  ann.read_words(1)
  expect ann.choice("{escape}\r") == ("{seven_letters} best 30", "30")
}

test "a scout who isn't ready is told just what's lacking" {
  fault = each(Fault.all)
  var ann = almost_perfect(fault)
  screen = ann.press(escape)
  expect screen.contains("Before adding letters: {fault.step}.") and not screen.contains("ready")
  expect ann.choice("\r").0.starts_with(seven_letters)
}

test "all that's lacking is said, and leaves room to draw the letters to work on" {
  var ann = Scout.named("Ann")
  ann.start_with("BED")
  _ = ann.answer("")
  _ = ann.press("{escape}\r{down.repeat(3)}")
  ann.start_with("PUPPY")
  _ = ann.press("??")
  ann.skip_to_end()
  _ = ann.press(each("", "\t"))
  _ = ann.answer(" u  y")
  screen = ann.press(escape)
  said = screen.words().list().join(" ")
  expect said.contains(
    "letters: sustain 30 or more; keep the chart closed for a session; read A, B,"
  )
  expect said.contains("U and Y rightly 3 times in all; work more on P.")
  expect screen.contains("from before: B D E") and screen.contains("missed 3 of 3")
}

test "the whole alphabet gets neither message" {
  var ann = Scout.named("Ann")
  _ = ann.press("{down.repeat(4)}{right.repeat(20)}\r")
  ann.read_words(each(1, 150))
  screen = ann.press(escape)
  expect not screen.contains("ready") and not screen.contains("adding letters")
  expect ann.choice("\r").0.starts_with("26 letters")
}
