// What the scout is told at the end of a session.
import ./alphabet { Letter, capitals, spell }
import ./history { History }
import ./pace { per_minute, sustained }
import ./practice { Practice }
import ./profile { Profile }
import ./readiness { pace_needed, readings_needed, shortfall }
import ./tally { Tally }

pub fn name_line(profile: Profile) -> Text { "Report for {profile.file.name}" }

pub fn pace_line(practice: Practice) -> Text {
  if sustained(practice.readings) is some(pace) {
    "Sustained pace: {per_minute(pace)} letters a minute"
  } else {
    "No sustained pace yet. It takes three clean words in a row, and few misses."
  }
}

pub fn words_line(practice: Practice) -> Text {
  words = practice.words_checked.with_noun("word", "words")
  letters = practice.lesson.letters().size
  var line = "{practice.words_clean} of {words} read cleanly, using {letters} letters."
  if practice.words_with_chart > 0 {
    line += " The chart was open for {practice.words_with_chart}."
  }

  if practice.words_repeated > 0 { line += " You asked for {practice.words_repeated} again." }
  line
}

pub fn letters_line(tally: Tally) -> Text {
  letters = tally.needing_work()
  if letters.is_empty() {
    "No letters stood out as needing work."
  } else {
    "Letters to work on: {capitals(letters, " ")}"
  }
}

pub fn from_before_line(practice: Practice) -> Text? {
  letters = practice.left_from_before()
  if letters.is_empty() { none } else { "Still to work on from before: {capitals(letters, " ")}" }
}

// This is about the last session. There's nothing to say after one on the whole alphabet.
pub fn readiness_line(history: History) -> Text? {
  session = try history.sessions.last()
  next = try session.lesson.next()
  lacking = shortfall(session, history.tally)
  if lacking.is_empty() {
    return "You're ready for more letters: {listed(spell(next.new_letters))}."
  }

  var steps = List<Text>()
  if lacking.is_too_slow { steps.push("sustain {pace_needed} or more") }
  if lacking.used_chart { steps.push("keep the chart closed for a session") }
  if not lacking.seldom_read.is_empty() {
    steps.push("read {listed(lacking.seldom_read)} rightly {readings_needed} times in all")
  }

  if not lacking.troublesome.is_empty() { steps.push("work more on {listed(lacking.troublesome)}") }
  "Before adding letters: {steps.join("; ")}."
}

// Returns such as "A, B and C".
fn listed(letters: [Letter]) -> Text {
  require not letters.is_empty()

  (others, last) = (letters[..letters.size - 1], letters[letters.size - 1].capital())
  if others.is_empty() { last } else { "{capitals(others, ", ")} and {last}" }
}

// Returns a phrase or two about how a letter went.
pub fn details(tally: Tally, letter: Letter) -> List<Text> {
  record = tally.of(letter)
  var phrases: List<Text> = ["missed {record.missed} of {record.sent}"]
  if record.usual_mix_up() is some(other) { phrases.push("read as {other.capital()}") }
  phrases
}

pub fn letter_line(tally: Tally, letter: Letter) -> Text {
  "{letter.capital()}: {details(tally, letter).join(", ")}"
}

// The whole report, for leaving on the terminal.
pub fn lines(practice: Practice, profile: Profile? = none) -> List<Text> {
  var all: List<Text> = [pace_line(practice), words_line(practice), letters_line(practice.tally)]
  if profile is some(scout) { all.insert(0, name_line(scout)) }
  for letter in practice.tally.needing_work() {
    all.push("  {letter_line(practice.tally, letter)}")
  }

  if from_before_line(practice) is some(line) { all.push(line) }
  if profile is some(scout) and readiness_line(scout.history.value) is some(line) { all.push(line) }
  all
}
