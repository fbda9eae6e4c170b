// The state of the interface. There are no ports here.
import random
import ./lesson { Lesson }
import ./pace { Pace, sustained, usual_start }
import ./practice { Practice }
import ./report

pub type Screen = menu | practice(Practice) | report(Practice)

pub data App {
  screen: Screen = :menu,
  // What's chosen on the menu.
  lesson: Lesson = :first,
  starting_pace: Pace = usual_start,
  is_chart_open: Bool = false,
  // Which of the checked word's mistakes is on the screen.
  shown_mistake: Size = 0,
  // The report of the latest session in which a word was checked.
  last_report: List<Text> = [],
  rng: random.Rng,
}

pub fn App.new(seed: u64) -> App { App { rng: random.new(seed) } }

// Each session starts afresh, so that a pace on easy letters isn't reported for harder ones.
pub fn App.start(edit self) {
  claim @screen is :practice(started)
    and started.lesson == old @lesson
    and started.pace == old @starting_pace
    and started.readings.is_empty()

  var practice = Practice.new(@lesson, @starting_pace, @rng.next())
  practice.note_chart(@is_chart_open)
  @screen = :practice(practice)
  @shown_mistake = 0
}

pub fn App.toggle_chart(edit self) {
  @is_chart_open = not @is_chart_open
  if edit @screen is :practice(practice) { practice.note_chart(@is_chart_open) }
}

// Ends the session, if one is under way. A word that hasn't been checked is left out of the report,
// like a miss that didn't count.
pub fn App.finish(edit self) {
  :practice(practice) = copy @screen else return
  if practice.words_checked == 0 {
    @screen = :menu
    return
  }

  @last_report = report.lines(practice)
  if sustained(practice.readings) is some(pace) { @starting_pace = pace }
  @screen = :report(practice)
}
