// The state of the interface. Only `save` uses a port.
import random
import ./history { History }
import ./lesson { Lesson }
import ./pace { Pace, sustained, usual_start }
import ./practice { Practice }
import ./profile { Profile }
import ./readiness { suggested_lesson }
import ./record_file { RecordFile }
import ./report
import ./tally { Tally }

pub type Screen = menu | progress | practice(Practice) | report(Practice)

pub data App {
  screen: Screen = :menu,
  // What's chosen on the menu.
  lesson: Lesson = :first,
  starting_pace: Pace = usual_start,
  // Whether the pace has been changed on this visit to the menu.
  has_chosen_pace: Bool = false,
  is_chart_open: Bool = false,
  // Which of the checked word's mistakes is on the screen.
  shown_mistake: Size = 0,
  // The report of the latest session in which a word was checked.
  last_report: List<Text> = [],
  rng: random.Rng,
  // This is none if no name was given, and then nothing is remembered.
  profile: Profile? = none,
}

pub fn App.new(seed: u64, take profile: Profile? = none) -> App {
  var app = App { rng: random.new(seed), profile }
  app.open_menu()
  app
}

// Begins a visit to the menu. With no name, that keeps the choices that it had.
pub fn App.open_menu(edit self) {
  (@screen, @has_chosen_pace) = (:menu, false)
  if @profile is some(profile) { @choose_lesson(suggested_lesson(profile.history.value)) }
}

pub fn App.choose_lesson(edit self, lesson: Lesson) {
  @lesson = lesson
  if @profile is some(profile) and not @has_chosen_pace {
    @starting_pace = profile.history.last_pace(lesson) else usual_start
  }
}

pub fn App.choose_pace(edit self, pace: Pace) { (@starting_pace, @has_chosen_pace) = (pace, true) }

// Each session's pace starts afresh, so that one on easy letters isn't reported for harder ones.
pub fn App.start(edit self, now: Moment) {
  claim @screen is :practice(started)
    and started.lesson == old @lesson
    and started.pace == old @starting_pace
    and started.readings.is_empty()
    and if @profile is some(profile) { started.overall == profile.history.tally }

  if edit @profile is some(profile) { profile.begin_session(now) }
  earlier = @profile?.history.tally else Tally.new()
  var practice = Practice.new(@lesson, @starting_pace, @rng.next(), earlier)
  practice.note_chart(@is_chart_open)
  @screen = :practice(practice)
  @shown_mistake = 0
}

// Returns the session, if a word of it is being answered: from its first sending until it's
// checked.
pub fn App.answering(self) -> edit Practice? {
  if edit @screen is :practice(practice) and practice.attempt.verdict is none {
    practice
  } else {
    none
  }
}

pub fn App.toggle_chart(edit self) {
  @is_chart_open = not @is_chart_open
  if edit @screen is :practice(practice) { practice.note_chart(@is_chart_open) }
}

// Ends the session, if one is under way. A word that hasn't been checked is left out of the report,
// like a miss that didn't count.
pub fn App.finish(edit self) {
  // The session is added to the history once, however often this is called.
  claim @screen is not :practice(_)
  claim @latest_history() == (old self).latest_history()

  :practice(practice) = copy @screen else return
  if practice.words_checked == 0 { return @open_menu() }

  if edit @profile is some(profile) { profile.end_session(practice) }
  @last_report = report.lines(practice, @profile)
  if sustained(practice.readings) is some(pace) { @starting_pace = pace }
  @screen = :report(practice)
}

pub fn App.save_warning(self) -> Text? {
  "Saving failed, so your latest words aren't in your record. {try @profile?.save_failure}"
}

// Returns all that should be in the scout's record, including any session that's under way.
fn App.latest_history(self) -> History? {
  profile = try @profile
  if @screen is :practice(practice) {
    profile.history_with(practice)
  } else {
    profile.history.value
  }
}

// Brings the scout's record up to date. It waits for the disk, so don't call it during a word.
pub fn App.save(edit self) {
  claim if old @profile is none { RecordFile.save never called }
  claim if @profile is some(profile) and profile.save_failure is none {
    profile.saved.value == (old self).latest_history()
  }

  latest = @latest_history() else return
  if edit @profile is some(profile) { profile.save(latest) }
}
