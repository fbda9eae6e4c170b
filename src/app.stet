// The state of the interface. There are no ports here.
import ./pace { usual_start }
import ./practice { Practice }

pub type Screen = practice | report

pub data App {
  screen: Screen = :practice,
  practice: Practice,
  // Which of the checked word's mistakes is on the screen.
  shown_mistake: Size = 0,
}

pub fn App.new(seed: u64) -> App { App { practice: Practice.new(:whole, usual_start, seed) } }

// A word that hasn't been checked is left out of the report.
pub fn App.finish(edit self) { @screen = :report }
