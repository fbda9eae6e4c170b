// Plays the program as a scout would, by looking at the screen and pressing keys.
import random
import time
import zone { Zone }
import extra/term_ui as ui
import extra/tui { Frame }
import ../alphabet { capitals }
import ../app { App }
import ../pace { Pace }
import ../practice { Practice }
import ../profile { Profile }
import ../record_file { Name, RecordFile }
import ../view
import ./key_codes { escape }
import ./reader { Area }
import ./sample

// One run of the program. Dropping it is like killing the program.
pub data Scout { app: App, session: ui.Session }

// A window is given as its columns and rows.
const usual_window = (80, 24)

// With no app, this is a scout who gave no name, at the menu.
pub fn Scout.new(take app: App = App.new(1), window: (Int, Int) = usual_window) -> Scout {
  Scout { app, session: ui.Session.new(window) }
}

pub fn file_of(name: Name) -> RecordFile { RecordFile { folder: "data", name } }

// Returns a scout who gave their name, at the menu. The test needs a FakeDisk.
pub fn Scout.named(name: Name, zone: Zone = Zone.new_utc()) -> Scout {
  _ = file_of(name).lock()
  Scout.new(App.new(1, Profile.load(file_of(name), zone)))
}

pub fn Scout.during(take practice: Practice, window: (Int, Int) = usual_window) -> Scout {
  Scout.new(sample.app_during(practice), window)
}

// Returns a scout whose session on the first lesson has just begun.
pub fn Scout.practicing(pace: Pace) -> Scout { Scout.during(Practice.new(:first, pace, 1)) }

// Starts a session from the menu, with a seed that makes this its first word.
pub fn Scout.start_with(edit self, word: Str) {
  @app.rng = random.new(sample.seed_where(seed => {
    var trial = Scout.new(App { ..@app, rng: random.new(seed) })
    trial.app.start(Clock.now())
    trial.word() == word
  }))

  _ = @press("\r")
}

pub fn Scout.practice(self) -> read Practice {
  :practice(practice) = @app.screen else panic("no session is under way")
  practice
}

pub fn Scout.word(self) -> Text { capitals(@practice().attempt.word) }

pub fn Scout.look(edit self) -> Frame {
  edit app = @app
  @session.render((edit provider) => with ui.View = edit provider { view.show(edit app) })
}

// Returns the screen's text afterward. As in the program, Esc and then a key aren't Alt with it.
pub fn Scout.press(edit self, keys: Str) -> Text {
  @session.send_keys(keys, uses_alt: false)
  @look().text()
}

// Lets this much time go by, a frame at a time.
pub fn Scout.wait(edit self, length: Duration) {
  _ = @look()
  for _ in 0..length.ms() / 20 {
    @session.advance(20ms)
    _ = @look()
  }
}

// Whether the screen has stopped moving, a few frames from now.
pub fn Scout.is_waiting(edit self) -> Bool {
  for _ in 0..3 {
    @session.advance(20ms)
    _ = @look()
  }

  @session.next_timeout() is none
}

// Watches until the signaler stops, and returns each pose that stood still for six frames, with _
// for the rest position.
pub fn Scout.watch_poses(edit self, area: Area, gap: Duration = 20ms) -> Text {
  (top, bottom) = (area.top, area.top + area.rows)
  var seen = "", last = @look(), still = 1
  while @session.next_timeout() is not none {
    @session.advance(gap)
    frame = @look()
    still = if frame.runs()[top..bottom] == last.runs()[top..bottom] { still + 1 } else { 1 }
    if still == 6 { seen += reader.read_pose(frame, area) }
    last = frame
  }

  seen
}

// Returns the word that's seen in an 80 by 24 window, with this long between its frames.
pub fn Scout.watch(edit self, gap: Duration = 20ms) -> Text {
  @watch_poses(reader.usual_signaler, gap).replace("_", "")
}

// The flags have to be seen at rest before the word, after it, and between doubled letters.
pub fn Scout.expect_to_read_word(edit self, area: Area = reader.usual_signaler) {
  var expected = "_"
  for letter in @word().char_list() {
    expected += if expected.ends_with("{letter}") { "_{letter}" } else { "{letter}" }
  }

  expect @watch_poses(area) == "{expected}_"
}

// Lets the word go by unseen, which is much quicker than watching it.
pub fn Scout.skip_to_end(edit self, gap: Duration = 20ms) {
  if edit @app.screen is :practice(practice) { _ = sample.watch(edit practice, gap) }
}

// Skips to the end of the word, checks these keys as its answer, and returns the verdict's screen.
pub fn Scout.answer(edit self, keys: Str, gap: Duration = 20ms) -> Text {
  @skip_to_end(gap)
  @press("{keys}\r")
}

// Answers words rightly, and leaves the next one on the screen. A word that's watched is read off
// the screen, and any other is taken from the session.
pub fn Scout.read_words(edit self, count: Int, is_watched: Bool = false) {
  for _ in 0..count {
    word = if is_watched { @watch() } else { @word() }
    expect @answer(word).contains("is right!")
    _ = @press("\r")
  }
}

// The menu's rows for the first two lessons.
pub const seven_letters = "7 letters: A B C D E F G"
pub const thirteen_letters = "13 letters: add H I K L M N"

// Returns the menu's highlighted row and the pace that it offers, after these keys.
pub fn Scout.choice(edit self, keys: Str = "") -> (Text, Text) {
  rows = @press(keys)
    .lines()
    .map(line => "{line}".char_list().first_items(40).map(char => "{char}").join(""))
  lesson = rows.first_where(row => row.starts_with(" >")) else panic("this isn't the menu")
  pace = rows.first_where(row => row.contains("a minute")) else panic("no pace is offered")
  (lesson[2..].words().list().join(" "), pace.cut_text("letters").0.trim())
}

// Returns the letters and the sessions that P lists, and goes back to the menu.
pub fn Scout.progress(edit self) -> (List<Text>, List<Text>) {
  rows: List<Text> =
    @press("p").lines()[2..23].map(row => Text(row.trim())).filter(row => row != "")
  at = rows.find("Sessions, newest first") else panic("no sessions are listed")
  expect @press(escape).contains("Starting pace")
  (copy rows[..at], copy rows[at + 1..])
}

pub fn today() -> time.Date { time.date(Clock.now()) }

// Returns the clean words, checked words and sustained pace of each session that's on the disk.
pub fn saved_sessions(name: Name) -> List<(Int, Int, Pace?)> {
  sessions = file_of(name).load().sessions
  sessions.map(session => (session.words_clean, session.words_checked, session.sustained))
}

pub fn words_saved(name: Name) -> Int { saved_sessions(name).sum(((_, checked, _)) => checked) }

// Every screen says this while the record is behind.
pub const saving_failed = "Saving failed"
