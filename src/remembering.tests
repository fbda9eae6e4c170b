// These tests play the program as a scout who gave their name, on a fake disk.
import system { FakeDisk }
import zone { Zone }
import extra/term_ui as ui
import ./alphabet { capitals }
import ./app { App }
import ./history { History }
import ./pace { Pace }
import ./profile { Profile }
import ./record_file { Name, RecordFile }
import ./view

with Fs, Disk, FileInfo, FileControl = FakeDisk.new()

const escape = "\x1b"
const right = "\x1b[C"

// One run of the program. Dropping it is like killing the program.
type Scout { app: App, session: ui.Session }

fn file_of(name: Name) -> RecordFile { RecordFile { folder: "data", name } }

fn Scout.new(name: Name, zone: Zone = Zone.new_utc()) -> Scout {
  _ = file_of(name).lock()
  Scout { app: App.new(1, Profile.load(file_of(name), zone)), session: ui.Session.new((80, 24)) }
}

fn Scout.press(edit self, keys: Str) -> Text {
  edit app = @app
  @session.send_keys(keys, uses_alt: false)
  @session.render((edit provider) => with ui.View = edit provider { view.show(edit app) }).text()
}

fn Scout.word(self) -> Text {
  :practice(practice) = @app.screen else panic("no session is under way")
  capitals(practice.word)
}

// Lets the word go by unseen, with this long between its frames, and checks the answer.
fn Scout.answer(edit self, keys: Str, gap: Duration = 20ms) -> Text {
  edit practice = if edit @app.screen is :practice(under_way) {
    under_way
  } else {
    panic("no session")
  }

  var now = 0s
  while not practice.signal.is_finished() {
    now += gap
    practice.tick(now)
  }

  @press("{keys}\r")
}

// Reads words rightly, and leaves the next one on the screen.
fn Scout.read_words(edit self, count: Int) {
  for _ in 0..count {
    expect @answer(@word()).contains("is right!")
    _ = @press("\r")
  }
}

// Returns the clean words, checked words and sustained pace of each session that's on the disk.
fn saved_sessions(name: Name) -> List<(Int, Int, Pace?)> {
  sessions = file_of(name).load().sessions
  sessions.map(session => (session.words_clean, session.words_checked, session.sustained))
}

const at_25 = 5
const warning = "Saving failed"

test "a failed save is warned of, until a later one catches up" {
  var ann = Scout.new("Ann")
  _ = ann.press("\r")
  ann.read_words(1)

  Fs.free_bytes = 0
  verdict = ann.answer(ann.word())
  expect verdict.contains(warning) and verdict.contains("is right! Speeding up to 35.")
  expect ann.press("\r").contains(warning) and saved_sessions("Ann") == [(1, 1, none)]

  Fs.free_bytes = 1 << 20
  expect not ann.answer(ann.word()).contains(warning)
  expect saved_sessions("Ann") == [(3, 3, some(at_25))]
}

test "the warning stays through the report, the menu and the next session" {
  var ann = Scout.new("Ann")
  Fs.free_bytes = 0
  _ = ann.press("\r")
  ann.read_words(2)
  for keys in [escape, "\r", "\r"] { expect ann.press(keys).contains(warning) }
  ann.read_words(1)

  // Ending a session tries again.
  Fs.free_bytes = 1 << 20
  expect not ann.press(escape).contains(warning)
  expect saved_sessions("Ann") == [(2, 2, none), (1, 1, none)]
}

test "in the smallest window, the warning is whole and takes no room from a mistake" {
  var ann = Scout.new("Ann"), ben = Scout.new("Ben")
  ann.session.resize((18, 15))
  ben.session.resize((18, 15))
  (_, _) = (ann.press("\r"), ben.press("\r"))
  unwarned = ben.answer("z").lines().map(line => Text(line))

  Fs.free_bytes = 0
  warned = ann.answer("z").lines().map(line => Text(line))
  expect warned[0].starts_with(warning) and warned[1..] == unwarned[1..]
}

test "a held-up word is kept if it's read, and not if it's missed" {
  var ann = Scout.new("Ann")
  _ = ann.press("\r")
  expect ann.answer("", gap: 1s).contains("held up") and file_of("Ann").load() == History.new()
  _ = ann.press("\r")
  expect ann.answer(ann.word(), gap: 1s).contains("held up")
  expect saved_sessions("Ann") == [(1, 1, none)]
}
