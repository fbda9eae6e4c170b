// These tests play the program as a scout who gave their name, on a fake disk.
import codec
import io
import system { FakeDisk }
import tasks
import time
import zone { Zone }
import ./history { History }
import ./lesson { Lesson }
import ./pace { Pace }
import ./practice { Practice }
import ./record_file { Name, RecordFile }
import ./testing/key_codes { down, escape, left, right, up }
import ./testing/paces { at_10, at_25 }
import ./testing/sample
import ./testing/scout { Scout, file_of }

with Fs, Disk, FileInfo, FileControl = FakeDisk.new()

// Returns the clean words, checked words and sustained pace of each session that's on the disk.
fn saved_sessions(name: Name) -> List<(Int, Int, Pace?)> {
  sessions = file_of(name).load().sessions
  sessions.map(session => (session.words_clean, session.words_checked, session.sustained))
}

const warning = "Saving failed"

test "a failed save is warned of, until a later one catches up" {
  var ann = Scout.named("Ann")
  _ = ann.press("\r")
  ann.read_words(1)

  Fs.free_bytes = 0
  verdict = ann.answer(ann.word())
  expect verdict.contains(warning) and verdict.contains("is right! Speeding up to 35.")
  expect ann.press("\r").contains(warning) and saved_sessions("Ann") == [(1, 1, none)]

  Fs.free_bytes = 1 << 20
  expect not ann.answer(ann.word()).contains(warning)
  expect saved_sessions("Ann") == [(3, 3, some(at_25))]
}

test "the warning stays through the report, the menu and the next session" {
  var ann = Scout.named("Ann")
  Fs.free_bytes = 0
  _ = ann.press("\r")
  ann.read_words(2)
  for keys in [escape, "\r", "\r"] { expect ann.press(keys).contains(warning) }
  ann.read_words(1)

  // Ending a session tries again.
  Fs.free_bytes = 1 << 20
  expect not ann.press(escape).contains(warning)
  expect saved_sessions("Ann") == [(2, 2, none), (1, 1, none)]
}

test "in the smallest window, the warning is whole and takes no room from a mistake" {
  var ann = Scout.named("Ann"), ben = Scout.named("Ben")
  ann.session.resize((18, 15))
  ben.session.resize((18, 15))
  (_, _) = (ann.press("\r"), ben.press("\r"))
  unwarned = ben.answer("z").lines().map(line => Text(line))

  Fs.free_bytes = 0
  warned = ann.answer("z").lines().map(line => Text(line))
  expect warned[0].starts_with(warning) and warned[1..] == unwarned[1..]
}

test "a held-up word is kept if it's read, and not if it's missed" {
  var ann = Scout.named("Ann")
  _ = ann.press("\r")
  expect ann.answer("", gap: 1s).contains("held up") and file_of("Ann").load() == History.new()
  _ = ann.press("\r")
  expect ann.answer(ann.word(), gap: 1s).contains("held up")
  expect saved_sessions("Ann") == [(1, 1, none)]
}

fn today() -> time.Date { time.date(Clock.now()) }

const seven = "7 letters: A B C D E F G"
const thirteen = "13 letters: add H I K L M N"

test "the menu shows a scout's own best, and offers each lesson's pace until one is chosen" {
  var ann = Scout.named("Ann")
  expect ann.press("").contains("Practicing as Ann") and ann.choice() == (seven, "25")
  _ = ann.press("\r?")
  _ = ann.answer(ann.word())
  _ = ann.press("?\r")
  ann.read_words(3)

  ann = Scout.named("ANN")
  expect ann.progress().1 == ["{today()}  7 letters, 4 of 4 clean, chart open for 1, pace 30"]
  expect ann.choice() == ("{seven} best 30", "30")
  expect ann.choice(down) == (thirteen, "25")
  expect ann.choice(left + up) == ("{seven} best 30", "21")
  expect ann.choice("P{escape}{down}") == (thirteen, "21")

  var ben = Scout.named("Ben")
  expect not ben.press("").contains("best") and ben.choice() == (seven, "25")
  expect ben.progress() == (["None"], ["None yet"])
}

test "each visit to the menu opens on the last lesson, at the pace last sustained there" {
  var ann = Scout.named("Ann")
  _ = ann.press("{down}{right.repeat(20)}\r?")
  ann.read_words(3)
  expect ann.choice("{escape}?\r") == ("{thirteen} best 250", "250")

  _ = ann.press("{left.repeat(3)}\r?")
  ann.read_words(3)
  expect ann.choice("{escape}?\r") == ("{thirteen} best 250", "150")

  // A session with no word isn't the last, and the pace that was chosen for it is forgotten.
  expect ann.choice("{down}{left}\r{escape}") == ("{thirteen} best 250", "150")
  ann = Scout.named("Ann")
  expect ann.choice() == ("{thirteen} best 250", "150") and ann.choice(up) == (seven, "25")
}

test "two sessions don't add up to a pace" {
  var ann = Scout.named("Ann")
  expect ann.press("{right.repeat(4)}\r").starts_with("Word 1  50 letters")
  ann.read_words(2)
  expect ann.press(escape).contains("No sustained pace yet")
  expect ann.press("\r{right.repeat(6)}\r").starts_with("Word 1  75 letters")
  ann.read_words(1)
  expect ann.press(escape).contains("No sustained pace yet")
  expect ann.choice("\r") == (seven, "25")
  expect ann.progress().1 == [
    "{today()}  7 letters, 1 of 1 clean, chart open for 0, no pace",
    "{today()}  7 letters, 2 of 2 clean, chart open for 0, no pace",
  ]
}

test "a miss is carried from session to session until it's worked off" {
  var ann = Scout.named("Ann")
  ann.start_with("BED")
  expect ann.answer("beg").contains("It was BED.")

  ann = Scout.named("Ann")
  expect ann.progress()
    == (
      ["D: missed 1 of 1, read as G"],
      ["{today()}  7 letters, 0 of 1 clean, chart open for 0, no pace"],
    )

  ann.start_with("FADED")
  ann.read_words(1)
  screen = ann.press(escape)
  expect screen.contains("Report for Ann") and screen.contains("Still to work on from before: D\n")
  expect ann.app.last_report[..5] == [
    "Report for Ann",
    "No sustained pace yet. It takes three clean words in a row, and few misses.",
    "1 of 1 word read cleanly, using 7 letters.",
    "No letters stood out as needing work.",
    "Still to work on from before: D",
  ]

  _ = ann.press("\r")
  ann.start_with("ADDED")
  ann.read_words(1)
  last = ann.press(escape)
  expect last.contains("No letters stood out") and not last.contains("from before")
  _ = ann.press("\r")
  expect ann.progress().0 == ["None"]
}

test "a word that was asked for twice is in the record once" {
  var ann = Scout.named("Ann")
  _ = ann.press(right.repeat(5))
  ann.start_with("BED")
  for pace in [42, 30] {
    ann.skip_to_end()
    expect ann.press("\t").starts_with("Word 1 again  {pace} letters")
  }

  verdict = ann.answer("beg")
  expect verdict.contains("Sent D") and verdict.contains("You typed G")
  expect verdict.contains("Easing off to 50.")

  ann = Scout.named("Ann")
  (letters, sessions) = ann.progress()
  expect letters == ["D: missed 1 of 1, read as G"]
  expect sessions == ["{today()}  7 letters, 0 of 1 clean, chart open for 0, no pace"]
}

test "a letter that's missed again is reported once, with this session's counts" {
  var ann = Scout.named("Ann")
  ann.start_with("BED")
  _ = ann.answer("  g")
  _ = ann.press("{escape}\r")
  ann.start_with("DAB")
  _ = ann.answer("cab")
  _ = ann.press(escape)
  expect ann.app.last_report[3..6] == [
    "Letters to work on: D",
    "  D: missed 1 of 1, read as C",
    "Still to work on from before: E B",
  ]
}

test "a letter outside the lesson isn't sent or reported, and keeps its need" {
  var ann = Scout.named("Ann")
  _ = ann.press(down.repeat(4))
  ann.start_with("JAM")
  _ = ann.answer(" am")
  after_miss = file_of("Ann").load().tally.of(:j)
  _ = ann.press("{escape}q")

  ann = Scout.named("Ann")
  _ = ann.press("{up.repeat(4)}\r")
  for _ in 0..20 {
    expect not ann.word().contains("J")
    ann.read_words(1)
  }

  expect not ann.press(escape).contains("J") and not ann.app.last_report.join("").contains("J")

  ann = Scout.named("Ann")
  expect ann.progress().0 == ["J: missed 1 of 1"]
  _ = ann.press("{down.repeat(4)}\r")
  expect ann.practice().overall.of(:j) == after_miss
  expect after_miss.trouble == 4
}

// Ways in which a session can fall short, and what the report then says.
table Fault | step: Str {
  slow      | "sustain 30 or more"
  chart     | "keep the chart closed for a session"
  two_fs    | "read F rightly 3 times in all"
  two_ds    | "work more on D"
}

// Whether a session of this many clean words, and one more with blanks for its Ds, has no other
// fault than this one.
fn has_only(fault: Fault?, start: Practice, clean_words: Int) -> Bool {
  var practice = copy start
  for _ in 0..clean_words { sample.answer(edit practice) }
  if practice.word.count(letter => letter == :d) != if fault == :two_ds { 2 } else { 1 } {
    return false
  }

  sample.answer(edit practice, blind_to: :d)
  Lesson.first.letters().all(letter => {
    count = practice.tally.of(letter).read_rightly()
    if letter == :f and fault == :two_fs { count == 2 } else { count >= 3 }
  })
}

// Reads from 10 letters a minute up to a sustained 30, and leaves a blank for D in the last word.
fn almost_perfect(fault: Fault?) -> Scout {
  clean_words = if fault == :slow { 8 } else { 9 }
  found = sample.seed_where(seed => has_only(fault, Practice.new(:first, at_10, seed), clean_words))
  var scout = Scout.named("Ann")
  scout.app.screen = :practice(Practice.new(:first, at_10, found))
  if fault == :chart { _ = scout.press("??") }
  scout.read_words(clean_words)
  _ = scout.answer(scout.word().replace("D", " "))
  scout
}

test "a scout who's ready is told the next letters, and the menu opens on them" {
  var ann = almost_perfect(none)
  var after_kill = Scout.named("Ann")
  ready = "You're ready for more letters: H, I, K, L, M and N."
  screen = ann.press(escape)
  expect screen.contains("Sustained pace: 30") and screen.contains(ready)
  expect ann.app.last_report.last() == ready
  expect ann.choice("\r") == (thirteen, "25") and after_kill.choice() == (thirteen, "25")

  // That lasts until another session is kept, which can be on any lesson.
  expect ann.choice("{up}\r{escape}") == (thirteen, "25")
  _ = ann.press("{up}\r")
  ann.read_words(1)
  expect ann.choice("{escape}\r") == ("{seven} best 30", "30")
}

test "a scout who isn't ready is told just what's lacking" {
  fault = each(Fault.all)
  var ann = almost_perfect(fault)
  screen = ann.press(escape)
  expect screen.contains("Before adding letters: {fault.step}.") and not screen.contains("ready")
  expect ann.choice("\r").0.starts_with(seven)
}

test "all that's lacking is said, and leaves room to draw the letters to work on" {
  var ann = Scout.named("Ann")
  ann.start_with("BED")
  _ = ann.answer("")
  _ = ann.press("{escape}\r{down.repeat(3)}")
  ann.start_with("PUPPY")
  _ = ann.press("??")
  ann.skip_to_end()
  _ = ann.press(each("", "\t"))
  _ = ann.answer(" u  y")
  screen = ann.press(escape)
  said = screen.words().list().join(" ")
  expect said.contains(
    "letters: sustain 30 or more; keep the chart closed for a session; read A, B,"
  )
  expect said.contains("U and Y rightly 3 times in all; work more on P.")
  expect screen.contains("from before: B D E") and screen.contains("missed 3 of 3")
}

test "the whole alphabet gets neither message" {
  var ann = Scout.named("Ann")
  _ = ann.press("{down.repeat(4)}{right.repeat(20)}\r")
  ann.read_words(each(1, 150))
  screen = ann.press(escape)
  expect not screen.contains("ready") and not screen.contains("adding letters")
  expect ann.choice("\r").0.starts_with("26 letters")
}

test "three held-up misses bring advice, and no session" {
  var ann = Scout.named("Ann")
  _ = ann.press("{right.repeat(8)}\r")
  for number in 1..=3 {
    expect ann.answer("", gap: 1s).contains("connection can't keep up") == (number == 3)
    expect ann.press("\r").starts_with("Word {number + 1}  100 letters")
  }

  _ = ann.press(escape)
  expect ann.progress() == (["None"], ["None yet"])
}

test "a session has the local date on which it started" {
  tokyo = zone.parse_posix("JST-9") else panic("that's a zone")
  var ann = Scout.named("Ann", tokyo)

  // The menu is left open until 23:59 there on the next day. The words come after midnight.
  day = today().plus_days(1) else panic("there's a tomorrow")
  _ = tasks.sleep(day.start_of_day() + 15h - 1m - Clock.now())
  _ = ann.press("\r")
  _ = tasks.sleep(2m)
  ann.read_words(1)
  _ = ann.press("{escape}\r\r")
  ann.read_words(1)
  _ = ann.press("{escape}\r")
  expect ann.progress().1.map(row => Text(row[..10])) == ["{day.plus_days(1) else day}", "{day}"]
}

test "the arrows scroll through every letter and session, worst and newest first" {
  var history = History.new()
  for words in 1..=30 { history = sample.practiced(history, :first, at_25, words) }

  // The last session misses every letter of the alphabet.
  var practice = Practice.new(:whole, at_25, 1, history.tally)
  while practice.overall.needing_work().size < 26 { sample.answer_with(edit practice, []) }

  _ = file_of("Ann").lock()
  file_of("Ann").save(history.after(practice, sample.day))
  var ann = Scout.named("Ann")
  rows = each(24, 6)
  ann.session.resize((80, rows))

  // Each press brings one more row into view, above the key help.
  first = ann.press("p")
  var seen = first.lines()[1..rows - 1].map(row => Text(row))
  for _ in 0..60 - (rows - 2) { seen.push(ann.press(down).lines()[rows - 2]) }
  for at, letter in practice.overall.needing_work() {
    record = practice.overall.of(letter)
    expect seen[1 + at].starts_with(" {letter.capital()}: missed {record.missed} of {record.sent}")
  }

  expect seen[29].contains("26 letters, 0 of")
  for at in 0..30 {
    expect seen[30 + at].contains("7 letters, {30 - at} of {30 - at} clean")
  }

  expect ann.press(up.repeat(100)) == first
  expect ann.press("{escape}p{down}") != first
}

table Key  | sends: Str {
  enter    | "\r"
  again    | "\t"
  finish   | escape
  progress | "p"
  chart    | "?"
  lesson   | down
  pace     | right
}

type Action = word | press(Key) | resize(u8, u8) | fill_disk | free_disk

// Presses a key once the word has gone by, and returns whether that checked the word.
fn Scout.press_late(edit self, key: Key) -> Bool {
  is_unchecked = @app.screen is :practice(before) and before.verdict is none
  if is_unchecked { @skip_to_end() }
  if key != :finish or @app.screen is :practice(_) | :progress { _ = @press(key.sends) }
  is_unchecked and @app.screen is :practice(after) and after.verdict is not none
}

test "whatever a scout does, each word is saved once, or there's a warning" (
  actions: List<Action>,
) {
  var ann = Scout.named("Ann"), words = 0
  for action in actions {
    match action {
      :word => for _ in 0..2 {
        if ann.press_late(:enter) { words += 1 }
      }
      :press(key) => if ann.press_late(key) { words += 1 }
      :resize(columns, rows) => ann.session.resize((Int(columns) / 2, Int(rows) / 6))
      :fill_disk => Fs.free_bytes = 0
      :free_disk => Fs.free_bytes = 1 << 20
    }

    _ = ann.press("")
    saved = saved_sessions("Ann").sum(((_, checked, _)) => checked)
    expect if ann.app.save_warning() is none { saved == words } else { saved < words }
  }
}

// This was written before a word could be asked for again.
const old_record: List<Text> = [
  "3586821b82c960997da2062b087624273dd14f138c11f3198e5105000303c0c090198e51e0010100c0c09081",
  "b692b81a04074717b31ecdf0d7000003600000046000000060040103a1026b49ddb3c00ac401000004600000",
  "0160020002600000006000000060000000600000006000000060000000600000006000000060000000600000",
  "0060000000600000006000000060000000600000006000000060000000600000006000000060",
]

test "an older record still opens, and a session with no repeat is reported as it was" {
  _ = file_of("Ann").lock()
  Fs.files["data/ann.record"] = codec.from_hex(old_record.join("")) else panic("that's hex")
  var ann = Scout.named("Ann")
  (letters, sessions) = ann.progress()
  expect letters == ["D: missed 1 of 3, read as G"]
  expect sessions == [
    "2027-03-01  7 letters, 0 of 1 clean, chart open for 1, no pace",
    "2027-03-01  7 letters, 3 of 3 clean, chart open for 0, pace 25",
  ]

  _ = ann.press("\r")
  for at, pace in [25, 30, 35] {
    expect ann.press("").starts_with("Word {at + 1}  {pace} letters")
    ann.read_words(1)
  }

  _ = ann.press(escape)
  expect ann.app.last_report == [
    "Report for Ann",
    "Sustained pace: 25 letters a minute",
    "3 of 3 words read cleanly, using 7 letters.",
    "No letters stood out as needing work.",
    "Before adding letters: sustain 30 or more; read C, F and G rightly 3 times in all.",
  ]
}

const anns_record = "data/ann.record"

test "a session that a second copy saved is left alone, with a warning" {
  var first = Scout.named("Ann"), second = Scout.named("Ann")
  (_, _) = (first.press("\r"), second.press("\r"))
  second.read_words(3)
  _ = second.press("{escape}q")
  left_by_second = copy Fs.files[anns_record]

  for _ in 0..2 {
    verdict = first.answer(first.word())
    expect verdict.contains("is right!") and verdict.contains(warning)
    _ = first.press("\r")
  }

  expect first.press(escape).contains(warning) and Fs.files[anns_record] == left_by_second
  var third = Scout.named("Ann")
  expect third.progress().1 == ["{today()}  7 letters, 3 of 3 clean, chart open for 0, pace 25"]
}

test "a record that's only been removed is written afresh" {
  var ann = Scout.named("Ann")
  _ = ann.press("\r")
  ann.read_words(1)
  io.remove(anns_record)
  expect not ann.answer(ann.word()).contains(warning)

  ann = Scout.named("Ann")
  expect ann.progress().1 == ["{today()}  7 letters, 2 of 2 clean, chart open for 0, no pace"]
}

// One of two copies that are practicing as Ann.
type Rival {
  scout: Scout,
  // The record as this copy last read or wrote it.
  left: List<u8>?,
  // How many words it found in the record, and has checked since.
  words: Int,
}

fn record_bytes() -> List<u8>? { Fs.files.get(anns_record) }
fn words_saved() -> Int { saved_sessions("Ann").sum(((_, checked, _)) => checked) }

fn Rival.new() -> Rival {
  var scout = Scout.named("Ann")
  _ = scout.press("\r")
  Rival { scout, left: record_bytes(), words: words_saved() }
}

// Checks a word, while the disk fails one call after letting this many through.
fn Rival.expect_fair_save(edit self, calls_before_fault: Int?) {
  before = record_bytes()
  if calls_before_fault is some(count) { Fs.failing_calls = [count] }
  is_warned = @scout.answer(@scout.word()).contains(warning)
  has_met_fault = calls_before_fault is not none and Fs.failing_calls.is_empty()
  Fs.failing_calls = []
  _ = @scout.press("\r")
  @words += 1

  if before is not none and before != @left {
    expect is_warned and record_bytes() == before
  } else {
    expect if is_warned { has_met_fault } else { words_saved() == @words }
    if record_bytes() != before { @left = record_bytes() }
  }
}

// A save makes fewer calls than this to the disk.
const calls_in_save = 40

type Calls = Int where 0 <= it <= calls_in_save

type Meddling =
  | word(is_second: Bool, calls_before_fault: Calls?)
  | restart(is_second: Bool)
  | remove
  | back_up
  | restore
  | damage(List<u8>)

test "whoever else changes the record, a save replaces only what its own copy left there" (
  steps: List<Meddling>,
) {
  // Both are sent the same words, so their records can be the same byte for byte.
  var rivals: List<Rival> = [Rival.new(), Rival.new()], backup = record_bytes()
  for step in steps {
    match step {
      :word(is_second, calls) => rivals[if is_second { 1 } else { 0 }].expect_fair_save(calls)
      :restart(is_second) => rivals[if is_second { 1 } else { 0 }] = Rival.new() catch :damaged {
        continue
      }
      :remove => io.remove(anns_record)
      :back_up => backup = record_bytes()
      :restore => if backup is some(contents) { io.save(anns_record, contents) }
      :damage(contents) => io.save(anns_record, contents)
    }
  }
}

test "whichever call of a save fails, the next catches up unless another copy has saved" {
  var rivals: List<Rival> = [Rival.new()]
  for _ in 0..each(0, 1) { rivals[0].expect_fair_save(none) }
  rivals.push(Rival.new())
  calls = each(0..=calls_in_save)
  rivals[0].expect_fair_save(calls)
  if calls == calls_in_save { expect rivals[0].scout.app.save_warning() is none }

  if each(false, true) { rivals[1].expect_fair_save(none) }
  rivals[0].expect_fair_save(none)
}

test "words that go from the record after the last one is saved are put back, or warned of" {
  var ann = Scout.named("Ann")
  _ = ann.press("\r")
  ann.read_words(1)
  backup = copy Fs.files[anns_record]
  ann.read_words(1)

  meddling = each("remove", "restore", "damage", "add to")
  match meddling {
    "remove" => io.remove(anns_record)
    "restore" => io.save(anns_record, backup)
    "damage" => io.save(anns_record, "rubbish")
    else => {
      var second = Rival.new()
      second.expect_fair_save(none)
    }
  }

  before = record_bytes()
  is_warned = ann.press(escape).contains(warning)
  expect is_warned == (meddling is "restore" | "damage")
  if not is_warned { expect saved_sessions("Ann")[0] == (2, 2, none) }
  if before is not none { expect record_bytes() == before }
}

test "a run with no kept word writes nothing and warns of nothing, whatever became of the record" {
  var ann = Scout.named("Ann")
  _ = ann.press("\r")
  ann.read_words(1)

  ann = Scout.named("Ann")
  if each(false, true) { io.remove(anns_record) } else { io.save(anns_record, "rubbish") }
  before = record_bytes()
  expect not ann.press("\r{escape}").contains(warning) and record_bytes() == before
}
