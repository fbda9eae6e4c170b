// These tests check the screen that P opens.
import system { FakeDisk }
import tasks
import zone
import ./practice { Practice }
import ./testing/key_codes { down, escape, up }
import ./testing/paces { at_25 }
import ./testing/sample
import ./testing/scout { Scout, file_of, today }

with Fs, Disk, FileInfo, FileControl = FakeDisk.new()

test "a session has the local date on which it started" {
  tokyo = zone.parse_posix("JST-9") else panic("that's a zone")
  var ann = Scout.named("Ann", tokyo)

  // The menu is left open until 23:59 there on the next day. The words come after midnight.
  day = today().plus_days(1) else panic("there's a tomorrow")
  _ = tasks.sleep(day.start_of_day() + 15h - 1m - Clock.now())
  _ = ann.press("\r")
  _ = tasks.sleep(2m)
  ann.read_words(1)
  _ = ann.press("{escape}\r\r")
  ann.read_words(1)
  _ = ann.press("{escape}\r")
  expect ann.progress().1.map(row => Text(row[..10])) == ["{day.plus_days(1) else day}", "{day}"]
}

test "the arrows scroll through every letter and session, worst and newest first" {
  var history = History.new()
  for words in 1..=30 { history = sample.practiced(history, :first, at_25, words) }

  // The last session misses every letter of the alphabet.
  var practice = Practice.new(:whole, at_25, 1, history.tally)
  while practice.overall.needing_work().size < 26 { sample.answer_with(edit practice, []) }

  _ = file_of("Ann").lock()
  file_of("Ann").save(history.after(practice, sample.day))
  var ann = Scout.named("Ann")
  rows = each(24, 6)
  ann.session.resize((80, rows))

  // Each press brings one more row into view, above the key help.
  first = ann.press("p")
  var seen = first.lines()[1..rows - 1].map(row => Text(row))
  for _ in 0..60 - (rows - 2) { seen.push(ann.press(down).lines()[rows - 2]) }
  for at, letter in practice.overall.needing_work() {
    record = practice.overall.of(letter)
    expect seen[1 + at].starts_with(" {letter.capital()}: missed {record.missed} of {record.sent}")
  }

  expect seen[29].contains("26 letters, 0 of")
  for at in 0..30 {
    expect seen[30 + at].contains("7 letters, {30 - at} of {30 - at} clean")
  }

  expect ann.press(up.repeat(100)) == first
  expect ann.press("{escape}p{down}") != first
}

test "q does nothing on the progress screen" {
  var ann = Scout.named("Ann")
  progress = ann.press("p")
  expect progress.contains("Progress for Ann")
  expect ann.press("q") == progress and not ann.session.has_quit()
}
