// These tests check what carries over from one of Ann's sessions to the next.
import codec
import system { FakeDisk }
import ./testing/key_codes { down, escape, right, up }
import ./testing/scout { Scout, file_of, today, seven_letters }

with Fs, Disk, FileInfo, FileControl = FakeDisk.new()

test "two sessions don't add up to a pace" {
  var ann = Scout.named("Ann")
  expect ann.press("{right.repeat(4)}\r").starts_with("Word 1  50 letters")
  ann.read_words(2)
  expect ann.press(escape).contains("No sustained pace yet")
  expect ann.press("\r{right.repeat(6)}\r").starts_with("Word 1  75 letters")
  ann.read_words(1)
  expect ann.press(escape).contains("No sustained pace yet")
  expect ann.choice("\r") == (seven_letters, "25")
  expect ann.progress().1 == [
    "{today()}  7 letters, 1 of 1 clean, chart open for 0, no pace",
    "{today()}  7 letters, 2 of 2 clean, chart open for 0, no pace",
  ]
}

test "a miss is carried from session to session until it's worked off" {
  var ann = Scout.named("Ann")
  ann.start_with("BED")
  expect ann.answer("beg").contains("It was BED.")

  ann = Scout.named("Ann")
  expect ann.progress()
    == (
      ["D: missed 1 of 1, read as G"],
      ["{today()}  7 letters, 0 of 1 clean, chart open for 0, no pace"],
    )

  ann.start_with("FADED")
  ann.read_words(1)
  screen = ann.press(escape)
  expect screen.contains("Report for Ann") and screen.contains("Still to work on from before: D\n")
  expect ann.app.last_report[..5] == [
    "Report for Ann",
    "No sustained pace yet. It takes three clean words in a row, and few misses.",
    "1 of 1 word read cleanly, using 7 letters.",
    "No letters stood out as needing work.",
    "Still to work on from before: D",
  ]

  _ = ann.press("\r")
  ann.start_with("ADDED")
  ann.read_words(1)
  last = ann.press(escape)
  expect last.contains("No letters stood out") and not last.contains("from before")
  _ = ann.press("\r")
  expect ann.progress().0 == ["None"]
}

test "a letter that's missed again is reported once, with this session's counts" {
  var ann = Scout.named("Ann")
  ann.start_with("BED")
  _ = ann.answer("  g")
  _ = ann.press("{escape}\r")
  ann.start_with("DAB")
  _ = ann.answer("cab")
  _ = ann.press(escape)
  expect ann.app.last_report[3..6] == [
    "Letters to work on: D",
    "  D: missed 1 of 1, read as C",
    "Still to work on from before: E B",
  ]
}

test "a letter outside the lesson isn't sent or reported, and keeps its need" {
  var ann = Scout.named("Ann")
  _ = ann.press(down.repeat(4))
  ann.start_with("JAM")
  _ = ann.answer(" am")
  after_miss = file_of("Ann").load().tally.of(:j)
  _ = ann.press("{escape}q")

  ann = Scout.named("Ann")
  _ = ann.press("{up.repeat(4)}\r")
  for _ in 0..20 {
    expect not ann.word().contains("J")
    ann.read_words(1)
  }

  expect not ann.press(escape).contains("J") and not ann.app.last_report.join("").contains("J")

  ann = Scout.named("Ann")
  expect ann.progress().0 == ["J: missed 1 of 1"]
  _ = ann.press("{down.repeat(4)}\r")
  expect ann.practice().overall.of(:j) == after_miss
  expect after_miss.trouble == 4
}

// This was written before a word could be asked for again.
const old_record: List<Text> = [
  "3586821b82c960997da2062b087624273dd14f138c11f3198e5105000303c0c090198e51e0010100c0c09081",
  "b692b81a04074717b31ecdf0d7000003600000046000000060040103a1026b49ddb3c00ac401000004600000",
  "0160020002600000006000000060000000600000006000000060000000600000006000000060000000600000",
  "0060000000600000006000000060000000600000006000000060000000600000006000000060",
]

test "an older record still opens, and a session with no repeat is reported as it was" {
  _ = file_of("Ann").lock()
  Fs.files["data/ann.record"] = codec.from_hex(old_record.join("")) else panic("that's hex")
  var ann = Scout.named("Ann")
  (letters, sessions) = ann.progress()
  expect letters == ["D: missed 1 of 3, read as G"]
  expect sessions == [
    "2027-03-01  7 letters, 0 of 1 clean, chart open for 1, no pace",
    "2027-03-01  7 letters, 3 of 3 clean, chart open for 0, pace 25",
  ]

  _ = ann.press("\r")
  for at, pace in [25, 30, 35] {
    expect ann.press("").starts_with("Word {at + 1}  {pace} letters")
    ann.read_words(1)
  }

  _ = ann.press(escape)
  expect ann.app.last_report == [
    "Report for Ann",
    "Sustained pace: 25 letters a minute",
    "3 of 3 words read cleanly, using 7 letters.",
    "No letters stood out as needing work.",
    "Before adding letters: sustain 30 or more; read C, F and G rightly 3 times in all.",
  ]
}
