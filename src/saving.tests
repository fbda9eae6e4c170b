// These tests check that each kept word is in the record once, or else that there's a warning.
import system { FakeDisk }
import ./history { History }
import ./testing/key_codes { down, escape, right }
import ./testing/paces { at_25 }
import ./testing/scout { Scout, file_of, saved_sessions, saving_failed, today, words_saved }

with Fs, Disk, FileInfo, FileControl = FakeDisk.new()

test "a held-up word is kept if it's read, and not if it's missed" {
  var ann = Scout.named("Ann")
  _ = ann.press("\r")
  expect ann.answer("", gap: 1s).contains("held up") and file_of("Ann").load() == History.new()
  _ = ann.press("\r")
  expect ann.answer(ann.word(), gap: 1s).contains("held up")
  expect saved_sessions("Ann") == [(1, 1, none)]
}

test "three held-up misses bring advice, and no session" {
  var ann = Scout.named("Ann")
  _ = ann.press("{right.repeat(8)}\r")
  for number in 1..=3 {
    expect ann.answer("", gap: 1s).contains("connection can't keep up") == (number == 3)
    expect ann.press("\r").starts_with("Word {number + 1}  100 letters")
  }

  _ = ann.press(escape)
  expect ann.progress() == (["None"], ["None yet"])
}

test "a word that was asked for twice is in the record once" {
  var ann = Scout.named("Ann")
  _ = ann.press(right.repeat(5))
  ann.start_with("BED")
  for pace in [42, 30] {
    ann.skip_to_end()
    expect ann.press("\t").starts_with("Word 1 again  {pace} letters")
  }

  verdict = ann.answer("beg")
  expect verdict.contains("Sent D") and verdict.contains("You typed G")
  expect verdict.contains("Easing off to 50.")

  ann = Scout.named("Ann")
  (letters, sessions) = ann.progress()
  expect letters == ["D: missed 1 of 1, read as G"]
  expect sessions == ["{today()}  7 letters, 0 of 1 clean, chart open for 0, no pace"]
}

test "a failed save is warned of, until a later one catches up" {
  var ann = Scout.named("Ann")
  _ = ann.press("\r")
  ann.read_words(1)

  Fs.free_bytes = 0
  verdict = ann.answer(ann.word())
  expect verdict.contains(saving_failed) and verdict.contains("is right! Speeding up to 35.")
  expect ann.press("\r").contains(saving_failed) and saved_sessions("Ann") == [(1, 1, none)]

  Fs.free_bytes = 1 << 20
  expect not ann.answer(ann.word()).contains(saving_failed)
  expect saved_sessions("Ann") == [(3, 3, some(at_25))]
}

test "the warning stays through the report, the menu and the next session" {
  var ann = Scout.named("Ann")
  Fs.free_bytes = 0
  _ = ann.press("\r")
  ann.read_words(2)
  for keys in [escape, "\r", "\r"] { expect ann.press(keys).contains(saving_failed) }
  ann.read_words(1)

  // Ending a session tries again.
  Fs.free_bytes = 1 << 20
  expect not ann.press(escape).contains(saving_failed)
  expect saved_sessions("Ann") == [(2, 2, none), (1, 1, none)]
}

test "in the smallest window, the warning is whole and takes no room from a mistake" {
  var ann = Scout.named("Ann"), ben = Scout.named("Ben")
  ann.session.resize((18, 15))
  ben.session.resize((18, 15))
  (_, _) = (ann.press("\r"), ben.press("\r"))
  unwarned = ben.answer("z").lines().map(line => Text(line))

  Fs.free_bytes = 0
  warned = ann.answer("z").lines().map(line => Text(line))
  expect warned[0].starts_with(saving_failed) and warned[1..] == unwarned[1..]
}

table Key  | sends: Str {
  enter    | "\r"
  again    | "\t"
  finish   | escape
  progress | "p"
  chart    | "?"
  lesson   | down
  pace     | right
}

type Action = word | press(Key) | resize(u8, u8) | fill_disk | free_disk

// Presses a key once the word has gone by, and returns whether that checked the word.
fn Scout.press_late(edit self, key: Key) -> Bool {
  is_unchecked = @app.screen is :practice(before) and before.attempt.verdict is none
  if is_unchecked { @skip_to_end() }
  if key != :finish or @app.screen is :practice(_) | :progress { _ = @press(key.sends) }
  is_unchecked and @app.screen is :practice(after) and after.attempt.verdict is not none
}

test "whatever a scout does, each word is saved once, or there's a warning" (
  actions: List<Action>,
) {
  var ann = Scout.named("Ann"), words = 0
  for action in actions {
    match action {
      :word => for _ in 0..2 {
        if ann.press_late(:enter) { words += 1 }
      }
      :press(key) => if ann.press_late(key) { words += 1 }
      :resize(columns, rows) => ann.session.resize((Int(columns) / 2, Int(rows) / 6))
      :fill_disk => Fs.free_bytes = 0
      :free_disk => Fs.free_bytes = 1 << 20
    }

    _ = ann.press("")
    saved = words_saved("Ann")
    expect if ann.app.save_warning() is none { saved == words } else { saved < words }
  }
}
