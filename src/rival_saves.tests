// These tests change Ann's record behind her back, as a second copy or a backup would.
import io
import system { FakeDisk }
import ./testing/key_codes { escape, left }
import ./testing/scout { Scout, saved_sessions, words_saved, today, saving_failed }

with Fs, Disk, FileInfo, FileControl = FakeDisk.new()

const anns_record = "data/ann.record"

fn record_bytes() -> List<u8>? { Fs.files.get(anns_record) }

test "a session that a second copy saved is left alone, with a warning" {
  var first = Scout.named("Ann"), second = Scout.named("Ann")
  (_, _) = (first.press("\r"), second.press("\r"))
  second.read_words(3)
  _ = second.press("{escape}q")
  left_by_second = copy Fs.files[anns_record]

  for _ in 0..2 {
    verdict = first.answer(first.word())
    expect verdict.contains("is right!") and verdict.contains(saving_failed)
    _ = first.press("\r")
  }

  expect first.press(escape).contains(saving_failed) and Fs.files[anns_record] == left_by_second
  var third = Scout.named("Ann")
  expect third.progress().1 == ["{today()}  7 letters, 3 of 3 clean, chart open for 0, pace 25"]
}

test "a record that's only been removed is written afresh" {
  var ann = Scout.named("Ann")
  _ = ann.press("\r")
  ann.read_words(1)
  io.remove(anns_record)
  expect not ann.answer(ann.word()).contains(saving_failed)

  ann = Scout.named("Ann")
  expect ann.progress().1 == ["{today()}  7 letters, 2 of 2 clean, chart open for 0, no pace"]
}

// One of two copies that are practicing as Ann.
type Rival {
  scout: Scout,
  // The record as this copy last read or wrote it.
  left: List<u8>?,
  // How many words it found in the record, and has checked since.
  words: Int,
}

fn Rival.new() -> Rival {
  var scout = Scout.named("Ann")
  _ = scout.press("\r")
  Rival { scout, left: record_bytes(), words: words_saved("Ann") }
}

// Checks a word, while the disk fails one call after letting this many through.
fn Rival.expect_fair_save(edit self, calls_before_fault: Int?) {
  before = record_bytes()
  if calls_before_fault is some(count) { Fs.failing_calls = [count] }
  is_warned = @scout.answer(@scout.word()).contains(saving_failed)
  has_met_fault = calls_before_fault is not none and Fs.failing_calls.is_empty()
  Fs.failing_calls = []
  _ = @scout.press("\r")
  @words += 1

  if before is not none and before != @left {
    expect is_warned and record_bytes() == before
  } else {
    expect if is_warned { has_met_fault } else { words_saved("Ann") == @words }
    if record_bytes() != before { @left = record_bytes() }
  }
}

// A save makes fewer calls than this to the disk.
const calls_in_save = 40

type Calls = Int where 0 <= it <= calls_in_save

type Meddling =
  | word(is_second: Bool, calls_before_fault: Calls?)
  | restart(is_second: Bool)
  | remove
  | back_up
  | restore
  | damage(List<u8>)

test "whoever else changes the record, a save replaces only what its own copy left there" (
  steps: List<Meddling>,
) {
  // Both are sent the same words, so their records can be the same byte for byte.
  var rivals: List<Rival> = [Rival.new(), Rival.new()], backup = record_bytes()
  for step in steps {
    match step {
      :word(is_second, calls) => rivals[if is_second { 1 } else { 0 }].expect_fair_save(calls)
      :restart(is_second) => rivals[if is_second { 1 } else { 0 }] = Rival.new() catch :damaged {
        continue
      }
      :remove => io.remove(anns_record)
      :back_up => backup = record_bytes()
      :restore => if backup is some(contents) { io.save(anns_record, contents) }
      :damage(contents) => io.save(anns_record, contents)
    }
  }
}

test "whichever call of a save fails, the next catches up unless another copy has saved" {
  var rivals: List<Rival> = [Rival.new()]
  for _ in 0..each(0, 1) { rivals[0].expect_fair_save(none) }
  rivals.push(Rival.new())
  calls = each(0..=calls_in_save)
  rivals[0].expect_fair_save(calls)
  if calls == calls_in_save { expect rivals[0].scout.app.save_warning() is none }

  if each(false, true) { rivals[1].expect_fair_save(none) }
  rivals[0].expect_fair_save(none)
}

test "words that go from the record after the last one is saved are put back, or warned of" {
  var ann = Scout.named("Ann")
  _ = ann.press("\r")
  ann.read_words(1)
  backup = copy Fs.files[anns_record]
  ann.read_words(1)

  meddling = each("remove", "restore", "damage", "add to")
  match meddling {
    "remove" => io.remove(anns_record)
    "restore" => io.save(anns_record, backup)
    "damage" => io.save(anns_record, "rubbish")
    else => {
      var second = Rival.new()
      second.expect_fair_save(none)
    }
  }

  before = record_bytes()
  is_warned = ann.press(escape).contains(saving_failed)
  expect is_warned == (meddling is "restore" | "damage")
  if not is_warned { expect saved_sessions("Ann")[0] == (2, 2, none) }
  if before is not none { expect record_bytes() == before }
}

test "a run with no kept word writes nothing and warns of nothing, whatever became of the record" {
  var ann = Scout.named("Ann")
  _ = ann.press("\r")
  ann.read_words(1)

  ann = Scout.named("Ann")
  if each(false, true) { io.remove(anns_record) } else { io.save(anns_record, "rubbish") }
  before = record_bytes()
  expect not ann.press("\r{escape}").contains(saving_failed) and record_bytes() == before
}
