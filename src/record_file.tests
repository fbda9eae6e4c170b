import file_details
import system { FakeDisk }
import tasks
import ./testing/paces { at_25, at_50 }
import ./testing/sample { practiced }

with Fs, Disk, FileInfo, FileControl = FakeDisk.new()

fn file_of(name: Name) -> RecordFile { RecordFile { folder: "club/data", name } }

fn two_sessions() -> History {
  one_session = practiced(History.new(), :first, at_25, words: 4)
  practiced(one_session, :whole, at_50, words: 6, blind_to: :e)
}

test "a name is 1 to 20 letters, digits and hyphens, and begins with a letter" {
  expect is_name(each("a", "Ann", "Mary-Jo-2", "a-", "abcdefghijklmnopqrst"))
  for text in ["", "../ann", "7up", "-a", "a b", "a.b", "a_b", "Zoë", "é", "a".repeat(21)] {
    expect not is_name(text)
  }
}

test "a history is read back under any capitals, and by no other scout" {
  _lock = file_of("Ann").lock()
  expect file_of("Ann").load() == History.new()
  file_of("Ann").save(two_sessions())
  expect file_of("ANN").load() == two_sessions()
  expect file_of("Ben").load() == History.new()
}

test "a record is in use until its lock is dropped, and keeps no other scout out" {
  lock = file_of("Ann").lock()
  expect file_of("ann").lock() fails :in_use
  _ = file_of("Ben").lock()
  _ = take lock
  _ = file_of("ann").lock()
}

test "a record that's cut short, added to or has any bit changed is damaged" {
  whole = encode(two_sessions())
  expect decode(whole + [0]) is none and decode(List.filled(whole.size, u8(0))) is none
  for at in 0..whole.size {
    expect decode(whole[..at]) is none
    for bit in 0..8 {
      var changed = copy whole
      changed[at] ^= u8(1) << bit
      expect decode(changed) is none
    }
  }
}

test "a record that's empty, or can't be read, isn't taken for a new one" {
  _lock = file_of("Ann").lock()
  Fs.files["club/data/ann.record"] = []
  expect file_of("Ann").load() fails :damaged
  Fs.denied = ["club/data/ann.record"]
  expect file_of("Ann").load() fails :unreadable(_)
}

test "nor is a link to a record that's gone" {
  _lock = file_of("Ann").lock()
  file_details.make_symlink("elsewhere", "club/data/ann.record")
  expect file_of("Ann").load() fails :unreadable(_)
}

test "a power cut during a save leaves the old history or the new one" {
  var file = file_of("Ann")
  before = two_sessions()
  after = practiced(before, :second, at_25, words: 1)
  _ = file.lock()
  file.save(before)

  Disk.power_loss_after = each(0..12)
  is_saved = {
    file.save(after)
    true
  } catch _ {
    false
  }

  Disk.restart(each(0..10))
  expect file.load() == after or (not is_saved and file.load() == before)
}

test "a save catches up after one that failed when the record couldn't be read back either" {
  var file = file_of("Ann")
  _lock = file.lock()
  before = two_sessions()
  file.save(before)

  // Every call fails from this one on.
  Fs.failing_calls = [each(0..=40)] + List.filled(40, 0)
  after = practiced(before, :second, at_25, words: 1)
  file.save(after) catch _ {}
  Fs.failing_calls = []

  // What's then saved has to last through a power cut, even if it's the same.
  latest = practiced(after, :second, at_25, words: each(0, 1))
  file.save(latest)
  Disk.restart(each(0..3))
  expect file_of("Ann").load() == latest
}

test "of two copies that save at once, any that succeeds has its history in the record" {
  _ = file_of("Ann").lock()
  if each(false, true) { file_of("Ann").save(two_sessions()) }
  var copies = [file_of("Ann"), file_of("Ann")]
  histories = [0, 1].map(at => practiced(copies[at].load(), :first, at_25, words: at + 1))
  were_saved = simulate(() => tasks.map_index(2, at => {
    var file = copy copies[at]
    file.save(histories[at]) catch _ { return false }
    true
  }))

  for at, was_saved in were_saved {
    if was_saved { expect file_of("Ann").load() == histories[at] }
  }
}
