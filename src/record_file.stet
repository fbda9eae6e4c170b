// Keeps each scout's history in a file of their own.
//
// The file is replaced whole at each save, so a crash leaves the old history or the new one. It has
// a checksum and then the history, which takes about a dozen bytes for each session.
import bytes
import crc
import file_changes { Snapshot }
import io
import ./history { History }

pub type Name = Text
  where is_name(it), "must be 1 to 20 letters, digits and hyphens, and begin with a letter"

fn is_name(text: Str) -> Bool {
  1 <= text.size <= 20
    and text.bytes[0].is_letter()
    and text.bytes.all(byte => byte.is_letter() or byte.is_digit() or byte == '-')
}

pub type Problem = in_use | damaged | unreadable(io.Error)

pub data RecordFile {
  folder: Path,
  name: Name,
  // The bytes that this copy last read from the file or wrote to it. There's more than one version
  // only if a save failed and there's no telling which it left.
  own_versions: Frozen<List<List<u8>>> = Frozen.of([]),
}

pub fn RecordFile.path(self) -> Path { "{@folder}/{@name.lower_ascii()}.record" }

// Keeps other copies of the program out until the lock is dropped, or the program ends in any way.
// The record can't be locked itself, since each save puts a new file in its place.
pub fn RecordFile.lock(self) -> io.Lock {
  io.make_folders(@folder) catch e { fail Problem.unreadable(e) }
  io.lock("{@folder}/{@name.lower_ascii()}.lock", 0s) catch e {
    fail if e.reason is :busy { Problem.in_use } else { Problem.unreadable(e) }
  }
}

pub fn RecordFile.load(edit self) -> History {
  contents = io.read(@path()) catch e {
    if e.reason is :missing and not @is_link() { return History.new() }
    fail Problem.unreadable(e)
  }

  @own_versions = Frozen.of([contents])
  decode(contents) else fail Problem.damaged
}

// A link that leads nowhere may be to a record on a disk that isn't plugged in.
fn RecordFile.is_link(self) -> Bool {
  found = io.stat_no_follow(@path()) catch e { fail Problem.unreadable(e) }
  found?.kind == :link
}

// Fails, and leaves the record alone, if something else has changed it. The lock can't rule that
// out, since it can be removed and only this program heeds it.
pub fn RecordFile.save(edit self, history: History) {
  spec own_versions = old @own_versions.value
  claim if succeeds { Snapshot.replace_if_unchanged returned _ }
  claim before Snapshot.replace_if_unchanged(_, _, contents, _) { decode(contents) == history }

  // All that it ever replaces is a version of its own, or no record at all.
  claim never uses files except [files.read, Snapshot.replace_if_unchanged]
  claim before Snapshot.replace_if_unchanged(expected, _, _, _) {
    if expected.bytes is some(replaced) { own_versions.has(replaced) }
  }

  // A signal that ends the program doesn't cut this short.
  as_cleanup(() => {
    found = file_changes.snapshot(@path())
    if found.bytes is some(there) and not @own_versions.has(there) {
      fail io.error(@path(), :changed)
    }

    contents = encode(history)
    found.replace_if_unchanged(@path(), contents) catch e {
      if e.reason is not :changed { @note_failed_save(contents) }
      fail e
    }

    @own_versions = Frozen.of([contents])
  })
}

// A save can fail once its bytes are in place, as when the folder can't be synced. The next one
// mustn't take those for someone else's.
fn RecordFile.note_failed_save(edit self, contents: List<u8>) {
  found = file_changes.snapshot(@path()) catch _ {
    @own_versions.edit_value(versions => versions.push(contents))
    return
  }

  if found.bytes == contents { @own_versions = Frozen.of([contents]) }
}

const checksum_size = 4

fn encode(history: History) -> List<u8> {
  body = bytes.encode(history)
  concat([crc.crc32(0, body).be_bytes(), body])
}

pub fn decode(contents: [u8]) -> History? {
  checksum = try contents.be32(0)
  body = contents[checksum_size..]
  if checksum != crc.crc32(0, body) { return none }
  bytes.try_decode<History>(body)
}

claim every history: History { decode(encode(history)) == history }
