// Keeps each scout's history in a file of their own.
//
// The file is replaced whole at each save, so a crash leaves the old history or the new one. It has
// a checksum and then the history, which takes about a dozen bytes for each session.
import bytes
import crc
import io
import ./history { History }

pub type Name = Text
  where is_name(it), "must be 1 to 20 letters, digits and hyphens, and begin with a letter"

fn is_name(text: Str) -> Bool {
  1 <= text.size <= 20
    and text.bytes[0].is_letter()
    and text.bytes.all(byte => byte.is_letter() or byte.is_digit() or byte == '-')
}

pub type Problem = in_use | damaged | unreadable(io.Error)

pub data RecordFile { folder: Path, name: Name }

pub fn RecordFile.path(self) -> Path { "{@folder}/{@name.lower_ascii()}.record" }

// Keeps other copies of the program out until the lock is dropped, or the program ends in any way.
// The record can't be locked itself, since each save puts a new file in its place.
pub fn RecordFile.lock(self) -> io.Lock {
  io.make_folders(@folder) catch e { fail Problem.unreadable(e) }
  io.lock("{@folder}/{@name.lower_ascii()}.lock", 0s) catch e {
    fail if e.reason is :busy { Problem.in_use } else { Problem.unreadable(e) }
  }
}

pub fn RecordFile.load(self) -> History {
  contents = io.read(@path()) catch e {
    if e.reason is :missing and not @is_link() { return History.new() }
    fail Problem.unreadable(e)
  }

  decode(contents) else fail Problem.damaged
}

// A link that leads nowhere may be to a record on a disk that isn't plugged in.
fn RecordFile.is_link(self) -> Bool {
  found = io.stat_no_follow(@path()) catch e { fail Problem.unreadable(e) }
  found?.kind == :link
}

// A signal that ends the program doesn't cut this short.
pub fn RecordFile.save(self, history: History) {
  claim if succeeds { io.save returned _ }
  claim before io.save(_, contents, _) { decode(contents) == history }

  as_cleanup(() => io.save(@path(), encode(history)))
}

const checksum_size = 4

fn encode(history: History) -> List<u8> {
  body = bytes.encode(history)
  concat([crc.crc32(0, body).be_bytes(), body])
}

pub fn decode(contents: [u8]) -> History? {
  checksum = try contents.be32(0)
  body = contents[checksum_size..]
  if checksum != crc.crc32(0, body) { return none }
  bytes.try_decode<History>(body)
}

claim every history: History { decode(encode(history)) == history }
