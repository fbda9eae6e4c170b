// Tells the keys in the terminal's input from its replies, whose bytes may come in separate reads.

const reply = "\x1b[0n"
const escape: u8 = 0x1b

// Bytes that are less than this apart arrived together. term_ui waits as long on a lone Esc.
const together = 50ms

// How long a lone Esc is held back, to see whether it begins a reply.
const escape_wait = 1s

// term_ui may already have the Esc of an Alt-Backspace. These bytes make that into kitty's code for
// Backspace, so that no Esc has to be delayed in case one follows.
const backspace_after_escape = "[127u"

pub type InputSorter {
  // How many bytes have come of what may be a reply, and when the last of those did.
  matched: Size = 0,
  last_matched: MonotonicTime? = none,
  // Whether they've been passed on as keys. Otherwise they're held back.
  is_passed_on: Bool = false,
}

pub data Sorted { keys: List<u8> = [], replies: Int = 0 }

pub fn InputSorter.new() -> InputSorter { InputSorter {} }

// What may be the start of a reply is held back, until more input or `release` settles it.
pub fn InputSorter.sort(edit self, input: [u8], now: MonotonicTime) -> Sorted {
  var sorted = Sorted {}
  for byte in input {
    if byte != reply[@matched] {
      has_paused = @last_matched is some(last) and now - last >= together
      if @matched == 1 and byte is 0x7f | 0x08 and not has_paused {
        sorted.keys.extend(@start_over() + backspace_after_escape.bytes)
        continue
      }

      // Two bytes and a pause are a reply's, unless a number makes them a paste's marker. So a key
      // doesn't end the wait for the rest, but another Esc does.
      if @matched >= 2 and has_paused and not @is_passed_on and not byte.is_digit() {
        if byte == escape { _ = @start_over() }
      } else {
        sorted.keys.extend(@start_over())
      }
    }

    is_match = byte == reply[@matched]
    if not is_match or @is_passed_on { sorted.keys.push(byte) }
    if is_match { (@matched, @last_matched) = (@matched + 1, now) }
    if @matched == reply.size {
      sorted.replies += 1
      _ = @start_over()
    }
  }

  sorted
}

// Returns the bytes that were held back, to be taken as keys. If they turn out to begin a reply,
// it's still counted.
pub fn InputSorter.release(edit self) -> List<u8> {
  held = if @is_passed_on { 0 } else { @matched }
  @is_passed_on = @matched > 0
  copy reply.bytes[..held]
}

// Returns when to release a lone Esc that's held back. More of a reply is held for good.
pub fn InputSorter.escape_deadline(self) -> MonotonicTime? {
  if @matched == 1 and not @is_passed_on { try @last_matched + escape_wait } else { none }
}

// Returns the bytes that were held back.
fn InputSorter.start_over(edit self) -> List<u8> {
  held = @release()
  (@matched, @is_passed_on) = (0, false)
  held
}
