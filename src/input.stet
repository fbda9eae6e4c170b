// Tells the keys in the terminal's input from its replies, whose bytes may come in separate reads.

const reply = "\x1b[0n"
const escape: u8 = 0x1b

// Bytes that are less than this apart arrived together. term_ui waits as long on a lone Esc.
const together = 50ms

// How long a lone Esc is held back, to see whether it begins a reply.
const escape_wait = 1s

// term_ui may already have the Esc of an Alt-Backspace. These bytes make that into kitty's code for
// Backspace, so that no Esc has to be delayed in case one follows.
const backspace_after_escape = "[127u"

pub type InputSorter {
  // How many bytes have come of what may be a reply, and when the last of those did.
  matched: Size = 0,
  last_matched: MonotonicTime? = none,
  // Whether they've been passed on as keys. Otherwise they're held back.
  is_passed_on: Bool = false,
}

pub data Sorted { keys: List<u8> = [], replies: Int = 0 }

pub fn InputSorter.new() -> InputSorter { InputSorter {} }

// What a byte is, given those before it.
type Role =
  | next_in_reply
  | end_of_alt_backspace
  | key_in_paused_reply     // The rest of the reply may still come.
  | escape_in_paused_reply  // The rest is given up, and this may begin another.
  | fresh_escape            // Any bytes that were held back are keys, and this may begin a reply.
  | key                     // Any bytes that were held back are keys too.

// What may be the start of a reply is held back, until more input or `release` settles it.
pub fn InputSorter.sort(edit self, input: [u8], now: MonotonicTime) -> Sorted {
  var sorted = Sorted {}
  for byte in input {
    match @role_of(byte, now) {
      :next_in_reply => @advance(edit sorted, now)
      :end_of_alt_backspace => sorted.keys.extend(@start_over() + backspace_after_escape.bytes)
      :key_in_paused_reply => sorted.keys.push(byte)
      :escape_in_paused_reply => {
        _ = @start_over()
        @advance(edit sorted, now)
      }
      :fresh_escape => {
        sorted.keys.extend(@start_over())
        @advance(edit sorted, now)
      }
      :key => {
        sorted.keys.extend(@start_over())
        sorted.keys.push(byte)
      }
    }
  }

  sorted
}

fn InputSorter.role_of(self, byte: u8, now: MonotonicTime) -> Role {
  if byte == reply[@matched] { return :next_in_reply }
  if @ends_alt_backspace(byte, now) { return :end_of_alt_backspace }

  // A paste's markers begin as a reply does, and then have another number.
  if @is_in_paused_reply(now) and not byte.is_digit() {
    return if byte == escape { :escape_in_paused_reply } else { :key_in_paused_reply }
  }

  if byte == escape { :fresh_escape } else { :key }
}

// Alt-Backspace is an Esc and either of Backspace's codes, with no pause between them.
fn InputSorter.ends_alt_backspace(self, byte: u8, now: MonotonicTime) -> Bool {
  @matched == 1 and byte is 0x7f | 0x08 and not @has_paused(now)
}

// A key's bytes come together, so two that were held back and then a pause are a reply's.
fn InputSorter.is_in_paused_reply(self, now: MonotonicTime) -> Bool {
  @matched >= 2 and not @is_passed_on and @has_paused(now)
}

fn InputSorter.has_paused(self, now: MonotonicTime) -> Bool {
  @last_matched is some(last) and now - last >= together
}

// Takes in the next byte of a reply. If its start was passed on as keys, the rest has to follow.
fn InputSorter.advance(edit self, edit sorted: Sorted, now: MonotonicTime) {
  if @is_passed_on { sorted.keys.push(reply[@matched]) }
  (@matched, @last_matched) = (@matched + 1, now)
  if @matched == reply.size {
    sorted.replies += 1
    _ = @start_over()
  }
}

// Returns the bytes that were held back, to be taken as keys. If they turn out to begin a reply,
// it's still counted.
pub fn InputSorter.release(edit self) -> List<u8> {
  held = if @is_passed_on { 0 } else { @matched }
  @is_passed_on = @matched > 0
  copy reply.bytes[..held]
}

// Returns when to release a lone Esc that's held back. More of a reply is held for good.
pub fn InputSorter.escape_deadline(self) -> MonotonicTime? {
  if @matched == 1 and not @is_passed_on { try @last_matched + escape_wait } else { none }
}

// Returns the bytes that were held back.
fn InputSorter.start_over(edit self) -> List<u8> {
  held = @release()
  (@matched, @is_passed_on) = (0, false)
  held
}
