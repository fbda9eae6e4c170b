// Returns all that comes of these reads, which are this far apart.
fn sort_reads(reads: [[u8]], gap: Duration, is_awaited: Bool = true) -> Sorted {
  var sorter = InputSorter.new(), now = Clock.monotonic(), all = Sorted {}
  for bytes in reads {
    sorted = sorter.sort(bytes, now)
    all.keys.extend(sorted.keys)
    all.replies += sorted.replies
    if not is_awaited { all.keys.extend(sorter.release()) }
    now += gap
  }

  all
}

test "replies are counted among keys, wherever the input is split" {
  input = "a\x1b[0n\x1b\x1b[0n\x1b[C0n\x1b[0nn".bytes
  (cut, is_awaited) = (each(0..=input.size), each(true, false))
  sorted = sort_reads([input[..cut], input[cut..]], 1ms, is_awaited)
  expect sorted.replies == 3
  if is_awaited { expect sorted.keys == "a\x1b\x1b[C0nn".bytes }
}

test "with no reply awaited, keys are passed on as they came, however they're split" {
  input = "\x1bq\x1b[\x1b[A\x1bO\x7f\x1b[0\x1b".bytes
  cut = each(0..=input.size)
  sorted = sort_reads([input[..cut], input[cut..]], each(1ms, 1h), is_awaited: false)
  expect sorted == Sorted { keys: input }
}

test "Esc and a Backspace that comes later are two keys" {
  sorted = sort_reads(["\x1b".bytes, "\x7f".bytes], each(50ms, 900ms), each(true, false))
  expect sorted == Sorted { keys: "\x1b\x7f".bytes }
}

test "keys aren't lost behind a reply that has paused, whether or not its rest comes" {
  cut = each(2, 3)
  rest = each(reply[cut..], reply)
  sorted = sort_reads([reply.bytes[..cut], "a\r\x03".bytes, rest.bytes], each(50ms, 1h))
  expect sorted == Sorted { keys: "a\r\x03".bytes, replies: 1 }
}

// A paste that never ended would take in every key, even Ctrl-C.
test "a paste's end isn't taken for a reply, wherever it pauses" {
  marker = "\x1b[201~".bytes
  cut = each(0..=marker.size)
  expect sort_reads([marker[..cut], marker[cut..]], 1h) == Sorted { keys: marker }
}
