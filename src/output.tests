test "replies are counted among keys, wherever the input is split" {
  input = "a\x1b[0n\x1b\x1b[0n\x1b[C0n\x1b[0nn".bytes
  cut = each(0..=input.size)
  var scanner = ReplyScanner {}
  first = scanner.count_in(input[..cut])
  expect first + scanner.count_in(input[cut..]) == 3
}
