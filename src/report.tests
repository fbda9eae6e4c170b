import ./pace { fastest, slowest }
import ./signal { frame_time }
import ./testing/sample

// Reads the word perfectly, and returns how long its first letter took, by a count of the frames.
fn Practice.read_word(edit self) -> Duration {
  var taken = 0s
  while @attempt.signal.motion().to != @attempt.word[0].pose() { @tick(0s) }
  while @attempt.signal.motion().to == @attempt.word[0].pose() {
    taken += frame_time
    @tick(0s)
  }

  sample.answer(edit self)
  taken
}

test "the report names the speed at which the slowest of three clean words really went by" {
  var practice = Practice.new(:whole, each(slowest..=fastest), 1), longest = 0s
  for _ in 0..3 {
    expect lines(practice)[0].starts_with("No sustained pace yet")
    longest = max(longest, practice.read_word())
  }

  words = lines(practice)[0].words().list()
  ["Sustained", "pace:", number, "letters", "a", "minute"] = words else panic("there's no pace")
  told = number.to_int() else panic("the pace isn't a number")
  expect 59s <= longest * told <= 1m
}
