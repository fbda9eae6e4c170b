import ./alphabet { spell }
import ./pace { fastest, slowest }

// Plays the signal to its end with this long between frames, and returns each pose in which the
// flags stood still, with the number of frames.
fn play(edit signal: Signal, gap: Duration) -> List<(Pose, Int)> {
  var held = List<(Pose, Int)>(), now = 0s
  while not signal.is_finished() {
    motion = signal.motion()
    if motion.progress == 1.0 {
      if held.last()?.0 != motion.to { held.push((motion.to, 0)) }
      held[held.size - 1].1 += 1
    }

    now += gap
    signal.tick(now)
  }

  held
}

test "a doubled letter is held twice, with a rest between, at any pace and on any terminal" {
  var signal = Signal.new(spell("egg"), each(slowest..=fastest))
  held = play(edit signal, each(frame_time, 5s))
  (e, g) = (Letter.e.pose(), Letter.g.pose())
  expect held.map(((pose, _)) => pose) == [rest, e, g, rest, g, rest]
  expect held.all(((_, frames)) => frame_time * frames >= 120ms)
  expect held[1].1 == held[2].1 == held[4].1
}

test "letters are sent at the pace that's named, or up to 2% faster" {
  pace = each(slowest..=fastest)
  var signal = Signal.new(spell("scout"), pace), taken = 0s
  while not signal.is_finished() {
    if signal.motion().to != rest { taken += frame_time }
    signal.tick(0s)
  }

  named = 5m / per_minute(pace)
  expect named * 98 / 100 <= taken <= named
}

test "a terminal that can't keep up is noticed" {
  (gap, is_held_up) = each((20ms, false), (22ms, false), (23ms, true), (1s, true))
  var signal = Signal.new(spell("flag"), fastest)
  _ = play(edit signal, gap)
  expect signal.was_held_up() == is_held_up
}

test "a wait before the first letter or after the last doesn't hold the word up" {
  var signal = Signal.new(spell("flag"), fastest), now = 0s
  while not signal.is_finished() {
    now += if signal.motion().to == rest { 1m } else { frame_time }
    signal.tick(now)
  }

  expect not signal.was_held_up()
}

test "the word has been shown once the flags reach its last letter" {
  var signal = Signal.new(spell("cab"), each(slowest, fastest))
  while signal.motion() != (Motion { from: Letter.a.pose(), to: Letter.b.pose(), progress: 1.0 }) {
    expect not signal.has_shown_word()
    signal.tick(0s)
  }

  expect signal.has_shown_word()
}
