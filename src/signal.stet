// Sends one word, a frame at a time.
//
// The signal counts frames and doesn't follow the clock. So if the terminal stalls, the word takes
// longer, but no pose is skipped or cut short.
import ./alphabet { Letter, Pose, look_alike, rest }
import ./pace { Pace, per_minute }

pub const frame_time = 20ms
const frames_per_minute = 3000

// Lengths in frames.
const lead_in = 50
const longest_swing = 20
const shortest_hold = 6

// How much later than usual a draw may reach the screen before the word has to wait. That much can
// be cut from a pose, so it's an eighth of a letter's time, within limits.
pub fn slack(pace: Pace) -> Duration {
  // This leaves some time over for the program's own delays.
  claim if per_minute(pace) <= 60 { result >= 100ms + frame_time }

  Duration.from_ms((60_000 / per_minute(pace) / 8).clamp(50, 125))
}

// The flags swing to a letter, or down to rest if there's none, and then hold still.
pub data Cue { letter: Letter?, swing: Int, hold: Int }

pub fn Cue.pose(self) -> Pose {
  if @letter is some(letter) { letter.pose() } else { rest }
}

spec fn Cue.frames(self) -> Int { @swing + @hold }

// The flags start at rest, and come down after the last letter. Each cue looks different from the
// one before it, and is held still for at least 120 ms.
spec fn is_readable(cues: [Cue]) -> Bool {
  cues.size >= 3
    and cues[0].letter is none
    and cues[cues.size - 2].letter is not none
    and cues[cues.size - 1].letter is none
    and every at in 1..cues.size { not look_alike(cues[at - 1].pose(), cues[at].pose()) }
    and every cue in cues { cue.swing >= 0 and cue.hold * frame_time.ms() >= 120 }
}

// A letter gets the time that the pace says, rounded down to a whole frame. A dip gets no more than
// that, and a swing no more than a third of it.
spec fn is_paced(cues: [Cue], pace: Pace) -> Bool {
  rate = frame_time.ms() * per_minute(pace)
  every at in 1..cues.size {
    cues[at].frames() * rate <= 60_000
      and cues[at].swing * rate <= 20_000
      and if cues[at].letter is not none { (cues[at].frames() + 1) * rate > 60_000 }
  }
}

// Returns how many letters are the same as the one before.
spec fn doubled_letters(word: [Letter]) -> Int {
  range_list(1, max(word.size, 1)).count(at => word[at - 1] == word[at])
}

// The cues are the word's letters, with a rest at each end and one between doubled letters.
spec fn spells(cues: [Cue], word: [Letter]) -> Bool {
  cues.filter_map(cue => cue.letter) == word and cues.size == word.size + doubled_letters(word) + 2
}

// The flags come down between doubled letters. That takes time of its own, so both letters are held
// for as long as any other.
fn cues_for(word: [Letter], pace: Pace) -> List<Cue> {
  require not word.is_empty()

  claim spells(result, word)
  claim is_readable(result)
  claim is_paced(result, pace)

  // The slack never uses up as much as half of a pose's time.
  claim every cue in result { 2 * slack(pace).ms() < cue.hold * frame_time.ms() }

  frames = frames_per_minute / per_minute(pace)
  swing = min(frames / 3, longest_swing)
  pause = Cue { letter: none, swing, hold: max(swing, shortest_hold) }
  var cues: List<Cue> = [Cue { letter: none, swing: 0, hold: lead_in }]
  for at, letter in word {
    invariant cues[cues.size - 1].letter == if at > 0 { word[at - 1] } else { none }
    invariant every i in 1..cues.size { cues[i - 1].letter != cues[i].letter }
    invariant cues.size == 1 + at + range_list(1, max(at, 1)).count(i => word[i - 1] == word[i])
    invariant cues.filter_map(cue => cue.letter) == word[..at]

    if at > 0 and word[at - 1] == letter { cues.push(pause) }
    cues.push(Cue { letter, swing, hold: frames - swing })
  }

  cues.push(pause)
  cues
}

pub type Signal {
  cues: List<Cue>,
  // The cue that's on the screen, and how many of its frames came before this one.
  at: Size = 0,
  frame: Size = 0,
  // When the first letter began, and how long the frames since then should have taken and did take.
  began: Duration = 0s,
  planned: Duration = 0s,
  taken: Duration = 0s,
}
  claim is_readable(@cues)
  claim if @at < @cues.size { @frame < @cues[@at].frames() } else { @at == @cues.size }
  claim @planned.micros() == min(timed_frames(@cues, @at, @frame) * frame_time.micros(), 1 << 60)

// Returns how many frames have been played between the start of the first letter's swing and the
// end of the last letter's.
spec fn timed_frames(cues: [Cue], at: Int, frame: Int) -> Int {
  last = cues.size - 2
  if at < 1 or last < 1 { return 0 }
  if at < last { return cues[1..at].sum(cue => cue.frames()) + frame }
  swing = cues[last].swing
  cues[1..last].sum(cue => cue.frames()) + if at == last { min(frame, swing) } else { swing }
}

pub spec fn Signal.sends(self, word: [Letter], pace: Pace) -> Bool {
  spells(@cues, word) and is_paced(@cues, pace)
}

pub spec fn Signal.is_at_start(self) -> Bool { @at == 0 and @frame == 0 }

// Whether the flags have finished their swing to this cue, now or earlier.
spec fn Signal.has_reached(self, index: Int) -> Bool {
  index < @at or (index == @at < @cues.size and @frame >= @cues[@at].swing)
}

pub fn Signal.new(word: [Letter], pace: Pace) -> Signal {
  require not word.is_empty()

  claim result.sends(word, pace) and result.is_at_start()

  Signal { cues: cues_for(word, pace) }
}

// Whether the flags are still at rest before the first letter.
pub fn Signal.is_pausing(self) -> Bool { @at == 0 }

pub fn Signal.is_finished(self) -> Bool {
  claim result == (@at == @cues.size)

  @at >= @cues.size
}

// Moves on by one frame, however long it's been since the last.
pub fn Signal.tick(edit self, now: Duration) {
  claim @cues == old @cues
  claim if (old self).is_finished() {
    identical(self, old self)
  } else if old @frame + 1 < @cues[old @at].frames() {
    @at == old @at and @frame == old @frame + 1
  } else {
    @at == old @at + 1 and @frame == 0
  }

  // The stopwatch starts with the first letter, and stops for good when the flags reach the last.
  claim @began == if old @at == 0 { now } else { old @began }
  claim if old @at > 0 and not (old self).has_shown_word() {
    @taken == now - @began
  } else {
    @taken == old @taken
  }

  claim if (old self).has_shown_word() {
    @has_shown_word() and @was_held_up() == (old self).was_held_up()
  }

  cue = @cues.get(@at) else return
  if @at == 0 {
    @began = now
  } else if not @has_shown_word() {
    // The timing stops as soon as the word can be checked. If it went on, a scout who pressed Enter
    // later could lose a word that a quicker one kept.
    @planned += frame_time
    @taken = now - @began
  }

  @frame += 1
  if @frame >= cue.swing + cue.hold { (@at, @frame) = (@at + 1, 0) }
}

// This lets a caller claim that it ticks exactly once.
pub fn Signal.after_tick(self, now: Duration) -> Signal {
  var next = copy self
  next.tick(now)
  next
}

// Whether the flags have reached the last letter, so that there's nothing more to see.
pub fn Signal.has_shown_word(self) -> Bool {
  claim result == every index in 0..@cues.size {
    if @cues[index].letter is not none { @has_reached(index) }
  }

  last = @cues.size - 2
  @at > last or (@at == last and @frame >= @cues[last].swing)
}

// Whether the flags took over a tenth longer to reach the last letter than the pace says. Reading
// the word then doesn't show that the scout can follow that pace.
pub fn Signal.was_held_up(self) -> Bool {
  claim result
    == (@taken.micros() * 10 > timed_frames(@cues, @at, @frame) * frame_time.micros() * 11)

  @taken > @planned + @planned / 10
}

// The time that the pace allows for reaching the last letter is a letter's time for each letter and
// dip before it, and a third of that for its swing. The stopwatch shows at most a tenth more.
pub spec fn Signal.kept_pace(self, word: [Letter], pace: Pace) -> Bool {
  thirds = 3 * (word.size - 1 + doubled_letters(word)) + 1
  @taken.micros() * per_minute(pace) * 10 <= thirds * 20_000_000 * 11
}

pub proof fn slow_words_are_noticed(signal: Signal, word: [Letter], pace: Pace) {
  require signal.sends(word, pace)

  claim signal.was_held_up() or signal.kept_pace(word, pace)

  last = signal.cues.size - 2
  frames_fit_pace(signal.cues, min(max(signal.at, 1), last), pace)
}

proof fn frames_fit_pace(cues: [Cue], end: Int, pace: Pace) {
  require is_paced(cues, pace), 1 <= end <= cues.size

  claim cues[1..end].sum(cue => cue.frames()) * per_minute(pace) <= (end - 1) * 3000

  if end > 1 { frames_fit_pace(cues, end - 1, pace) }
}

// The flags are on their way between two poses. `progress` is 1 once they've arrived.
pub data Motion { from: Pose, to: Pose, progress: F64 }

pub fn Signal.motion(self) -> Motion {
  // A cue's pose is shown, standing still, on every frame of its hold.
  claim if @cues.get(@at) is some(cue) {
    result.to == (if cue.letter is some(letter) { letter.pose() } else { rest })
      and if @frame >= cue.swing { result.progress == 1.0 }
  } else {
    result.to == rest and result.progress == 1.0
  }

  // A swing starts from the pose before it.
  claim if 0 < @at < @cues.size { result.from == @cues[@at - 1].pose() }

  cue = @cues.get(@at) else return Motion { from: rest, to: rest, progress: 1.0 }
  Motion {
    from: if @at == 0 { rest } else { @cues[@at - 1].pose() },
    to: cue.pose(),
    progress: if @frame < cue.swing { F64(@frame + 1) / F64(cue.swing + 1) } else { 1.0 },
  }
}
