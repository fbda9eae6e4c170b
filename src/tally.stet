// Keeps track of which letters give the scout trouble.
import bytes { Bytes }
import ./alphabet { Letter }
import ./marking { Mark }

// A miss takes four right readings to work off. Trouble has a ceiling, so that a letter stops being
// drilled soon after it's learned, however badly it began.
const trouble_for_miss = 4
const trouble_for_mix_up = 2
const max_trouble = 12

pub type Trouble = Int where 0 <= it <= max_trouble

pub data MixUp { typed: Letter, times: Int }

pub data Record {
  sent: Int = 0,
  missed: Int = 0,
  // What has been typed in its place, in the order that each was first typed.
  read_as: List<MixUp> = [],
  trouble: Trouble = 0,
}

pub fn Record.read_rightly(self) -> Int { @sent - @missed }

fn Record.add_trouble(edit self, amount: Int) { @trouble = min(@trouble + amount, max_trouble) }

fn Record.add_miss(edit self) {
  @sent += 1
  @missed += 1
  @add_trouble(trouble_for_miss)
}

fn Record.add_mix_up(edit self, typed: Letter) {
  if @read_as.find_where(mix_up => mix_up.typed == typed) is some(at) {
    @read_as[at].times += 1
  } else {
    @read_as.push(MixUp { typed, times: 1 })
  }
}

// Returns the letter that this one was most often read as.
pub fn Record.usual_mix_up(self) -> Letter? { @read_as.max_by(mix_up => mix_up.times)?.typed }

pub type Tally { records: List<Record> } where records.size == 26

pub Tally is Bytes

pub fn Tally.new() -> Tally {
  claim every letter: Letter {
    result.of(letter).missed == 0 and result.of(letter).trouble == 0
  }

  Tally { records: List.filled(26, Record {}) }
}

pub fn Tally.of(self, letter: Letter) -> Record { @records[Int(letter)] }

// Both letters of a mix-up are practiced more, since the scout has to learn to tell them apart.
pub fn Tally.add(edit self, mark: Mark) {
  // Only a letter that was sent and not read is counted as missed.
  claim every letter: Letter {
    @of(letter).missed
      == (old self).of(letter).missed
        + if mark.sent() == letter and mark.is_mistake() { 1 } else { 0 }
  }

  // A miss always leaves its letter needing work, and only a letter in a mistake gains trouble.
  claim every letter: Letter {
    if mark.blames(letter) { @of(letter).trouble >= trouble_for_miss }
  }

  claim every letter: Letter {
    if @of(letter).trouble > (old self).of(letter).trouble { mark.casts_doubt_on(letter) }
  }

  match mark {
    :right(letter) => {
      edit record = @records[Int(letter)]
      record.sent += 1
      if record.trouble > 0 { record.trouble -= 1 }
    }
    :mistaken(sent, typed) => {
      @records[Int(sent)].add_miss()
      @records[Int(sent)].add_mix_up(typed)
      @records[Int(typed)].add_trouble(trouble_for_mix_up)
    }
    :skipped(sent) => @records[Int(sent)].add_miss()
    :extra(_) => {}
  }
}

// Returns the tally with a word's marks added.
pub fn Tally.after(self, marks: [Mark]) -> Tally {
  claim every letter: Letter {
    result.of(letter).missed == @of(letter).missed + marks.count(mark => mark.blames(letter))
  }

  claim every letter: Letter {
    if result.of(letter).trouble > @of(letter).trouble {
      marks.any(mark => mark.casts_doubt_on(letter))
    }
  }

  var tally = copy self
  for mark in marks { tally.add(mark) }

  tally
}

// Returns the letters that were missed and haven't been worked off, with the worst first.
pub fn Tally.needing_work(self) -> List<Letter> {
  claim every letter: Letter {
    result.has(letter) == (@of(letter).missed > 0 and @of(letter).trouble > 0)
  }

  letters = Letter.all.filter(letter => @of(letter).missed > 0 and @of(letter).trouble > 0)
  letters.sorted_by(letter => (-@of(letter).trouble, -@of(letter).missed))
}
