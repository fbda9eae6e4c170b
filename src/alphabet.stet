// The semaphore alphabet.

// Where a flag points, as seen by someone who faces the signaler. `x` counts toward that
// reader's right and `y` toward the ground, as a screen's columns and rows do.
pub table Direction | x: Int | y: Int {
  down              | 0      | 1
  low_left          | -1     | 1
  left              | -1     | 0
  high_left         | -1     | -1
  up                | 0      | -1
  high_right        | 1      | -1
  right             | 1      | 0
  low_right         | 1      | 1
}

// The hands are the signaler's own, so the right hand is the one on the reader's left.
pub data Pose { right_hand: Direction, left_hand: Direction }

pub const rest = Pose { right_hand: :down, left_hand: :down }

pub table Letter | right_hand: Direction | left_hand: Direction {
  a              | :low_left             | :down
  b              | :left                 | :down
  c              | :high_left            | :down
  d              | :up                   | :down
  e              | :down                 | :high_right
  f              | :down                 | :right
  g              | :down                 | :low_right
  h              | :left                 | :low_left
  i              | :high_left            | :low_left
  j              | :up                   | :right
  k              | :low_left             | :up
  l              | :low_left             | :high_right
  m              | :low_left             | :right
  n              | :low_left             | :low_right
  o              | :left                 | :high_left
  p              | :left                 | :up
  q              | :left                 | :high_right
  r              | :left                 | :right
  s              | :left                 | :low_right
  t              | :high_left            | :up
  u              | :high_left            | :high_right
  v              | :up                   | :low_right
  w              | :high_right           | :right
  x              | :high_right           | :low_right
  y              | :high_left            | :right
  z              | :low_right            | :right
}

pub fn Letter.pose(self) -> Pose { Pose { right_hand: @right_hand, left_hand: @left_hand } }

// A reader sees two flags, and can't tell which hand holds which.
pub spec fn look_alike(one: Pose, other: Pose) -> Bool {
  (one.right_hand == other.right_hand and one.left_hand == other.left_hand)
    or (one.right_hand == other.left_hand and one.left_hand == other.right_hand)
}

// No letter looks like another, or like the rest position.
claim every one: Letter, other: Letter { look_alike(one.pose(), other.pose()) == (one == other) }
claim every letter: Letter { not look_alike(letter.pose(), rest) }

pub fn Letter.capital(self) -> Text { @name.upper_ascii() }

// Accepts either case.
pub fn Letter.from_char(char: Char) -> Letter? { Letter.from_name("{char.lower_ascii()}") }

// Returns the letters of a text that's written in the program.
pub fn spell(text: Str) -> List<Letter> {
  text.char_list().map(char => Letter.from_char(char) else panic("only A to Z can be signaled"))
}

pub fn capitals(letters: [Letter], gap: Str = "") -> Text {
  letters.map(letter => letter.capital()).join(gap)
}
