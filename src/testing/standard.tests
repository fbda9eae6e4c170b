// The alphabet as scouts are taught it, in seven "circles", for tests to compare with. It shares no
// data with the program.
//
// Positions are numbered clockwise from the reader's side: 0 is straight down, 2 is the reader's
// left and 4 is straight up. In each circle one flag stays put, and the other goes on round from
// the next position. # is the numeral sign and ! is "cancel".
const circles: List<Text> = ["ABCDEFG", "HIKLMN", "OPQRS", "TUY!", "#JV", "WX", "Z"]

// Returns what two flags mean, or _ if both are down.
pub fn meaning(one: Int, other: Int) -> Text {
  (first, second) = (min(one, other), max(one, other))
  if first == second {
    return if first == 0 { "_" } else { "?" }
  }

  "{Char(circles[first][second - first - 1])}"
}

// Returns the position of a flag that's in this direction on the screen, where each step is -1, 0
// or 1.
pub fn position(x: Int, y: Int) -> Int { [[3, 4, 5], [2, -1, 6], [1, 0, 7]][y + 1][x + 1] }
