// Draws the signaler, at any size. Each cell holds two square pixels, one above the other.
//
// Lengths here are shares of the picture's height, measured from the middle of the shoulders, with
// x toward the reader's right and y toward the ground.
import math { pi, tau }
import extra/tui { Frame, Style }
import ./alphabet { Direction, Pose }

// The picture has room above the shoulders for a flag that's held straight up.
const headroom = 0.48

const shoulder_x = 0.07
const arm_length = 0.23
const reach = 0.47
const flag_size = 0.17

// With fewer rows than this, the poses can't be told apart.
pub const min_rows = 8

// These colors stand out on both a dark and a light terminal.
pub table Paint | color: u8 {
  red           | 196
  yellow        | 220
  pole          | 246
  skin          | 180
  shirt         | 28
  sleeve        | 34
  scarf         | 39
  shorts        | 25
  hat           | 94
  eye           | 16
}

// Each angle is in radians, from straight down and up through that arm's own side.
pub data Arms { right: F64, left: F64 }

// The signaler faces the reader, so the right shoulder is toward the reader's left.
const right_side = -1
const left_side = 1

fn angle_of(direction: Direction, side: Int) -> F64 {
  angle = F64(direction.x * side).atan2(F64(direction.y))

  // An arm gets to the far high position by going over the head.
  if angle < -pi / 2.0 { angle + tau } else { angle }
}

pub fn Arms.holding(pose: Pose) -> Arms {
  Arms { right: angle_of(pose.right_hand, right_side), left: angle_of(pose.left_hand, left_side) }
}

// A swing starts and ends gently, as an arm does. `progress` goes from 0 to 1.
pub fn Arms.swinging(from: Pose, to: Pose, progress: F64) -> Arms {
  (start, end) = (Arms.holding(from), Arms.holding(to))
  eased = progress * progress * (3.0 - 2.0 * progress)
  Arms {
    right: start.right * (1.0 - eased) + end.right * eased,
    left: start.left * (1.0 - eased) + end.left * eased,
  }
}

data Point { x: F64, y: F64 }

// An arm with its flag. The cloth hangs to one side of the pole, and `spread` is how far, with its
// sign saying which side.
data Arm { shoulder: Point, along: Point, across: Point, spread: F64 }

fn Arm.new(angle: F64, side: Int) -> Arm {
  (outward, down, sign) = (angle.sin(), angle.cos(), F64(side))
  Arm {
    // The shoulder follows an arm that crosses the body, which keeps its flag clear of the legs.
    shoulder: Point { x: sign * shoulder_x * min(1.0 + 2.0 * outward, 1.0), y: 0.0 },
    along: Point { x: sign * outward, y: down },
    across: Point { x: -sign * down, y: outward },

    // As an arm crosses the body, its cloth turns over so as to keep hanging below the pole.
    spread: flag_size * (1.0 + 3.0 * outward).clamp(-1.0, 1.0),
  }
}

// Thin parts are kept at least a pixel wide, so that they don't break up in a small picture.
fn Arm.paint_at(self, point: Point, pixel: F64) -> Paint? {
  (x, y) = (point.x - @shoulder.x, point.y - @shoulder.y)
  (along, across) = (x * @along.x + y * @along.y, x * @across.x + y * @across.y)
  if not -0.02 <= along <= reach { return none }
  if along <= arm_length and across.abs() <= max(0.024, 0.55 * pixel) {
    return if along < 0.09 { :sleeve } else { :skin }
  }

  // The flag is split from corner to corner, with red at the top of the pole.
  from_tip = (reach - along) / flag_size
  if from_tip <= 1.0 and across * @spread > 0.0 and across.abs() <= @spread.abs() {
    return if from_tip + across / @spread <= 1.0 { :red } else { :yellow }
  }

  if across.abs() <= max(0.006, 0.55 * pixel) { :pole } else { none }
}

// The body is the same on both sides, so this only describes one.
fn body_paint_at(point: Point, pixel: F64) -> Paint? {
  (x, y) = (point.x.abs(), point.y)
  if x > 0.1 { return none }
  if -0.14 - max(0.018, pixel) < y <= -0.14 { return :hat }
  if -0.21 < y <= -0.14 and x < 0.052 + (y + 0.14) * 0.25 { return :hat }

  eye_size = max(0.007, 0.5 * pixel)
  if pixel < 0.03 and (x - 0.026).abs() < eye_size and (y + 0.1).abs() < eye_size { return :eye }
  if x.hypot(y + 0.095) < 0.062 { return :skin }
  if y < -0.026 {
    return if y > -0.1 and x < 0.022 { :skin } else { none }
  }

  if x < 0.045 - (y + 0.026) * 0.4 { return :scarf }
  if y < 0.2 {
    return if x < 0.08 - y * 0.06 { :shirt } else { none }
  }

  if y < 0.33 {
    return if x < 0.078 and (y < 0.27 or x > 0.012) { :shorts } else { none }
  }

  if y >= 0.49 {
    return if x > 0.02 { :hat } else { none }
  }

  if 0.02 < x < 0.068 {
    return if y < 0.39 { :skin } else { :shirt }
  }

  none
}

// Returns how many columns a picture with this many rows takes.
pub fn columns_for(rows: Int) -> Int { (rows * 11).ceil_div(5) }

// Returns how many rows the largest picture that fits in this space has.
pub fn rows_within(columns: Int, rows: Int) -> Int { min(rows, columns * 5 / 11) }

// Draws the picture with its top left corner in this cell.
pub fn draw(edit frame: Frame, left: Int, top: Int, rows: Int, arms: Arms) {
  (right_arm, left_arm) = (Arm.new(arms.right, right_side), Arm.new(arms.left, left_side))
  columns = columns_for(rows)
  pixel = 0.5 / F64(rows)
  for row in 0..rows {
    for column in 0..columns {
      x = (F64(column) + 0.5 - F64(columns) / 2.0) * pixel
      y = (F64(2 * row) + 0.5) * pixel - headroom
      upper = paint_at(Point { x, y }, pixel, right_arm, left_arm)
      lower = paint_at(Point { x, y: y + pixel }, pixel, right_arm, left_arm)
      put_pixels(edit frame, left + column, top + row, upper, lower)
    }
  }
}

fn paint_at(point: Point, pixel: F64, right_arm: Arm, left_arm: Arm) -> Paint? {
  right_arm.paint_at(point, pixel)
    else left_arm.paint_at(point, pixel)
    else body_paint_at(point, pixel)
}

// The characters alone give the outline, so the figure can still be read without color.
fn put_pixels(edit frame: Frame, column: Int, row: Int, upper: Paint?, lower: Paint?) {
  match (upper, lower) {
    (none, none) => {}
    (some(paint), none) => frame.put(column, row, "▀", ink(paint))
    (none, some(paint)) => frame.put(column, row, "▄", ink(paint))
    (some(paint), some(below)) if paint == below => frame.put(column, row, "█", ink(paint))
    (some(paint), some(below)) => {
      frame.put(column, row, "▀", Style { ..ink(paint), background: :numbered(below.color) })
    }
  }
}

fn ink(paint: Paint) -> Style { Style { color: :numbered(paint.color) } }
