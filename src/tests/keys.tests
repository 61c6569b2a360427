// Keys for tests to type. src/help.stet says what the letters and digits do.
import ../road { Distance }

pub const up = "\x1b[A"
pub const down = "\x1b[B"
pub const right = "\x1b[C"
pub const left = "\x1b[D"

// Parks the car at the start line.
pub const park = " 0"

// These two go to the easel, and stay there. The second adds to the gull's three frames, or
// deletes.
pub const draw_a_dot = "d "

pub fn make_frames(count: Size) -> Text {
  "d" + if count < 3 { "x".repeat(3 - count) } else { "n".repeat(count - 3) }
}

// Goes from the road to the easel, does that there, and comes back.
pub fn at_easel(strokes: Str) -> Text { "d{strokes}d" }

// Moves the picked fence between two distances, with no other fence in the way.
pub fn move(from: Distance, to: Distance) -> Text {
  rows = road.distances.count(place => min(from, to) < place <= max(from, to))
  (if to < from { "c" } else { "f" }).repeat(rows)
}

// Changes the picked fence's spacing from one number of centimeters to another.
pub fn respace(from: Int, to: Int) -> Text {
  (ten, one) = if to < from { ("<", left) } else { (">", right) }
  change = (to - from).abs()
  ten.repeat(change / 10) + one.repeat(change % 10)
}
