// The road, and the lines of sight from the car's side window.
//
// Every length is a whole number, so nothing drifts as the car goes round. Distances from the road
// are in meters, and all other lengths are in centimeters. The window is scaled so that one pixel
// covers d centimeters of something that's d meters away.

// The length of the loop.
pub const lap = 43_200

// Every number of frames, from one to six, divides this. At any distance a lap is a whole number of
// groups of this many pixels, so any slats go into it exactly, and no picture skips at the start
// line.
pub const frame_cycle = 60

pub const eye_height = 90

// The distances at which a fence can stand. Each divides `lap / frame_cycle`.
pub const distances: List<Distance> = [3, 4, 5, 6, 8, 9, 10, 12, 15, 16, 18, 20, 24, 30]

pub type Distance = Int where it is 3 | 4 | 5 | 6 | 8 | 9 | 10 | 12 | 15 | 16 | 18 | 20 | 24 | 30

// How far something is past the start line.
pub type Position = Int where 0 <= it < lap

// A terminal reports its size in 16 bits, and each of its rows is two pixels.
pub type Pixels = Int where -131_072 <= it <= 131_072

// The line from the eye, at `position`, through one pixel. Columns count rightward from the middle
// of the window, which is the way that the car drives, and rows count upward from the horizon.
pub data Sight { position: Position, column: Pixels, row: Pixels }

pub fn wrap(length: Int) -> Position { length.floor_mod(lap) }

// Where along the road the line is, once it's this far from the road.
pub fn Sight.along(self, distance: Distance) -> Position { wrap(@position + @column * distance) }

// How high the line is there. It's negative if the line has already met the ground.
pub fn Sight.height(self, distance: Distance) -> Int { height_of_row(@row, distance) }

pub fn height_of_row(row: Pixels, distance: Distance) -> Int { eye_height + row * distance }

// The highest row whose lines of sight are below `height`, this far from the road.
pub fn row_below(height: Int, distance: Distance) -> Pixels {
  (height - 1 - eye_height).floor_div(distance)
}

test "the list of distances has every Distance, nearest first" {
  expect distances
    == List.filled_by(100, meters => meters).filter_map(meters => Distance.of(meters))
}

test "a line of sight spreads with distance, and wraps at the start line" {
  sight = Sight { position: 100, column: -10, row: 5 }
  expect sight.along(4) == 60 and sight.height(4) == 110
  expect sight.along(12) == 43_180 and sight.height(12) == 150
}
