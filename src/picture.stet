// Frames that have been sliced onto a fence. Each column of dots takes up one picket for each
// frame.
import ./flipbook { Flipbook }
import ./pigment { Pigment }
import ./road { Distance }

// The picture repeats after this many columns of dots, of which the last few are blank.
pub const panel_width = flipbook.width + 2

// In centimeters. The slicer's smallest is for two frames at 6 m, and its largest for two at 30 m.
pub const min_dot_height = 12
pub const max_dot_height = 60
pub type DotHeight = Int where min_dot_height <= it <= max_dot_height

pub data Picture { frames: Flipbook, dot_height: DotHeight }

pub fn Picture.height(self) -> Int { flipbook.height * @dot_height }

// Whether a row of dots falls between two rows of the window, as it can once the picture has been
// moved so far off that a dot is smaller than a pixel.
pub fn Picture.loses_a_row_at(self, distance: Distance) -> Bool {
  for dots_below in 0..flipbook.height {
    bottom = dots_below * @dot_height
    row = road.row_below(bottom + @dot_height, distance)
    if road.height_of_row(row, distance) < bottom { return true }
  }

  false
}

// `picket_count` is how many whole pickets the picture's fence has in a lap.
pub fn Picture.pigment_at(self, picket: Size, height: Size, picket_count: Size) -> Pigment {
  column = picket / @frames.size
  x = column % panel_width
  y = flipbook.height - 1 - height / @dot_height

  // A copy that the start line would cut into is left out. It needs no room for its margin.
  copy_end = column - x + flipbook.width
  if copy_end * @frames.size > picket_count { return :black }

  // A slit sweeps backward over these pickets as the car goes forward, so the frames go backward
  // too.
  frame = (-picket).floor_mod(@frames.size)
  if x < flipbook.width and y >= 0 { @frames[frame].dots[y][x] } else { :black }
}

test "a row is lost only if no line of sight finds it" {
  picture = Picture { frames: flipbook.gull, dot_height: each(12..=60) }
  for distance in road.distances {
    var rows_found = Set<Int>()
    for row in -30..200 {
      height = road.Sight { position: 0, column: 0, row }.height(distance)
      if 0 <= height < picture.height() { rows_found.add(height / picture.dot_height) }
    }

    expect picture.loses_a_row_at(distance) == (rows_found.size < flipbook.height)
  }
}
