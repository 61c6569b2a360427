// Frames that have been sliced onto a fence. Each column of dots takes up one picket for each
// frame.
import ./flipbook { Flipbook }
import ./pigment { Pigment }

// The picture repeats after this many columns of dots, of which the last few are blank.
pub const panel_width = flipbook.width + 2

// In centimeters. The slicer's smallest is for two frames at 6 m, and its largest for two at 30 m.
pub type DotHeight = Int where 12 <= it <= 60

pub data Mural { frames: Flipbook, dot_height: DotHeight }

pub fn Mural.height(self) -> Int { flipbook.height * @dot_height }

pub fn Mural.pigment_at(self, picket: Size, height: Size) -> Pigment {
  // A slit sweeps backward over these pickets as the car goes forward, so the frames go backward
  // too.
  frame = (-picket).floor_mod(@frames.size)
  x = picket / @frames.size % panel_width
  y = flipbook.height - 1 - height / @dot_height
  if x < flipbook.width and y >= 0 { @frames[frame].dots[y][x] } else { :black }
}
