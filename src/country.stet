// What's behind the fences: a meadow, farms, hills and the sky. It's evening, so that white pickets
// stand out against all of it.
import colors { Color, rgb }
import math { tau }
import ./road { Sight }

// How many meters away each layer is. They all divide the lap, so each loops with no seam.
const farm_distance = 40
const hill_distance = 90
const cloud_distance = 144
const mountain_distance = 180

// The dark colors here are strong ones, since a 256-color terminal turns muted ones gray.
const haze = rgb(108, 118, 174)
const leaves = rgb(4, 70, 20)

const oak: List<Text> = [
  "   llLL   ", " llllLLLL ", "lllllllLLl", "llllllllll", " llllllll ", "    tt    ", "    tt    ",
]

const poplar: List<Text> = [" L ", " L ", "llL", "llL", "llL", "lll", "lll", "lll", " l ", " t "]

const barn: List<Text> = [
  "    sss    ", "  ssbbbss  ", "ssbbbwbbbss", " bbbbbbbbb ", " bbbtttbbb ", " bbbtttbbb ",
]

const cloud: List<Text> = ["      cccc        ", "   ccccccccc ccc  ", "cccccccccccccccccc"]

table art_color(letter: u8) -> Color? {
  'l'  => leaves
  'L'  => rgb(24, 118, 36)
  't'  => rgb(56, 38, 32)
  'b'  => rgb(156, 40, 34)
  's'  => rgb(50, 46, 60)
  'w'  => rgb(255, 214, 120)
  'c'  => rgb(150, 136, 184)
  else => none
}

// The farmland is divided into plots this many pixels wide, each of which may have a landmark.
const plot_width = 12
const cloud_spacing = 50

pub fn color_seen(sight: Sight) -> Color {
  if sight.row < 0 { return meadow(sight) }
  if farms(sight) is some(color) { return color }
  if is_below_ridge(sight, hill_distance, 5.0) { return rgb(20, 92, 92) }
  if is_below_ridge(sight, mountain_distance, 9.0) { return rgb(74, 70, 134) }
  clouds(sight) else sky(sight)
}

// As a percentage. With more, a 16-color terminal shows white ink and black paper as the same blue.
const max_haze = 48

// How a color looks from this far away.
pub fn through_haze(color: Color, distance: road.Distance) -> Color {
  mix(color, haze, min(2 * distance, max_haze))
}

fn meadow(sight: Sight) -> Color {
  require sight.row < 0

  distance = road.eye_height.ceil_div(-sight.row)
  patch = noise(column_in_layer(sight, distance), sight.row)
  if patch % 89 == 0 { return rgb(196, 180, 84) }
  grass = if patch % 7 == 0 { rgb(22, 108, 24) } else { rgb(14, 88, 20) }
  mix(grass, rgb(84, 130, 36), distance)
}

fn farms(sight: Sight) -> Color? {
  if sight.row == 0 { return leaves }
  column = column_in_layer(sight, farm_distance)
  (across, up) = (column % plot_width, sight.row - 1)
  match noise(column / plot_width, 0) % 9 {
    0 | 1 => art_pixel(oak, across, up)
    2 | 3 => art_pixel(poplar, across % 6, up)
    4 => art_pixel(barn, across, up)
    else => none
  }
}

fn is_below_ridge(sight: Sight, distance: Int, height: F64) -> Bool {
  angle = tau * F64(column_in_layer(sight, distance) * distance) / F64(road.lap)
  F64(sight.row) < height * (1.0 + 0.4 * (5.0 * angle).sin() + 0.2 * (12.0 * angle).cos())
}

fn clouds(sight: Sight) -> Color? {
  column = column_in_layer(sight, cloud_distance)
  number = column / cloud_spacing
  base = if number % 2 == 0 { 16 + number } else { 24 + 4 * number }
  art_pixel(cloud, column % cloud_spacing, sight.row - base)
}

fn sky(sight: Sight) -> Color {
  // The sun is too far away to move.
  if (sight.column + 24).pow(2) + (sight.row - 16).pow(2) <= 12 { return rgb(255, 196, 110) }
  mix(haze, rgb(26, 24, 128), min(sight.row * 3, 100))
}

// Which of a layer's own columns the line of sight meets.
fn column_in_layer(sight: Sight, distance: Int) -> Int {
  road.wrap(sight.position + sight.column * distance) / distance
}

// The pixel at this offset from the art's lower left corner, if it's painted.
fn art_pixel(art: [Text], across: Int, up: Int) -> Color? {
  line = try art.get(art.size - 1 - up)
  art_color(try line.get(across))
}

// A number that looks random, but is always the same for the same place.
fn noise(x: Int, y: Int) -> Size {
  seed = u32.wrap(x) *% 374_761_393 +% u32.wrap(y) *% 668_265_263
  ((seed ^ (seed >> 13)) *% 1_274_126_177) >> 16
}

fn mix(from: Color, to: Color, percent: Int) -> Color {
  require 0 <= percent <= 100

  rgb(
    mix_channel(from.red(), to.red(), percent),
    mix_channel(from.green(), to.green(), percent),
    mix_channel(from.blue(), to.blue(), percent),
  )
}

fn mix_channel(from: Int, to: Int, percent: Int) -> u8 { u8(from + (to - from) * percent / 100) }

test "every line of sight sees something" (sight: Sight) { expect color_seen(sight).alpha() == 255 }

test "the layers loop with no seam, and no landmark or cloud is cut by the start line" {
  expect road.lap % each(hill_distance, mountain_distance) == 0
  expect road.lap % (farm_distance * plot_width) == 0
  expect road.lap % (cloud_distance * cloud_spacing) == 0
}

test "the farms slide left by a pixel as the car goes 40 cm" (position: road.Position, column: i8) {
  for row in 0..12 {
    later = Sight { position: road.wrap(position + 40), column: Int(column) - 1, row }
    expect farms(later) == farms(Sight { position, column, row })
  }
}
