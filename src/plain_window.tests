// A slow, plain model of rule 1, for tests to compare whole screens with.
//
// The program follows each line of sight outward until it meets a picket. This paints the country,
// and then each fence over it, farthest first. It borrows the country, the haze and the pigments'
// colors, but has to keep its own geometry, or one slip would change both.
import colors { Color }
import extra/tui
import ./country
import ./fence { Fence }
import ./picture { Picture }
import ./pigment { Pigment }
import ./road { Position, Sight }

// Rows of pixels, from the top down. Each cell of the screen has two.
pub type Image = List<List<Color>>

pub fn paint(fences: [Fence], position: Position, columns: Size, rows: Size) -> Image {
  ground_rows = rows * 2 / 5
  sights = List
    .filled_by(2 * rows, up => List.filled_by(columns, across => {
      Sight { position, column: across - columns / 2, row: up - 2 * ground_rows }
    }))
    .reversed()

  var image = sights.map(line => line.map(sight => country.color_seen(sight)))
  for fence in fences.sorted_by(fence => -fence.distance) {
    slivers = lay_out(fence)
    for y, line in sights {
      for x, sight in line {
        height = 90 + sight.row * fence.distance
        foot = position + sight.column * fence.distance - (height * fence.lean).floor_div(100)
        if slivers[foot.floor_mod(43_200)] is some(sliver) and 0 <= height < sliver.top {
          pigment = pigment_on(fence, sliver.picket, height)
          image[y][x] = country.through_haze(pigment.color, fence.distance)
        }
      }
    }
  }

  image
}

// One centimeter of a picket's width.
data Sliver { picket: Int, top: Int }

// What stands on each centimeter of the ground, from the start line on.
fn lay_out(fence: Fence) -> List<Sliver?> {
  gap = fence.spacing * fence.openness / 60
  width = fence.spacing - gap

  // A point rises from both edges at 45 degrees.
  shoulder = fence.height - (width - 1) / 2
  tops = List.filled_by(width, across => {
    if fence.openness == 0 { fence.height } else { shoulder + min(across, width - 1 - across) }
  })

  var slivers = List<Sliver?>(), picket = 0
  while slivers.size < 43_200 {
    slivers.grow_by(gap, none)
    for top in tops { slivers.push(Sliver { picket, top }) }
    picket += 1
  }

  slivers
}

const rainbow: List<Pigment> = [:red, :orange, :yellow, :green, :blue, :pink]

fn pigment_on(fence: Fence, picket: Int, height: Int) -> Pigment {
  match fence.paint {
    :plain(pigment) => pigment
    :rainbow => rainbow[picket % 6]
    :picture(picture) => dot_on(picture, fence.spacing, picket, height) else :black
  }
}

// Each column of dots has a picket for the first frame, and then for the others from the last back.
fn dot_on(picture: Picture, spacing: Int, picket: Int, height: Int) -> Pigment? {
  count = picture.frames.size
  var x = 0, place = picket % (13 * count)

  // A copy is left out if its last column of dots would end past the start line.
  if (picket - place + 11 * count) * spacing > 43_200 { return none }

  while place >= count { (x, place) = (x + 1, place - count) }
  drawing = picture.frames[if place == 0 { 0 } else { count - place }]

  var top = 0
  for dots in reverse drawing.dots {
    top += picture.dot_height
    if height < top { return dots.get(x) }
  }

  none
}

// What these rows of a screen that's in color look like.
pub fn read_off(screen: [List<tui.Run>]) -> Image {
  var image = Image()
  for runs in screen {
    var upper = List<Color>(), lower = List<Color>()
    for run in runs {
      for glyph in run.text.chars {
        upper.push(color_of(match glyph {
          '▀' => run.style.color
          ' ' => run.style.background
          else => panic("the window has a stray character")
        }))

        lower.push(color_of(run.style.background))
      }
    }

    image += [upper, lower]
  }

  image
}

fn color_of(color: tui.Color) -> Color {
  :rgb(red, green, blue) = color else panic("part of the window isn't painted")
  colors.rgb(red, green, blue)
}
