// How a fence is painted.
import ./picture { Picture }
import ./pigment { Pigment }

pub type Paint = plain(pigment.Pigment) | rainbow | picture(Picture)

const rainbow: List<pigment.Pigment> = [:red, :orange, :yellow, :green, :blue, :pink]

// A point on a picket. Pickets are numbered from the start line.
pub data Spot { picket: Size, height: Size }

// `picket_count` is how many whole pickets the fence has in a lap.
pub fn Paint.pigment_at(self, spot: Spot, picket_count: Size) -> pigment.Pigment {
  match self {
    :plain(pigment) => pigment
    :rainbow => rainbow[spot.picket % rainbow.size]
    :picture(picture) => picture.pigment_at(spot.picket, spot.height, picket_count)
  }
}

pub fn Paint.title(self) -> Text {
  match self {
    :plain(pigment) => pigment.name
    :rainbow => "rainbow"
    :picture(_) => "picture"
  }
}

// The paint that the paint key changes this one to.
pub fn Paint.next(self) -> Paint {
  :plain(pigment) = self else return :plain(:white)
  if pigment.Pigment.all.get(Int(pigment) + 1) is some(next) { :plain(next) } else { :rainbow }
}

test "a rainbow gives each picket the next color" {
  painted = [0, 1, 5, 6].map(picket => Paint.rainbow.pigment_at(Spot { picket, height: 0 }, 7))
  expect painted == [:red, :orange, :pink, :red]
}

test "the paints go round in a circle" {
  expect Paint.plain(:white).next() == :plain(:yellow)
  expect Paint.plain(:black).next() == :rainbow
  expect Paint.rainbow.next() == :plain(:white)
}
