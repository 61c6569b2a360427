// The colors that pickets can be painted.
import colors { Color, rgb }

pub table Pigment | color: Color {
  white           | rgb(250, 246, 232)
  yellow          | rgb(255, 208, 64)
  orange          | rgb(250, 140, 48)
  red             | rgb(220, 56, 56)
  pink            | rgb(246, 140, 196)
  blue            | rgb(72, 170, 255)
  green           | rgb(110, 220, 100)
  black           | rgb(20, 18, 26)
}

pub type Paint = plain(Pigment) | rainbow

const rainbow: List<Pigment> = [:red, :orange, :yellow, :green, :blue, :pink]

// A point on a picket. Pickets are numbered from the start line.
pub data Spot { picket: Size, height: Size }

pub fn Paint.pigment_at(self, spot: Spot) -> Pigment {
  match self {
    :plain(pigment) => pigment
    :rainbow => rainbow[spot.picket % rainbow.size]
  }
}

pub fn Paint.title(self) -> Text {
  match self {
    :plain(pigment) => pigment.name
    :rainbow => "rainbow"
  }
}

// The paint that the paint key changes this one to.
pub fn Paint.next(self) -> Paint {
  :plain(pigment) = self else return :plain(:white)
  if Pigment.all.get(Int(pigment) + 1) is some(next) { :plain(next) } else { :rainbow }
}

test "a rainbow gives each picket the next color" {
  painted = [0, 1, 5, 6].map(picket => Paint.rainbow.pigment_at(Spot { picket, height: 0 }))
  expect painted == [:red, :orange, :pink, :red]
}

test "the paints go round in a circle" {
  expect Paint.plain(:white).next() == :plain(:yellow)
  expect Paint.plain(:black).next() == :rainbow
  expect Paint.rainbow.next() == :plain(:white)
}
