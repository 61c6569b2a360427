import ./flipbook { Drawing }
import ./picture { Picture }
import ./pigment { Pigment }
import ./samples { gull_art, gull_file }
import ./scene { Scene }

fn parked_at(roadside: Roadside) -> Drive {
  Drive { car: Car { is_parked: true }, roadside, picked: 0, frames: flipbook.gull }
}

test "a drive is written as the car, its fences and the easel" {
  expect parked_at(Scene.gull.roadside()).to_text() == gull_file and gull_file.lines().size == 21
  expect parked_at(Roadside.of([])).to_text()
    == "fences 1\ncar at 0 speed 2 parked\neasel\n{gull_art}"
}

test "every setting and every ink is written" {
  var inks = Drawing {}
  for x, pigment in Pigment.all { inks.dots[0][x] = pigment }
  picture = Picture { frames: flipbook.gull, dot_height: 60 }
  roadside = Roadside.of([
    Fence {
      distance: 30,
      spacing: 400,
      height: 500,
      openness: 50,
      lean: 100,
      paint: :picture(picture),
    },
    Fence { distance: 3, spacing: 2, height: 20, openness: 1, lean: -100, paint: :rainbow },
  ])

  car = Car { position: 43_199, speed: -12 }
  expect Drive { car, roadside, picked: 1, frames: [inks] }.to_text() == """
    fences 1
    car at 43199 speed -12 driving
    fence 3 spacing 2 gap 1/60 lean -100 height 20 paint rainbow
    fence 30 spacing 400 gap 50/60 lean 100 height 500 paint picture 60 picked
    {gull_art}easel
    wyorpbg....
    {"...........\n".repeat(7)}
    """
}
