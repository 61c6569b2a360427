// All that a file keeps, and how it's written as text. README.md has the form.
import ./car { Car }
import ./fence { Fence, full_openness }
import ./flipbook { Flipbook }
import ./roadside { Roadside }
import ./work { Work }

// It's the car, and the Work without its pen.
pub data Drive { car: Car, roadside: Roadside, picked: Size, frames: Flipbook }
  where picked < max(roadside.fences.size, 1)

// The drive that the toy starts with, past these fences.
pub fn Drive.new(take roadside: Roadside) -> Drive {
  Drive { car: Car {}, roadside, picked: 0, frames: flipbook.gull }
}

pub fn Drive.of(car: Car, work: Work) -> Drive {
  Drive { car, roadside: work.roadside, picked: work.picked, frames: work.pad.frames }
}

pub fn Drive.to_text(self) -> Text {
  motion = if @car.is_parked { "parked" } else { "driving" }
  var text = "fences 1\ncar at {@car.position} speed {@car.speed} {motion}\n"
  for index, fence in @roadside.fences { text.add(fence_text(fence, is_picked: index == @picked)) }

  text + "easel\n" + flipbook.to_art(@frames)
}

fn fence_text(fence: Fence, is_picked: Bool) -> Text {
  line = "fence {fence.distance} spacing {fence.spacing} "
    + "gap {fence.openness}/{full_openness} lean {fence.lean} "
    + "height {fence.height} paint {fence.paint.title()}"

  ending = if is_picked { " picked\n" } else { "\n" }
  :picture(picture) = fence.paint else return line + ending
  "{line} {picture.dot_height}{ending}{flipbook.to_art(picture.frames)}"
}
