// All that's kept of a drive, and how it's written as text. README.md has the form.
import ./car { Car }
import ./fence { Fence }
import ./flipbook { Flipbook }
import ./roadside { Roadside }

pub data Drive { car: Car, roadside: Roadside, picked: Size, frames: Flipbook }
  where picked < max(roadside.fences.size, 1)

pub fn Drive.to_text(self) -> Text {
  motion = if @car.is_parked { "parked" } else { "driving" }
  var text = "fences 1\ncar at {@car.position} speed {@car.speed} {motion}\n"
  for index, fence in @roadside.fences { text.add(fence_text(fence, is_picked: index == @picked)) }

  text + "easel\n" + flipbook.to_art(@frames)
}

fn fence_text(fence: Fence, is_picked: Bool) -> Text {
  line = "fence {fence.distance} spacing {fence.spacing} gap {fence.openness}/60 lean {fence.lean} "
    + "height {fence.height} paint {fence.paint.title()}"

  ending = if is_picked { " picked\n" } else { "\n" }
  :picture(picture) = fence.paint else return line + ending
  "{line} {picture.dot_height}{ending}{flipbook.to_art(picture.frames)}"
}
