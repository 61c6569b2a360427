// The user's work, which is the fences and the frames, and the ways to edit it.
import ./fence { Adjustment, Fence }
import ./flipbook { Flipbook }
import ./pair { Pair }
import ./road { Distance }
import ./roadside { Direction, Roadside }
import ./scene { Scene }
import ./sketchpad { Sketchpad, Stroke }
import ./slicer
import ./slicing_words

const first_distance = 8

pub type Work {
  pub readonly roadside: Roadside,
  pub readonly picked: Size,  // an index into the fences
  pub readonly pad: Sketchpad,
}
  // If there are any fences, one of them is picked.
  claim @picked < max(@roadside.fences.size, 1)

// Why an edit wasn't made, in words for the user.
pub data Refusal { reason: Text }

pub fn Work.new(take roadside: Roadside, picked: Size, take frames: Flipbook) -> Work {
  proved require picked < max(roadside.fences.size, 1)

  Work { roadside, picked, pad: Sketchpad.of(frames) }
}

// Which fence is picked and where the pen is don't count.
pub fn Work.differs_from(self, other: Work) -> Bool {
  @roadside != other.roadside or @pad.frames != other.pad.frames
}

pub fn Work.picked_fence(self) -> Fence? { @roadside.fences.get(@picked) }

pub fn Work.pair(self) -> Pair? { Pair.around(@roadside, @picked) }

pub fn Work.pick(edit self, direction: Direction) {
  match direction {
    :nearer => if @picked > 0 { @picked -= 1 }
    :farther => if @picked + 1 < @roadside.fences.size { @picked += 1 }
  }
}

pub fn Work.visit(edit self, scene: Scene) {
  @roadside = scene.roadside()
  @picked = 0
}

pub fn Work.plant(edit self) {
  distance = @place_to_plant() else fail Refusal { reason: "Every row has a fence in it already." }
  @picked = @roadside.plant(Fence.new(distance))
}

// Behind the picked fence if there's room, and otherwise in front of it.
fn Work.place_to_plant(self) -> Distance? {
  fence = @picked_fence() else return first_distance
  @roadside.next_free(fence.distance, :farther) else @roadside.next_free(fence.distance, :nearer)
}

pub fn Work.pull_up(edit self) {
  if @roadside.fences.is_empty() { return }
  _ = @roadside.remove(@picked)
  @picked = max(@picked - 1, 0)
}

pub fn Work.move(edit self, direction: Direction) {
  fence = @picked_fence() else return
  distance = @roadside.next_free(fence.distance, direction)
    else fail Refusal { reason: "There's no free row any {direction}." }

  @picked = @roadside.move(@picked, distance)
}

pub fn Work.adjust(edit self, adjustment: Adjustment) {
  var fence = @picked_fence() else return
  fence.adjust(adjustment)
  @roadside.rebuild(fence)
}

pub fn Work.sketch(edit self, stroke: Stroke) {
  @pad.apply(stroke) catch refusal { fail Refusal { reason: refusal.explanation() } }
}

// Slices the frames onto the pair, and returns the news of that.
pub fn Work.slice(edit self) -> Text {
  // If they won't fit, the fences stay as they were.
  claim if fails { @roadside == old @roadside }

  pair = @pair() else fail Refusal { reason: slicing_words.no_pair }
  sliced = slicer.refit(pair, @pad.frames) catch misfit {
    fail Refusal { reason: slicing_words.refusal(misfit, pair, @pad.frames.size, @roadside) }
  }

  @roadside.rebuild(sliced.near)
  @roadside.rebuild(sliced.far)
  slicing_words.news(sliced, @pad.frames.size, @roadside)
}

// The pen only goes back if the frames do.
pub fn Work.go_back_to(edit self, earlier: Work) {
  (@roadside, @picked) = (earlier.roadside, earlier.picked)
  if @pad.frames != earlier.pad.frames { @pad.go_back_to(earlier.pad) }
}
