// The toy's state, and what the user can do to it.
import ./car { Car }
import ./fence { Adjustment, Fence }
import ./road { Distance }
import ./roadside { Direction, Roadside }
import ./scene { Scene }
import ./sketchpad { Sketchpad, Stroke }
import ./slicer

const first_distance = 8

// What the user is told until the next key.
pub type Notice = news(Text) | refusal(Text)

// All that undo brings back.
data Snapshot { roadside: Roadside, selected: Size, pad: Sketchpad }
  where selected < max(roadside.fences.size, 1)

pub type App {
  pub car: Car = Car {},
  pub is_drawing: Bool = false,
  pub is_showing_help: Bool = false,
  pub notice: Notice? = none,
  pub readonly roadside: Roadside,
  pub readonly selected: Size = 0,  // an index into the fences
  pub readonly pad: Sketchpad = Sketchpad.new(),
  // The App is copied at every tick, and these are frozen so that the history isn't.
  history: Frozen<List<Frozen<Snapshot>>> = Frozen.of([]),
}
  // If there are any fences, one of them is selected.
  claim @selected < max(@roadside.fences.size, 1)

// What the user can do that undo takes back.
pub type Change =
  | visit(Scene)
  | plant
  | pull_up
  | move(Direction)
  | adjust(Adjustment)
  | sketch(Stroke)
  | slice

pub fn App.new(take roadside: Roadside) -> App { App { roadside } }

pub fn App.apply(edit self, change: Change) {
  before = Frozen.of(Snapshot { roadside: @roadside, selected: @selected, pad: @pad })
  match change {
    :visit(scene) => @visit(scene)
    :plant => @plant()
    :pull_up => @pull_up()
    :move(direction) => @move(direction)
    :adjust(adjustment) => @adjust(adjustment)
    :sketch(stroke) => @sketch(stroke)
    // A misfit is mended by moving fences, unless there's only one frame.
    :slice => if @slice() or @pad.frames.size > 1 { @is_drawing = false }
  }

  if @roadside != before.roadside or @pad.frames != before.pad.frames {
    @history.edit_value(history => history.push(before))
  }
}

pub fn App.undo(edit self) {
  before =
    @history.edit_value(history => history.pop()) else return @refuse("There's nothing to undo.")

  // Go to the screen that shows the change, so that nothing is undone unseen.
  @is_drawing = @pad.frames != before.pad.frames
  (@roadside, @selected, @pad) = (before.roadside, before.selected, before.pad)
}

fn App.visit(edit self, scene: Scene) {
  @roadside = scene.roadside()
  @selected = 0
}

pub fn App.selected_fence(self) -> Fence? { @roadside.fences.get(@selected) }

// The selected fence is paired with the one in front of it, or if it's the nearest, the one behind.
// Returns the index of the nearer of the two.
pub fn App.pair_index(self) -> Size? {
  if @roadside.fences.size < 2 { none } else { max(@selected - 1, 0) }
}

pub fn App.select(edit self, direction: Direction) {
  match direction {
    :nearer => if @selected > 0 { @selected -= 1 }
    :farther => if @selected + 1 < @roadside.fences.size { @selected += 1 }
  }
}

fn App.plant(edit self) {
  distance = @place_to_plant() else return @refuse("Every row has a fence in it already.")
  @selected = @roadside.plant(Fence.new(distance))
}

// Behind the selected fence if there's room, and otherwise in front of it.
fn App.place_to_plant(self) -> Distance? {
  fence = @selected_fence() else return first_distance
  @roadside.next_free(fence.distance, :farther) else @roadside.next_free(fence.distance, :nearer)
}

fn App.pull_up(edit self) {
  if @roadside.fences.is_empty() { return }
  _ = @roadside.remove(@selected)
  @selected = max(@selected - 1, 0)
}

fn App.move(edit self, direction: Direction) {
  fence = @selected_fence() else return
  distance = @roadside.next_free(fence.distance, direction)
    else return @refuse("There's no free row any {direction}.")

  @selected = @roadside.move(@selected, distance)
}

fn App.adjust(edit self, adjustment: Adjustment) {
  var fence = @selected_fence() else return
  fence.adjust(adjustment)
  @roadside.rebuild(@selected, fence)
}

fn App.sketch(edit self, stroke: Stroke) {
  @pad.apply(stroke) catch refusal { @refuse(refusal.explanation()) }
}

// Slices the frames onto the selected pair of fences. Returns false if they won't fit.
fn App.slice(edit self) -> Bool {
  // If they won't, the user is told why, and the fences stay as they were.
  claim if not result { @notice is some(:refusal(_)) and @roadside == old @roadside }

  index = @pair_index() else {
    @refuse("A picture takes two fences: one to paint, and a nearer one to look through.")
    return false
  }

  (near, far) = (@roadside.fences[index].distance, @roadside.fences[index + 1].distance)
  frames = @pad.frames
  fit = slicer.fit(near, far, frames) catch reason {
    @refuse(slicer.explain(reason, near, far, frames.size))
    return false
  }

  @roadside.rebuild(index, fit.slats)
  @roadside.rebuild(index + 1, fit.picture)
  var news = "Sliced {frames.size} frames onto the fence at {far} m, with slats every {fit.slats.spacing} cm at {near} m."
  if index > 0 {
    news.add(" Fences in front of the slats may hide some of the picture.")
  }

  @notice = :news(news)
  true
}

fn App.refuse(edit self, reason: Str) { @notice = :refusal(reason) }
