// The toy's state, and what the user can do to it.
import ./car { Car }
import ./drive { Drive }
import ./drive_file { DriveFile }
import ./fence { Adjustment, Fence }
import ./flipbook { Flipbook }
import ./pair { Pair, far_index }
import ./road { Distance }
import ./roadside { Direction, Roadside, is_beyond, without }
import ./scene { Scene }
import ./sketchpad { Sketchpad, Stroke }
import ./slicer
import ./slicing_words
import ./tuning

const first_distance = 8

// What the user is told until the next key.
pub type Notice = news(Text) | refusal(Text) | question(Question)

// What q may ask before it quits.
pub table Question | words: Str {
  not_saved        | "Not saved. Press w to save, or q again to quit."
  scene            | "A scene replaced unsaved fences. Press u to go back, or q again to quit."
  file             | "Your file has changed. Press w to save, or q again to quit."
}

// How things were before a change, for undo.
data Snapshot { roadside: Roadside, picked: Size, pad: Sketchpad }
  where picked < max(roadside.fences.size, 1)

// What the user would mind losing.
data Work { roadside: Roadside, frames: Flipbook }

pub type App {
  pub car: Car = Car {},
  pub is_drawing: Bool = false,
  pub is_showing_help: Bool = false,
  pub notice: Notice? = none,
  pub file: DriveFile? = none,
  pub readonly roadside: Roadside,
  pub readonly picked: Size = 0,  // an index into the fences
  pub readonly pad: Sketchpad,
  // The App is copied at every tick, and these are frozen so that they aren't.
  history: Frozen<List<Frozen<Snapshot>>> = Frozen.of([]),
  saved: Frozen<Work>,  // as of the last save, or else the start
  // The first unsaved fences that a scene has replaced since then, as an index into the history.
  replaced_at: Size? = none,
}
  // If there are any fences, one of them is picked.
  claim @picked < max(@roadside.fences.size, 1)

  // The fences that a scene replaced are still unsaved, and undo can still bring them back.
  claim if @replaced_at is some(at) {
    at < @history.size and not is_kept(@history[at].roadside, @saved)
  }

// What the user can do that undo takes back.
pub type Change =
  | visit(Scene)
  | plant
  | pull_up
  | move(Direction)
  | adjust(Adjustment)
  | sketch(Stroke)
  | slice

pub fn App.new(take roadside: Roadside) -> App {
  App.of(Drive { car: Car {}, roadside, picked: 0, frames: flipbook.gull })
}

pub fn App.of(take drive: Drive) -> App {
  claim result.drive() == old drive
  claim result.saved.roadside == result.roadside and result.saved.frames == result.pad.frames
  claim result.replaced_at is none

  Drive { car, roadside, picked, frames } = take drive
  saved = Frozen.of(Work { roadside, frames })
  App { car, roadside, picked, pad: Sketchpad.of(frames), saved }
}

// All that a file keeps.
pub fn App.drive(self) -> Drive {
  Drive { car: @car, roadside: @roadside, picked: @picked, frames: @pad.frames }
}

pub fn App.apply(edit self, change: Change) {
  // Each change does its own job to the fences, and nothing else.
  claim match change {
    :visit(scene) => @roadside == scene.roadside()
    :plant => has_planted(old self, self)
    :pull_up => has_pulled_up(old self, self)
    :move(direction) => has_moved(old self, self, direction)
    :adjust(_) => spares_unpicked(old self, self)
    :sketch(_) => @roadside == old @roadside
    :slice => has_sliced(old self, self)
  }

  // Slicing never paints over the picked slats of a picture in tune, whatever else is planted.
  claim if change is :slice and has_playing_slats_picked(old self) {
    @picked_fence()?.paint == (old self).picked_fence()?.paint and has_playing_slats_picked(self)
  }

  // A fence is only ever lost by pulling it up, or by going to a scene.
  claim change is :pull_up | :visit(_) or @roadside.fences.size >= old @roadside.fences.size

  // No change moves the car, and only drawing touches the user's frames.
  claim @car == old @car and (change is :sketch(_) or @pad == old @pad)

  // A scene that replaces unsaved fences is remembered, and no later change forgets it.
  claim if old @replaced_at is none and change is :visit(_) and not is_kept(old @roadside, @saved) {
    @replaced_at == old @history.size
  } else {
    @replaced_at == old @replaced_at
  }

  claim @saved == old @saved
  claim never panics

  before = Frozen.of(Snapshot { roadside: @roadside, picked: @picked, pad: @pad })
  match change {
    :visit(scene) => @visit(scene)
    :plant => @plant()
    :pull_up => @pull_up()
    :move(direction) => @move(direction)
    :adjust(adjustment) => @adjust(adjustment)
    :sketch(stroke) => @sketch(stroke)
    // A misfit is mended by moving fences, unless there's only one frame.
    :slice => if @slice() or @pad.frames.size > 1 { @is_drawing = false }
  }

  if @roadside != before.roadside or @pad.frames != before.pad.frames {
    @history.edit_value(history => history.push(before))
    if change is :visit(_) and @replaced_at is none and @are_unsaved(before.roadside) {
      @replaced_at = @history.size - 1
    }
  }
}

// The picked fence is new and the others are as they were, unless there was no room at all.
spec fn has_planted(before: App, after: App) -> Bool {
  if every place: Distance { not before.roadside.is_free(place) } {
    return after.roadside == before.roadside and after.notice is some(:refusal(_))
  }

  after.picked_fence() is some(fence)
    and fence == Fence.new(fence.distance)
    and unpicked(after) == before.roadside.fences
}

spec fn has_pulled_up(before: App, after: App) -> Bool { after.roadside.fences == unpicked(before) }

// The picked fence has gone that way, and is otherwise the same, unless there was no room for it.
spec fn has_moved(before: App, after: App, direction: Direction) -> Bool {
  fence = before.picked_fence() else return after.roadside == before.roadside
  has_room = any place: Distance {
    before.roadside.is_free(place) and is_beyond(place, fence.distance, direction)
  }

  if not has_room {
    return after.roadside == before.roadside and after.notice is some(:refusal(_))
  }

  after.picked_fence() is some(moved)
    and moved == Fence { ..fence, distance: moved.distance }
    and is_beyond(moved.distance, fence.distance, direction)
    and spares_unpicked(before, after)
}

// The user's frames are on the picked pair, which is then in tune, and every other fence is as it
// was. Only if they won't fit is the user refused, and then no fence has changed.
spec fn has_sliced(before: App, after: App) -> Bool {
  (was, now) = (before.roadside.fences, after.roadside.fences)
  is_refused = after.notice is some(:refusal(_)) and now == was

  far = far_index(before.roadside, before.picked)
  near = far - 1
  if far >= was.size { return is_refused }

  if slicer.fit(was[near].distance, was[far].distance, before.pad.frames) returns fit {
    after.notice is some(:news(_))
      and after.picked == before.picked
      and now.size == was.size
      and now == was[..near] + [now[near], now[far]] + was[far + 1..]
      and slicer.is_rebuilt(was[near], was[far], now[near], now[far], fit)
      and now[far].paint is :picture(picture)
      and picture.frames == before.pad.frames
      and tuning.judge(now[near], now[far], picture) is :in_tune(_)
  } else {
    is_refused
  }
}

spec fn has_playing_slats_picked(app: App) -> Bool {
  (fences, picked) = (app.roadside.fences, app.picked)
  picked + 1 < fences.size and tuning.plays(fences[picked], fences[picked + 1])
}

spec fn spares_unpicked(before: App, after: App) -> Bool { unpicked(after) == unpicked(before) }

spec fn unpicked(app: App) -> [Fence] {
  if app.picked_fence() is none { [] } else { without(app.roadside.fences, app.picked) }
}

pub fn App.undo(edit self) {
  // Driving isn't undone, and nor is saving.
  claim @car == old @car and @saved == old @saved

  // It never sets the user up to draw what they didn't choose, or changes the easel unseen.
  claim @pad.ink == old @pad.ink and (old @pad.is_pen_down or not @pad.is_pen_down)
  claim @is_drawing or @pad == old @pad

  // A scene that replaced unsaved fences is remembered until that very key is undone.
  claim @replaced_at == if old @replaced_at == @history.size { none } else { old @replaced_at }

  before =
    @history.edit_value(history => history.pop()) else return @refuse("There's nothing to undo.")
  if @replaced_at == @history.size { @replaced_at = none }

  // Go to the screen that shows the change, so that nothing is undone unseen.
  @is_drawing = @pad.frames != before.pad.frames
  (@roadside, @picked) = (before.roadside, before.picked)
  if @is_drawing { @pad.go_back_to(before.pad) }
}

// Nothing calls this. It's here for its claim, which can't itself make calls that edit the App.
pub fn one_undo_takes_back_a_slice(before: App) -> Bool {
  claim result

  var app = copy before
  app.apply(:slice)
  if app.drive() != before.drive() { app.undo() }
  app.drive() == before.drive() and app.history == before.history
}

pub fn App.save(edit self) {
  claim @drive() == (old self).drive() and @history == old @history

  // The work counts as saved only if this very drive was written.
  claim before drive_file.save(_, drive) { drive == (old self).drive() }
  claim if drive_file.save returned _ {
    @notice is some(:news(_))
      and @saved.roadside == @roadside
      and @saved.frames == @pad.frames
      and @replaced_at is none
  } else {
    @notice is some(:refusal(_)) and @saved == old @saved and @replaced_at == old @replaced_at
  }

  (file, news) = drive_file.save(@file, @drive()) catch e {
    return @refuse("Can't save: {e.unquoted().trim_prefix("./")}.")
  }

  @file = file
  @saved = Frozen.of(Work { roadside: @roadside, frames: @pad.frames })
  @replaced_at = none
  @notice = :news(news)
}

// Returns false if the user has to be asked first.
pub fn App.ask_to_quit(edit self) -> Bool {
  // It asks one question at most, which is the first that applies.
  claim if old @notice is some(:question(_)) {
    result
  } else if @pad.frames != @saved.frames or not is_kept(@roadside, @saved) {
    not result and @notice == :question(:not_saved)
  } else if @replaced_at is not none {
    not result and @notice == :question(:scene)
  } else if @file is none or DriveFile.has_changed returned false {
    result
  } else {
    DriveFile.has_changed returned true and not result and @notice == :question(:file)
  }

  claim before DriveFile.has_changed(file) { old @file == file }
  claim never uses files except [files.read]

  if @notice is some(:question(_)) { return true }
  question = @question() else return true
  @notice = :question(question)
  false
}

// Whether these fences can be had again, from the file or with a scene's key.
spec fn is_kept(roadside: Roadside, saved: Work) -> Bool {
  roadside == saved.roadside or any scene: Scene { roadside == scene.roadside() }
}

fn App.question(self) -> Question? {
  if @pad.frames != @saved.frames or @are_unsaved(@roadside) { return :not_saved }
  if @replaced_at is not none { return :scene }
  if @file is some(file) and file.has_changed() { return :file }
  none
}

fn App.are_unsaved(self, fences: Roadside) -> Bool {
  fences != @saved.roadside and not Scene.all.any(scene => scene.roadside() == fences)
}

fn App.visit(edit self, scene: Scene) {
  @roadside = scene.roadside()
  @picked = 0
}

pub fn App.picked_fence(self) -> Fence? { @roadside.fences.get(@picked) }

pub fn App.pair(self) -> Pair? { Pair.around(@roadside, @picked) }

pub fn App.pick(edit self, direction: Direction) {
  match direction {
    :nearer => if @picked > 0 { @picked -= 1 }
    :farther => if @picked + 1 < @roadside.fences.size { @picked += 1 }
  }
}

fn App.plant(edit self) {
  distance = @place_to_plant() else return @refuse("Every row has a fence in it already.")
  @picked = @roadside.plant(Fence.new(distance))
}

// Behind the picked fence if there's room, and otherwise in front of it.
fn App.place_to_plant(self) -> Distance? {
  fence = @picked_fence() else return first_distance
  @roadside.next_free(fence.distance, :farther) else @roadside.next_free(fence.distance, :nearer)
}

fn App.pull_up(edit self) {
  if @roadside.fences.is_empty() { return }
  _ = @roadside.remove(@picked)
  @picked = max(@picked - 1, 0)
}

fn App.move(edit self, direction: Direction) {
  fence = @picked_fence() else return
  distance = @roadside.next_free(fence.distance, direction)
    else return @refuse("There's no free row any {direction}.")

  @picked = @roadside.move(@picked, distance)
}

fn App.adjust(edit self, adjustment: Adjustment) {
  var fence = @picked_fence() else return
  fence.adjust(adjustment)
  @roadside.rebuild(fence)
}

fn App.sketch(edit self, stroke: Stroke) {
  @pad.apply(stroke) catch refusal { @refuse(refusal.explanation()) }
}

// Slices the frames onto the picked pair of fences. Returns false if they won't fit.
fn App.slice(edit self) -> Bool {
  // If they won't, the user is told why, and the fences stay as they were.
  claim if not result { @notice is some(:refusal(_)) and @roadside == old @roadside }
  claim has_sliced(old self, self)

  pair = @pair() else {
    @refuse(slicing_words.no_pair)
    return false
  }

  sliced = slicer.refit(pair, @pad.frames) catch reason {
    @refuse(slicing_words.refusal(reason, pair, @pad.frames.size, @roadside))
    return false
  }

  @roadside.rebuild(sliced.near)
  @roadside.rebuild(sliced.far)
  @notice = :news(slicing_words.news(sliced, @pad.frames.size, @roadside))
  true
}

fn App.refuse(edit self, reason: Str) { @notice = :refusal(reason) }
