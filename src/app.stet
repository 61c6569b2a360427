// The toy's state, and what the user can do to it.
import ./car { Car }
import ./change { Change, has_done_its_job, has_playing_slats_picked }
import ./drive { Drive }
import ./drive_file { DriveFile }
import ./flipbook
import ./notice { Notice, Question }
import ./roadside { Direction, Roadside }
import ./scene { Scene }
import ./work { Work }

pub type App {
  pub car: Car = Car {},
  pub is_drawing: Bool = false,
  pub is_showing_help: Bool = false,
  pub notice: Notice? = none,
  pub file: DriveFile? = none,
  pub readonly work: Work,
  // The App is copied at every tick, and these are frozen so that they aren't.
  history: Frozen<List<Frozen<Work>>> = Frozen.of([]),
  saved: Frozen<Work>,  // as of the last save, or else the start
  // The first unsaved fences that a scene has replaced since then, as an index into the history.
  replaced_at: Size? = none,
}
  // The fences that a scene replaced are still unsaved, and undo can still bring them back.
  claim if @replaced_at is some(at) {
    at < @history.size and not is_kept(@history[at].roadside, @saved)
  }

pub fn App.new(take roadside: Roadside) -> App {
  App.of(Drive { car: Car {}, roadside, picked: 0, frames: flipbook.gull })
}

pub fn App.of(take drive: Drive) -> App {
  claim result.drive() == old drive
  claim result.saved.value == result.work
  claim result.replaced_at is none

  Drive { car, roadside, picked, frames } = take drive
  work = Work.new(roadside, picked, frames)
  App { car, work, saved: Frozen.of(work) }
}

// All that a file keeps.
pub fn App.drive(self) -> Drive {
  Drive { car: @car, roadside: @work.roadside, picked: @work.picked, frames: @work.pad.frames }
}

pub fn App.apply(edit self, change: Change) {
  claim has_done_its_job(change, old @work, @work, @notice)

  // Slicing never paints over the picked slats of a picture in tune, whatever else is planted.
  claim if change is :slice and has_playing_slats_picked(old @work) {
    @work.picked_fence()?.paint == (old @work).picked_fence()?.paint
      and has_playing_slats_picked(@work)
  }

  // A fence is only ever lost by pulling it up, or by going to a scene.
  claim change is :pull_up | :visit(_)
    or @work.roadside.fences.size >= old @work.roadside.fences.size

  // No change moves the car, and only drawing touches the user's frames.
  claim @car == old @car and (change is :sketch(_) or @work.pad == old @work.pad)

  // A scene that replaces unsaved fences is remembered, and no later change forgets it.
  claim if old @replaced_at is none
      and change is :visit(_)
      and not is_kept(old @work.roadside, @saved) {
    @replaced_at == old @history.size
  } else {
    @replaced_at == old @replaced_at
  }

  claim @saved == old @saved
  claim never panics

  before = Frozen.of(@work)
  notice = change.apply_to(edit @work)
  if notice is not none { @notice = notice }

  // A picture plays on the road, and a refusal is mended there too, unless there's only one frame.
  if change is :slice and @work.pad.frames.size > 1 { @is_drawing = false }

  if @work.differs_from(before) {
    @history.edit_value(history => history.push(before))
    if change is :visit(_) and @replaced_at is none and @are_unsaved(before.roadside) {
      @replaced_at = @history.size - 1
    }
  }
}

pub fn App.undo(edit self) {
  // Driving isn't undone, and nor is saving.
  claim @car == old @car and @saved == old @saved

  // It never sets the user up to draw what they didn't choose, or changes the easel unseen.
  claim @work.pad.ink == old @work.pad.ink
    and (old @work.pad.is_pen_down or not @work.pad.is_pen_down)
  claim @is_drawing or @work.pad == old @work.pad

  // A scene that replaced unsaved fences is remembered until that very key is undone.
  claim @replaced_at == if old @replaced_at == @history.size { none } else { old @replaced_at }

  before =
    @history.edit_value(history => history.pop()) else return @refuse("There's nothing to undo.")
  if @replaced_at == @history.size { @replaced_at = none }

  // Go to the screen that shows the change, so that nothing is undone unseen.
  @is_drawing = @work.pad.frames != before.pad.frames
  @work.go_back_to(before)
}

// Nothing calls this. It's here for its claim, which can't itself make calls that edit the App.
pub fn one_undo_takes_back_a_slice(before: App) -> Bool {
  claim result

  var app = copy before
  app.apply(:slice)
  if app.drive() != before.drive() { app.undo() }
  app.drive() == before.drive() and app.history == before.history
}

pub fn App.save(edit self) {
  claim @drive() == (old self).drive() and @history == old @history

  // The work counts as saved only if this very drive was written.
  claim before drive_file.save(_, drive) { drive == (old self).drive() }
  claim if drive_file.save returned _ {
    @notice is some(:news(_)) and @saved.value == @work and @replaced_at is none
  } else {
    @notice is some(:refusal(_)) and @saved == old @saved and @replaced_at == old @replaced_at
  }

  (file, news) = drive_file.save(@file, @drive()) catch e {
    return @refuse("Can't save: {e.unquoted().trim_prefix("./")}.")
  }

  @file = file
  @saved = Frozen.of(@work)
  @replaced_at = none
  @notice = :news(news)
}

// Returns false if the user has to be asked first.
pub fn App.ask_to_quit(edit self) -> Bool {
  // It asks one question at most, which is the first that applies.
  claim if old @notice is some(:question(_)) {
    result
  } else if @work.pad.frames != @saved.pad.frames or not is_kept(@work.roadside, @saved) {
    not result and @notice == :question(:not_saved)
  } else if @replaced_at is not none {
    not result and @notice == :question(:scene)
  } else if @file is none or DriveFile.has_changed returned false {
    result
  } else {
    DriveFile.has_changed returned true and not result and @notice == :question(:file)
  }

  claim before DriveFile.has_changed(file) { old @file == file }
  claim never uses files except [files.read]

  if @notice is some(:question(_)) { return true }
  question = @question() else return true
  @notice = :question(question)
  false
}

// Whether these fences can be had again, from the file or with a scene's key.
spec fn is_kept(roadside: Roadside, saved: Work) -> Bool {
  roadside == saved.roadside or any scene: Scene { roadside == scene.roadside() }
}

fn App.question(self) -> Question? {
  if @work.pad.frames != @saved.pad.frames or @are_unsaved(@work.roadside) { return :not_saved }
  if @replaced_at is not none { return :scene }
  if @file is some(file) and file.has_changed() { return :file }
  none
}

fn App.are_unsaved(self, fences: Roadside) -> Bool {
  fences != @saved.roadside and not Scene.all.any(scene => scene.roadside() == fences)
}

pub fn App.pick(edit self, direction: Direction) { @work.pick(direction) }

fn App.refuse(edit self, reason: Str) { @notice = :refusal(reason) }
