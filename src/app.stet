// The toy's state, and what the user can do to it. The claims here cover the modules that it calls.
import ./car { Car }
import ./change { Change, has_done_its_job, has_playing_slats_picked }
import ./drive { Drive }
import ./drive_file { DriveFile }
import ./history { History, Step }
import ./last_save { LastSave, is_kept }
import ./notice { Notice }
import ./quitting { has_scene_replaced_work }
import ./roadside { Direction, Roadside }
import ./work { Work }

pub type App {
  pub car: Car = Car {},
  pub is_drawing: Bool = false,
  pub is_showing_help: Bool = false,
  pub notice: Notice? = none,
  pub readonly work: Work,
  history: History = History(),
  last_save: LastSave,
}
  // No step follows a save that's yet to be made, so a new save leaves them all behind.
  claim every step in @history.steps { step.since_save <= @last_save.number }

  // The fences that q says a scene replaced are still unsaved, and undo can still bring them back.
  claim every step in @history.steps {
    if step.replaced_unsaved_fences and step.since_save == @last_save.number {
      not is_kept(step.before.roadside, @last_save)
    }
  }

pub fn App.new(take roadside: Roadside) -> App { App.of(Drive.new(roadside), none) }

// `file` is where it's to be saved.
pub fn App.of(take drive: Drive, take file: DriveFile?) -> App {
  claim result.drive() == old drive
  claim result.last_save.work.value == result.work and result.history.steps.is_empty()

  Drive { car, roadside, picked, frames } = take drive
  work = Work.new(roadside, picked, frames)
  App { car, work, last_save: LastSave.at_start(work, file) }
}

pub fn App.drive(self) -> Drive { Drive.of(@car, @work) }

pub fn App.pick(edit self, direction: Direction) { @work.pick(direction) }

pub fn App.apply(edit self, change: Change) {
  claim has_done_its_job(change, old @work, @work, @notice)

  // Slicing never paints over the picked slats of a picture in tune, whatever else is planted.
  claim if change is :slice and has_playing_slats_picked(old @work) {
    @work.picked_fence()?.paint == (old @work).picked_fence()?.paint
      and has_playing_slats_picked(@work)
  }

  // No change moves the car, and only drawing touches the user's frames.
  claim @car == old @car and (change is :sketch(_) or @work.pad == old @work.pad)

  // The history gains this very change, unless it came to nothing, and loses none.
  claim if @work.roadside == old @work.roadside and @work.pad.frames == old @work.pad.frames {
    @history == old @history
  } else {
    replaced_unsaved_fences = change is :visit(_) and not is_kept(old @work.roadside, @last_save)
    step = Step { before: old @work, replaced_unsaved_fences, since_save: @last_save.number }
    @history.steps.value == old @history.steps.value + [Frozen.of(step)]
  }

  // A scene that replaces unsaved fences is remembered, and no later change forgets it.
  claim has_scene_replaced_work(@history, @last_save)
    == (has_scene_replaced_work(old @history, @last_save)
      or (change is :visit(_) and not is_kept(old @work.roadside, @last_save)))

  claim identical(@last_save, old @last_save)
  claim never panics

  before = @work
  notice = change.apply_to(edit @work)
  if notice is not none { @notice = notice }

  // A picture plays on the road, and a refusal is mended there too, unless there's only one frame.
  if change is :slice and @work.pad.frames.size > 1 { @is_drawing = false }

  if @work.differs_from(before) {
    replaced_unsaved_fences = change is :visit(_) and @last_save.lacks(before.roadside)
    @history.push(Step { before, replaced_unsaved_fences, since_save: @last_save.number })
  }
}

pub fn App.undo(edit self) {
  // Driving isn't undone, and nor is saving.
  claim @car == old @car and identical(@last_save, old @last_save)

  // It never sets the user up to draw what they didn't choose, or changes the easel unseen.
  claim @work.pad.ink == old @work.pad.ink
    and (old @work.pad.is_pen_down or not @work.pad.is_pen_down)
  claim @is_drawing or @work.pad == old @work.pad

  // Only the last step is forgotten, so q asks about a scene until that very key is undone.
  claim @history.steps.value == (old @history).steps[..max(old @history.steps.size - 1, 0)]

  step = @history.pop() else {
    @notice = :refusal("There's nothing to undo.")
    return
  }

  // Go to the screen that shows the change, so that nothing is undone unseen.
  @is_drawing = @work.pad.frames != step.before.pad.frames
  @work.go_back_to(step.before)
}

// Nothing calls this. It's here for its claim, which can't itself make calls that edit the App.
pub fn one_undo_takes_back_a_slice(before: App) -> Bool {
  claim result

  var app = copy before
  app.apply(:slice)
  if app.drive() != before.drive() { app.undo() }
  app.drive() == before.drive() and app.history == before.history
}

pub fn App.save(edit self) {
  claim @drive() == (old self).drive() and @history == old @history

  // The work counts as saved only if this very drive was written.
  claim before drive_file.save(_, drive) { drive == (old self).drive() }
  claim if drive_file.save returned _ {
    @notice is some(:news(_))
      and @last_save.work.value == @work
      and not has_scene_replaced_work(@history, @last_save)
  } else {
    @notice is some(:refusal(_)) and identical(@last_save, old @last_save)
  }

  @notice = @last_save.save(@car, @work)
}

// Returns false if the user has to be asked first.
pub fn App.ask_to_quit(edit self) -> Bool {
  // It asks one question at most, which is the first that applies.
  claim if old @notice is some(:question(_)) {
    result
  } else if @work.pad.frames != @last_save.work.pad.frames
      or not is_kept(@work.roadside, @last_save) {
    not result and @notice == :question(:not_saved)
  } else if has_scene_replaced_work(@history, @last_save) {
    not result and @notice == :question(:scene)
  } else if @last_save.file is none or DriveFile.has_changed returned false {
    result
  } else {
    DriveFile.has_changed returned true and not result and @notice == :question(:file)
  }

  claim before DriveFile.has_changed(file) { old @last_save.file == file }
  claim never uses files except [files.read]

  if @notice is some(:question(_)) { return true }
  question = quitting.question(@work, @history, @last_save) else return true
  @notice = :question(question)
  false
}
