// What q asks. It's worked out afresh each time, from the work, the history and the last save.
import ./history { History, Step }
import ./last_save { LastSave }
import ./notice { Question }
import ./roadside { Roadside }
import ./scene { Scene }
import ./work { Work }

// The first question that applies. `App.ask_to_quit` has the claims.
pub fn question(work: Work, history: History, last_save: LastSave) -> Question? {
  if work.pad.frames != last_save.work.pad.frames or last_save.lacks(work.roadside) {
    return :not_saved
  }

  if history.steps.any(step => replaced_unsaved_fences(step, last_save)) { return :scene }
  if last_save.file is some(file) and file.has_changed() { return :file }
  none
}

fn replaced_unsaved_fences(step: Step, last_save: LastSave) -> Bool {
  step.change is :visit(_)
    and step.since_save == last_save.number
    and last_save.lacks(step.before.roadside)
}

// Whether these fences can be had again, from the file or with a scene's key.
pub spec fn is_kept(roadside: Roadside, last_save: LastSave) -> Bool {
  roadside == last_save.work.roadside or any scene: Scene { roadside == scene.roadside() }
}

// Whether a scene's key has replaced unsaved fences since the last save, and hasn't been undone.
pub spec fn has_scene_replaced_work(history: History, last_save: LastSave) -> Bool {
  any step in history.steps {
    step.change is :visit(_)
      and step.since_save == last_save.number
      and not is_kept(step.before.roadside, last_save)
  }
}
