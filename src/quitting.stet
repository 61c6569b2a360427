// What q asks. It's worked out afresh each time, from the work, the history and the last save.
import ./history { History }
import ./last_save { LastSave }
import ./notice { Question }
import ./work { Work }

// The first question that applies. `App.ask_to_quit` has the claims.
pub fn question(work: Work, history: History, last_save: LastSave) -> Question? {
  if work.pad.frames != last_save.work.pad.frames or last_save.lacks(work.roadside) {
    return :not_saved
  }

  for step in history.steps {
    if step.replaced_unsaved_fences and step.since_save == last_save.number { return :scene }
  }

  if last_save.file is some(file) and file.has_changed() { return :file }
  none
}

// Whether a scene's key has replaced unsaved fences since the last save, and hasn't been undone.
pub spec fn has_scene_replaced_work(history: History, last_save: LastSave) -> Bool {
  any step in history.steps {
    step.replaced_unsaved_fences and step.since_save == last_save.number
  }
}
