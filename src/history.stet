// The changes that undo can take back.
import ./work { Work }

pub data Step {
  before: Work,
  replaced_unsaved_fences: Bool,  // by going to a scene
  since_save: Int,                // the `number` of the LastSave when the change was made
}

// The App is copied at every tick, and the steps are frozen so that they aren't.
pub type History { pub readonly steps: Frozen<List<Frozen<Step>>> = Frozen.of([]) }

pub fn History.new() -> History { History {} }

pub fn History.push(edit self, take step: Step) {
  @steps.edit_value(steps => steps.push(Frozen.of(step)))
}

pub fn History.pop(edit self) -> Frozen<Step>? { @steps.edit_value(steps => steps.pop()) }
