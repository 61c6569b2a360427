import ./flipbook

test "undo retraces every change that did something" (scene: Scene, changes: List<Change>) {
  var app = App.new(scene.roadside())
  var states: List<(Roadside, List<flipbook.Drawing>)> = [(app.roadside, app.pad.frames)]
  for change in changes {
    app.apply(change)
    states.push((app.roadside, app.pad.frames))
  }

  states.dedup()
  for (roadside, frames) in reverse states {
    expect app.roadside == roadside and app.pad.frames == frames
    app.undo()
  }

  expect app.notice == :refusal("There's nothing to undo.")
}
