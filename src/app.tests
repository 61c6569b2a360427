import ./fence { Fence }
import ./flipbook
import ./road
import ./scene { Scene }

test "undo retraces every change that did something" (scene: Scene, changes: List<Change>) {
  var app = App.new(scene.roadside())
  var states: List<(Roadside, List<flipbook.Drawing>)> = [(app.work.roadside, app.work.pad.frames)]
  for change in changes {
    app.apply(change)
    states.push((app.work.roadside, app.work.pad.frames))
  }

  states.dedup()
  for (roadside, frames) in reverse states {
    expect app.work.roadside == roadside and app.work.pad.frames == frames
    app.undo()
  }

  expect app.notice == :refusal("There's nothing to undo.")
}

test "an adjustment goes to the picked fence, and undo picks that one again" {
  var app = App.new(Roadside.of(road.distances.map(distance => Fence.new(distance))))
  index = each(0..road.distances.size)
  for _ in 0..index { app.pick(:farther) }
  app.apply(:adjust(:lean(5)))
  expect app.work.picked_fence() == Fence { ..Fence.new(road.distances[index]), lean: 5 }

  app.pick(:nearer)
  app.undo()
  expect app.work.picked_fence() == Fence.new(road.distances[index])
}
