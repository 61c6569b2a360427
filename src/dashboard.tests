import ./app { Change }
import ./scene { Scene }

test "frames that have just been sliced are in tune, whatever was done before" (
  scene: Scene,
  changes: List<Change>,
) {
  var app = App.new(scene.roadside())
  for change in changes { app.apply(change) }
  app.notice = none
  app.apply(:slice)
  if app.notice is some(:news(_)) { expect commentary(app).starts_with("In tune: ") }
}
