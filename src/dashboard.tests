import ./app { Change }
import ./flipbook { Drawing }
import ./mural { Mural }
import ./road
import ./roadside { Roadside }
import ./scene { Scene }

test "frames that have just been sliced are in tune, whatever was done before" (
  scene: Scene,
  changes: List<Change>,
) {
  var app = App.new(scene.roadside())
  for change in changes { app.apply(change) }
  app.notice = none
  app.apply(:slice)
  if app.notice is some(:news(_)) { expect commentary(app).starts_with("In tune: ") }
}

test "of a picture that's out of tune, the line offers Enter or gives the refusal that Enter would" {
  (painted_count, easel_count) = (each(2..=6), each(1..=6))
  has_fence_behind = each(false, true)
  painted = Mural { frames: List.filled(painted_count, Drawing {}), dot_height: 36 }
  for index, far in road.distances {
    for near in road.distances[..index] {
      var fences: List<Fence> = [
        Fence.new(near),
        Fence { ..Fence.new(far), paint: :mural(painted) },
      ]
      if has_fence_behind and road.distances.get(index + 1) is some(next) {
        fences.push(Fence.new(next))
      }

      var app = App.new(Roadside.of(fences))
      while app.pad.frames.size < easel_count { app.apply(:sketch(:add_frame)) }
      while app.pad.frames.size > easel_count { app.apply(:sketch(:remove_frame)) }
      line = commentary(app)
      app.apply(:slice)
      expect line == match app.notice {
        some(:news(_)) =>
          "The picture at {far} m is out of tune. Enter slices your frames onto it afresh."
        some(:refusal(reason)) => reason
        else => panic("Enter neither sliced nor refused")
      }
    }
  }
}
