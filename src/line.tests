import ./change { Change }
import ./fence { Fence }
import ./flipbook { Drawing }
import ./picture { Picture }
import ./road
import ./roadside { Roadside }
import ./samples { one_per_row }
import ./scene { Scene }

test "frames that have just been sliced are in tune, whatever was done before" (
  scene: Scene,
  changes: List<Change>,
) {
  var app = App.new(scene.roadside())
  for change in changes { app.apply(change) }
  app.notice = none
  app.apply(:slice)
  if app.notice is some(:news(_)) { expect text(app).starts_with("In tune: ") }
}

test "of a picture that's out of tune, the line offers Enter or gives the refusal that Enter would" {
  (picture_count, easel_count) = (each(2..=6), each(1..=6))
  has_fence_behind = each(false, true)
  picture = Picture { frames: List.filled(picture_count, Drawing {}), dot_height: 36 }
  for index, far in road.distances {
    for near in road.distances[..index] {
      var fences: List<Fence> = [
        Fence.new(near),
        Fence { ..Fence.new(far), paint: :picture(picture) },
      ]
      if has_fence_behind and road.distances.get(index + 1) is some(next) {
        fences.push(Fence.new(next))
      }

      var app = App.new(Roadside.of(fences))
      while app.work.pad.frames.size < easel_count { app.apply(:sketch(:add_frame)) }
      while app.work.pad.frames.size > easel_count { app.apply(:sketch(:remove_frame)) }
      line = text(app)
      app.apply(:slice)
      expect line == match app.notice {
        some(:news(_)) =>
          "The picture at {far} m is out of tune. Enter slices your frames onto it afresh."
        some(:refusal(reason)) => reason
        else => panic("Enter neither sliced nor refused")
      }
    }
  }
}

// Whether the fence is ever a solid wall, or out of sight, from one road position but not the next.
// This looks at an upright one, below its points and away from the odd picket at the start line.
fn is_seen_to_flash(planted: Fence) -> Bool {
  upright = Fence { ..planted, lean: 0, height: 500 }

  // What's seen repeats within `spacing` columns, and only moves a column in `distance` cm.
  looks = List.filled_by(planted.distance, position => {
    row = List.filled_by(planted.spacing, column => {
      upright.spot_on(road.Sight { position, column, row: 0 }) is none
    })

    (row.has(true), row.has(false))
  })

  looks.any(look => look != looks[0])
}

fn expect_true_warning(app: App) {
  words = text(app)
  if app.work.roadside.fences.first_where(is_seen_to_flash) is some(nearest) {
    expect words.ends_with(". The fence at {nearest.distance} m may flash.")
    expect words.count("flash") == 1
  } else {
    expect not words.contains("flash")
  }
}

test "the line warns of just those fences whose gaps or pickets all vanish together" {
  distance = each(road.distances)
  for spacing in 2..=60 {
    for openness in 0..=50 {
      expect_true_warning(App.new(Roadside.of([
        Fence { ..Fence.new(distance), spacing, openness },
      ])))
    }
  }
}

test "among any fences, whichever is picked, the line names the nearest that flashes" (
  drawn: List<(Fence, Bool)>,
) {
  // Few random spacings flash, but one that's in step with the columns does.
  fences = one_per_row(drawn.map(((planted, is_in_step)) => {
    Fence { ..planted, spacing: if is_in_step { 2 * planted.distance } else { planted.spacing } }
  }))

  var app = App.new(Roadside.of(fences))
  for _ in 0..=fences.size {
    expect_true_warning(app)
    app.pick(:farther)
  }
}
