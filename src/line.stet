// The line under the window, which describes the pair, and warns of a fence that may flash.
import ./app { App }
import ./pair { far_index }
import ./ripple
import ./slicer
import ./slicing_words
import ./tuning { Tuning }

pub fn text(app: App) -> Text {
  // It speaks of the pair, and then names the nearest fence that may flash, if there is one.
  claim if every fence in app.work.roadside.fences { not fence.may_flash() } {
    result == about_pair(app)
  }

  claim every fence in app.work.roadside.fences {
    is_nearest = every other in app.work.roadside.fences {
      other.distance >= fence.distance or not other.may_flash()
    }

    if fence.may_flash() and is_nearest {
      result == "{about_pair(app)} The fence at {fence.distance} m may flash."
    }
  }

  claim never panics

  words = about_pair(app)
  flashing = app.work.roadside.fences.first_where(fence => fence.may_flash()) else return words
  "{words} The fence at {flashing.distance} m may flash."
}

fn about_pair(app: App) -> Text {
  claim result.starts_with("In tune") == (tuning_of(app) is some(:in_tune(_)))

  // It offers to slice afresh exactly when the picture is out of tune and Enter would work.
  claim result.ends_with("afresh.") == (tuning_of(app) is some(:out_of_tune) and would_slice(app))

  claim never panics

  pair = app.work.pair() else {
    how = if app.is_drawing { "Go back to the road" } else { "Press n" }
    return "Ripples take two fences. {how} to plant one."
  }

  match pair.tuning() {
    some(tuning) =>
      slicing_words.about_picture(pair, tuning, app.work.pad.frames, app.work.roadside)
    none => ripple.describe(pair.near, pair.far)
  }
}

// How the pair is tuned, if it's a picture and its slats.
spec fn tuning_of(app: App) -> Tuning? {
  (fences, far) = (app.work.roadside.fences, far_index(app.work.roadside, app.work.picked))
  if far < fences.size and fences[far].paint is :picture(picture) {
    tuning.judge(fences[far - 1], fences[far], picture)
  } else {
    none
  }
}

// Whether Enter would slice the easel's frames, as `App.apply` claims that it does.
spec fn would_slice(app: App) -> Bool {
  (fences, far) = (app.work.roadside.fences, far_index(app.work.roadside, app.work.picked))
  far < fences.size
    and slicer.fit(fences[far - 1].distance, fences[far].distance, app.work.pad.frames) returns _
}
