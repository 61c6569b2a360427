// The lines below the window, which describe the car and the fences.
import extra/term_ui as ui
import extra/tui { Run, Style }
import ./app { App, far_index }
import ./car { Car }
import ./fence { Fence }
import ./help
import ./ripple
import ./slicer

const warning = Style { color: :yellow, bold: true }

const least_line_rows = 2
const other_rows = 3

// The room that it takes from the window is fixed, so that the view doesn't jump when a message
// comes or goes. If it needs more, it covers the bottom of the window.
pub fn show(app: App, screen_columns: Size, screen_rows: Size) {
  ui.column(height: :fixed(least_line_rows + other_rows), () => {})

  words = line(app)
  line_rows = max(tui.wrap([words], screen_columns).size, least_line_rows)

  // On a short screen, the other rows give way to the words.
  spare_rows = screen_rows - line_rows
  ui.overlay(:bottom_left, width: :fill, () => {
    if spare_rows >= 1 {
      ui.row(gap: 1, () => {
        ui.styled_text(fence_tabs(app), wraps: false, width: :fill)
        ui.label(describe_car(app.car))
      })
    }

    if spare_rows >= 2 {
      ui.label(if app.picked_fence() is some(fence) { describe_fence(fence) } else { " " })
    }

    ui.column(height: :fixed(min(line_rows, screen_rows)), () => ui.styled_text([words]))
    if spare_rows >= other_rows {
      hints = if app.is_drawing { help.easel_hints } else { help.road_hints }
      ui.label(hints, style: Style { dim: true })
    }
  })
}

fn line(app: App) -> Run {
  match app.notice {
    some(:news(news)) => Run { text: news, style: Style { color: :green } }
    some(:refusal(reason)) => Run { text: reason, style: warning }
    some(:question(question)) => Run { text: question.words, style: warning }
    none => Run { text: commentary(app), style: Style { color: :cyan } }
  }
}

fn fence_tabs(app: App) -> List<Run> {
  if app.roadside.fences.is_empty() { return [Run { text: "No fences" }] }
  var runs: List<Run> = [Run { text: "Fences at" }]
  for index, fence in app.roadside.fences {
    runs.push(
      if index == app.picked {
        Run { text: " [{fence.distance}]", style: Style { bold: true } }
      } else {
        Run { text: " {fence.distance}" }
      }
    )
  }

  runs.push(Run { text: " m" })
  runs
}

fn describe_car(car: Car) -> Text {
  motion = if car.is_parked { "parked" } else { "speed {car.speed}" }
  "{motion} at {car.position / 100}.{(car.position % 100).zero_pad(2)} m"
}

fn describe_fence(fence: Fence) -> Text {
  "spacing {fence.spacing} cm   gap {fence.gap()} cm   lean {fence.lean}%   "
    + "height {fence.height} cm   paint {fence.paint.title()}"
}

// How the picked pair is tuned, if it's a picture and its slats.
spec fn tuning_of(app: App) -> slicer.Tuning? {
  (fences, far) = (app.roadside.fences, far_index(app))
  if far < fences.size and fences[far].paint is :picture(picture) {
    slicer.tuning(fences[far - 1], fences[far], picture)
  } else {
    none
  }
}

// Whether Enter would slice the easel's frames, as `App.apply` claims that it does.
spec fn would_slice(app: App) -> Bool {
  (fences, far) = (app.roadside.fences, far_index(app))
  far < fences.size
    and slicer.fit(fences[far - 1].distance, fences[far].distance, app.pad.frames) returns _
}

fn commentary(app: App) -> Text {
  // It speaks of the pair, and then names the nearest fence that may flash, if there is one.
  claim if every fence in app.roadside.fences { not fence.may_flash() } {
    result == describe_pair(app)
  }

  claim every fence in app.roadside.fences {
    is_nearest = every other in app.roadside.fences {
      other.distance >= fence.distance or not other.may_flash()
    }

    if fence.may_flash() and is_nearest {
      result == "{describe_pair(app)} The fence at {fence.distance} m may flash."
    }
  }

  claim never panics

  words = describe_pair(app)
  flashing = app.roadside.fences.first_where(fence => fence.may_flash()) else return words
  "{words} The fence at {flashing.distance} m may flash."
}

fn describe_pair(app: App) -> Text {
  claim result.starts_with("In tune") == (tuning_of(app) is some(:in_tune))

  // It offers to slice afresh exactly when the picture is out of tune and Enter would work.
  claim result.ends_with("afresh.") == (tuning_of(app) is some(:out_of_tune) and would_slice(app))

  claim never panics

  index = app.pair_index() else {
    how = if app.is_drawing { "Go back to the road" } else { "Press n" }
    return "Ripples take two fences. {how} to plant one."
  }

  near = app.roadside.fences[index]
  far = app.roadside.fences[index + 1]
  if far.paint is :picture(picture) {
    return slicer.describe(near, far, picture, app.pad.frames, app.roadside)
  }

  ripple.describe(near, far)
}
