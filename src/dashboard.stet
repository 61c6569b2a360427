// The lines below the window, which describe the car and the fences.
import extra/term_ui as ui
import extra/tui { Run, Style }
import ./app { App, far_index }
import ./car { Car }
import ./fence { Fence }
import ./ripple
import ./slicer

const warning = Style { color: :yellow, bold: true }

// Its height is fixed, so that the window doesn't jump when a message comes or goes. But a file's
// name may be of any length, and the user has to see where their work went.
pub fn show(app: App) {
  ui.row(gap: 1, () => {
    ui.styled_text(fence_tabs(app), wraps: false, width: :fill)
    ui.label(describe_car(app.car))
  })

  ui.label(if app.selected_fence() is some(fence) { describe_fence(fence) } else { " " })
  ui.row(() => {
    // This keeps two rows for a message that needs only one.
    ui.column(width: :fixed(0), height: :fixed(2), () => {})
    height: ui.Length = if app.notice is some(:saved(_)) { :fit } else { :fixed(2) }
    ui.column(width: :fill, height: height, () => show_line(app))
  })
}

fn show_line(app: App) {
  match app.notice {
    some(:news(news) | :saved(news)) => ui.text(news, style: Style { color: :green })
    some(:refusal(reason)) => ui.text(reason, style: warning)
    some(:question(question)) => ui.text(question.words, style: warning)
    none => ui.text(commentary(app), style: Style { color: :cyan })
  }
}

fn fence_tabs(app: App) -> List<Run> {
  if app.roadside.fences.is_empty() { return [Run { text: "No fences" }] }
  var runs: List<Run> = [Run { text: "Fences at" }]
  for index, fence in app.roadside.fences {
    runs.push(
      if index == app.selected {
        Run { text: " [{fence.distance}]", style: Style { bold: true } }
      } else {
        Run { text: " {fence.distance}" }
      }
    )
  }

  runs.push(Run { text: " m" })
  runs
}

fn describe_car(car: Car) -> Text {
  motion = if car.is_parked { "parked" } else { "speed {car.speed}" }
  "{motion} at {car.position / 100}.{(car.position % 100).zero_pad(2)} m"
}

fn describe_fence(fence: Fence) -> Text {
  "spacing {fence.spacing} cm   gap {fence.gap()} cm   lean {fence.lean}%   "
    + "height {fence.height} cm   paint {fence.paint.title()}"
}

// How the selected pair is tuned, if it's a picture and its slats.
spec fn tuning_of(app: App) -> slicer.Tuning? {
  (fences, far) = (app.roadside.fences, far_index(app))
  if far < fences.size and fences[far].paint is :mural(painted) {
    slicer.tuning(fences[far - 1], fences[far], painted)
  } else {
    none
  }
}

// Whether Enter would slice the easel's frames, as `App.apply` claims that it does.
spec fn would_slice(app: App) -> Bool {
  (fences, far) = (app.roadside.fences, far_index(app))
  far < fences.size
    and slicer.fit(fences[far - 1].distance, fences[far].distance, app.pad.frames) returns _
}

fn commentary(app: App) -> Text {
  claim result.starts_with("In tune") == (tuning_of(app) is some(:in_tune))

  // It offers to slice afresh exactly when the picture is out of tune and Enter would work.
  claim result.ends_with("afresh.") == (tuning_of(app) is some(:out_of_tune) and would_slice(app))

  claim never panics

  index = app.pair_index() else {
    how = if app.is_drawing { "Go back to the road" } else { "Press n" }
    return "Ripples take two fences. {how} to plant one."
  }

  near = app.roadside.fences[index]
  far = app.roadside.fences[index + 1]
  if far.paint is :mural(mural) {
    return slicer.describe(near, far, mural, app.pad.frames, app.roadside)
  }

  ripple.describe(near, far)
}
