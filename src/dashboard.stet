// The rows below the window: the list of fences, the picked one's settings, the words and the key
// hints. The words are the line, unless a message or a question is in its place.
import extra/term_ui as ui
import extra/tui { Run, Style }
import ./app { App }
import ./car { Car }
import ./fence { Fence }
import ./help
import ./line

const warning = Style { color: :yellow, bold: true }

const least_word_rows = 2

type OtherRow = fence_list | settings | key_hints

// On a short screen, the other rows give way to the words in this order.
const giving_way: List<OtherRow> = [:key_hints, :settings, :fence_list]

// The room that it takes from the window is fixed, so that the view doesn't jump when a message
// comes or goes. If it needs more, it covers the bottom of the window.
pub fn show(app: App, screen_columns: Size, screen_rows: Size) {
  ui.column(height: :fixed(least_word_rows + giving_way.size), () => {})

  words = notice_or_line(app)
  rows_needed = max(tui.wrap([words], screen_columns).size, least_word_rows)
  word_rows = min(rows_needed, screen_rows)
  shown = giving_way.last_items(screen_rows - word_rows)

  ui.overlay(:bottom_left, width: :fill, () => {
    if shown.has(:fence_list) {
      ui.row(gap: 1, () => {
        ui.styled_text(fence_list(app), wraps: false, width: :fill)
        ui.label(describe_car(app.car))
      })
    }

    if shown.has(:settings) {
      ui.label(if app.work.picked_fence() is some(fence) { settings(fence) } else { " " })
    }

    ui.column(height: :fixed(word_rows), () => ui.styled_text([words]))
    if shown.has(:key_hints) {
      hints = if app.is_drawing { help.easel_hints } else { help.road_hints }
      ui.label(hints, style: Style { dim: true })
    }
  })
}

fn notice_or_line(app: App) -> Run {
  match app.notice {
    some(:news(news)) => Run { text: news, style: Style { color: :green } }
    some(:refusal(reason)) => Run { text: reason, style: warning }
    some(:question(question)) => Run { text: question.words, style: warning }
    none => Run { text: line.text(app), style: Style { color: :cyan } }
  }
}

fn fence_list(app: App) -> List<Run> {
  if app.work.roadside.fences.is_empty() { return [Run { text: "No fences" }] }
  var runs: List<Run> = [Run { text: "Fences at" }]
  for index, fence in app.work.roadside.fences {
    runs.push(
      if index == app.work.picked {
        Run { text: " [{fence.distance}]", style: Style { bold: true } }
      } else {
        Run { text: " {fence.distance}" }
      }
    )
  }

  runs.push(Run { text: " m" })
  runs
}

fn describe_car(car: Car) -> Text {
  motion = if car.is_parked { "parked" } else { "speed {car.speed}" }
  "{motion} at {car.position / 100}.{(car.position % 100).zero_pad(2)} m"
}

fn settings(fence: Fence) -> Text {
  "spacing {fence.spacing} cm   gap {fence.gap()} cm   lean {fence.lean}%   "
    + "height {fence.height} cm   paint {fence.paint.title()}"
}
