// What the screen shows, and what each key does.
import extra/term_ui as ui
import extra/tui { Style }
import ./app { App }
import ./car { Car }
import ./dashboard
import ./picture

const tick = 40ms
const hints = "←→ spacing  ↑↓ pick  n plant  f c move  / \\ lean  p paint  q quit"

// This runs again after every key or timer, so it changes the state only inside a handler.
pub fn show(edit app: App) {
  ui.intercept_keys(_ => {
    app.notice = none
    false
  })

  ui.canvas((edit frame) => picture.draw(edit frame, app.roadside, app.car.position))
  dashboard.show(app)
  ui.label(hints, style: Style { dim: true })

  tend_fences(edit app)
  drive(edit app.car)
  if ui.is_pressed(:char('q')) { ui.quit() }
}

fn drive(edit car: Car) {
  if car.is_moving() and ui.every("drive", tick) { car.tick() }
  if ui.is_pressed(:char(' ')) { car.is_parked = not car.is_parked }
  if ui.is_pressed(:char('+')) or ui.is_pressed(:char('=')) { car.accelerate(1) }
  if ui.is_pressed(:char('-')) { car.accelerate(-1) }
  if ui.is_pressed(:char('.')) { car.nudge(1) }
  if ui.is_pressed(:char(',')) { car.nudge(-1) }
  if ui.is_pressed(:char('0')) { car.position = 0 }
}

fn tend_fences(edit app: App) {
  if ui.is_pressed(:up) { app.select(:farther) }
  if ui.is_pressed(:down) { app.select(:nearer) }
  if ui.is_pressed(:char('n')) { app.plant() }
  if ui.is_pressed(:char('x')) { app.pull_up() }
  if ui.is_pressed(:char('f')) { app.move(:farther) }
  if ui.is_pressed(:char('c')) { app.move(:nearer) }

  if ui.is_pressed(:left) { app.adjust(:spacing(-1)) }
  if ui.is_pressed(:right) { app.adjust(:spacing(1)) }
  if ui.is_pressed(:char('<')) { app.adjust(:spacing(-10)) }
  if ui.is_pressed(:char('>')) { app.adjust(:spacing(10)) }
  if ui.is_pressed(:char('[')) { app.adjust(:openness(-5)) }
  if ui.is_pressed(:char(']')) { app.adjust(:openness(5)) }
  if ui.is_pressed(:char('\\')) { app.adjust(:lean(-5)) }
  if ui.is_pressed(:char('/')) { app.adjust(:lean(5)) }
  if ui.is_pressed(:char('s')) { app.adjust(:height(-10)) }
  if ui.is_pressed(:char('t')) { app.adjust(:height(10)) }
  if ui.is_pressed(:char('p')) { app.adjust(:repaint) }
  if ui.is_pressed(:enter) { _ = app.slice() }
}
