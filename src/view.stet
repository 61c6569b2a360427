// What the screen shows, and what each key does.
import extra/term_ui as ui
import ./app { App }
import ./car { Car }
import ./picture

const tick = 40ms

// This runs again after every key or timer, so it changes the state only inside a handler.
pub fn show(edit app: App) {
  ui.canvas((edit frame) => picture.draw(edit frame, app.roadside, app.car.position))
  ui.label(dashboard(app.car))
  drive(edit app.car)
  if ui.is_pressed(:char('q')) { ui.quit() }
}

fn dashboard(car: Car) -> Text {
  motion = if car.is_parked { "parked" } else { "speed {car.speed}" }
  "{motion} at {car.position / 100}.{(car.position % 100).zero_pad(2)} m"
}

fn drive(edit car: Car) {
  if car.is_moving() and ui.every("drive", tick) { car.tick() }
  if ui.is_pressed(:char(' ')) { car.is_parked = not car.is_parked }
  if ui.is_pressed(:char('+')) or ui.is_pressed(:char('=')) { car.accelerate(1) }
  if ui.is_pressed(:char('-')) { car.accelerate(-1) }
  if ui.is_pressed(:char('.')) { car.nudge(1) }
  if ui.is_pressed(:char(',')) { car.nudge(-1) }
  if ui.is_pressed(:char('0')) { car.position = 0 }
}
