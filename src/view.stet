// What the screen shows, and what each key does.
import extra/term_ui as ui
import ./app { App }
import ./car { Car }
import ./dashboard
import ./easel
import ./help
import ./window
import ./scene { Scene }

pub const tick = 40ms

// This runs again after every key or timer, so it changes the state only inside a handler.
pub fn show(edit app: App, has_color: Bool = true) {
  // Only w and q touch a file, and q only reads.
  claim never uses files except [App.save, App.ask_to_quit]
  claim before App.ask_to_quit(_) { last ui.is_pressed(:char('q'), :plain, _) returned true }
  claim before App.save(_) { last ui.is_pressed(:char('w'), :plain, _) returned true }

  ui.intercept_keys(event => {
    is_answer = app.notice is some(:question(_)) and event is :key(:char('q'), :plain)
    if not is_answer { app.notice = none }

    // The key that closes the help does nothing else, unless it's one such as Ctrl-C.
    was_showing_help = replace(edit app.is_showing_help, false)
    was_showing_help and event is not :key(_, :ctrl)
  })

  ui.with_size((columns, rows) => {
    if app.is_drawing {
      ui.canvas((edit frame) => easel.draw(edit frame, app.work.pad, has_color))
      sketch(edit app)
    } else {
      ui.canvas(
        (edit frame) => window.draw(edit frame, app.work.roadside, app.car.position, has_color)
      )
      drive(edit app.car)
      tend_fences(edit app)
    }

    dashboard.show(app, columns, rows)
  })

  if ui.is_pressed(:char('d')) { app.is_drawing = not app.is_drawing }
  if ui.is_pressed(:char('q')) and app.ask_to_quit() { ui.quit() }
  if ui.is_pressed(:char('w')) { app.save() }
  if ui.is_pressed(:char('u')) { app.undo() }
  if ui.is_pressed(:enter) { app.apply(:slice) }
  if ui.is_pressed(:char('?')) { app.is_showing_help = true }
  if app.is_showing_help { show_help(app.is_drawing) }
}

fn show_help(is_drawing: Bool) {
  ui.dialog("help", "Keys (press any to close)", width: :fixed(77), () => {
    ui.text(if is_drawing { help.easel_keys } else { help.road_keys })
  })
}

fn drive(edit car: Car) {
  if car.is_moving() and ui.every("drive", tick) { car.tick() }
  if ui.is_pressed(:char(' ')) { car.is_parked = not car.is_parked }
  if ui.is_pressed(:char('+')) or ui.is_pressed(:char('=')) { car.accelerate(1) }
  if ui.is_pressed(:char('-')) { car.accelerate(-1) }
  if ui.is_pressed(:char('.')) { car.nudge(1) }
  if ui.is_pressed(:char(',')) { car.nudge(-1) }
  if ui.is_pressed(:char('0')) { car.position = 0 }
}

fn tend_fences(edit app: App) {
  if ui.is_pressed(:up) { app.pick(:farther) }
  if ui.is_pressed(:down) { app.pick(:nearer) }
  if ui.is_pressed(:char('n')) { app.apply(:plant) }
  if ui.is_pressed(:char('x')) { app.apply(:pull_up) }
  if ui.is_pressed(:char('f')) { app.apply(:move(:farther)) }
  if ui.is_pressed(:char('c')) { app.apply(:move(:nearer)) }

  if ui.is_pressed(:left) { app.apply(:adjust(:spacing(-1))) }
  if ui.is_pressed(:right) { app.apply(:adjust(:spacing(1))) }
  if ui.is_pressed(:char('<')) { app.apply(:adjust(:spacing(-10))) }
  if ui.is_pressed(:char('>')) { app.apply(:adjust(:spacing(10))) }
  if ui.is_pressed(:char('[')) { app.apply(:adjust(:openness(-5))) }
  if ui.is_pressed(:char(']')) { app.apply(:adjust(:openness(5))) }
  if ui.is_pressed(:char('\\')) { app.apply(:adjust(:lean(-5))) }
  if ui.is_pressed(:char('/')) { app.apply(:adjust(:lean(5))) }
  if ui.is_pressed(:char('s')) { app.apply(:adjust(:height(-10))) }
  if ui.is_pressed(:char('t')) { app.apply(:adjust(:height(10))) }
  if ui.is_pressed(:char('p')) { app.apply(:adjust(:repaint)) }

  for scene in Scene.all {
    if ui.is_pressed(:char(scene.key)) { app.apply(:visit(scene)) }
  }
}

fn sketch(edit app: App) {
  if ui.is_pressed(:left) { app.apply(:sketch(:move(-1, 0))) }
  if ui.is_pressed(:right) { app.apply(:sketch(:move(1, 0))) }
  if ui.is_pressed(:up) { app.apply(:sketch(:move(0, -1))) }
  if ui.is_pressed(:down) { app.apply(:sketch(:move(0, 1))) }
  if ui.is_pressed(:char(' ')) { app.apply(:sketch(:toggle_dot)) }
  if ui.is_pressed(:char('b')) { app.apply(:sketch(:toggle_pen)) }
  if ui.is_pressed(:char('p')) { app.apply(:sketch(:next_ink)) }

  if ui.is_pressed(:tab) or ui.is_pressed(:char('.')) { app.apply(:sketch(:turn_page(1))) }
  if ui.is_pressed(:char(',')) { app.apply(:sketch(:turn_page(-1))) }
  if ui.is_pressed(:char('n')) { app.apply(:sketch(:add_frame)) }
  if ui.is_pressed(:char('x')) { app.apply(:sketch(:remove_frame)) }
  if ui.is_pressed(:char('c')) { app.apply(:sketch(:clear_frame)) }
  if ui.is_pressed(:escape) { app.is_drawing = false }
}
