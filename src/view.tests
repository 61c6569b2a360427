// What has to hold whatever keys are pressed. src/tests/ has the tests of each job that keys do.
import system { FakeDisk }
import extra/tui
import ./flipbook { Drawing }
import ./plain_window
import ./road
import ./tests/toy { Toy }

with Fs, Disk, FileInfo, FileControl = FakeDisk.new()

type Extent = Int where 0 <= it <= 30

// Presses one of the keys that do something now, or Esc, and lets a tick pass.
fn Toy.press_any(edit self, choice: u8) {
  events = @session.active_events() + [tui.Event.key(:escape, :plain)]
  @session.send_event(events[choice % events.size])
  @wait(1)
}

test "on either screen, a key that the line names does what it says" {
  fences = each("xx", "x", "", ">>>", "5/", "5ss", "6", "\r")
  screen = each("", "d", "dxxx", "dnnnn", "d\r", "du")
  var toy = Toy {}
  line = toy.line_after("{fences}{screen}")
  was = toy.app
  if line.contains("Enter") {
    _ = toy.press("\r")
    expect toy.app.notice is some(:news(_)) and toy.app.work.roadside != was.work.roadside
  } else if line.cut_text("Press ") is (_, some(advice)) {
    (key, purpose) = advice.cut(' ')
    _ = toy.press(key)
    expect match purpose {
      some("to plant one.") =>
        toy.app.work.roadside.fences.size == was.work.roadside.fences.size + 1
      some("to clear it.") => toy.app.work.pad.frames == [Drawing {}]
      else => panic("this test doesn't know that advice")
    }
  }
}

test "no keys at any small size crash it or leave no fence picked" (
  choices: List<u8>,
  columns: Extent,
  rows: Extent,
) {
  var toy = Toy { session: ui.Session.new((columns, rows)) }
  toy.wait(1)
  for choice in choices.first_items(60) {
    toy.press_any(choice)
    expect toy.app.work.roadside.fences.is_empty() == (toy.app.work.picked_fence() is none)
  }
}

test "whatever keys came before, the window shows the present fences from the present position" (
  start: Scene,
  position: road.Position,
  choices: List<u8>,
) {
  var toy = Toy { app: App.new(start.roadside()) }
  toy.app.car.position = position
  toy.wait(1)
  for choice in choices.first_items(20) {
    toy.press_any(choice)
    if toy.app.is_drawing or toy.app.is_showing_help { continue }

    wanted = plain_window.paint(toy.app.work.roadside.fences, toy.app.car.position, 80, 19)
    window = toy.window()
    expect plain_window.read_off(window) == wanted[..2 * window.size]

    // At this width, only a fence that may flash can take the line onto a third row.
    may_flash = toy.app.work.roadside.fences.any(fence => fence.may_flash())
    expect window.size == 19 or (window.size == 18 and may_flash)
  }
}
