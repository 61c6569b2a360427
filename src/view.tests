// A Session runs the view with no terminal.
import extra/tui

type Toy { app: App = App.new(), session: ui.Session = ui.Session.new((80, 24)) }

fn Toy.render(edit self) -> tui.Frame {
  edit app = @app
  @session.render((edit provider) => with ui.View = edit provider { show(edit app) })
}

// Returns the text on the screen after these keys are typed.
fn Toy.press(edit self, keys: Str) -> Text {
  @session.send_keys(keys, uses_alt: false)
  @render().text()
}

fn Toy.wait(edit self, ticks: Int) {
  _ = @render()
  for _ in 0..ticks {
    @session.advance(tick)
    _ = @render()
  }
}

fn screen_after(keys: Str) -> Text {
  var toy = Toy {}
  toy.press(keys)
}

test "the car drives by itself until it's parked" {
  var toy = Toy {}
  toy.wait(10)
  expect toy.press(" ").contains("parked at 0.20 m")
  toy.wait(10)
  expect toy.press("+").contains("speed 3 at 0.20 m")
}

test "the car can creep, reverse and go back to the start line" {
  expect screen_after("...,").contains("parked at 0.02 m")
  expect screen_after(",").contains("parked at 431.99 m")
  expect screen_after("..0").contains("parked at 0.00 m")
  expect screen_after("-".repeat(30)).contains("speed -12")
}

// The styled cells of the window, without the lines below it.
fn Toy.window(edit self) -> List<List<tui.Run>> { copy @render().runs()[..19] }

test "a position gives the same picture by driving, creeping, reversing or going round" {
  var driven = Toy {}, crept = Toy {}, reversed = Toy {}, lapped = Toy {}
  at_start = driven.window()
  driven.wait(10)
  expect driven.window() != at_start

  _ = crept.press(".".repeat(20))
  crept.wait(7)
  expect crept.window() == driven.window()

  reversed.wait(15)
  _ = reversed.press("---")
  reversed.wait(10)
  expect reversed.window() == driven.window()

  lapped.app.car.position = 43_190
  lapped.wait(15)
  expect lapped.window() == driven.window()
}
