// Runs the view with no terminal, which is quick, and lets a test look at the App.
import extra/term_ui as ui
import extra/tui
import ../app { App }
import ../fence { Fence }
import ../roadside { Roadside }
import ../scene { Scene }
import ../view
import ./keys { park }
import ./screens

// These make ripples, but frames won't fit them.
pub fn two_fences() -> Roadside {
  Roadside.of([Fence.new(8), Fence { ..Fence.new(10), spacing: 46 }])
}

// Every fence has a spacing, a lean and a paint of its own, so that none can pass for another.
pub const crowd: List<Fence> = [
  Fence { ..Fence.new(3), lean: -10, paint: :plain(:red) },
  Fence { ..Fence.new(4), lean: 5, paint: :rainbow },
  Fence { ..Fence.new(8), lean: 20, paint: :plain(:blue) },
  Fence { ..Fence.new(9), lean: 35, paint: :plain(:pink) },
]

pub data Toy {
  app: App = App.new(two_fences()),
  session: ui.Session = ui.Session.new((80, 24)),
  has_color: Bool = true,
}

pub fn crowded() -> Toy { Toy { app: App.new(Roadside.of(crowd)) } }

// As main starts it with no FILE, and then parked at the start line.
pub fn fresh_start() -> Toy {
  var toy = Toy { app: App.new(Scene.ripples.roadside()) }
  _ = toy.press(park)
  toy
}

pub fn Toy.render(edit self) -> tui.Frame {
  edit app = @app
  has_color = @has_color
  @session.render((edit provider) => with ui.View = edit provider {
    view.show(edit app, has_color)
  })
}

// Returns the text on the screen after these keys are typed.
pub fn Toy.press(edit self, keys: Str) -> Text {
  @session.send_keys(keys, uses_alt: false)
  @render().text()
}

pub fn Toy.line_after(edit self, keys: Str) -> Text {
  @session.send_keys(keys, uses_alt: false)
  screens.words_on(@render())
}

pub fn Toy.window(edit self) -> List<List<tui.Run>> { screens.window_on(@render()) }

pub fn Toy.wait(edit self, ticks: Int) {
  _ = @render()
  for _ in 0..ticks {
    @session.advance(view.tick)
    _ = @render()
  }
}

// These two type into a new toy.
pub fn screen_after(keys: Str) -> Text {
  var toy = Toy {}
  toy.press(keys)
}

pub fn line_after(keys: Str) -> Text {
  var toy = Toy {}
  toy.line_after(keys)
}
