// The toy's state, and what the user can do to it. This module knows nothing about the screen.
import ./car { Car }
import ./fence { Fence }
import ./roadside { Roadside }

pub type App { pub car: Car = Car {}, pub readonly roadside: Roadside }

pub fn App.new() -> App {
  App { roadside: Roadside.of([Fence.new(8), Fence { ..Fence.new(10), spacing: 46 }]) }
}
