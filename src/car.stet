// Where the car is, and how fast it's going.
import ./road { Position }

pub const max_speed = 12

// Centimeters for each tick of the clock. It's negative in reverse.
pub type Speed = Int where -max_speed <= it <= max_speed

pub data Car { position: Position = 0, speed: Speed = 2, is_parked: Bool = false }

pub fn Car.is_moving(self) -> Bool { not @is_parked and @speed != 0 }

pub fn Car.tick(edit self) { @position = road.wrap(@position + @speed) }

// Changing speed also sets a parked car going.
pub fn Car.accelerate(edit self, change: Speed) {
  @speed = (@speed + change).clamp(-max_speed, max_speed)
  @is_parked = false
}

// Parks the car a little way from where it is.
pub fn Car.nudge(edit self, length: Speed) {
  @position = road.wrap(@position + length)
  @is_parked = true
}

test "the road loops in both directions" {
  var car = Car { position: 43_199 }
  car.tick()
  expect car.position == 1
  car.nudge(-2)
  expect car.position == 43_199 and not car.is_moving()
}
