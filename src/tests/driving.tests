// Driving the car, and what the window shows on the way.
import ./toy { Toy, fresh_start, screen_after }

test "the car drives by itself until it's parked" {
  var toy = Toy {}
  toy.wait(10)
  expect toy.press(" ").contains("parked at 0.20 m")
  toy.wait(10)
  expect toy.press("+").contains("speed 3 at 0.20 m")
}

test "the car can creep, reverse and go back to the start line" {
  expect screen_after("...,").contains("parked at 0.02 m")
  expect screen_after(",").contains("parked at 431.99 m")
  expect screen_after("..0").contains("parked at 0.00 m")
  expect screen_after("-".repeat(30)).contains("speed -12")
}

test "a position gives the same view by driving, creeping, reversing or going round" {
  var driven = Toy {}, crept = Toy {}, reversed = Toy {}, lapped = Toy {}
  at_start = driven.window()
  driven.wait(10)
  expect driven.window() != at_start

  _ = crept.press(".".repeat(20))
  crept.wait(7)
  expect crept.window() == driven.window()

  reversed.wait(15)
  _ = reversed.press("---")
  reversed.wait(10)
  expect reversed.window() == driven.window()

  lapped.app.car.position = 43_190
  lapped.wait(15)
  expect lapped.window() == driven.window()
}

test "= is the same as +" {
  var toy = fresh_start()
  expect toy.press("=").contains("speed 3")
}
