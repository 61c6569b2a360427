// Drawing at the easel, and undoing it.
import ./keys { at_easel, left, right, up }
import ./toy { Toy, fresh_start, screen_after }

test "the easel has keys of its own, and the car waits for it" {
  var toy = Toy {}
  expect toy.press("d").contains("Frame 1 of 3   pen up   ink white")
  expect toy.press("\tnpb").contains("Frame 3 of 4   pen down   ink yellow")
  expect toy.press("nnn").contains("More than 6 frames won't fit")
  toy.wait(5)
  expect not toy.press("\x1b").contains("Frame")
  expect toy.app.car.position == 0 and toy.app.work.roadside == Toy {}.app.work.roadside
}

test "with no colors, changing a dot's ink leaves no hole in the small frames" {
  var toy = Toy { has_color: false }
  all_white = toy.press("dp{left}{left}{left}")
  expect toy.press(" ").lines()[2] == all_white.lines()[2]
  expect toy.app.work.pad.frames[0].dots[1][2] == :yellow
}

test "the pen goes left and up, and the pages turn back" {
  var toy = Toy {}
  expect toy.press("d,{left}{up}").contains("Frame 3 of 3")
  expect toy.app.work.pad.x == 4 and toy.app.work.pad.y == 0
}

test "undo goes to the screen where the change was made" {
  expect screen_after("{up}xdu").contains("Fences at 8 [10] m")
  expect not screen_after("xdu").contains("Frame")
  expect screen_after("d\txdu").contains("Frame 2 of 3")
}

test "undo leaves a lifted pen up, and keeps the ink that was chosen" {
  (put_pen_down, lift_pen_and_change_ink) = ("b", "bp")

  // The last change is to a fence, or else it's the last dot of a line.
  keys = each(
    "{at_easel(put_pen_down)}{right}d{lift_pen_and_change_ink}ud",
    "d{put_pen_down}{right}{lift_pen_and_change_ink}u",
  )

  expect screen_after(keys).contains("pen up   ink yellow")
}

test "undo lifts the pen only when it takes back the start of the line" {
  expect screen_after("db{right}u").contains("pen down")
  expect screen_after("db{right}uu").contains("pen up")
}

test "the keys that creep on the road turn the pages at the easel, round and round" {
  var toy = fresh_start()
  expect toy.press("=d.").contains("Frame 2 of 3")
  expect toy.press(",,").contains("Frame 3 of 3")
}
