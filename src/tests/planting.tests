// Picking, planting, moving, adjusting and pulling up fences, and the ready-made scenes.
import extra/term_ui as ui
import ../fence { Fence }
import ./keys { down, left, move, right, up }
import ./toy { Toy, crowd, crowded, fresh_start, screen_after }

fn crowd_after(keys: Str) -> List<Fence> {
  var toy = crowded()
  _ = toy.press(keys)
  toy.app.work.roadside.fences
}

test "each setting of the picked fence has a pair of keys" {
  expect screen_after("")
    .contains("spacing 32 cm   gap 16 cm   lean 0%   height 170 cm   paint white")
  expect screen_after("{right}>]/tp")
    .contains("spacing 43 cm   gap 25 cm   lean 5%   height 180 cm   paint yellow")
  expect screen_after("{left}<[\\s").contains("spacing 21 cm   gap 8 cm   lean -5%   height 160 cm")
  expect screen_after(">{up}").contains("spacing 46 cm")
}

test "settings stop at the ends of their ranges" {
  var toy = Toy { session: ui.Session.new((80, 8)) }
  expect toy.press(">]/t".repeat(45))
    .contains("spacing 400 cm   gap 333 cm   lean 100%   height 500 cm")
  expect toy.press("<[\\s".repeat(50))
    .contains("spacing 2 cm   gap 0 cm   lean -100%   height 20 cm")
}

test "fences are picked, planted, moved and pulled up" {
  expect screen_after("{up}{up}").contains("Fences at 8 [10] m")
  expect screen_after("{up}{down}{down}").contains("Fences at [8] 10 m")
  expect screen_after("nn").contains("Fences at 8 9 10 [12] m")
  expect screen_after("ff").contains("Fences at 10 [12] m")
  expect screen_after("c").contains("Fences at [6] 10 m")
  expect screen_after("{up}x").contains("Fences at [8] m")
  expect screen_after("nnx").contains("Fences at 8 9 [10] m")
}

test "the keys that plant, move, adjust and pull up a fence leave the others alone" {
  [first, second, third, fourth] = crowd else panic("there are four")
  expect crowd_after("n") == [first, second, Fence.new(5), third, fourth]
  expect crowd_after("fff") == [second, third, fourth, Fence { ..first, distance: 10 }]
  expect crowd_after("{up.repeat(3)}ccc") == [first, second, Fence { ..fourth, distance: 5 }, third]
  expect crowd_after("{up}/") == [first, Fence { ..second, lean: 10 }, third, fourth]
  expect crowd_after("{up}{up}x") == [first, second, fourth]
  expect crowd_after("dnfcx\x1b") == crowd
}

test "with no fences, only planting does anything" {
  expect screen_after("xxxfp{up}{left}").contains("No fences")
  expect screen_after("xxxn").contains("Fences at [8] m")
}

test "a refusal is explained until the next key" {
  expect screen_after("ccccc").contains("There's no free row any nearer.")
  expect not screen_after("ccccc ").contains("no free row")

  full = screen_after("n".repeat(13))
  expect full.contains("Every row has a fence in it already.")
  expect full.contains("Fences at [3] 4 5 6 8 9 10 12 15 16 18 20 24 30 m")
}

test "each scene shows the effect that it's named for" {
  expect screen_after("1").contains("run along") and screen_after("2").contains("run backward")
  expect screen_after("3").contains("swells") and screen_after("4{up}{up}").contains("slanted")
  expect screen_after("5").contains("In tune: 3 frames")
  expect screen_after("6").contains("A picture is hiding")
  expect screen_after("6{left.repeat(5)}").contains("In tune: 3 frames")
}

test "a move that's refused leaves nothing to undo" {
  var toy = fresh_start()
  expect toy.press("{up}{move(16, 30)}").contains("Fences at 8 [30] m")
  expect toy.line_after("f") == "There's no free row any farther."
  expect toy.press("u").contains("Fences at 8 [24] m")
}
