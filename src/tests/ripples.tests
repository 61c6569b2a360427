// What the line says of two plain fences, and its warning that a fence may flash.
import system { FakeDisk }
import ./keys { down, left, park, respace, right, up }
import ./toy { Toy, fresh_start, line_after, screen_after }

with Fs, Disk, FileInfo, FileControl = FakeDisk.new()

const first_bands = "8 m and 16 m: bands 36 columns apart run along with the pickets."
const flash_at_8 = "The fence at 8 m may flash."
const no_overlap = "8 m and 16 m: no ripples, since they don't overlap. Make them taller."

test "the line describes the ripples of the picked fence and its neighbor" {
  expect screen_after("").contains("8 m and 10 m: bands 30 columns apart run along")
  expect screen_after("{up}<").contains("8 m and 10 m: bands 36 columns apart run backward")
  expect screen_after("n").contains("8 m and 9 m: in tune")
  expect screen_after("n{up}").contains("9 m and 10 m: bands")
  expect screen_after("x").contains("Ripples take two fences.")
}

test "the line for fences that are too unlike names the spacing that tunes them" {
  var toy = Toy {}
  too_unlike = "8 m and 16 m: too unlike for broad bands. "
    + "A spacing of 32 cm at 8 m looks like 64 cm at 16 m."

  expect toy.line_after("1{up}{respace(72, 102)}") == too_unlike
  expect toy.line_after(respace(102, 32)) == too_unlike
  expect toy.press(respace(32, 64)).contains("spacing 64 cm")
  expect toy.line_after("") == "8 m and 16 m: in tune, so the whole fence swells and fades at once."
}

test "the line names the near spacing if the far one would be over 400 cm" {
  var toy = Toy {}
  too_unlike = "8 m and 16 m: too unlike for broad bands."
  turned_round = "{too_unlike} A spacing of 72 cm at 16 m looks like 36 cm at 8 m."
  expect toy.line_after("{park}1{">".repeat(17)}{left}{left}")
    == "{too_unlike} A spacing of 200 cm at 8 m looks like 400 cm at 16 m."
  expect toy.line_after(right) == turned_round
  expect line_after("1{">".repeat(30)}") == turned_round
}

test "the line explains level bands, a wall and pickets that are too fine" {
  expect line_after("3/")
    == "6 m and 12 m: in tune and leaning, so level bands roll through the fence."
  expect line_after("1{"[".repeat(6)}") == "8 m and 16 m: no ripples, since one has no gaps."
  expect line_after("1<<")
    == "8 m and 16 m: pickets this close are finer than the screen, and only shimmer."
}

test "fences that don't overlap have no ripples" {
  var toy = Toy {}
  expect toy.line_after("1{"s".repeat(11)}")
    == "8 m and 16 m: bands 36 columns apart run along with the pickets."
  expect toy.app.work.roadside.fences[0].height == 60
  expect toy.line_after("s") == no_overlap
}

test "no spacing, gap or lean gives ripples to fences that don't overlap" {
  tuning =
    each(respace(32, 36), "{respace(32, 36)}/", respace(32, 12), respace(32, 82), "[".repeat(6))
  expect line_after("1{tuning}{"s".repeat(12)}") == no_overlap
}

test "at the easel, the line doesn't say that n plants a fence" {
  expect line_after("x") == "Ripples take two fences. Press n to plant one."
  expect line_after("xd") == "Ripples take two fences. Go back to the road to plant one."
}

test "the line warns of a flashing fence, picked or not, whether its gaps or pickets are narrow" {
  (key, gap) = each(("[", 5), ("]", 26))
  var toy = Toy {}
  expect toy.press("{park}1{key.repeat(4)}").contains("spacing 32 cm   gap {gap} cm")
  expect toy.line_after("") == "{first_bands} {flash_at_8}"
  expect toy.line_after(up) == "{first_bands} {flash_at_8}"
  expect toy.line_after("x") == "Ripples take two fences. Press n to plant one. {flash_at_8}"
  expect toy.line_after("d").ends_with(flash_at_8)
}

test "there's no warning of flashing for wider gaps, another spacing or a scene" {
  keys = each("1[[[", "1[[[[{right}", "1", "2", "3", "4", "5", "6")
  expect not screen_after("{park}{keys}").contains("flash")
}

test "a picture's line warns of flashing too, but messages and questions don't" {
  expect line_after("{park}5[")
    == "The picture at 12 m is out of tune. Enter slices your frames onto it afresh. "
      + "The fence at 6 m may flash."
  expect line_after("{park}[[[[").ends_with(flash_at_8)
  expect not screen_after("{park}[[[[{each("\r", "w", "q")}").contains("flash")
}

test "the line warns of the nearest fence that may flash, and of the next once that's gone" {
  var toy = fresh_start()
  expect toy.press("{"[".repeat(4)}{up}{"[".repeat(5)}").contains("spacing 72 cm   gap 6 cm")
  expect toy.line_after("").ends_with(flash_at_8)
  expect toy.line_after("{down}x")
    == "Ripples take two fences. Press n to plant one. The fence at 16 m may flash."
}

test "a gap of 1 cm may flash, but one that rounds down to nothing is no gap" {
  var toy = fresh_start()
  expect toy.press(respace(32, 2)).contains("spacing 2 cm   gap 1 cm")
  expect toy.line_after("")
    == "8 m and 16 m: pickets this close are finer than the screen, and only shimmer. {flash_at_8}"
  expect toy.press("[").contains("spacing 2 cm   gap 0 cm")
  expect toy.line_after("") == "8 m and 16 m: no ripples, since one has no gaps."
}
