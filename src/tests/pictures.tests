// What the line says of a picture and its slats, and how one that's in tune looks.
import ../samples { gull_cut_short, gull_in_tune, gull_too_short, stutter_at_8_and_10 }
import ./keys { at_easel, down, left, make_frames, move, park, respace, right, up }
import ./setups { fences_at_3_and_6, gull_at_18_m, gull_at_24_m, two_frames_sliced }
import ./toy { Toy, fresh_start, line_after, screen_after }
import ../flipbook

const one_frame = "One frame can't move. Draw at least two."

test "a picture can be tuned out and back in" {
  var toy = Toy {}
  expect toy.press("{move(8, 5)}\r{right}").contains("Narrow the spacing at 5 m")
  expect toy.press("{left}{left}").contains("Widen the spacing at 5 m")
  expect toy.press(right).contains("In tune: 3 frames at 10 m play through the slats at 5 m.")
  expect toy.press("/").contains("out of tune")
  expect toy.press("c").contains("10 m isn't a multiple of 4 m")
}

test "slats that don't cover the picture aren't in tune" {
  expect screen_after("5s").contains("height 194 cm") and line_after("5s") == gull_in_tune
  expect line_after("5ss") == gull_too_short
  expect line_after("5sst") == gull_in_tune
  expect line_after("5{"s".repeat(12)}") == gull_too_short
}

test "slats aren't in tune if the picture shows between their points" {
  var toy = Toy {}
  expect toy.line_after("1{make_frames(6)}\rs")
    == "The slats at 8 m are too short to cover the picture. Make them taller."
  expect toy.app.work.roadside.fences[0].height == 248
  expect toy.line_after("t") == "In tune: 6 frames at 16 m play through the slats at 8 m."
}

test "a fence that's lower than its picture isn't in tune, but a taller one is" {
  expect line_after("5{up}s") == gull_cut_short
  expect line_after("5{up}ttt") == gull_in_tune
}

test "spacing is mended first, then the picture's height, and then the slats'" {
  expect line_after("5ss{up}s") == gull_cut_short
  expect line_after("6ss") == "A picture is hiding at 12 m. Narrow the spacing at 6 m to find it."
  expect line_after("6ss{left.repeat(5)}") == gull_too_short
}

test "a moved picture is judged by the size that it was painted at" {
  // The gull is 288 cm tall. Sliced at 18 m, it would be 432.
  var toy = Toy {}
  in_tune = "In tune: 3 frames at 18 m play through the slats at 6 m."
  expect toy.line_after(gull_at_18_m) == in_tune
  expect toy.line_after("{down}ssss") == in_tune
  expect toy.line_after("s") == gull_too_short
}

test "a moved picture can be in tune where it would be too tall to slice afresh" {
  var toy = Toy {}
  expect toy.line_after(gull_at_24_m) == "In tune: 3 frames at 24 m play through the slats at 6 m."
  expect toy.line_after("{down}{right}")
    == "A picture is hiding at 24 m. Narrow the spacing at 6 m to find it."

  // Enter would be refused here, so the line doesn't offer it.
  expect toy.line_after("{left}/").starts_with("Won't fit: at 24 m, 3 frames need a fence 576 cm")
  expect toy.line_after("c").starts_with("Won't fit: at 24 m, 3 frames need a fence 576 cm")
  expect toy.line_after(at_easel("x")).starts_with("Won't fit: 24 m isn't a multiple of 5 m")
}

test "the line doesn't offer Enter for frames that won't fit" {
  var toy = Toy {}
  expect toy.line_after("{park}5/{at_easel("xx")}") == one_frame
  expect toy.line_after(at_easel("n"))
    == "The picture at 12 m is out of tune. Enter slices your frames onto it afresh."
}

test "the line offers Enter for frames that fit, though the picture's own wouldn't" {
  var toy = Toy {}
  expect toy.line_after("{park}5{up}{move(12, 24)}")
    == "Won't fit: at 24 m, 3 frames need a fence 576 cm tall, and pickets stop at 500 cm. "
      + "Fences at 5 m and 20 m would work."
  expect toy.line_after(at_easel("x"))
    == "The picture at 24 m is out of tune. Enter slices your frames onto it afresh."
  expect toy.line_after("\r").starts_with("Sliced 2 frames onto the fence at 24 m")
}

test "the line under the window steers clear of other fences too" {
  var toy = Toy {}
  expect toy.press("{park}5n{up}{move(12, 10)}").contains("Fences at 6 8 [10] m")
  expect toy.line_after("")
    == "{stutter_at_8_and_10} Fences at 8 m and 16 m would work, with the far one picked."
  expect toy.line_after("nf{down}") == "{stutter_at_8_and_10} Pull up other fences to make room."
}

test "in tune, hiding, cut short and too short don't depend on the easel" {
  (keys, line) = each(
    ("5", gull_in_tune),
    ("6", "A picture is hiding at 12 m. Narrow the spacing at 6 m to find it."),
    ("5{up}s", gull_cut_short),
    ("5ss", gull_too_short),
  )

  var toy = Toy {}
  expect toy.line_after("{park}{keys}") == line
  for key in "dxxddnd".chars { expect toy.line_after("{key}") == line }
}

test "a picture is cut short if its own pickets' points cut into it" {
  // This moves a picture from 16 m to 10 m, where ] points the pickets without parting them.
  var toy = Toy {}
  in_tune = "In tune: 3 frames at 10 m play through the slats at 5 m."
  expect toy.line_after("1\r{move(8, 5)}{respace(24, 15)}{up}{move(16, 10)}{respace(16, 10)}")
    == in_tune
  expect toy.line_after("]") == "The picture at 10 m is cut short. Make its fence taller."
  expect toy.line_after("t") == in_tune
}

test "a picture that's moved so far off that a row of its dots is lost isn't in tune" {
  // Sliced at 6 m, the gull's dots are 18 cm tall. That's one pixel at 18 m, and less at 20 m.
  var toy = Toy {}
  expect toy.line_after("{fences_at_3_and_6}\r{move(6, 18)}{respace(6, 18)}")
    == "In tune: 3 frames at 18 m play through the slats at 3 m."
  expect toy.line_after("{move(18, 20)}{respace(18, 20)}{down}{move(3, 4)}{respace(9, 12)}")
    == "The picture at 20 m is out of tune. Enter slices your frames onto it afresh."
  expect toy.line_after("\r ") == "In tune: 3 frames at 20 m play through the slats at 4 m."
}

test "with no colors, a picture that's in tune still has all of its rows" {
  // The first is one pixel to a dot, at 18 m. The second's last row is at the foot of the window.
  slicing = each("\r{move(6, 18)}{respace(6, 18)}", "\tx\r{up}")
  blank_frame_at_3_and_6 = "{fences_at_3_and_6}dc"
  var blank = Toy { has_color: false }
  expect blank.line_after("{blank_frame_at_3_and_6}{slicing}").starts_with("In tune")
  for steps in 0..flipbook.height {
    var dotted = Toy { has_color: false }
    _ = dotted.press("{blank_frame_at_3_and_6}{down.repeat(steps)} {slicing}")
    expect dotted.window() != blank.window()
  }
}

test "no stray wing is stuck to the gull at the start line" {
  var toy = Toy { has_color: false }
  gulls = """
                 █  █                          █  █                 █  █
              █  █  █                          █  █  █           █  █  █
     ▄     ▄  █  █  ▀                          ▀  █  █  ▄     ▄  █  █  ▀
     █     █  █  █                                █  █  █     █  █  █
     █  █  █  █                                      █  █  █  █  █
     █  █  █  ▀                                      ▀  █  █  █  ▀
     █  █  █                                            █  █  █
        █                                                  █
        ▀                                                  ▀
    """

  expect toy.press("{park}5").lines()[4..13].join("\n") == gulls
  expect toy.line_after("") == gull_in_tune
}

test "a copy that ends exactly at the start line stays, with no margin after it" {
  var toy = Toy { has_color: false }
  gulls = """
            ▄ ▄ ▄     ▄ ▄ ▄           ▄ ▄ ▄ ▄ ▄ ▄           ▄ ▄ ▄     ▄ ▄ ▄
    ▄ ▄ ▄ ▄ █ █ █     █ █ █ ▄ ▄ ▄ ▄ ▄ █ █ █ █ █ █ ▄ ▄ ▄ ▄ ▄ █ █ █     █ █ █ ▄ ▄ ▄ ▄
    █ █ █ █ █ ▀ ▀     ▀ ▀ █ █ █ █ █ █ █ ▀ ▀ ▀ ▀ █ █ █ █ █ █ █ ▀ ▀     ▀ ▀ █ █ █ █ █
    ▀ ▓ ▀ ▀ ▀             ▀ ▀ ▀ ▓ ▀ ▀ ▀         ▀ ▀ ▀ ▓ ▀ ▀ ▀             ▀ ▀ ▀ ▓ ▀
      ▀                         ▀                     ▀                         ▀
    """

  expect toy.press("{park}{two_frames_sliced}").lines()[8..13].join("\n") == gulls
}

test "repainting a picture's fence covers the picture, until u" {
  var toy = fresh_start()
  expect toy.press("5{up}p").contains("paint white")
  expect toy.line_after("") == "6 m and 12 m: no ripples, since one has no gaps."
  expect toy.line_after("u") == gull_in_tune
}
