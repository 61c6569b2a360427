// What Enter makes of the pair when the frames fit. refusals.tests has those that don't.
import ../app { App }
import ../fence { Fence }
import ../flipbook { Drawing }
import ../picture { Picture }
import ../paint { Paint }
import ../samples { gull_cut_short, gull_in_tune, gull_too_short }
import ../scene { Scene }
import ./keys { down, draw_a_dot, left, make_frames, move, park, respace, right, up }
import ./setups { slats_behind_a_fence, two_frames_sliced }
import ./toy { Toy, crowd, crowded, fresh_start, screen_after }

// The slats and the picture's fence after these keys are typed.
fn Toy.pair_after(edit self, keys: Str) -> (Fence, Fence) {
  _ = @press(keys)
  [slats, far] = @app.work.roadside.fences else panic("there should be two fences")
  (slats, far)
}

fn pair_after(keys: Str) -> (Fence, Fence) {
  var toy = Toy {}
  toy.pair_after(keys)
}

test "Enter slices the frames onto the picked pair" {
  sliced = "Sliced 3 frames onto the fence at 10 m, with slats every 15 cm at 5 m."
  expect screen_after("{move(8, 5)}\r").contains(sliced)
    and screen_after("{move(8, 5)}{up}\r").contains(sliced)
  expect not screen_after("{move(8, 5)}\r").contains("may hide")
  expect screen_after("{move(8, 4)}n{up}\r").contains("may hide")
}

test "slicing rebuilds the picked pair alone, with a copy of the frames as they are then" {
  var toy = crowded(), frames = flipbook.gull
  frames[0] = Drawing {}
  expect toy.line_after("{up}{up}dc\r ")
    == "In tune: 3 frames at 8 m play through the slats at 4 m."

  slats = Fence { distance: 4, spacing: 12, height: 150, openness: 20, paint: :plain(:black) }
  paint = Paint.picture(Picture { frames, dot_height: 24 })
  far = Fence { distance: 8, spacing: 8, height: 192, openness: 0, paint }
  expect toy.app.work.roadside.fences == [crowd[0], slats, far, crowd[3]]

  _ = toy.press("d\tcnd")
  expect toy.app.work.roadside.fences[2] == far
  expect toy.line_after("") == "In tune: 3 frames at 8 m play through the slats at 4 m."
}

test "what's drawn is what's sliced onto the far fence" {
  var toy = Toy {}
  expect toy.press("{move(8, 5)}{make_frames(1)}c\r").contains("One frame can't move.")
    and toy.app.is_drawing
  expect toy.press(" nc{right}{down}p \r").contains("Sliced 2 frames") and not toy.app.is_drawing

  var first = Drawing {}, second = Drawing {}
  first.dots[1][5] = :white
  second.dots[2][6] = :yellow
  expect toy.app.work.roadside.fences[1].paint is :picture(picture)
    and picture.frames == [first, second]
}

test "a first drawing fits the opening scene, however many frames it has" {
  expect screen_after("1{make_frames(each(2..=6))}\r").contains("Sliced")
}

test "slicing again keeps the slats' paint and height, and one u takes the slice back" {
  var toy = Toy {}, dotted = flipbook.gull
  dotted[0].dots[1][5] = :white
  (slats, far) = toy.pair_after("{park}5ptt")
  expect slats.height == 224 and slats.paint == :rainbow

  back_to_road = each("", "d")
  expect toy.line_after("{draw_a_dot}{back_to_road}\r")
    == "Sliced 3 frames onto the fence at 12 m, with slats every 18 cm at 6 m."
  paint = Paint.picture(Picture { frames: dotted, dot_height: 36 })
  expect toy.pair_after("") == (slats, Fence { ..far, paint })
  expect toy.pair_after("u") == (slats, far) and toy.app.work.pad.frames == dotted
}

test "slicing again keeps heights that are below or above the standard ones" {
  (slats, far) = pair_after("{park}5s{up}ttt{draw_a_dot}\r")
  expect slats.height == 194 and far.height == 318
}

test "slats that are kept still get the spacing and gap for the number of frames" {
  var toy = Toy {}
  expect toy.line_after("{park}5ppt{make_frames(4)}\r").starts_with("Sliced 4 frames")
  expect toy.press("").contains("spacing 24 cm   gap 6 cm   lean 0%   height 214 cm   paint white")
}

test "a picture that isn't in tune is rebuilt afresh" {
  // It's hiding, leaning, behind slats that are too short, cut short or painted over.
  keys = each("6pt", "5pt/{up}t", "5pss{up}t", "5pt{up}s", "5pt{up}tp")
  (slats, far) = pair_after("{park}{keys}\r")
  expect slats.paint == :plain(:black) and slats.height == 204 and far.height == 288
}

test "a hidden picture that has been tuned in keeps its slats" {
  (slats, far) = pair_after("{park}6pt{left.repeat(5)}\r")
  expect slats.paint == :rainbow and slats.height == 214
  expect far.paint is :picture(picture) and picture.frames == flipbook.gull
}

test "plain fences are rebuilt afresh, even if their ripples are in tune" {
  (slats, far) = pair_after("{park}1pt{right.repeat(each(0, 4))}\r")
  expect slats.paint == :plain(:black) and slats.height == 258 and far.height == 384
}

test "a slice that changes no fence leaves nothing to undo" {
  var toy = Toy {}
  repainted = toy.pair_after("{park}5p")
  expect toy.pair_after("\r") == repainted
  expect toy.pair_after("u").0.paint == :plain(:black)
}

test "a fence that's too low for the new picture is raised just enough, until u" {
  (tuning, strokes, heights) = each(
    ("{two_frames_sliced}p", "n", (242, 384)),  // A third frame makes the dots taller.
    ("{two_frames_sliced}p{"t".repeat(7)}", "n", (264, 384)),
    ("{two_frames_sliced}p{up}{"t".repeat(14)}", "n", (242, 396)),
    ("5ps", "n", (195, 288)),                                   // Wider slats have longer points.
    ("5p{up}{move(12, 18)}{respace(12, 18)}", "", (204, 432)),  // The dots are taller farther off.
  )

  var toy = Toy {}
  before = toy.pair_after("{park}{tuning}")
  (slats, far) = toy.pair_after("d{strokes}\r")
  expect (slats.height, far.height) == heights and slats.paint == :rainbow
  expect toy.line_after("0").starts_with("In tune")
  expect toy.pair_after("u") == before
}

test "picked slats stay with their picture, though another fence stands in front" {
  var toy = Toy {}
  expect toy.press("{park}{slats_behind_a_fence}").contains("Fences at 3 [6] 12 m")
  line = toy.line_after("")
  in_front = toy.app.work.roadside.fences[0]
  expect toy.line_after("pt{draw_a_dot}\r")
    == "Sliced 3 frames onto the fence at 12 m, with slats every 18 cm at 6 m. "
      + "Fences in front of the slats may hide some of the picture."
  expect toy.press("").contains("Fences at 3 [6] 12 m")
  expect toy.press("").contains("height 214 cm   paint rainbow")
  expect toy.app.work.roadside.fences[0] == in_front and line == gull_in_tune
}

test "picked slats stay with a picture that only needs a taller fence, and with no other" {
  (keys, line, far) = each(
    ("ss", gull_too_short, 12),
    ("{up}s{down}", gull_cut_short, 12),
    ("ss{down}", "3 m and 6 m: too unlike", 6),
    (right, "3 m and 6 m: too unlike", 6),  // The picture is hiding.
    ("/", "3 m and 6 m: too unlike", 6),    // It's out of tune.
  )

  var toy = Toy {}
  expect toy.line_after("{park}{slats_behind_a_fence}{keys}").starts_with(line)
  expect toy.line_after("\r").starts_with("Sliced 3 frames onto the fence at {far} m")
}

test "slats with a fence between them and their picture aren't a pair, so Enter paints over them" {
  var toy = fresh_start()
  expect toy.press("{slats_behind_a_fence}n{down}").contains("Fences at 3 [6] 8 12 m")
  expect toy.line_after("").starts_with("3 m and 6 m: too unlike")
  expect toy.line_after("\r")
    == "Sliced 3 frames onto the fence at 6 m, with slats every 9 cm at 3 m."
  expect toy.press("u").contains("spacing 18 cm   gap 6 cm   lean 0%   height 204 cm   paint black")
}

test "the example in README.md plays its two bars in turn" {
  var toy = Toy { app: App.new(Scene.ripples.roadside()), has_color: false }
  upright_bar = "cb{down.repeat(4)}b"
  level_bar = "c{up}{up}{left}{left}b{right.repeat(4)}b"
  expect toy.line_after("dx{upright_bar}\t{level_bar}\r")
    == "Sliced 2 frames onto the fence at 16 m, with slats every 16 cm at 8 m."

  // The picture is in these rows. A dot is a row tall, and starts halfway down one.
  var bar_heights = List<Int>()
  for _ in 0..24 {
    bar_heights.push(toy.press("").lines()[7..14].count(row => not row.is_blank()))
    toy.wait(1)
  }

  bar_heights.dedup()
  expect bar_heights == [6, 2, 6, 2]
}
