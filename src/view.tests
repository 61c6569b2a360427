// A Session runs the view with no terminal.
import system { FakeDisk }
import extra/tui
import ./drive_file
import ./fence { Fence }
import ./flipbook { Drawing }
import ./mural { Mural }
import ./paint { Paint }
import ./plain_window
import ./road { Distance }
import ./roadside { Roadside }
import ./tests/keys { down, left, right, up }
import ./tests/toy { Toy, crowd, crowded, line_after, screen_after, two_fences }

with Fs, Disk, FileInfo, FileControl = FakeDisk.new()

test "the dashboard describes the ripples of the selected fence and its neighbor" {
  expect screen_after("").contains("8 m and 10 m: bands 30 columns apart run along")
  expect screen_after("{up}<").contains("8 m and 10 m: bands 36 columns apart run backward")
  expect screen_after("n").contains("8 m and 9 m: in tune")
  expect screen_after("n{up}").contains("9 m and 10 m: bands")
  expect screen_after("x").contains("Ripples take two fences.")
}

test "the line for fences that are too unlike names the spacing that tunes them" {
  var toy = Toy {}
  too_unlike = "8 m and 16 m: too unlike for broad bands. "
    + "A spacing of 32 cm at 8 m looks like 64 cm at 16 m."

  expect toy.line_after("1{up}>>>") == too_unlike
  expect toy.line_after("<<<<<<<") == too_unlike
  expect toy.press(">>>{right}{right}").contains("spacing 64 cm")
  expect toy.line_after("") == "8 m and 16 m: in tune, so the whole fence swells and fades at once."
}

test "the line names the near spacing if the far one would be over 400 cm" {
  var toy = Toy {}
  too_unlike = "8 m and 16 m: too unlike for broad bands."
  turned_round = "{too_unlike} A spacing of 72 cm at 16 m looks like 36 cm at 8 m."
  expect toy.line_after(" 01{">".repeat(17)}{left}{left}")
    == "{too_unlike} A spacing of 200 cm at 8 m looks like 400 cm at 16 m."
  expect toy.line_after(right) == turned_round
  expect line_after("1{">".repeat(30)}") == turned_round
}

test "the line explains level bands, a wall and pickets that are too fine" {
  expect line_after("3/")
    == "6 m and 12 m: in tune and leaning, so level bands roll through the fence."
  expect line_after("1[[[[[[") == "8 m and 16 m: no ripples, since one has no gaps."
  expect line_after("1<<")
    == "8 m and 16 m: pickets this close are finer than the screen, and only shimmer."
}

const first_bands = "8 m and 16 m: bands 36 columns apart run along with the pickets."
const flash_at_8 = "The fence at 8 m may flash."

test "the line warns of a flashing fence, picked or not, whether its gaps or pickets are narrow" {
  (key, gap) = each(("[", 5), ("]", 26))
  var toy = Toy {}
  expect toy.press(" 01{key.repeat(4)}").contains("spacing 32 cm   gap {gap} cm")
  expect toy.line_after("") == "{first_bands} {flash_at_8}"
  expect toy.line_after(up) == "{first_bands} {flash_at_8}"
  expect toy.line_after("x") == "Ripples take two fences. Press n to plant one. {flash_at_8}"
  expect toy.line_after("d").ends_with(flash_at_8)
}

test "there's no warning of flashing for wider gaps, another spacing or a scene" {
  keys = each("1[[[", "1[[[[{right}", "1", "2", "3", "4", "5", "6")
  expect not screen_after(" 0{keys}").contains("flash")
}

test "a picture's line warns of flashing too, but messages and questions don't" {
  expect line_after(" 05[")
    == "The picture at 12 m is out of tune. Enter slices your frames onto it afresh. "
      + "The fence at 6 m may flash."
  expect line_after(" 0[[[[").ends_with(flash_at_8)
  expect not screen_after(" 0[[[[{each("\r", "w", "q")}").contains("flash")
}

test "a long line takes a third row for its warning" {
  rows = screen_after(" 05[n{up}c").lines()
  expect rows[20..23].join(" ")
    == "{stutter_at_8_and_10} Fences at 8 m and 16 m would work, with the far one picked. "
      + "The fence at 6 m may flash."
  expect rows[18].starts_with("Fences at 6 8 [10] m") and rows[23] == help.road_hints
}

const no_overlap = "8 m and 16 m: no ripples, since they don't overlap. Make them taller."

test "fences that don't overlap have no ripples" {
  var toy = Toy {}
  expect toy.line_after("1{"s".repeat(11)}")
    == "8 m and 16 m: bands 36 columns apart run along with the pickets."
  expect toy.app.roadside.fences[0].height == 60
  expect toy.line_after("s") == no_overlap
}

test "no spacing, gap or lean gives ripples to fences that don't overlap" {
  tuning =
    each("{right}{right}{right}{right}", "{right}{right}{right}{right}/", "<<", ">>>>>", "[[[[[[")
  expect line_after("1{tuning}{"s".repeat(12)}") == no_overlap
}

test "Enter slices the frames onto the selected pair" {
  sliced = "Sliced 3 frames onto the fence at 10 m, with slats every 15 cm at 5 m."
  expect screen_after("cc\r").contains(sliced) and screen_after("cc{up}\r").contains(sliced)
  expect not screen_after("cc\r").contains("may hide")
  expect screen_after("cccn{up}\r").contains("may hide")
}

test "slicing rebuilds the selected pair alone, with a copy of the frames as they are then" {
  var toy = crowded(), frames = flipbook.gull
  frames[0] = Drawing {}
  expect toy.line_after("{up}{up}dc\r ")
    == "In tune: 3 frames at 8 m play through the slats at 4 m."

  slats = Fence { distance: 4, spacing: 12, height: 150, openness: 20, paint: :plain(:black) }
  paint = Paint.mural(Mural { frames, dot_height: 24 })
  painted = Fence { distance: 8, spacing: 8, height: 192, openness: 0, paint }
  expect toy.app.roadside.fences == [crowd[0], slats, painted, crowd[3]]

  _ = toy.press("d\tcnd")
  expect toy.app.roadside.fences[2] == painted
  expect toy.line_after("") == "In tune: 3 frames at 8 m play through the slats at 4 m."
}

// The slats and the picture's fence after these keys are typed.
fn Toy.pair_after(edit self, keys: Str) -> (Fence, Fence) {
  _ = @press(keys)
  [slats, painted] = @app.roadside.fences else panic("there should be two fences")
  (slats, painted)
}

fn pair_after(keys: Str) -> (Fence, Fence) {
  var toy = Toy {}
  toy.pair_after(keys)
}

test "slicing again keeps the slats' paint and height, and one u takes the slice back" {
  var toy = Toy {}, dotted = flipbook.gull
  dotted[0].dots[1][5] = :white
  (slats, painted) = toy.pair_after(" 05ptt")
  expect slats.height == 224 and slats.paint == :rainbow

  back_to_road = each("", "d")
  expect toy.line_after("d {back_to_road}\r")
    == "Sliced 3 frames onto the fence at 12 m, with slats every 18 cm at 6 m."
  paint = Paint.mural(Mural { frames: dotted, dot_height: 36 })
  expect toy.pair_after("") == (slats, Fence { ..painted, paint })
  expect toy.pair_after("u") == (slats, painted) and toy.app.pad.frames == dotted
}

test "slicing again keeps heights that are below or above the standard ones" {
  (slats, painted) = pair_after(" 05s{up}tttd \r")
  expect slats.height == 194 and painted.height == 318
}

test "slats that are kept still get the spacing and gap for the number of frames" {
  var toy = Toy {}
  expect toy.line_after(" 05pptdn\r").starts_with("Sliced 4 frames")
  expect toy.press("").contains("spacing 24 cm   gap 6 cm   lean 0%   height 214 cm   paint white")
}

test "a picture that isn't in tune is rebuilt afresh" {
  // It's hiding, leaning, uncovered, cut short or painted over.
  keys = each("6pt", "5pt/{up}t", "5pss{up}t", "5pt{up}s", "5pt{up}tp")
  (slats, painted) = pair_after(" 0{keys}\r")
  expect slats.paint == :plain(:black) and slats.height == 204 and painted.height == 288
}

test "a hidden picture that has been tuned in keeps its slats" {
  (slats, painted) = pair_after(" 06pt{left.repeat(5)}\r")
  expect slats.paint == :rainbow and slats.height == 214
  expect painted.paint is :mural(mural) and mural.frames == flipbook.gull
}

test "plain fences are rebuilt afresh, even if their ripples are in tune" {
  (slats, painted) = pair_after(" 01pt{right.repeat(each(0, 4))}\r")
  expect slats.paint == :plain(:black) and slats.height == 258 and painted.height == 384
}

test "a slice that changes no fence leaves nothing to undo" {
  var toy = Toy {}
  repainted = toy.pair_after(" 05p")
  expect toy.pair_after("\r") == repainted
  expect toy.pair_after("u").0.paint == :plain(:black)
}

test "a fence that's too low for the new picture is raised just enough, until u" {
  (tuning, strokes, heights) = each(
    ("1dx\rp", "n", (242, 384)),  // A third frame makes the dots taller.
    ("1dx\rp{"t".repeat(7)}", "n", (264, 384)),
    ("1dx\rp{up}{"t".repeat(14)}", "n", (242, 396)),
    ("5ps", "n", (195, 288)),                        // Wider slats have longer points.
    ("5p{up}fff{right.repeat(6)}", "", (204, 432)),  // The dots are taller farther off.
  )

  var toy = Toy {}
  before = toy.pair_after(" 0{tuning}")
  (slats, painted) = toy.pair_after("d{strokes}\r")
  expect (slats.height, painted.height) == heights and slats.paint == :rainbow
  expect toy.line_after("0").starts_with("In tune")
  expect toy.pair_after("u") == before
}

test "a pair that's in tune is refused like any other" {
  (keys, reason) = each(
    ("5ptdxxd", "One frame can't move."),
    ("5pt{up}fffff>{right}{right}", "Won't fit: at 24 m, 3 frames need a fence 576 cm tall"),
  )

  var toy = Toy {}
  expect toy.line_after(" 0{keys}").starts_with("In tune")
  planted = toy.app.roadside
  expect toy.line_after("\r").starts_with(reason) and toy.app.roadside == planted
}

test "frames that won't fit are explained, and the fences are left alone" {
  var toy = Toy {}
  expect toy.press("\r").contains("Won't fit: 10 m isn't a multiple of 8 m")
  expect toy.app.roadside == two_fences()
  expect screen_after("x\r").contains("A picture takes two fences")
}

const stutter_at_8_and_10 =
  "Won't fit: 10 m isn't a multiple of 8 m, so the frames would stutter back and forth."

test "the distances that Enter suggests have no other fence between them" {
  expect line_after(" 02\r") == "{stutter_at_8_and_10} Fences at 5 m and 10 m would work."

  var toy = Toy {}
  expect toy.press(" 02{up}ncc{up}{up}").contains("Fences at 6 8 [10] m")
  expect toy.line_after("\r")
    == "{stutter_at_8_and_10} Fences at 8 m and 16 m would work, with the far one picked."
  expect toy.line_after("fff\r").starts_with("Sliced 3 frames onto the fence at 16 m")
}

test "the advice says to pick the far one if another fence would stand in front" {
  var toy = Toy {}
  expect toy.press(" 02ncccc{up}{up}").contains("Fences at 3 8 [10] m")
  expect toy.line_after("\r")
    == "{stutter_at_8_and_10} Fences at 5 m and 10 m would work, with the far one picked."
  expect toy.line_after("{down}cc\r").starts_with("Won't fit: 5 m isn't a multiple of 3 m")
  expect toy.line_after("{up}\r").starts_with("Sliced 3 frames onto the fence at 10 m")
}

test "a narrow terminal shows all of a refusal, over the bottom of the window" {
  (columns, rows_needed) = each((60, 3), (40, 4))
  var toy = Toy { session: ui.Session.new((columns, 24)) }
  _ = toy.press(" 02ncccc{up}{up}")
  earlier = toy.render().runs()
  shown = toy.press("\r").lines()[23 - rows_needed..23].join(" ")
  expect shown
    == "{stutter_at_8_and_10} Fences at 5 m and 10 m would work, with the far one picked."
  expect toy.render().runs()[..21 - rows_needed] == earlier[..21 - rows_needed]
}

test "if other fences are in the way of every fit, Enter says to pull them up" {
  var toy = Toy {}
  expect toy.press(" 02{up}ncc{up}{up}nf{down}").contains("Fences at 6 8 [10] 15 m")
  planted = toy.app.roadside
  expect toy.line_after("\r") == "{stutter_at_8_and_10} Pull up other fences to make room."
  expect toy.app.roadside == planted
}

test "the line under the window steers clear of other fences too" {
  var toy = Toy {}
  expect toy.press(" 05n{up}c").contains("Fences at 6 8 [10] m")
  expect toy.line_after("")
    == "{stutter_at_8_and_10} Fences at 8 m and 16 m would work, with the far one picked."
  expect toy.line_after("nf{down}") == "{stutter_at_8_and_10} Pull up other fences to make room."
}

// The distances that should be suggested, found the plain way.
fn best_places(pair: (Int, Int), others: [Distance], frame_count: Int) -> (Distance, Distance)? {
  for meters in 0..=60 {
    for index, far in road.distances {
      for near in road.distances[..index] {
        fits = far % near == 0 and (frame_count == 2 or far <= 20)
        is_clear = others.all(other => other < near or other > far)
        moved = (near - pair.0).abs() + (far - pair.1).abs()
        if fits and is_clear and moved == meters { return (near, far) }
      }
    }
  }

  none
}

fn Toy.pick(edit self, distance: Distance) {
  fences = @app.roadside.fences
  _ = @press(
    down.repeat(@app.selected) + up.repeat(fences.count(fence => fence.distance < distance))
  )
}

fn Toy.move(edit self, from: Distance, to: Distance) {
  @pick(from)
  on_the_way = road.distances.filter(place => min(from, to) <= place <= max(from, to))
  presses = on_the_way.count(place => @app.roadside.is_free(place))
  key = if to < from { "c" } else { "f" }
  expect @press(key.repeat(presses)).contains("[{to}]")
}

test "among any fences, the closest distances that work are suggested, and they do work" (
  bystanders: List<Distance>,
) {
  set_time_limit(120s)
  far = each(road.distances[1..])
  near = each(road.distances.filter(place => place < far))
  others = road.distances.filter(place => bystanders.has(place) and not (near <= place <= far))
  planted = Roadside.of((others + [near, far]).map(place => Fence.new(place)))
  var toy = Toy { app: App.new(planted), session: ui.Session.new((80, 5)) }
  toy.pick(far)
  (strokes, count) = each(("x", 2), ("", 3), ("nnn", 6))
  message = toy.line_after("d{strokes}\r")
  (new_near, new_far) = best_places((near, far), others, count) else {
    expect message.ends_with(". Pull up other fences to make room.")
    return
  }

  needs_far_picked = others.any(other => other < new_near)
  if (new_near, new_far) != (near, far) {
    ending = if needs_far_picked { ", with the far one picked." } else { "." }
    expect message.ends_with(". Fences at {new_near} m and {new_far} m would work{ending}")
  }

  // Neither can go to its place while the other is standing there.
  var moves = [(near, new_near), (far, new_far)]
  if new_near == far { moves.reverse() }
  for (from, to) in moves { toy.move(from, to) }
  pickable: List<Distance> = if needs_far_picked { [new_far] } else { [new_near, new_far] }
  for picked in pickable {
    toy.pick(picked)
    expect toy.line_after("\r").starts_with("Sliced {count} frames onto the fence at {new_far} m")
  }
}

test "every refusal gives its own reason, whole, on a screen of 80 columns" {
  (strokes, count) = each(("xx", 1), ("x", 2), ("", 3), ("n", 4), ("nn", 5), ("nnn", 6))
  for index, far in road.distances {
    for near in road.distances[..index] {
      reason: Text = if count == 1 {
        "One frame can't move."
      } else if count > 2 and far > 20 {
        "Won't fit: at {far} m, {count} frames need a fence {24 * far} cm tall"
      } else if far % near != 0 {
        "Won't fit: {far} m isn't a multiple of {near} m"
      } else {
        continue
      }

      planted = Roadside.of([Fence.new(near), Fence.new(far)])
      var toy = Toy { app: App.new(planted), session: ui.Session.new((80, 5)) }
      message = toy.line_after("d{strokes}\r")
      expect message.starts_with(reason) and toy.app.roadside == planted
      expect message.ends_with(if count == 1 { "at least two." } else { "would work." })
    }
  }
}

test "a picture can be tuned out and back in" {
  var toy = Toy {}
  expect toy.press("cc\r{right}").contains("Narrow the spacing at 5 m")
  expect toy.press("{left}{left}").contains("Widen the spacing at 5 m")
  expect toy.press(right).contains("In tune: 3 frames at 10 m play through the slats at 5 m.")
  expect toy.press("/").contains("out of tune")
  expect toy.press("c").contains("10 m isn't a multiple of 4 m")
}

const gull_in_tune = "In tune: 3 frames at 12 m play through the slats at 6 m."
const gull_uncovered = "The slats at 6 m are too short to cover the picture. Make them taller."
const gull_cut_short = "The picture at 12 m is cut short. Make its fence taller."

test "slats that don't cover the picture aren't in tune" {
  expect screen_after("5s").contains("height 194 cm") and line_after("5s") == gull_in_tune
  expect line_after("5ss") == gull_uncovered
  expect line_after("5sst") == gull_in_tune
  expect line_after("5{"s".repeat(12)}") == gull_uncovered
}

// Plants a fence at 3 m in front of the gull, and picks the slats.
const slats_behind_a_fence: Text = " 05{up}ncccccc{up}"

test "picked slats stay with their picture, though another fence stands in front" {
  var toy = Toy {}
  expect toy.press(slats_behind_a_fence).contains("Fences at 3 [6] 12 m")
  line = toy.line_after("")
  in_front = toy.app.roadside.fences[0]
  expect toy.line_after("ptd \r")
    == "Sliced 3 frames onto the fence at 12 m, with slats every 18 cm at 6 m. "
      + "Fences in front of the slats may hide some of the picture."
  expect toy.press("").contains("Fences at 3 [6] 12 m")
  expect toy.press("").contains("height 214 cm   paint rainbow")
  expect toy.app.roadside.fences[0] == in_front and line == gull_in_tune
}

test "picked slats stay with a picture that only needs a taller fence, and with no other" {
  (keys, line, far) = each(
    ("ss", gull_uncovered, 12),
    ("{up}s{down}", gull_cut_short, 12),
    ("ss{down}", "3 m and 6 m: too unlike", 6),
    (right, "3 m and 6 m: too unlike", 6),  // The picture is hiding.
    ("/", "3 m and 6 m: too unlike", 6),    // It's out of tune.
  )

  var toy = Toy {}
  expect toy.line_after("{slats_behind_a_fence}{keys}").starts_with(line)
  expect toy.line_after("\r").starts_with("Sliced 3 frames onto the fence at {far} m")
}

test "slats aren't in tune if the picture shows between their points" {
  var toy = Toy {}
  expect toy.line_after("1dnnn\rs")
    == "The slats at 8 m are too short to cover the picture. Make them taller."
  expect toy.app.roadside.fences[0].height == 248
  expect toy.line_after("t") == "In tune: 6 frames at 16 m play through the slats at 8 m."
}

test "a fence that's lower than its picture isn't in tune, but a taller one is" {
  expect line_after("5{up}s") == gull_cut_short
  expect line_after("5{up}ttt") == gull_in_tune
}

test "spacing is mended first, then the picture's height, and then the slats'" {
  expect line_after("5ss{up}s") == gull_cut_short
  expect line_after("6ss") == "A picture is hiding at 12 m. Narrow the spacing at 6 m to find it."
  expect line_after("6ss{left.repeat(5)}") == gull_uncovered
}

test "a moved picture is judged by the size that it was painted at" {
  // The gull is 288 cm tall. Sliced at 18 m, it would be 432.
  var toy = Toy {}
  in_tune = "In tune: 3 frames at 18 m play through the slats at 6 m."
  expect toy.line_after("5{up}fff{right.repeat(6)}") == in_tune
  expect toy.line_after("{down}ssss") == in_tune
  expect toy.line_after("s") == gull_uncovered
}

test "a moved picture can be in tune where it would be too tall to slice afresh" {
  var toy = Toy {}
  expect toy.line_after("5{up}fffff>{right}{right}")
    == "In tune: 3 frames at 24 m play through the slats at 6 m."
  expect toy.line_after("{down}{right}")
    == "A picture is hiding at 24 m. Narrow the spacing at 6 m to find it."

  // Enter would be refused here, so the line doesn't offer it.
  expect toy.line_after("{left}/").starts_with("Won't fit: at 24 m, 3 frames need a fence 576 cm")
  expect toy.line_after("c").starts_with("Won't fit: at 24 m, 3 frames need a fence 576 cm")
  expect toy.line_after("dxd").starts_with("Won't fit: 24 m isn't a multiple of 5 m")
}

const one_frame = "One frame can't move. Draw at least two."

test "the line doesn't offer Enter for frames that won't fit" {
  var toy = Toy {}
  expect toy.line_after(" 05/dxxd") == one_frame
  expect toy.line_after("dnd")
    == "The picture at 12 m is out of tune. Enter slices your frames onto it afresh."
}

test "the line offers Enter for frames that fit, though the picture's own wouldn't" {
  var toy = Toy {}
  expect toy.line_after(" 05{up}fffff")
    == "Won't fit: at 24 m, 3 frames need a fence 576 cm tall, and pickets stop at 500 cm. "
      + "Fences at 5 m and 20 m would work."
  expect toy.line_after("dxd")
    == "The picture at 24 m is out of tune. Enter slices your frames onto it afresh."
  expect toy.line_after("\r").starts_with("Sliced 2 frames onto the fence at 24 m")
}

test "in tune, hiding, cut short and too short don't depend on the easel" {
  (keys, line) = each(
    ("5", gull_in_tune),
    ("6", "A picture is hiding at 12 m. Narrow the spacing at 6 m to find it."),
    ("5{up}s", gull_cut_short),
    ("5ss", gull_uncovered),
  )

  var toy = Toy {}
  expect toy.line_after(" 0{keys}") == line
  for key in "dxxddnd".chars { expect toy.line_after("{key}") == line }
}

test "a picture is cut short if its own pickets' points cut into it" {
  // This moves a picture from 16 m to 10 m, where ] points the pickets without parting them.
  var toy = Toy {}
  in_tune = "In tune: 3 frames at 10 m play through the slats at 5 m."
  expect toy.line_after("1\rcc{left.repeat(9)}{up}ccc{left.repeat(6)}") == in_tune
  expect toy.line_after("]") == "The picture at 10 m is cut short. Make its fence taller."
  expect toy.line_after("t") == in_tune
}

test "a picture that's moved so far off that a row of its dots is lost isn't in tune" {
  // Sliced at 6 m, the gull's dots are 18 cm tall. That's one pixel at 18 m, and less at 20 m.
  var toy = Toy {}
  expect toy.line_after("1cccc{up}cccccc\r{"f".repeat(7)}>{right}{right}")
    == "In tune: 3 frames at 18 m play through the slats at 3 m."
  expect toy.line_after("f{right}{right}{down}f{right.repeat(3)}")
    == "The picture at 20 m is out of tune. Enter slices your frames onto it afresh."
  expect toy.line_after("\r ") == "In tune: 3 frames at 20 m play through the slats at 4 m."
}

test "with no colors, a picture that's in tune still has all of its rows" {
  // The first is one pixel to a dot, at 18 m. The second's last row is at the foot of the window.
  slicing = each("\r{"f".repeat(7)}>{right}{right}", "\tx\r{up}")
  var blank = Toy { has_color: false }
  expect blank.line_after("1cccc{up}ccccccdc{slicing}").starts_with("In tune")
  for steps in 0..flipbook.height {
    var dotted = Toy { has_color: false }
    _ = dotted.press("1cccc{up}ccccccdc{down.repeat(steps)} {slicing}")
    expect dotted.window() != blank.window()
  }
}

test "no stray wing is stuck to the gull at the start line" {
  var toy = Toy { has_color: false }
  gulls = """
                 █  █                          █  █                 █  █
              █  █  █                          █  █  █           █  █  █
     ▄     ▄  █  █  ▀                          ▀  █  █  ▄     ▄  █  █  ▀
     █     █  █  █                                █  █  █     █  █  █
     █  █  █  █                                      █  █  █  █  █
     █  █  █  ▀                                      ▀  █  █  █  ▀
     █  █  █                                            █  █  █
        █                                                  █
        ▀                                                  ▀
    """

  expect toy.press(" 05").lines()[4..13].join("\n") == gulls
  expect toy.line_after("") == gull_in_tune
}

test "a copy that ends exactly at the start line stays, with no margin after it" {
  var toy = Toy { has_color: false }
  gulls = """
            ▄ ▄ ▄     ▄ ▄ ▄           ▄ ▄ ▄ ▄ ▄ ▄           ▄ ▄ ▄     ▄ ▄ ▄
    ▄ ▄ ▄ ▄ █ █ █     █ █ █ ▄ ▄ ▄ ▄ ▄ █ █ █ █ █ █ ▄ ▄ ▄ ▄ ▄ █ █ █     █ █ █ ▄ ▄ ▄ ▄
    █ █ █ █ █ ▀ ▀     ▀ ▀ █ █ █ █ █ █ █ ▀ ▀ ▀ ▀ █ █ █ █ █ █ █ ▀ ▀     ▀ ▀ █ █ █ █ █
    ▀ ▓ ▀ ▀ ▀             ▀ ▀ ▀ ▓ ▀ ▀ ▀         ▀ ▀ ▀ ▓ ▀ ▀ ▀             ▀ ▀ ▀ ▓ ▀
      ▀                         ▀                     ▀                         ▀
    """

  expect toy.press(" 01dx\r").lines()[8..13].join("\n") == gulls
}

test "at the easel, the line doesn't say that n plants a fence" {
  expect line_after("x") == "Ripples take two fences. Press n to plant one."
  expect line_after("xd") == "Ripples take two fences. Go back to the road to plant one."
}

test "on either screen, a key that the line names does what it says" {
  fences = each("xx", "x", "", ">>>", "5/", "5ss", "6", "\r")
  screen = each("", "d", "dxxx", "dnnnn", "d\r", "du")
  var toy = Toy {}
  line = toy.line_after("{fences}{screen}")
  was = toy.app
  if line.contains("Enter") {
    _ = toy.press("\r")
    expect toy.app.notice is some(:news(_)) and toy.app.roadside != was.roadside
  } else if line.cut_text("Press ") is (_, some(advice)) {
    (key, purpose) = advice.cut(' ')
    _ = toy.press(key)
    expect match purpose {
      some("to plant one.") => toy.app.roadside.fences.size == was.roadside.fences.size + 1
      some("to clear it.") => toy.app.pad.frames == [Drawing {}]
      else => panic("this test doesn't know that advice")
    }
  }
}

test "a misfit that's mended by moving fences goes back to the road" {
  screen = screen_after("d\r")
  expect screen.contains("Won't fit") and not screen.contains("Frame")
}

test "what's drawn is what's sliced onto the far fence" {
  var toy = Toy {}
  expect toy.press("ccdxxc\r").contains("One frame can't move.") and toy.app.is_drawing
  expect toy.press(" nc{right}{down}p \r").contains("Sliced 2 frames") and not toy.app.is_drawing

  var first = Drawing {}, second = Drawing {}
  first.dots[1][5] = :white
  second.dots[2][6] = :yellow
  expect toy.app.roadside.fences[1].paint is :mural(painted) and painted.frames == [first, second]
}

test "a first drawing fits the opening scene, however many frames it has" {
  expect screen_after("1d{each("x", "", "n", "nn", "nnn")}\r").contains("Sliced")
}

test "the help fits 80 by 24, and the key that closes it does nothing else" {
  road_help = screen_after("?")
  easel_help = screen_after("d?")
  for line in help.road_keys.lines() { expect road_help.contains(line) }
  for line in help.easel_keys.lines() { expect easel_help.contains(line) }
  expect road_help.contains("w      save") and easel_help.contains("w      save")
  expect road_help.contains(help.road_hints) and easel_help.contains(help.easel_hints)
  expect screen_after("?x") == screen_after("")
}

type Extent = Int where 0 <= it <= 30

test "no keys at any small size crash it or lose the selection" (
  choices: List<u8>,
  columns: Extent,
  rows: Extent,
) {
  var toy = Toy { session: ui.Session.new((columns, rows)) }
  toy.wait(1)
  for choice in choices.first_items(60) {
    events = toy.session.active_events() + [tui.Event.key(:escape, :plain)]
    toy.session.send_event(events[choice % events.size])
    toy.wait(1)
    expect toy.app.roadside.fences.is_empty() == (toy.app.selected_fence() is none)
  }
}

test "whatever keys came before, the window shows the present fences from the present position" (
  start: Scene,
  position: road.Position,
  choices: List<u8>,
) {
  var toy = Toy { app: App.new(start.roadside()) }
  toy.app.car.position = position
  toy.wait(1)
  for choice in choices.first_items(20) {
    events = toy.session.active_events() + [tui.Event.key(:escape, :plain)]
    toy.session.send_event(events[choice % events.size])
    toy.wait(1)
    if toy.app.is_drawing or toy.app.is_showing_help { continue }

    wanted = plain_window.paint(toy.app.roadside.fences, toy.app.car.position, 80, 19)
    window = toy.window()
    expect plain_window.read_off(window) == wanted[..2 * window.size]

    // At this width, only a fence that may flash can take the line onto a third row.
    may_flash = toy.app.roadside.fences.any(fence => fence.may_flash())
    expect window.size == 19 or (window.size == 18 and may_flash)
  }
}

fn without_spaces(text: Str) -> Text { text.words().list().join("") }

type Width = Int where 1 <= it <= 80

test "whatever the toy says is whole if the terminal has room, and never shifts the picture" (
  choices: [u8; 4],
  columns: Width,
  rows: Extent,
) {
  // These give a long line, news, a refusal, a question and a save's message at the easel.
  var wide = Toy { session: ui.Session.new((200, 5)) }
  _ = wide.press(each("1>>>", "cccn{up}\r", "\r", "n2q", "dw"))
  for choice in choices {
    words = wide.line_after("")
    rows_needed = tui.wrap([tui.Run { text: words }], columns).size
    for height in [rows, rows_needed] {
      var toy = Toy { app: wide.app, session: ui.Session.new((columns, height)) }
      screen = toy.render()
      if height >= rows_needed {
        expect without_spaces(screen.text()).contains(without_spaces(words))
      }

      // The window is laid out for two rows of words, with two rows above them and one below.
      var window = tui.Frame.new((columns, max(height - 5, 0)))
      if toy.app.is_drawing {
        easel.draw(edit window, toy.app.pad, true)
      } else {
        picture.draw(edit window, toy.app.roadside, toy.app.car.position, true)
      }

      uncovered = max(height - 3 - max(rows_needed, 2), 0)
      expect screen.runs()[..uncovered] == window.runs()[..uncovered]
    }

    // The help would hide the words.
    events = wide.session.active_events().filter(event => event is not :key(:char('?'), _))
    wide.session.send_event(events[choice % events.size])
  }
}

test "a message is laid out afresh as soon as the terminal is resized" {
  var toy = Toy {}
  words = toy.line_after("\r")
  for columns in 10..50 {
    rows_needed = tui.wrap([tui.Run { text: words }], columns).size
    for rows in rows_needed..rows_needed + 5 {
      toy.session.resize((columns, rows))
      expect without_spaces(toy.press("")).contains(without_spaces(words))
    }
  }
}

test "a save's message is whole, whatever characters FILE's name has" {
  name = "nowhere/" + each("a\tb", "a\nb", "a\x01b", "柵 ", "a   ").repeat(12)
  var toy = Toy { session: ui.Session.new((each(7, 40), 40)) }
  toy.app.file = drive_file.open("nowhere/a.fences", name).0
  expect without_spaces(toy.press("w")).contains("alone.Savedtodrive-1.fences.?all")
}
