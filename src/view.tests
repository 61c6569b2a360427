// A Session runs the view with no terminal.
import system { FakeDisk }
import extra/tui
import ./drive_file
import ./flipbook { Drawing }
import ./plain_window
import ./road
import ./samples { gull_cut_short, gull_in_tune, gull_uncovered, stutter_at_8_and_10 }
import ./tests/keys { at_easel, down, left, make_frames, move, park, respace, right, up }
import ./tests/setups {
  fences_at_3_8_and_10, fences_at_3_and_6, gull_at_18_m, gull_at_24_m, two_frames_sliced,
}
import ./tests/toy { Toy, line_after, screen_after }

with Fs, Disk, FileInfo, FileControl = FakeDisk.new()

test "the dashboard describes the ripples of the selected fence and its neighbor" {
  expect screen_after("").contains("8 m and 10 m: bands 30 columns apart run along")
  expect screen_after("{up}<").contains("8 m and 10 m: bands 36 columns apart run backward")
  expect screen_after("n").contains("8 m and 9 m: in tune")
  expect screen_after("n{up}").contains("9 m and 10 m: bands")
  expect screen_after("x").contains("Ripples take two fences.")
}

test "the line for fences that are too unlike names the spacing that tunes them" {
  var toy = Toy {}
  too_unlike = "8 m and 16 m: too unlike for broad bands. "
    + "A spacing of 32 cm at 8 m looks like 64 cm at 16 m."

  expect toy.line_after("1{up}>>>") == too_unlike
  expect toy.line_after("<<<<<<<") == too_unlike
  expect toy.press(">>>{right}{right}").contains("spacing 64 cm")
  expect toy.line_after("") == "8 m and 16 m: in tune, so the whole fence swells and fades at once."
}

test "the line names the near spacing if the far one would be over 400 cm" {
  var toy = Toy {}
  too_unlike = "8 m and 16 m: too unlike for broad bands."
  turned_round = "{too_unlike} A spacing of 72 cm at 16 m looks like 36 cm at 8 m."
  expect toy.line_after("{park}1{">".repeat(17)}{left}{left}")
    == "{too_unlike} A spacing of 200 cm at 8 m looks like 400 cm at 16 m."
  expect toy.line_after(right) == turned_round
  expect line_after("1{">".repeat(30)}") == turned_round
}

test "the line explains level bands, a wall and pickets that are too fine" {
  expect line_after("3/")
    == "6 m and 12 m: in tune and leaning, so level bands roll through the fence."
  expect line_after("1[[[[[[") == "8 m and 16 m: no ripples, since one has no gaps."
  expect line_after("1<<")
    == "8 m and 16 m: pickets this close are finer than the screen, and only shimmer."
}

const first_bands = "8 m and 16 m: bands 36 columns apart run along with the pickets."
const flash_at_8 = "The fence at 8 m may flash."

test "the line warns of a flashing fence, picked or not, whether its gaps or pickets are narrow" {
  (key, gap) = each(("[", 5), ("]", 26))
  var toy = Toy {}
  expect toy.press("{park}1{key.repeat(4)}").contains("spacing 32 cm   gap {gap} cm")
  expect toy.line_after("") == "{first_bands} {flash_at_8}"
  expect toy.line_after(up) == "{first_bands} {flash_at_8}"
  expect toy.line_after("x") == "Ripples take two fences. Press n to plant one. {flash_at_8}"
  expect toy.line_after("d").ends_with(flash_at_8)
}

test "there's no warning of flashing for wider gaps, another spacing or a scene" {
  keys = each("1[[[", "1[[[[{right}", "1", "2", "3", "4", "5", "6")
  expect not screen_after("{park}{keys}").contains("flash")
}

test "a picture's line warns of flashing too, but messages and questions don't" {
  expect line_after("{park}5[")
    == "The picture at 12 m is out of tune. Enter slices your frames onto it afresh. "
      + "The fence at 6 m may flash."
  expect line_after("{park}[[[[").ends_with(flash_at_8)
  expect not screen_after("{park}[[[[{each("\r", "w", "q")}").contains("flash")
}

test "a long line takes a third row for its warning" {
  rows = screen_after("{park}5[n{up}{move(12, 10)}").lines()
  expect rows[20..23].join(" ")
    == "{stutter_at_8_and_10} Fences at 8 m and 16 m would work, with the far one picked. "
      + "The fence at 6 m may flash."
  expect rows[18].starts_with("Fences at 6 8 [10] m") and rows[23] == help.road_hints
}

const no_overlap = "8 m and 16 m: no ripples, since they don't overlap. Make them taller."

test "fences that don't overlap have no ripples" {
  var toy = Toy {}
  expect toy.line_after("1{"s".repeat(11)}")
    == "8 m and 16 m: bands 36 columns apart run along with the pickets."
  expect toy.app.roadside.fences[0].height == 60
  expect toy.line_after("s") == no_overlap
}

test "no spacing, gap or lean gives ripples to fences that don't overlap" {
  tuning =
    each("{right}{right}{right}{right}", "{right}{right}{right}{right}/", "<<", ">>>>>", "[[[[[[")
  expect line_after("1{tuning}{"s".repeat(12)}") == no_overlap
}

test "a narrow terminal shows all of a refusal, over the bottom of the window" {
  (columns, rows_needed) = each((60, 3), (40, 4))
  var toy = Toy { session: ui.Session.new((columns, 24)) }
  _ = toy.press("{park}{fences_at_3_8_and_10}")
  earlier = toy.render().runs()
  shown = toy.press("\r").lines()[23 - rows_needed..23].join(" ")
  expect shown
    == "{stutter_at_8_and_10} Fences at 5 m and 10 m would work, with the far one picked."
  expect toy.render().runs()[..21 - rows_needed] == earlier[..21 - rows_needed]
}

test "the line under the window steers clear of other fences too" {
  var toy = Toy {}
  expect toy.press("{park}5n{up}{move(12, 10)}").contains("Fences at 6 8 [10] m")
  expect toy.line_after("")
    == "{stutter_at_8_and_10} Fences at 8 m and 16 m would work, with the far one picked."
  expect toy.line_after("nf{down}") == "{stutter_at_8_and_10} Pull up other fences to make room."
}

test "a picture can be tuned out and back in" {
  var toy = Toy {}
  expect toy.press("{move(8, 5)}\r{right}").contains("Narrow the spacing at 5 m")
  expect toy.press("{left}{left}").contains("Widen the spacing at 5 m")
  expect toy.press(right).contains("In tune: 3 frames at 10 m play through the slats at 5 m.")
  expect toy.press("/").contains("out of tune")
  expect toy.press("c").contains("10 m isn't a multiple of 4 m")
}

test "slats that don't cover the picture aren't in tune" {
  expect screen_after("5s").contains("height 194 cm") and line_after("5s") == gull_in_tune
  expect line_after("5ss") == gull_uncovered
  expect line_after("5sst") == gull_in_tune
  expect line_after("5{"s".repeat(12)}") == gull_uncovered
}

test "slats aren't in tune if the picture shows between their points" {
  var toy = Toy {}
  expect toy.line_after("1{make_frames(6)}\rs")
    == "The slats at 8 m are too short to cover the picture. Make them taller."
  expect toy.app.roadside.fences[0].height == 248
  expect toy.line_after("t") == "In tune: 6 frames at 16 m play through the slats at 8 m."
}

test "a fence that's lower than its picture isn't in tune, but a taller one is" {
  expect line_after("5{up}s") == gull_cut_short
  expect line_after("5{up}ttt") == gull_in_tune
}

test "spacing is mended first, then the picture's height, and then the slats'" {
  expect line_after("5ss{up}s") == gull_cut_short
  expect line_after("6ss") == "A picture is hiding at 12 m. Narrow the spacing at 6 m to find it."
  expect line_after("6ss{left.repeat(5)}") == gull_uncovered
}

test "a moved picture is judged by the size that it was painted at" {
  // The gull is 288 cm tall. Sliced at 18 m, it would be 432.
  var toy = Toy {}
  in_tune = "In tune: 3 frames at 18 m play through the slats at 6 m."
  expect toy.line_after(gull_at_18_m) == in_tune
  expect toy.line_after("{down}ssss") == in_tune
  expect toy.line_after("s") == gull_uncovered
}

test "a moved picture can be in tune where it would be too tall to slice afresh" {
  var toy = Toy {}
  expect toy.line_after(gull_at_24_m) == "In tune: 3 frames at 24 m play through the slats at 6 m."
  expect toy.line_after("{down}{right}")
    == "A picture is hiding at 24 m. Narrow the spacing at 6 m to find it."

  // Enter would be refused here, so the line doesn't offer it.
  expect toy.line_after("{left}/").starts_with("Won't fit: at 24 m, 3 frames need a fence 576 cm")
  expect toy.line_after("c").starts_with("Won't fit: at 24 m, 3 frames need a fence 576 cm")
  expect toy.line_after(at_easel("x")).starts_with("Won't fit: 24 m isn't a multiple of 5 m")
}

const one_frame = "One frame can't move. Draw at least two."

test "the line doesn't offer Enter for frames that won't fit" {
  var toy = Toy {}
  expect toy.line_after("{park}5/{at_easel("xx")}") == one_frame
  expect toy.line_after(at_easel("n"))
    == "The picture at 12 m is out of tune. Enter slices your frames onto it afresh."
}

test "the line offers Enter for frames that fit, though the picture's own wouldn't" {
  var toy = Toy {}
  expect toy.line_after("{park}5{up}{move(12, 24)}")
    == "Won't fit: at 24 m, 3 frames need a fence 576 cm tall, and pickets stop at 500 cm. "
      + "Fences at 5 m and 20 m would work."
  expect toy.line_after(at_easel("x"))
    == "The picture at 24 m is out of tune. Enter slices your frames onto it afresh."
  expect toy.line_after("\r").starts_with("Sliced 2 frames onto the fence at 24 m")
}

test "in tune, hiding, cut short and too short don't depend on the easel" {
  (keys, line) = each(
    ("5", gull_in_tune),
    ("6", "A picture is hiding at 12 m. Narrow the spacing at 6 m to find it."),
    ("5{up}s", gull_cut_short),
    ("5ss", gull_uncovered),
  )

  var toy = Toy {}
  expect toy.line_after("{park}{keys}") == line
  for key in "dxxddnd".chars { expect toy.line_after("{key}") == line }
}

test "a picture is cut short if its own pickets' points cut into it" {
  // This moves a picture from 16 m to 10 m, where ] points the pickets without parting them.
  var toy = Toy {}
  in_tune = "In tune: 3 frames at 10 m play through the slats at 5 m."
  expect toy.line_after("1\r{move(8, 5)}{respace(24, 15)}{up}{move(16, 10)}{respace(16, 10)}")
    == in_tune
  expect toy.line_after("]") == "The picture at 10 m is cut short. Make its fence taller."
  expect toy.line_after("t") == in_tune
}

test "a picture that's moved so far off that a row of its dots is lost isn't in tune" {
  // Sliced at 6 m, the gull's dots are 18 cm tall. That's one pixel at 18 m, and less at 20 m.
  var toy = Toy {}
  expect toy.line_after("{fences_at_3_and_6}\r{move(6, 18)}{respace(6, 18)}")
    == "In tune: 3 frames at 18 m play through the slats at 3 m."
  expect toy.line_after("{move(18, 20)}{respace(18, 20)}{down}{move(3, 4)}{respace(9, 12)}")
    == "The picture at 20 m is out of tune. Enter slices your frames onto it afresh."
  expect toy.line_after("\r ") == "In tune: 3 frames at 20 m play through the slats at 4 m."
}

test "with no colors, a picture that's in tune still has all of its rows" {
  // The first is one pixel to a dot, at 18 m. The second's last row is at the foot of the window.
  slicing = each("\r{move(6, 18)}{respace(6, 18)}", "\tx\r{up}")
  var blank = Toy { has_color: false }
  expect blank.line_after("{fences_at_3_and_6}dc{slicing}").starts_with("In tune")
  for steps in 0..flipbook.height {
    var dotted = Toy { has_color: false }
    _ = dotted.press("{fences_at_3_and_6}dc{down.repeat(steps)} {slicing}")
    expect dotted.window() != blank.window()
  }
}

test "no stray wing is stuck to the gull at the start line" {
  var toy = Toy { has_color: false }
  gulls = """
                 █  █                          █  █                 █  █
              █  █  █                          █  █  █           █  █  █
     ▄     ▄  █  █  ▀                          ▀  █  █  ▄     ▄  █  █  ▀
     █     █  █  █                                █  █  █     █  █  █
     █  █  █  █                                      █  █  █  █  █
     █  █  █  ▀                                      ▀  █  █  █  ▀
     █  █  █                                            █  █  █
        █                                                  █
        ▀                                                  ▀
    """

  expect toy.press("{park}5").lines()[4..13].join("\n") == gulls
  expect toy.line_after("") == gull_in_tune
}

test "a copy that ends exactly at the start line stays, with no margin after it" {
  var toy = Toy { has_color: false }
  gulls = """
            ▄ ▄ ▄     ▄ ▄ ▄           ▄ ▄ ▄ ▄ ▄ ▄           ▄ ▄ ▄     ▄ ▄ ▄
    ▄ ▄ ▄ ▄ █ █ █     █ █ █ ▄ ▄ ▄ ▄ ▄ █ █ █ █ █ █ ▄ ▄ ▄ ▄ ▄ █ █ █     █ █ █ ▄ ▄ ▄ ▄
    █ █ █ █ █ ▀ ▀     ▀ ▀ █ █ █ █ █ █ █ ▀ ▀ ▀ ▀ █ █ █ █ █ █ █ ▀ ▀     ▀ ▀ █ █ █ █ █
    ▀ ▓ ▀ ▀ ▀             ▀ ▀ ▀ ▓ ▀ ▀ ▀         ▀ ▀ ▀ ▓ ▀ ▀ ▀             ▀ ▀ ▀ ▓ ▀
      ▀                         ▀                     ▀                         ▀
    """

  expect toy.press("{park}{two_frames_sliced}").lines()[8..13].join("\n") == gulls
}

test "at the easel, the line doesn't say that n plants a fence" {
  expect line_after("x") == "Ripples take two fences. Press n to plant one."
  expect line_after("xd") == "Ripples take two fences. Go back to the road to plant one."
}

test "on either screen, a key that the line names does what it says" {
  fences = each("xx", "x", "", ">>>", "5/", "5ss", "6", "\r")
  screen = each("", "d", "dxxx", "dnnnn", "d\r", "du")
  var toy = Toy {}
  line = toy.line_after("{fences}{screen}")
  was = toy.app
  if line.contains("Enter") {
    _ = toy.press("\r")
    expect toy.app.notice is some(:news(_)) and toy.app.roadside != was.roadside
  } else if line.cut_text("Press ") is (_, some(advice)) {
    (key, purpose) = advice.cut(' ')
    _ = toy.press(key)
    expect match purpose {
      some("to plant one.") => toy.app.roadside.fences.size == was.roadside.fences.size + 1
      some("to clear it.") => toy.app.pad.frames == [Drawing {}]
      else => panic("this test doesn't know that advice")
    }
  }
}

test "the help fits 80 by 24, and the key that closes it does nothing else" {
  road_help = screen_after("?")
  easel_help = screen_after("d?")
  for line in help.road_keys.lines() { expect road_help.contains(line) }
  for line in help.easel_keys.lines() { expect easel_help.contains(line) }
  expect road_help.contains("w      save") and easel_help.contains("w      save")
  expect road_help.contains(help.road_hints) and easel_help.contains(help.easel_hints)
  expect screen_after("?x") == screen_after("")
}

type Extent = Int where 0 <= it <= 30

test "no keys at any small size crash it or lose the selection" (
  choices: List<u8>,
  columns: Extent,
  rows: Extent,
) {
  var toy = Toy { session: ui.Session.new((columns, rows)) }
  toy.wait(1)
  for choice in choices.first_items(60) {
    events = toy.session.active_events() + [tui.Event.key(:escape, :plain)]
    toy.session.send_event(events[choice % events.size])
    toy.wait(1)
    expect toy.app.roadside.fences.is_empty() == (toy.app.selected_fence() is none)
  }
}

test "whatever keys came before, the window shows the present fences from the present position" (
  start: Scene,
  position: road.Position,
  choices: List<u8>,
) {
  var toy = Toy { app: App.new(start.roadside()) }
  toy.app.car.position = position
  toy.wait(1)
  for choice in choices.first_items(20) {
    events = toy.session.active_events() + [tui.Event.key(:escape, :plain)]
    toy.session.send_event(events[choice % events.size])
    toy.wait(1)
    if toy.app.is_drawing or toy.app.is_showing_help { continue }

    wanted = plain_window.paint(toy.app.roadside.fences, toy.app.car.position, 80, 19)
    window = toy.window()
    expect plain_window.read_off(window) == wanted[..2 * window.size]

    // At this width, only a fence that may flash can take the line onto a third row.
    may_flash = toy.app.roadside.fences.any(fence => fence.may_flash())
    expect window.size == 19 or (window.size == 18 and may_flash)
  }
}

fn without_spaces(text: Str) -> Text { text.words().list().join("") }

type Width = Int where 1 <= it <= 80

test "whatever the toy says is whole if the terminal has room, and never shifts the picture" (
  choices: [u8; 4],
  columns: Width,
  rows: Extent,
) {
  // These give a long line, news, a refusal, a question and a save's message at the easel.
  var wide = Toy { session: ui.Session.new((200, 5)) }
  _ = wide.press(each("1>>>", "{move(8, 4)}n{up}\r", "\r", "n2q", "dw"))
  for choice in choices {
    words = wide.line_after("")
    rows_needed = tui.wrap([tui.Run { text: words }], columns).size
    for height in [rows, rows_needed] {
      var toy = Toy { app: wide.app, session: ui.Session.new((columns, height)) }
      screen = toy.render()
      if height >= rows_needed {
        expect without_spaces(screen.text()).contains(without_spaces(words))
      }

      // The window is laid out for two rows of words, with two rows above them and one below.
      var window = tui.Frame.new((columns, max(height - 5, 0)))
      if toy.app.is_drawing {
        easel.draw(edit window, toy.app.pad, true)
      } else {
        picture.draw(edit window, toy.app.roadside, toy.app.car.position, true)
      }

      uncovered = max(height - 3 - max(rows_needed, 2), 0)
      expect screen.runs()[..uncovered] == window.runs()[..uncovered]
    }

    // The help would hide the words.
    events = wide.session.active_events().filter(event => event is not :key(:char('?'), _))
    wide.session.send_event(events[choice % events.size])
  }
}

test "a message is laid out afresh as soon as the terminal is resized" {
  var toy = Toy {}
  words = toy.line_after("\r")
  for columns in 10..50 {
    rows_needed = tui.wrap([tui.Run { text: words }], columns).size
    for rows in rows_needed..rows_needed + 5 {
      toy.session.resize((columns, rows))
      expect without_spaces(toy.press("")).contains(without_spaces(words))
    }
  }
}

test "a save's message is whole, whatever characters FILE's name has" {
  name = "nowhere/" + each("a\tb", "a\nb", "a\x01b", "柵 ", "a   ").repeat(12)
  var toy = Toy { session: ui.Session.new((each(7, 40), 40)) }
  toy.app.file = drive_file.open("nowhere/a.fences", name).0
  expect without_spaces(toy.press("w")).contains("alone.Savedtodrive-1.fences.?all")
}
