// A Session runs the view with no terminal.
import system { FakeDisk }
import extra/tui
import ./drive_file
import ./flipbook { Drawing }
import ./plain_window
import ./road
import ./samples { gull_cut_short, gull_in_tune, gull_uncovered, stutter_at_8_and_10 }
import ./tests/keys { at_easel, down, left, make_frames, move, park, respace, right, up }
import ./tests/setups {
  fences_at_3_8_and_10, fences_at_3_and_6, gull_at_18_m, gull_at_24_m, two_frames_sliced,
}
import ./tests/toy { Toy, line_after, screen_after }

with Fs, Disk, FileInfo, FileControl = FakeDisk.new()

test "a long line takes a third row for its warning" {
  rows = screen_after("{park}5[n{up}{move(12, 10)}").lines()
  expect rows[20..23].join(" ")
    == "{stutter_at_8_and_10} Fences at 8 m and 16 m would work, with the far one picked. "
      + "The fence at 6 m may flash."
  expect rows[18].starts_with("Fences at 6 8 [10] m") and rows[23] == help.road_hints
}

test "a narrow terminal shows all of a refusal, over the bottom of the window" {
  (columns, rows_needed) = each((60, 3), (40, 4))
  var toy = Toy { session: ui.Session.new((columns, 24)) }
  _ = toy.press("{park}{fences_at_3_8_and_10}")
  earlier = toy.render().runs()
  shown = toy.press("\r").lines()[23 - rows_needed..23].join(" ")
  expect shown
    == "{stutter_at_8_and_10} Fences at 5 m and 10 m would work, with the far one picked."
  expect toy.render().runs()[..21 - rows_needed] == earlier[..21 - rows_needed]
}

test "on either screen, a key that the line names does what it says" {
  fences = each("xx", "x", "", ">>>", "5/", "5ss", "6", "\r")
  screen = each("", "d", "dxxx", "dnnnn", "d\r", "du")
  var toy = Toy {}
  line = toy.line_after("{fences}{screen}")
  was = toy.app
  if line.contains("Enter") {
    _ = toy.press("\r")
    expect toy.app.notice is some(:news(_)) and toy.app.roadside != was.roadside
  } else if line.cut_text("Press ") is (_, some(advice)) {
    (key, purpose) = advice.cut(' ')
    _ = toy.press(key)
    expect match purpose {
      some("to plant one.") => toy.app.roadside.fences.size == was.roadside.fences.size + 1
      some("to clear it.") => toy.app.pad.frames == [Drawing {}]
      else => panic("this test doesn't know that advice")
    }
  }
}

test "the help fits 80 by 24, and the key that closes it does nothing else" {
  road_help = screen_after("?")
  easel_help = screen_after("d?")
  for line in help.road_keys.lines() { expect road_help.contains(line) }
  for line in help.easel_keys.lines() { expect easel_help.contains(line) }
  expect road_help.contains("w      save") and easel_help.contains("w      save")
  expect road_help.contains(help.road_hints) and easel_help.contains(help.easel_hints)
  expect screen_after("?x") == screen_after("")
}

type Extent = Int where 0 <= it <= 30

test "no keys at any small size crash it or lose the selection" (
  choices: List<u8>,
  columns: Extent,
  rows: Extent,
) {
  var toy = Toy { session: ui.Session.new((columns, rows)) }
  toy.wait(1)
  for choice in choices.first_items(60) {
    events = toy.session.active_events() + [tui.Event.key(:escape, :plain)]
    toy.session.send_event(events[choice % events.size])
    toy.wait(1)
    expect toy.app.roadside.fences.is_empty() == (toy.app.selected_fence() is none)
  }
}

test "whatever keys came before, the window shows the present fences from the present position" (
  start: Scene,
  position: road.Position,
  choices: List<u8>,
) {
  var toy = Toy { app: App.new(start.roadside()) }
  toy.app.car.position = position
  toy.wait(1)
  for choice in choices.first_items(20) {
    events = toy.session.active_events() + [tui.Event.key(:escape, :plain)]
    toy.session.send_event(events[choice % events.size])
    toy.wait(1)
    if toy.app.is_drawing or toy.app.is_showing_help { continue }

    wanted = plain_window.paint(toy.app.roadside.fences, toy.app.car.position, 80, 19)
    window = toy.window()
    expect plain_window.read_off(window) == wanted[..2 * window.size]

    // At this width, only a fence that may flash can take the line onto a third row.
    may_flash = toy.app.roadside.fences.any(fence => fence.may_flash())
    expect window.size == 19 or (window.size == 18 and may_flash)
  }
}

fn without_spaces(text: Str) -> Text { text.words().list().join("") }

type Width = Int where 1 <= it <= 80

test "whatever the toy says is whole if the terminal has room, and never shifts the picture" (
  choices: [u8; 4],
  columns: Width,
  rows: Extent,
) {
  // These give a long line, news, a refusal, a question and a save's message at the easel.
  var wide = Toy { session: ui.Session.new((200, 5)) }
  _ = wide.press(each("1>>>", "{move(8, 4)}n{up}\r", "\r", "n2q", "dw"))
  for choice in choices {
    words = wide.line_after("")
    rows_needed = tui.wrap([tui.Run { text: words }], columns).size
    for height in [rows, rows_needed] {
      var toy = Toy { app: wide.app, session: ui.Session.new((columns, height)) }
      screen = toy.render()
      if height >= rows_needed {
        expect without_spaces(screen.text()).contains(without_spaces(words))
      }

      // The window is laid out for two rows of words, with two rows above them and one below.
      var window = tui.Frame.new((columns, max(height - 5, 0)))
      if toy.app.is_drawing {
        easel.draw(edit window, toy.app.pad, true)
      } else {
        picture.draw(edit window, toy.app.roadside, toy.app.car.position, true)
      }

      uncovered = max(height - 3 - max(rows_needed, 2), 0)
      expect screen.runs()[..uncovered] == window.runs()[..uncovered]
    }

    // The help would hide the words.
    events = wide.session.active_events().filter(event => event is not :key(:char('?'), _))
    wide.session.send_event(events[choice % events.size])
  }
}

test "a message is laid out afresh as soon as the terminal is resized" {
  var toy = Toy {}
  words = toy.line_after("\r")
  for columns in 10..50 {
    rows_needed = tui.wrap([tui.Run { text: words }], columns).size
    for rows in rows_needed..rows_needed + 5 {
      toy.session.resize((columns, rows))
      expect without_spaces(toy.press("")).contains(without_spaces(words))
    }
  }
}

test "a save's message is whole, whatever characters FILE's name has" {
  name = "nowhere/" + each("a\tb", "a\nb", "a\x01b", "柵 ", "a   ").repeat(12)
  var toy = Toy { session: ui.Session.new((each(7, 40), 40)) }
  toy.app.file = drive_file.open("nowhere/a.fences", name).0
  expect without_spaces(toy.press("w")).contains("alone.Savedtodrive-1.fences.?all")
}
