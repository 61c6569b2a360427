// How the words share the screen with the window, at any size.
import system { FakeDisk }
import extra/term_ui as ui
import extra/tui
import ../app { App }
import ../drive_file
import ../easel
import ../help
import ../window
import ../samples { stutter_at_8_and_10 }
import ./keys { move, park, up }
import ./setups { fences_at_3_8_and_10 }
import ./toy { Toy, fresh_start, screen_after }

with Fs, Disk, FileInfo, FileControl = FakeDisk.new()

type Extent = Int where 0 <= it <= 30
type Width = Int where 1 <= it <= 80

fn without_spaces(text: Str) -> Text { text.words().list().join("") }

test "a long line takes a third row for its warning" {
  rows = screen_after("{park}5[n{up}{move(12, 10)}").lines()
  expect rows[20..23].join(" ")
    == "{stutter_at_8_and_10} Fences at 8 m and 16 m would work, with the far one picked. "
      + "The fence at 6 m may flash."
  expect rows[18].starts_with("Fences at 6 8 [10] m") and rows[23] == help.road_hints
}

test "a narrow terminal shows all of a refusal, over the bottom of the window" {
  (columns, rows_needed) = each((60, 3), (40, 4))
  var toy = Toy { session: ui.Session.new((columns, 24)) }
  _ = toy.press("{park}{fences_at_3_8_and_10}")
  earlier = toy.render().runs()
  shown = toy.press("\r").lines()[23 - rows_needed..23].join(" ")
  expect shown
    == "{stutter_at_8_and_10} Fences at 5 m and 10 m would work, with the far one picked."
  expect toy.render().runs()[..21 - rows_needed] == earlier[..21 - rows_needed]
}

test "whatever the toy says is whole if the terminal has room, and never shifts the window" (
  choices: [u8; 4],
  columns: Width,
  rows: Extent,
) {
  // These give a long line, news, a refusal, a question and a save's message at the easel.
  var wide = Toy { session: ui.Session.new((200, 5)) }
  _ = wide.press(each("1>>>", "{move(8, 4)}n{up}\r", "\r", "n2q", "dw"))
  for choice in choices {
    words = wide.line_after("")
    rows_needed = tui.wrap([tui.Run { text: words }], columns).size
    for height in [rows, rows_needed] {
      var toy = Toy { app: wide.app, session: ui.Session.new((columns, height)) }
      screen = toy.render()
      if height >= rows_needed {
        expect without_spaces(screen.text()).contains(without_spaces(words))
      }

      // The window is laid out for two rows of words, with two rows above them and one below.
      var alone = tui.Frame.new((columns, max(height - 5, 0)))
      if toy.app.is_drawing {
        easel.draw(edit alone, toy.app.work.pad, true)
      } else {
        window.draw(edit alone, toy.app.work.roadside, toy.app.car.position, true)
      }

      uncovered = max(height - 3 - max(rows_needed, 2), 0)
      expect screen.runs()[..uncovered] == alone.runs()[..uncovered]
    }

    // The help would hide the words.
    events = wide.session.active_events().filter(event => event is not :key(:char('?'), _))
    wide.session.send_event(events[choice % events.size])
  }
}

test "a message is laid out afresh as soon as the terminal is resized" {
  var toy = Toy {}
  words = toy.line_after("\r")
  for columns in 10..50 {
    rows_needed = tui.wrap([tui.Run { text: words }], columns).size
    for rows in rows_needed..rows_needed + 5 {
      toy.session.resize((columns, rows))
      expect without_spaces(toy.press("")).contains(without_spaces(words))
    }
  }
}

test "a save's message is whole, whatever characters FILE's name has" {
  name = "nowhere/" + each("a\tb", "a\nb", "a\x01b", "柵 ", "a   ").repeat(12)
  var toy = Toy { session: ui.Session.new((each(7, 40), 40)) }
  toy.app = App.of(toy.app.drive(), drive_file.open("nowhere/a.fences", name).0)
  expect without_spaces(toy.press("w")).contains("alone.Savedtodrive-1.fences.?all")
}

test "the help fits 80 by 24, and the key that closes it does nothing else" {
  road_help = screen_after("?")
  easel_help = screen_after("d?")
  for line in help.road_keys.lines() { expect road_help.contains(line) }
  for line in help.easel_keys.lines() { expect easel_help.contains(line) }
  expect road_help.contains("w      save") and easel_help.contains("w      save")
  expect road_help.contains(help.road_hints) and easel_help.contains(help.easel_hints)
  expect screen_after("?x") == screen_after("")
}

test "on a short terminal the hints give way, then the settings, and then the list of fences" {
  var toy = fresh_start()
  [fences, settings, first, second, hints] =
    toy.press("2\r").lines().last_items(5).map(row => "{row}") else panic("there are five")
  expect fences.starts_with("Fences at [8] 10 m") and settings.starts_with("spacing 36 cm")
  expect "{first} {second}" == "{stutter_at_8_and_10} Fences at 5 m and 10 m would work."
  expect hints == help.road_hints

  wanted: List<Text> = each(
    [fences, settings, first, second, hints],
    [fences, settings, first, second],
    [fences, first, second],
    [first, second],
  )

  toy.session.resize((80, wanted.size))
  expect toy.press("").lines().join("\n") == wanted.join("\n")
}
