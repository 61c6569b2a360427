// These tests run the real main as a process, on a simulated machine with a disk and a terminal.
import extra/tui
import server/scenarios { HostProcess, becomes_true, read_file, start_command, write_file }
import ./main
import ./samples { gull_file }

fn screen(toy: HostProcess) -> tui.Frame {
  var pane = tui.Pane.new(80, 24, 0)
  _ = pane.push(toy.terminal_output().bytes)
  pane.frame(0)
}

fn start(arguments: Str) -> HostProcess {
  toy = start_command(arguments, has_terminal: true)
  expect becomes_true(1s, () => screen(toy).text().contains("all keys"))
  toy
}

// Returns the text on the screen after these keys are typed.
fn press(toy: HostProcess, keys: Str) -> Text {
  toy.type_text(keys)
  scenarios.wait(20ms)
  screen(toy).text()
}

fn line_after(toy: HostProcess, keys: Str) -> Text {
  press(toy, keys).lines().last_items(3)[..2].map(row => row.trim()).join(" ").trim()
}

fn window(toy: HostProcess) -> List<List<tui.Run>> { copy screen(toy).runs()[..19] }

test "a file opens on the road, with the pen as usual and nothing to undo" with scenarios {
  scenarios.run(main.main, autostart: false, () => {
    write_file("gull.fences", gull_file)
    (opened, fresh) = (start("gull.fences"), start(""))
    expect press(opened, "") == press(fresh, " 05") and window(opened) == window(fresh)
    expect line_after(opened, "u") == "There's nothing to undo."
    expect press(opened, "d") == press(fresh, "d")
  })
}

test "a file that doesn't exist yet starts as no file does, and isn't made" with scenarios {
  scenarios.run(main.main, autostart: false, () => {
    name = each("new.fences", "nowhere/new.fences")
    toy = start(name)
    expect press(toy, " 0") == press(start(""), " 0")
    toy.type_text("q")
    expect toy.wait_for_exit(1s) == 0 and read_file(name) is none
  })
}

test "a picture is taken as written, and judged like any other" with scenarios {
  scenarios.run(main.main, autostart: false, () => {
    (from, to, line) = each(
      (
        "spacing 18",
        "spacing 23",
        "A picture is hiding at 12 m. Narrow the spacing at 6 m to find it.",
      ),
      ("picture 36", "picture 40", "The picture at 12 m is cut short. Make its fence taller."),
    )

    write_file("gull.fences", gull_file.replace(from, to))
    expect line_after(start("gull.fences"), "") == line
  })
}

// All that's written to the terminal, which shows that the screen wasn't taken over.
fn refusal(name: Str) -> Text {
  toy = start_command(name, has_terminal: true)
  expect toy.wait_for_exit(1s) == 1 and not toy.terminal_output().contains("\x1b")
  toy.terminal_output().trim()
}

test "a wrong file is refused, with its first wrong line" with scenarios {
  scenarios.run(main.main, autostart: false, () => {
    for (contents, why) in [
      (
        gull_file.replace("fence 6", "fence 7"),
        "line 3: the distance has to be one of 3, 4, 5, 6, 8, 9, 10, 12, 15, 16, 18, 20, 24, 30",
      ),
      (gull_file.replace("fence 6", "fence 12"), "line 4: there's already a fence at 12 m"),
      (
        gull_file.replace(".www...www.", ".www.z.www."),
        "line 6: a dot has to be its ink's initial, or \".\" for black",
      ),
      (
        gull_file.lines()[..20].join("\n") + "\n",
        "line 21: the file stops before row 8 of the frames",
      ),
      (Text(), "line 1: the file stops before the line \"fences 1\""),
    ] {
      write_file("gull.fences", contents)
      expect refusal("gull.fences") == "fences: gull.fences: {why}"
    }
  })
}

test "a file that can't be read is refused, with no line number" with scenarios {
  scenarios.run(main.main, autostart: false, () => {
    write_file("drives/gull.fences", gull_file)
    expect refusal("drives") == "fences: drives: it's a folder"
    expect refusal("/dev/null")
      == "fences: /dev/null: it's a pipe, a socket or a device that can't be used here"
    scenarios.main_host().edit_disk(disk => disk.denied = ["drives/gull.fences"])
    expect refusal("drives/gull.fences") == "fences: drives/gull.fences: access is denied"
  })
}
