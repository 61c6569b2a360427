// These tests run the real main as a process, on a simulated machine with a disk and a terminal.
import file_details
import sim
import server/scenarios { read_file, remove_file, start_command, write_file }
import ./main
import ./samples { gull_art, gull_file, not_saved_question }
import ./tests/keys { park, up }
import ./tests/real_toy { RealToy, file_names, start }

const taller: Text = gull_file.replace("204", "214")

// These are more than a save makes, as each test that uses them checks.
const operations = 30

// All that's written to the terminal, which shows that the screen wasn't taken over.
fn refusal(name: Str) -> Text {
  toy = start_command(name, has_terminal: true)
  expect toy.wait_for_exit(1s) == 1 and not toy.terminal_output().contains("\x1b")
  toy.terminal_output().trim()
}

// Presses w, and pauses the toy just before one of its file operations to run `interfere`. Returns
// the line that it then shows, or none if the save had fewer operations.
fn save_around(toy: RealToy, operation: Int, interfere: concurrent fn()) -> Text? {
  (_, paused) = sim.pause_at_file_operation(operation, 1m, () => toy.press("w"), _ => interfere())
  if operation == operations { expect paused is none }
  if paused is none { none } else { toy.line_after("") }
}

test "a file opens on the road, with the pen as usual and nothing to undo" with scenarios {
  scenarios.run(main.main, autostart: false, () => {
    write_file("gull.fences", gull_file)
    (opened, fresh) = (start("gull.fences"), start(""))
    expect opened.press("") == fresh.press("{park}5") and opened.window() == fresh.window()
    expect opened.line_after("u") == "There's nothing to undo."
    expect opened.press("d") == fresh.press("d")
  })
}

test "a file that doesn't exist yet starts as no file does, and isn't made" with scenarios {
  scenarios.run(main.main, autostart: false, () => {
    name = each("new.fences", "nowhere/new.fences")
    toy = start(name)
    expect toy.press(park) == start("").press(park)
    toy.quit("q")
    expect read_file(name) is none
  })
}

test "a picture is taken as written, and judged like any other" with scenarios {
  scenarios.run(main.main, autostart: false, () => {
    (from, to, line) = each(
      (
        "spacing 18",
        "spacing 23",
        "A picture is hiding at 12 m. Narrow the spacing at 6 m to find it.",
      ),
      ("picture 36", "picture 40", "The picture at 12 m is cut short. Make its fence taller."),
    )

    write_file("gull.fences", gull_file.replace(from, to))
    expect start("gull.fences").line_after("") == line
  })
}

test "a wrong file is refused, with its first wrong line" with scenarios {
  scenarios.run(main.main, autostart: false, () => {
    for (contents, why) in [
      (
        gull_file.replace("fence 6", "fence 7"),
        "line 3: the distance has to be one of 3, 4, 5, 6, 8, 9, 10, 12, 15, 16, 18, 20, 24, 30",
      ),
      (gull_file.replace("fence 6", "fence 12"), "line 4: there's already a fence at 12 m"),
      (
        gull_file.replace(".www...www.", ".www.z.www."),
        "line 6: a dot has to be its ink's initial, or \".\" for black",
      ),
      (
        gull_file.lines()[..20].join("\n") + "\n",
        "line 21: the file stops before row 8 of the frames",
      ),
      (Text(), "line 1: the file stops before the line \"fences 1\""),
    ] {
      write_file("gull.fences", contents)
      expect refusal("gull.fences") == "fences: gull.fences: {why}"
    }
  })
}

test "a file that can't be read is refused, with no line number" with scenarios {
  scenarios.run(main.main, autostart: false, () => {
    write_file("drives/gull.fences", gull_file)
    expect refusal("drives") == "fences: drives: it's a folder"
    expect refusal("/dev/null")
      == "fences: /dev/null: it's a pipe, a socket or a device that can't be used here"
    scenarios.main_host().edit_disk(disk => disk.denied = ["drives/gull.fences"])
    expect refusal("drives/gull.fences") == "fences: drives/gull.fences: access is denied"
  })
}

test "w saves to FILE, on the road or at the easel, and again gives the same bytes" with scenarios {
  scenarios.run(main.main, autostart: false, () => {
    toy = start("gull.fences")
    expect toy.line_after("{park}5{each("", "d")}w") == "Saved to gull.fences."
    toy.quit("q")
    expect read_file("gull.fences") == gull_file
    expect start("gull.fences").line_after("w") == "Saved to gull.fences."
    expect read_file("gull.fences") == gull_file and file_names() == ["gull.fences"]
  })
}

test "a picture keeps its own frames, apart from the easel's" with scenarios {
  scenarios.run(main.main, autostart: false, () => {
    before = start("a.fences")
    _ = before.press("{park}5dxd...w")
    seen = before.window()
    before.quit("q")

    toy = start("a.fences")
    expect toy.press("").contains("parked at 0.03 m") and toy.window() == seen
    expect toy.line_after("") == "In tune: 3 frames at 12 m play through the slats at 6 m."
    expect toy.line_after("u") == "There's nothing to undo."
    expect toy.line_after("\r")
      == "Sliced 2 frames onto the fence at 12 m, with slats every 12 cm at 6 m."
  })
}

test "a smaller picture is saved on fences that have kept their heights" with scenarios {
  scenarios.run(main.main, autostart: false, () => {
    start("").quit("{park}5dx\rwq")
    text = read_file("drive-1.fences") else panic("it wasn't saved")
    expect text.lines()[2] == "fence 6 spacing 12 gap 30/60 lean 0 height 204 paint black picked"
    expect text.lines()[3] == "fence 12 spacing 12 gap 0/60 lean 0 height 288 paint picture 24"
  })
}

test "slicing keeps the paint and height of slats that came from a file" with scenarios {
  scenarios.run(main.main, autostart: false, () => {
    start("").quit("{park}5ptwq")
    screen = start("drive-1.fences").press("d \r")
    expect screen.contains("Sliced 3 frames") and screen.contains("height 214 cm   paint rainbow")
  })
}

test "the gap is kept as its share of the spacing" with scenarios {
  scenarios.run(main.main, autostart: false, () => {
    start("b.fences").quit("{park}[wq")
    expect read_file("b.fences") is some(text)
      and text.lines()[2] == "fence 8 spacing 32 gap 25/60 lean 0 height 170 paint white picked"

    toy = start("b.fences")
    expect toy.press("").contains("spacing 32 cm   gap 13 cm")
    expect toy.press(">".repeat(10)).contains("spacing 132 cm   gap 55 cm")
  })
}

test "the picked fence and the car's speed are kept" with scenarios {
  scenarios.run(main.main, autostart: false, () => {
    start("a.fences").quit("{up}-----wq")
    screen = start("a.fences").press("")
    expect screen.contains("Fences at 8 [16] m") and screen.contains("speed -3")
  })
}

test "with no FILE, w takes the first unused name and keeps it" with scenarios {
  scenarios.run(main.main, autostart: false, () => {
    write_file("drive-1.fences", "one")
    write_file("drive-3.fences", "three")
    toy = start("")
    expect toy.line_after("{park}w") == "Saved to drive-2.fences."
    expect toy.line_after("xxw") == "Saved to drive-2.fences."
    expect read_file("drive-2.fences") == "fences 1\ncar at 0 speed 2 parked\neasel\n{gull_art}"
    expect start("drive-2.fences").press("").contains("No fences")
    expect read_file("drive-1.fences") == "one" and read_file("drive-3.fences") == "three"
  })
}

test "a file that was touched up by hand is saved in the usual form" with scenarios {
  scenarios.run(main.main, autostart: false, () => {
    lines = gull_file.lines()
    moved = [lines[..2], lines[3..12], lines[2..3], lines[12..]].map(part => part.join("\r\n"))
    write_file("gull.fences", moved.join("\r\n") + "\r\n")
    toy = start("gull.fences")
    expect toy.press("") == start("").press("{park}5")
    expect toy.line_after("w") == "Saved to gull.fences." and read_file("gull.fences") == gull_file
  })
}

test "a file that something else has made or rewritten is left alone" with scenarios {
  scenarios.run(main.main, autostart: false, () => {
    (exists, keys) = each((true, ""), (true, "w"), (false, "{park}5"), (false, "{park}5w"))
    if exists { write_file("gull.fences", gull_file) }
    toy = start("gull.fences")
    _ = toy.press(keys)
    write_file("gull.fences", gull_file.replace("204", "214"))
    expect toy.line_after("ttw") == "Left gull.fences alone. Saved to drive-1.fences."
    expect read_file("drive-1.fences") == gull_file.replace("204", "224")
    expect toy.line_after("w") == "Saved to drive-1.fences."

    write_file("drive-1.fences", "")
    expect toy.line_after("w") == "Left drive-1.fences alone. Saved to drive-2.fences."
    expect read_file("gull.fences") == gull_file.replace("204", "214")
    expect read_file("drive-1.fences") == ""
  })
}

test "a file that was deleted, or rewritten as it was, is still saved to" with scenarios {
  scenarios.run(main.main, autostart: false, () => {
    write_file("gull.fences", gull_file)
    toy = start("gull.fences")
    remove_file("gull.fences")
    if each(false, true) { write_file("gull.fences", gull_file) }
    expect toy.line_after("tw") == "Saved to gull.fences."
    expect read_file("gull.fences") == gull_file.replace("204", "214")
  })
}

test "a FILE that can't be written is left alone" with scenarios {
  scenarios.run(main.main, autostart: false, () => {
    expect start("nowhere/c.fences").line_after("{park}w")
      == "Left nowhere/c.fences alone. Saved to drive-1.fences."

    write_file("gull.fences", gull_file)
    toy = start("gull.fences")
    scenarios.main_host().edit_disk(disk => disk.denied = ["gull.fences"])
    expect toy.line_after("tw") == "Left gull.fences alone. Saved to drive-2.fences."
    expect read_file("gull.fences") == gull_file
  })
}

test "if nothing can be saved, it says why and carries on with the same FILE" with scenarios {
  scenarios.run(main.main, autostart: false, () => {
    write_file("gull.fences", gull_file)
    toy = start("gull.fences")
    scenarios.set_disk_fault(:full)
    expect toy.line_after("tw") == "Can't save: drive-1.fences: the disk is full."
    expect read_file("gull.fences") == gull_file and file_names() == ["gull.fences"]
    expect toy.line_after("q") == not_saved_question
    scenarios.set_disk_fault(:ok)
    expect toy.line_after("w") == "Saved to gull.fences."
  })
}

test "undo goes back past a save, without touching the file" with scenarios {
  scenarios.run(main.main, autostart: false, () => {
    toy = start("gull.fences")
    expect toy.press("{park}5wu").contains("Fences at [8] 16 m")
      and read_file("gull.fences") == gull_file
  })
}

test "a kill or a power cut during a save leaves the old file or the new" with scenarios {
  scenarios.run(main.main, autostart: false, () => {
    before: Text? = each(none, gull_file)
    if before is some(text) { write_file("gull.fences", text) }
    toy = start("gull.fences")
    _ = toy.press(if before is none { "{park}5t" } else { "t" })
    cuts_power = each(false, true)
    _ = save_around(toy, each(1..=operations), () => {
      if cuts_power { scenarios.power_loss() } else { toy.process.signal(:kill) }
    })

    expect read_file("gull.fences") == before or read_file("gull.fences") == taller

    // Nothing that it left behind is in the way of the next run.
    expect start("gull.fences").line_after("w") == "Saved to gull.fences."
  })
}

test "when the disk fails during a save, every file is whole and what's called saved lasts"
    with scenarios {
  scenarios.run(main.main, autostart: false, () => {
    write_file("gull.fences", gull_file)
    toy = start("gull.fences")
    failures: List<Int> = [each(0..12), each(0..12)]
    scenarios.main_host().edit_disk(disk => disk.failing_changes = failures)
    line = toy.line_after("tw")
    expect read_file("gull.fences") == gull_file or read_file("gull.fences") == taller
    expect read_file("drive-1.fences") is none or read_file("drive-1.fences") == taller

    scenarios.power_loss()
    match line {
      "Saved to gull.fences." => expect read_file("gull.fences") == taller
      "Left gull.fences alone. Saved to drive-1.fences." =>
        expect read_file("drive-1.fences") == taller
      else => expect line.starts_with("Can't save: ")
    }
  })
}

test "a file that another program makes during a save is never replaced" with scenarios {
  scenarios.run(main.main, autostart: false, () => {
    (arguments, name) = each(("gull.fences", "gull.fences"), ("", "drive-1.fences"))
    toy = start(arguments)
    _ = toy.press("{park}5")
    line = save_around(toy, each(1..=operations), () => write_file(name, "theirs")) else return
    expect read_file(name) == "theirs" and line.contains("Saved to ")
  })
}

// The library looks at the file once more when the new contents are on the disk, just before it
// renames them into place. It can't notice a change in that last instant.
test "a file that's rewritten while a save is being written is left alone" with scenarios {
  scenarios.run(main.main, autostart: false, () => {
    write_file("gull.fences", gull_file)
    toy = start("gull.fences")
    _ = toy.press("t")
    line = save_around(toy, each(1..=operations), () => {
      is_written =
        scenarios.main_host().edit_disk(disk => disk.files.values().has(copy taller.bytes))
      write_file(if is_written { "too late" } else { "gull.fences" }, "theirs")
    }) else return

    if read_file("too late") is none {
      expect line == "Left gull.fences alone. Saved to drive-1.fences."
      expect read_file("gull.fences") == "theirs" and read_file("drive-1.fences") == taller
    }
  })
}

test "two toys that save at once never replace each other's work" with scenarios {
  scenarios.run(main.main, autostart: false, () => {
    (arguments, exists) = each(("gull.fences", true), ("gull.fences", false), ("", false))
    if exists { write_file("gull.fences", gull_file) }
    (first, second) = (start(arguments), start(arguments))
    _ = (first.press("0.5t"), second.press("0.5tt"))
    _ = save_around(first, each(1..=operations), () => { _ = second.press("w") }) else return

    scenarios.wait(1s)
    for (toy, height) in [(first, "214"), (second, "224")] {
      (_, some(name)) = toy.line_after("").cut_text("Saved to ") else panic("it didn't save")
      expect read_file(name.trim_suffix(".")) is some(text) and text.contains("height {height}")
    }
  })
}

test "a read-only FILE is left alone" with scenarios {
  scenarios.run(main.main, autostart: false, () => {
    write_file("gull.fences", gull_file)
    scenarios.main_host().run_function(() => file_details.chmod("gull.fences", 0o444))
    expect start("gull.fences").line_after(each("w", "tw"))
      == "Left gull.fences alone. Saved to drive-1.fences."
    expect read_file("gull.fences") == gull_file
  })
}

test "a FILE that's a link stays one, even if the file that it leads to is deleted" with scenarios {
  scenarios.run(main.main, autostart: false, () => {
    write_file("real.fences", gull_file)
    scenarios.main_host()
      .run_function(() => file_details.make_symlink("real.fences", "link.fences"))
    toy = start("link.fences")
    if each(false, true) { remove_file("real.fences") }
    expect toy.line_after("tw") == "Saved to link.fences." and read_file("real.fences") == taller
  })
}

test "the new name shows however long FILE's is, and only a long one covers the window"
    with scenarios {
  scenarios.run(main.main, autostart: false, () => {
    short = start("a.fences")
    expect short.press(" ").lines()[..21] == short.press("w").lines()[..21]

    name = "nowhere/".repeat(25) + "c.fences"
    long = start(name)
    _ = long.press(" ")
    earlier = long.window()
    shown = long.press("w").words().list().join("")
    expect shown.contains("Left{name}alone.Savedtodrive-1.fences.")
    expect long.window()[..17] == earlier[..17]
  })
}
