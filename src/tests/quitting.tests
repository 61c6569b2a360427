// What q asks before it quits. The examples run the real main, and a plain model follows them.
import system { FakeDisk }
import extra/term_ui as ui
import server/scenarios { read_file, remove_file, write_file }
import ../app { App }
import ../drive_file
import ../main
import ../roadside { Roadside }
import ../samples { file_question, gull_file, not_saved_question, scene_question }
import ../scene { Scene }
import ./keys { park, up }
import ./real_toy { file_names, start }
import ./toy { Toy }

test "q quits at once after driving, picking, a scene, a save or changes that cancel out"
    with scenarios {
  scenarios.run(main.main, autostart: false, () => {
    keys = each("5{up}.", "nu", "nwu", "nw", "nw+{up}6", "ts", "d p\t{up}w", "d  ", "dp\t", "nqw")
    start("").quit("{park}{keys}q")
  })
}

test "q asks if the frames or fences aren't those of the last save" with scenarios {
  scenarios.run(main.main, autostart: false, () => {
    toy = start("")
    keys = each("n", "xx", "5t", "\r", "d ", "d d5", "d wu", "nwt", "twtwu")
    expect toy.line_after("{park}{keys}q") == not_saved_question
    toy.quit("q")
  })
}

test "an opened file is the start that q compares with" with scenarios {
  scenarios.run(main.main, autostart: false, () => {
    write_file("a.fences", gull_file.replace("204", "214").replace("wow", "wrw"))
    start("a.fences").quit(each("q", "tuq", "1q"))
    expect start("a.fences").line_after("tq") == not_saved_question
  })
}

test "q asks after a scene has replaced unsaved fences, and u brings them back" with scenarios {
  scenarios.run(main.main, autostart: false, () => {
    toy = start("")
    expect toy.line_after("{park}nnt2q") == scene_question
    expect toy.press("u").contains("Fences at 8 9 [10] 16 m")
    expect toy.line_after("q") == not_saved_question

    two_scenes = start("")
    expect two_scenes.line_after("{park}n23uq") == scene_question
    two_scenes.quit("q")

    expect start("").line_after("{park}n2d q") == not_saved_question
  })
}

test "q doesn't ask about a scene that lost nothing, or was saved or undone" with scenarios {
  scenarios.run(main.main, autostart: false, () => {
    start("").quit("{park}{each("23", "nw2", "n2w", "n2uu", "n23wu", "d d2d ")}q")
  })
}

test "q asks if the saved file has been overwritten, and w then saves to another" with scenarios {
  scenarios.run(main.main, autostart: false, () => {
    toy = start("a.fences")
    _ = toy.press("{park}d w")
    write_file("a.fences", "theirs")
    expect toy.line_after("q") == file_question
    expect toy.line_after("w") == "Left a.fences alone. Saved to drive-1.fences."
    toy.quit("q")
  })
}

test "q asks if the saved file has been deleted, but not if it's rewritten as it was"
    with scenarios {
  scenarios.run(main.main, autostart: false, () => {
    toy = start("a.fences")
    _ = toy.press("{park}d w")
    saved = read_file("a.fences") else panic("it wasn't saved")
    remove_file("a.fences")
    expect toy.line_after("q") == file_question and file_names().is_empty()
    write_file("a.fences", saved)
    toy.quit("zq")
  })
}

test "q asks if the opened file can't be read any more, or is now a folder" with scenarios {
  scenarios.run(main.main, autostart: false, () => {
    write_file("a.fences", gull_file)
    toy = start("a.fences")
    if each(false, true) {
      remove_file("a.fences")
      write_file("a.fences/b.fences", gull_file)
    } else {
      scenarios.main_host().edit_disk(disk => disk.denied = ["a.fences"])
    }

    expect toy.line_after("q") == file_question
    toy.quit("q")
  })
}

test "as undo takes away each reason to ask, q asks the next question" with scenarios {
  scenarios.run(main.main, autostart: false, () => {
    toy = start("a.fences")
    _ = toy.press("{park}nwt2")
    remove_file("a.fences")
    expect toy.line_after("q") == scene_question
    expect toy.line_after("uq") == not_saved_question
    expect toy.line_after("uq") == file_question
    expect toy.line_after("w") == "Saved to a.fences."
    toy.quit("q")
  })
}

test "any other key drops the question and does its usual job" with scenarios {
  scenarios.run(main.main, autostart: false, () => {
    toy = start("")
    expect toy.line_after("{park}nq") == not_saved_question
    crept = toy.press(".")
    expect crept.contains("parked at 0.01 m") and not crept.contains(not_saved_question)
    expect toy.line_after("q") == not_saved_question

    // The first is a key with no job, and the last q only closes the help.
    for keys in ["z", "dd", "?q"] {
      expect toy.line_after(keys) != not_saved_question
        and toy.line_after("q") == not_saved_question
    }

    toy.quit("q")
    expect file_names().is_empty()
  })
}

test "the question stays while the car drives, and Ctrl-C never asks" with scenarios {
  scenarios.run(main.main, autostart: false, () => {
    toy = start("")
    asked = toy.press("nq")
    expect toy.press("") != asked and toy.line_after("") == not_saved_question
    toy.process.type_text(each("\x03", ".\x03"))
    expect toy.process.wait_for_exit(1s) == 130 and file_names().is_empty()
  })
}

// The rest is the model.

// The question that q would ask now, or none if it would quit. This toy is left as it is.
fn Toy.question(self) -> Text? {
  var twin = Toy { app: @app, session: ui.Session.new((80, 5)) }
  line = twin.line_after("q")
  if twin.session.has_quit() { return none }
  _ = twin.press("q")
  expect twin.session.has_quit()
  line
}

table Deed  | keys: Str {
  plant     | "n"
  raise     | "t"
  lower     | "s"
  draw      | "d d"
  visit_2   | "2"
  visit_3   | "3"
  undo      | "u\x1b"
  save      | "w"
  fail_save | "w"
}

// What something else may do to the file.
type Meddling = overwrite | lengthen | cut_off | delete | put_back

// What the file then holds, if it's still there. `known` is what the toy last opened or saved.
fn Meddling.leaves(self, known: [u8]) -> List<u8>? {
  match self {
    :overwrite => known.upper_ascii()
    :lengthen => concat([known, "\n"])
    :cut_off => known.trim_end()
    :delete => none
    :put_back => known
  }
}

// A change that hasn't been undone.
data Done { was_scene_key: Bool, earlier_fences: Roadside, is_since_save: Bool = true }

test "whatever came before, q asks the first question that applies, or else quits" (
  steps: List<(Deed, Meddling?)>,
) with Fs, Disk, FileInfo, FileControl = FakeDisk.new() {
  var toy = Toy { session: ui.Session.new((80, 5)) }, done = List<Done>()
  var name = "a.fences"

  // A file that's opened needn't have the bytes that the toy would write.
  (has_file, exists) = each((false, false), (true, false), (true, true))
  if exists { Fs.files[name] = concat([gull_file, "\n"]) }
  if has_file {
    (file, opened) = drive_file.open("a.fences", name)
    toy.app = App.of(opened else toy.app.drive(), file)
  }

  var saved = toy.app.drive(), known: List<u8>? = Fs.files.get(name)
  scenes = Scene.all.map(scene => scene.roadside())

  // Random deeds alone seldom start with one scene over unsaved fences, or two.
  opening: List<(Deed, Meddling?)> = [
    (:plant, none),
    (:visit_2, none),
    (:raise, none),
    (:visit_3, none),
  ]
  for (deed, meddling) in opening.first_items(each(0, 2, 4)) + steps.first_items(20) {
    was = toy.app.drive()
    Fs.free_bytes = if deed is :fail_save { 0 } else { 1_000_000 }
    line = toy.line_after(deed.keys)
    now = toy.app.drive()
    match deed {
      :undo => _ = done.pop()
      :save => {
        (_, some(ending)) = line.cut_text("Saved to ") else panic("it didn't save")
        name = ending.trim_suffix(".")
        (saved, known) = (now, Fs.files.get(name))
        for edit change in done { change.is_since_save = false }
      }
      :fail_save => expect line.starts_with("Can't save")
      else => if now != was {
        done.push(Done { was_scene_key: deed is :visit_2 | :visit_3, earlier_fences: was.roadside })
      }
    }

    if meddling is some(act) {
      match act.leaves(known else []) {
        some(contents) => Fs.files[name] = contents
        none => _ = Fs.files.swap_remove(name)
      }
    }

    kept = scenes + [saved.roadside]
    replaced = done.filter(change => change.was_scene_key and change.is_since_save)
    wanted: Text? = if now.frames != saved.frames or not kept.has(now.roadside) {
      not_saved_question
    } else if replaced.any(change => not kept.has(change.earlier_fences)) {
      scene_question
    } else if known is not none and Fs.files.get(name) != known {
      file_question
    } else {
      none
    }

    writes = Fs.changes_tried
    expect toy.question() == wanted and Fs.changes_tried == writes
  }
}
