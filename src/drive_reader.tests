import ./samples { gull_art, gull_file, one_per_row }
import ./scene { Scene }

const gull_drive = Drive {
  car: Car { is_parked: true },
  roadside: Scene.gull.roadside(),
  picked: 0,
  frames: flipbook.gull,
}

fn joined(lines: [Str]) -> Text { lines.map(line => "{line}\n").join("") }

// The gull's file, with an edit on one of its lines.
fn edited(number: Size, from: Str, to: Str) -> Text {
  lines = gull_file.lines()
  (before, some(after)) = lines[number - 1].cut_text(from) else panic("that isn't on the line")
  joined(lines[..number - 1]) + "{before}{to}{after}\n" + joined(lines[number..])
}

// Any fences become some that the toy can have: one in each row, and no picture of a single frame.
fn drive_of(car: Car, fences: [Fence], choice: u8, frames: Flipbook) -> Drive {
  var planted = one_per_row(fences)
  for edit fence in planted {
    if edit fence.paint is :picture(picture) and picture.frames.size == 1 {
      picture.frames.push(frames[0])
    }
  }

  picked = Int(choice) % max(planted.size, 1)
  Drive { car, roadside: Roadside.of(planted), picked, frames }
}

test "any drive reads back exactly as it was" (
  car: Car,
  fences: List<Fence>,
  choice: u8,
  frames: Flipbook,
) {
  drive = drive_of(car, fences, choice, frames)
  expect parse(drive.to_text()) == drive
}

test "every value of every setting reads back" {
  for n in 0..=480 {
    fence = Fence {
      distance: road.distances[n % 14],
      spacing: 2 + n % 399,
      height: 20 + n,
      openness: n % 51,
      lean: n % 201 - 100,
      paint: match n % 10 {
        8 => :rainbow
        9 => :picture(Picture {
          frames: List.filled(2 + n / 10 % 5, flipbook.heart[2]),
          dot_height: 12 + n % 49,
        })
        else => :plain(Pigment.all[n % 10])
      },
    }

    car = Car { position: min(90 * n, 43_199), speed: n % 25 - 12, is_parked: n % 2 == 0 }
    drive = drive_of(car, [fence], 0, List.filled(1 + n % 6, flipbook.gull[1]))
    expect parse(drive.to_text()) == drive
  }
}

test "blank lines, extra spaces, CRLF and a missing last newline are fine" {
  text = each(
    gull_file,
    "\n" + gull_file.replace("\n", "\n\n   \n"),
    "  " + gull_file.replace(" ", "   ").replace("\n", " \n "),
    gull_file.replace("\n", " \r\n\r\n"),
    gull_file.trim_suffix("\n"),
  )

  expect parse(text) == gull_drive
}

test "fences may come in any order, and if none is picked, the nearest is" {
  lines = gull_file.lines()
  moved = joined(lines[..2]) + joined(lines[3..12]) + joined(lines[2..3]) + joined(lines[12..])
  expect parse(moved.replace("\n", "\r\n")).to_text() == gull_file

  unpicked = moved.replace(" picked", "")
  expect parse(unpicked) == gull_drive
  expect parse(unpicked.replace("picture 36", "picture 36 picked")).picked == 1
}

test "a wrong line is refused by its number, with what's wrong" {
  row = ".ww.....ww. ........... ..........."
  bad_row = "expected a row of frames, each 11 dots wide"
  for (number, from, to, problem) in [
    (1, "1", "2", "expected \"fences 1\""),
    (1, "fences", "\u{feff}fences", "expected \"fences 1\""),
    (1, "1", "1 1", "expected the end of the line"),
    (2, "car", "Car", "expected \"car\""),
    (2, " at", "\tat", "expected \"car\""),
    (2, "0", "43200", "the car's position has to be a whole number from 0 to 43199"),
    (2, "0", "-1", "the car's position has to be a whole number from 0 to 43199"),
    (2, "2", "13", "the speed has to be a whole number from -12 to 12"),
    (2, "2", "-13", "the speed has to be a whole number from -12 to 12"),
    (2, "2", "+2", "the speed has to be a whole number from -12 to 12"),
    (2, "2", "02", "the speed has to be a whole number from -12 to 12"),
    (2, "2", "18446744073709551618", "the speed has to be a whole number from -12 to 12"),
    (2, " parked", "", "expected \"parked\" or \"driving\""),
    (2, "parked", "parked driving", "expected the end of the line"),
    (3, "fence", "hedge", "expected \"fence\" or \"easel\""),
    (3, "6", "7", "the distance has to be one of 3, 4, 5, 6, 8, 9, 10, 12, 15, 16, 18, 20, 24, 30"),
    (3, "18", "1", "the spacing has to be a whole number from 2 to 400"),
    (3, "18", "401", "the spacing has to be a whole number from 2 to 400"),
    (3, "20/60", "51/60", "the gap has to be from 0/60 to 50/60"),
    (3, "20/60", "-1/60", "the gap has to be from 0/60 to 50/60"),
    (3, "20/60", "1/3", "the gap has to be from 0/60 to 50/60"),
    (3, "lean 0", "lean 101", "the lean has to be a whole number from -100 to 100"),
    (3, "lean 0", "lean -101", "the lean has to be a whole number from -100 to 100"),
    (3, "lean 0 ", "", "expected \"lean\""),
    (3, "204", "19", "the height has to be a whole number from 20 to 500"),
    (3, "204", "501", "the height has to be a whole number from 20 to 500"),
    (
      3,
      "black",
      "mauve",
      "the paint has to be white, yellow, orange, red, pink, blue, green, black, rainbow or picture",
    ),
    (3, "picked", "picked picked", "expected the end of the line"),
    (4, "12", "6", "there's already a fence at 6 m"),
    (4, "36", "11", "the dots' height has to be a whole number from 12 to 60"),
    (4, "36", "61", "the dots' height has to be a whole number from 12 to 60"),
    (4, "36", "36 picked", "another fence is already picked"),
    (5, row, "...........", "a picture needs at least 2 frames"),
    (5, row, "easel", bad_row),
    (6, "w", "z", "a dot has to be its ink's initial, or \".\" for black"),
    (6, "w", "", bad_row),
    (6, " ", "", bad_row),
    (6, " ...........", "", "expected 3 frames, as in the first row"),
    (6, " ", " ........... ", "expected 3 frames, as in the first row"),
    (13, "easel", row, "expected \"fence\" or \"easel\""),
    (13, "easel", "easel 3", "expected the end of the line"),
    (
      14,
      row,
      ".ww.....ww. ........... ........... ........... ........... ........... ...........",
      "there can't be more than 6 frames",
    ),
  ] {
    expect parse(edited(number, from, to)) fails WrongLine { number: found, problem: said }
      and (found, said[..]) == (number, problem)
  }
}

test "the first wrong line is the one that's named, and blank lines count" {
  twice_wrong = edited(3, "fence 6", "fence 12").replace("wow", "wzw")
  expect parse(twice_wrong) fails WrongLine { number: 4, .. }
  expect parse("\n" + twice_wrong.replace("\n", "\r\n \n")) fails WrongLine { number: 8, .. }
  expect parse(gull_file + "\n" + gull_art) fails WrongLine { number: 23, .. }
  expect parse(concat(["fences 1\ncar at ", [0xff]])) fails WrongLine { number: 2, .. }
}

test "a file that stops early is refused at the line after its last" {
  kept = each(0..21)
  text = joined(gull_file.lines()[..kept])
  for (cut, line_count) in [
    (text[..], kept),
    (text.trim_suffix("\n"), kept),
    ((text + "\n ")[..], kept + 2),
  ] {
    expect parse(cut) fails WrongLine { number, problem }
      and number == line_count + 1
      and problem.starts_with("the file stops before ")
  }
}

test "a file that's cut off at any byte before its last newline is refused" (
  car: Car,
  fences: List<Fence>,
  frames: Flipbook,
) {
  text = drive_of(car, fences.first_items(2), 1, frames).to_text()
  for size in 0..text.size - 1 { expect parse(text.bytes[..size]) fails WrongLine { .. } }
}

// What a file says, however it's spaced and whichever fence is picked.
fn words_of(text: Str) -> List<Text> {
  text.words().filter(word => word != "picked").map(word => "{word}")
}

test "a file with any one byte changed is refused at that line, or opens as it's written" {
  byte: u8 = each('0', '9', '-', ' ', '\t', '\r', '\n', '.', 'b', 'z', 0, 0xff)
  for at in 0..gull_file.size {
    var damaged = copy gull_file.bytes
    damaged[at] = byte
    drive = parse(damaged) catch wrong {
      line_number = 1 + gull_file.bytes[..at].count(before => before == '\n')

      // A newline may split a line into a sound one and a wrong one. A space may join the first two
      // rows of frames into a sound row of six, and then the next is wrong.
      joins_first_rows = byte == ' ' and gull_file[at] == '\n' and line_number is 5 | 14
      is_next_wrong = joins_first_rows or (byte == '\n' and wrong.number != line_number)
      expect wrong.number == line_number + if is_next_wrong { 1 } else { 0 }
      continue
    }

    expect words_of(drive.to_text()) == words_of(damaged.utf8_lossy())
  }
}
