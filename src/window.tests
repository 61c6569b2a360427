import ./fence { Fence }
import ./flipbook { Drawing }
import ./picture { DotHeight, Picture }
import ./paint { Paint }
import ./pigment
import ./plain_window
import ./samples { one_per_row }
import ./slicer
import ./tuning

test "each half of a cell shows its own line of sight" {
  // The red fence ends just above the horizon, halfway up a cell.
  low = Fence { distance: 3, spacing: 12, height: 91, openness: 0, paint: :plain(:red) }
  tall = Fence { distance: 4, spacing: 12, height: 500, openness: 0, paint: :plain(:blue) }
  var frame = Frame.new((4, 5))
  draw(edit frame, Roadside.of([tall, low]), 0, has_color: true)

  red = on_terminal(country.through_haze(pigment.Pigment.red.color, 3))
  blue = on_terminal(country.through_haze(pigment.Pigment.blue.color, 4))
  rows = frame.runs()
  expect rows[1] == [tui.Run { text: "    ", style: Style { background: blue } }]
  expect rows[2] == [tui.Run { text: "▀▀▀▀", style: Style { color: blue, background: red } }]
  expect rows[3] == [tui.Run { text: "    ", style: Style { background: red } }]
}

test "with no colors, pickets are drawn in characters" {
  wall = Fence { distance: 9, spacing: 12, height: 500, openness: 0, paint: :plain(:black) }
  var frame = Frame.new((8, 2))
  draw(edit frame, Roadside.of([Fence.new(4), wall]), 0, has_color: false)
  expect frame.text().lines() == ["  ██  ██", "  ██  ██"]
}

test "with no colors, a brighter color gets a denser character" {
  levels: List<u8> = [0, 100, 150, 200, 255]
  expect levels.map(gray => "{shade(rgb(gray, gray, gray))}").join("") == " .:▓█"
}

test "with no colors, a cell that's half light shows which half" {
  (level, wanted) = each((255, ["▀", "▄", "█"]), (200, ["▀", "▄", "▓"]), (150, ["'", ",", ":"]))
  (light, dark) = (rgb(u8(level), 0, 0), rgb(each(0, 100), 0, 0))
  expect [character(light, dark), character(dark, light), character(light, light)] == wanted
}

test "with no colors, any ink stands out from black paper and slats, at any distance" {
  ink = each(pigment.Pigment.all)
  for distance in road.distances {
    glyph = shade(country.through_haze(ink.color, distance))
    expect if ink is :black { glyph is " " | "." } else { glyph is ":" | "▓" | "█" }
  }
}

test "in 16 colors, a white picture at 30 m doesn't look like bare paper" {
  white = Drawing { dots: [[:white; flipbook.width]; flipbook.height] }
  sent = [white, Drawing {}].map(drawing => {
    fit = slicer.fit(15, 30, [drawing, drawing])
    var frame = Frame.new((80, 1))
    draw(edit frame, Roadside.of([fit.near, fit.far]), 0, has_color: true)
    tui.format_runs(frame.runs()[0], :ansi16)
  })

  expect sent[0] != sent[1]
}

test "however few colors a terminal has, no ink is sent as its paper's color" {
  palette: colors.ColorSupport = each(:ansi16, :ansi256, :true_color)
  ink = each(pigment.Pigment.all.filter(pigment => pigment != :black))
  distance = each(road.distances)
  sent = [ink, :black].map(pigment => {
    background = on_terminal(country.through_haze(pigment.color, distance))
    tui.format_runs([tui.Run { text: " ", style: Style { background } }], palette)
  })

  expect sent[0] != sent[1]
}

// A narrow window, tall enough for any picture, on the picture's first column of dots. Returns none
// if the picture can't be in tune that far off.
fn window_on(picture: Picture, far: road.Distance, has_color: Bool) -> List<List<tui.Run>>? {
  near = try road.distances.first_where(distance => distance < far and far % distance == 0)
  fit = slicer.fit(near, far, picture.frames)
  slats = Fence { ..fit.near, height: 500 }
  behind = Fence { ..fit.far, height: 500, paint: :picture(picture) }
  if tuning.judge(slats, behind, picture) is not :in_tune(_) { return none }

  var frame = Frame.new((4, 56))
  draw(edit frame, Roadside.of([slats, behind]), 0, has_color)
  frame.runs()
}

test "a dot of any ink and size shows in any row of a picture in tune" (dot_height: DotHeight) {
  ink = each(pigment.Pigment.all.filter(pigment => pigment != :black))
  has_color = each(true, false)
  for far in road.distances {
    blank = Picture { frames: [Drawing {}, Drawing {}], dot_height }
    bare_paper = window_on(blank, far, has_color) else continue
    for y in 0..flipbook.height {
      var dotted = copy blank
      dotted.frames[0].dots[y][0] = ink
      expect window_on(dotted, far, has_color) is some(seen) and seen != bare_paper
    }
  }
}

// Draws the fences both in color and in characters, and compares every cell with the model's.
fn expect_as_modeled(fences: [Fence], position: Position, columns: Size, rows: Size) {
  wanted = plain_window.paint(fences, position, columns, rows)
  var colored = Frame.new((columns, rows)), shaded = Frame.new((columns, rows))
  draw(edit colored, Roadside.of(fences), position, has_color: true)
  expect plain_window.read_off(colored.runs()) == wanted

  draw(edit shaded, Roadside.of(fences), position, has_color: false)
  for row, runs in shaded.runs() {
    line = runs.map(run => run.text).join("")
    cells = List.filled_by(columns, x => character(wanted[2 * row][x], wanted[2 * row + 1][x]))
    expect line.trim_end() == cells.join("").trim_end()
  }
}

// A picture and its slats, with thin pickets of many leans and paints in all the remaining rows.
fn thicket() -> List<Fence> {
  fit = slicer.fit(15, 30, [flipbook.gull[0], flipbook.heart[2]])
  var fences: List<Fence> = [fit.far, fit.near], coat = Paint.plain(:blue)
  for index, distance in road.distances.filter(distance => distance is not 15 | 30) {
    coat = coat.next()
    fences.push(Fence {
      distance,
      spacing: 13 * distance + index,
      height: 100 + 16 * distance,
      openness: 50 - index % 3,
      lean: 17 * index - 95,
      paint: coat,
    })
  }

  fences
}

test "a screen with a fence in every row is as the model paints it" {
  (columns, rows) = each((80, 19), (133, 42))
  expect_as_modeled(thicket(), each(0, 7, 21_611, 43_199), columns, rows)
}

test "every fence of that screen is in sight" {
  whole = plain_window.paint(thicket(), 0, 80, 19)
  for distance in road.distances {
    others = thicket().filter(fence => fence.distance != distance)
    expect plain_window.paint(others, 0, 80, 19) != whole
  }
}

type Extent = Int where 0 <= it <= 50

test "any fences, on a screen of any small size, are as the model paints them" (
  fences: List<Fence>,
  position: Position,
  columns: Extent,
  rows: Extent,
) {
  expect_as_modeled(one_per_row(fences), position, columns, rows)
}

test "any picture, at any distance, spacing and lean, meets the start line as the model's does" (
  distance: road.Distance,
  spacing: fence.Spacing,
  openness: fence.Openness,
  lean: fence.Lean,
  dot_height: DotHeight,
) {
  white = Drawing { dots: [[:white; flipbook.width]; flipbook.height] }
  paint = Paint.picture(Picture { frames: List.filled(each(2..=6), white), dot_height })
  expect_as_modeled([Fence { distance, spacing, height: 500, openness, lean, paint }], 0, 160, 1)
}
