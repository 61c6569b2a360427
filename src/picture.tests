import ./fence { Fence }
import ./pigment

test "each half of a cell shows its own line of sight" {
  // The red fence ends just above the horizon, halfway up a cell.
  low = Fence { distance: 3, spacing: 12, height: 91, openness: 0, paint: :plain(:red) }
  tall = Fence { distance: 4, spacing: 12, height: 500, openness: 0, paint: :plain(:blue) }
  var frame = Frame.new((4, 5))
  draw(edit frame, Roadside.of([tall, low]), 0, has_color: true)

  red = on_terminal(country.through_haze(pigment.Pigment.red.color, 3))
  blue = on_terminal(country.through_haze(pigment.Pigment.blue.color, 4))
  rows = frame.runs()
  expect rows[1] == [tui.Run { text: "    ", style: Style { background: blue } }]
  expect rows[2] == [tui.Run { text: "▀▀▀▀", style: Style { color: blue, background: red } }]
  expect rows[3] == [tui.Run { text: "    ", style: Style { background: red } }]
}

test "with no colors, pickets are drawn in characters" {
  wall = Fence { distance: 9, spacing: 12, height: 500, openness: 0, paint: :plain(:black) }
  var frame = Frame.new((8, 2))
  draw(edit frame, Roadside.of([Fence.new(4), wall]), 0, has_color: false)
  expect frame.text().lines() == ["  ██  ██", "  ██  ██"]
}
