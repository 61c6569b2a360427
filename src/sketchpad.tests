fn after(strokes: [Stroke]) -> Sketchpad {
  var pad = Sketchpad.of(flipbook.gull)
  for stroke in strokes { pad.apply(stroke) }
  pad
}

test "a dot goes on the open frame alone, and a second press rubs it out" {
  var wanted = flipbook.gull
  wanted[2].dots[0][6] = :yellow
  expect after([:turn_page(-1), :move(1, -1), :next_ink, :toggle_dot]).frames == wanted
  expect after([:toggle_dot, :toggle_dot]).frames == flipbook.gull
}

test "the pen draws while it's down, and wraps at the edge" {
  pad = after([:clear_frame, :toggle_pen, :move(0, -1), :move(0, -1), :toggle_pen, :move(0, -1)])
  var wanted = Drawing {}
  for y in [1, 0, 7] { wanted.dots[y][5] = :white }
  expect pad.frames[0] == wanted and pad.y == 6
}

test "a new frame is a copy of the open one, and follows it" {
  [first, second, third] = flipbook.gull else panic("the gull has three frames")
  pad = after([:turn_page(1), :add_frame])
  expect pad.frames == [first, second, second, third] and pad.page == 2
  expect after([:turn_page(1), :remove_frame]).frames == [first, third]
}

test "there are always one to six frames" {
  expect after([:add_frame; 3]).frames.size == 6 and after([:remove_frame; 2]).frames.size == 1
  expect after([:add_frame; 4]) fails :too_many_frames
  expect after([:remove_frame; 3]) fails :only_frame
}
