import ./sketchpad { Stroke }

// Draws these dots on the first frame, as the user would.
fn pad_with(drawing: Drawing) -> Sketchpad {
  var pad = Sketchpad.of(flipbook.gull)
  for _ in 0..flipbook.height {
    for _ in 0..flipbook.width {
      while pad.ink != drawing.dots[pad.y][pad.x] { pad.apply(:next_ink) }
      for stroke in [Stroke.toggle_pen, :toggle_pen, :move(1, 0)] { pad.apply(stroke) }
    }

    pad.apply(:move(0, 1))
  }

  pad
}

fn cell_at(screen: [List<tui.Run>], column: Int, row: Int) -> (Char, Style) {
  screen[row].flat_map(run => run.text.char_list().map(glyph => (glyph, run.style)))[column]
}

// Whether the character fills the upper and the lower half of its cell.
table halves(glyph: Char) -> [Bool; 2] {
  '█'  => [true, true]
  '▀'  => [true, false]
  '▄'  => [false, true]
  else => [false, false]
}

// With no colors, all that can be seen is whether the character has ink in that half.
fn shows(cell: (Char, Style), half: Int, pigment: Pigment, has_color: Bool) -> Bool {
  (glyph, style) = cell
  is_filled = halves(glyph)[half]
  if not has_color { return is_filled == (pigment != :black) }
  window.on_terminal(pigment.color) == if is_filled { style.color } else { style.background }
}

test "the easel shows every dot of a drawing, both large and small" (drawing: Drawing) {
  has_color = each(true, false)
  (columns, zoom) = each((80, 2), (60, 1))
  pad = pad_with(drawing)
  var frame = Frame.new((columns, 19))
  draw(edit frame, pad, has_color)

  screen = frame.runs()
  for y, dots in drawing.dots {
    for x, pigment in dots {
      small = cell_at(screen, 4 + 22 * zoom + x, 2 + y / 2)
      expect shows(small, y % 2, pigment, has_color)

      large = cell_at(screen, 1 + 2 * zoom * x, 2 + zoom * y)
      is_under_pen = x == pad.x and y == pad.y
      expect if is_under_pen { large.0 == '[' } else { shows(large, 0, pigment, has_color) }
    }
  }
}
