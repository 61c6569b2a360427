// Draws the sketchpad: the open frame large, with all of the frames small beside it.
import extra/tui { Frame, Style }
import ./flipbook { Drawing }
import ./window
import ./pigment { Pigment }
import ./sketchpad { Column, Row, Sketchpad }

const thumbnail_columns = flipbook.width + 2
const thumbnail_rows = flipbook.height / 2 + 2

pub fn draw(edit frame: Frame, pad: Sketchpad, has_color: Bool) {
  pen = if pad.is_pen_down { "down" } else { "up" }
  frame.put(
    1,
    0,
    "Frame {pad.page + 1} of {pad.frames.size}   pen {pen}   ink {pad.ink.name} ",
    Style {},
  )
  frame.append("██", on_paper(pad.ink))

  // A dot is `zoom` rows tall, and twice as many columns wide.
  zoom = if frame.columns >= 72 and frame.rows >= 18 { 2 } else { 1 }
  for y in 0..flipbook.height {
    for x in 0..flipbook.width {
      (text, style) = dot(pad, x, y, zoom)
      for line in 0..zoom {
        frame.put(1 + 2 * zoom * x, 2 + zoom * y + line, text, style)
      }
    }
  }

  for page, drawing in pad.frames {
    left = 4 + 2 * zoom * flipbook.width + page % 2 * thumbnail_columns
    top = 1 + page / 2 * thumbnail_rows
    frame.put(left, top, " {page + 1} ", Style { reverse: page == pad.page })
    draw_thumbnail(edit frame, drawing, left, top + 1, has_color)
  }
}

// One line of a dot. Bare paper shows a trace of the frame before, to draw the next move against.
fn dot(pad: Sketchpad, x: Column, y: Row, zoom: Size) -> (Text, Style) {
  pigment = pad.frames[pad.page].dots[y][x]
  before = pad.frames[(pad.page - 1).floor_mod(pad.frames.size)].dots[y][x]
  if x == pad.x and y == pad.y {
    style = if pigment is :black {
      on_paper(:white)
    } else {
      Style { ..on_paper(pigment), reverse: true }
    }

    return ("[".pad_end(2 * zoom - 1) + "]", style)
  }

  if pigment is not :black { return ("██".repeat(zoom), on_paper(pigment)) }
  ((if before is :black { "  " } else { "· " }).repeat(zoom), on_paper(before))
}

// A terminal with no colors shows only the foreground, so all of the ink has to be in that.
fn draw_thumbnail(edit frame: Frame, drawing: Drawing, left: Int, top: Int, has_color: Bool) {
  for row in 0..flipbook.height / 2 {
    for x in 0..flipbook.width {
      (glyph, style) = match (drawing.dots[2 * row][x], drawing.dots[2 * row + 1][x]) {
        (:black, :black) => (" ", on_paper(:black))
        (:black, lower) => ("▄", on_paper(lower))
        (upper, :black) => ("▀", on_paper(upper))
        (upper, lower) if upper == lower or not has_color => ("█", on_paper(upper))
        (upper, lower) => ("▀", painted(upper, lower))
      }

      frame.put(left + x, top + row, glyph, style)
    }
  }
}

fn on_paper(ink: Pigment) -> Style { painted(ink, :black) }

fn painted(ink: Pigment, background: Pigment) -> Style {
  Style { color: window.on_terminal(ink.color), background: window.on_terminal(background.color) }
}
