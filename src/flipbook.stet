// The few tiny frames that the user draws.
import ./pigment { Pigment }

pub const width = 11
pub const height = 8

// With more, the slits would be too far apart for the eye to join them up.
pub const max_frames = 6

// Rows of dots, from the top down. The paper is black.
pub data Drawing { dots: [[Pigment; width]; height] = [[:black; width]; height] }

pub type Flipbook = List<Drawing> where 1 <= it.size <= max_frames

// Sets the frames side by side, a space apart, with a line for each row.
pub fn to_art(frames: Flipbook) -> Text {
  var art = ""
  for y in 0..height {
    for index, drawing in frames {
      if index > 0 { art.push(' ') }
      for pigment in drawing.dots[y] { art.push(pigment.letter) }
    }

    art.push('\n')
  }

  art
}

// Reads the program's own frames, which are set out as `to_art` would.
fn from_art(rows: [Str; height]) -> Flipbook {
  List.filled_by((rows[0].size + 1) / (width + 1), frame => {
    var drawing = Drawing {}
    for y in 0..height {
      for x in 0..width {
        letter = rows[y][frame * (width + 1) + x]
        drawing.dots[y][x] = Pigment.from_letter(letter) else panic("no pigment has that letter")
      }
    }

    drawing
  })
}

pub const gull: Flipbook = from_art([
  ".ww.....ww. ........... ...........",
  ".www...www. ........... ...........",
  "..www.www.. www.....www ...........",
  "...wwwww... wwwwwwwwwww ....www....",
  "....wow.... ..wwwowww.. ..wwwowww..",
  ".....o..... .....o..... .www.o.www.",
  "........... ........... .ww.....ww.",
  "........... ........... ..w.....w..",
])

pub const heart: Flipbook = from_art([
  "........... ........... .ppp...ppp.",
  "...rr.rr... ..ppp.ppp.. ppwwp.ppppp",
  "..rrrrrrr.. .ppwpppppp. ppwpppppppp",
  "..rrrrrrr.. .ppppppppp. ppppppppppp",
  "...rrrrr... ..ppppppp.. .ppppppppp.",
  "....rrr.... ...ppppp... ..ppppppp..",
  ".....r..... ....ppp.... ...ppppp...",
  "........... .....p..... .....p.....",
])

test "art is read into frames" {
  expect gull.size == 3
  expect gull[0].dots[0][..3] == [:black, :white, :white] and gull[2].dots[5][5] == :orange
}
