// The colors that pickets can be painted.
import colors

// A letter stands for a dot of that color, in frames that are written as text.
pub table Pigment | color: colors.Color       | letter: u8 {
  white           | colors.rgb(250, 246, 232) | 'w'
  yellow          | colors.rgb(255, 208, 64)  | 'y'
  orange          | colors.rgb(250, 140, 48)  | 'o'
  red             | colors.rgb(220, 56, 56)   | 'r'
  pink            | colors.rgb(246, 140, 196) | 'p'
  blue            | colors.rgb(72, 170, 255)  | 'b'
  green           | colors.rgb(110, 220, 100) | 'g'
  black           | colors.rgb(20, 18, 26)    | '.'
}

pub fn Pigment.from_letter(letter: u8) -> Pigment? {
  claim every pigment: Pigment { (result == pigment) == (letter == pigment.letter) }

  Pigment.all.first_where(pigment => pigment.letter == letter)
}
