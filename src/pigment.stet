// The colors that pickets can be painted.
import colors

pub table Pigment | color: colors.Color {
  white           | colors.rgb(250, 246, 232)
  yellow          | colors.rgb(255, 208, 64)
  orange          | colors.rgb(250, 140, 48)
  red             | colors.rgb(220, 56, 56)
  pink            | colors.rgb(246, 140, 196)
  blue            | colors.rgb(72, 170, 255)
  green           | colors.rgb(110, 220, 100)
  black           | colors.rgb(20, 18, 26)
}
