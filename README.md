# Fences from the Road

A terminal toy. Plant picket fences beside a looping country drive, and tune them until broad bands
ripple through, swell or run backward. Or draw a few tiny frames, which the program slices onto a far
fence, to play through the slats of a nearer one.

    stet build
    tmp/main

It looks best at 80 by 24 or larger, in 24-bit color. With `NO_COLOR=1` it draws in characters.

## Things to try
Press `?` for all of the keys, `u` to undo and `q` to quit.

- **Ripples.** Press `→` four times, and the bands widen until the whole fence swells at once. Press
  it again, and they run backward. `/` leans the pickets, `p` paints them and `n` plants another row.
- **Scenes.** `1` to `6` are ready-made. In `6` a picture is hiding, which `←` tunes in.
- **Your own animation.** Press `1` and then `d`. The arrows and Space draw, `c` clears a frame and
  Tab goes to the next. Enter slices the frames onto the fences, or says why they won't fit. Then
  `x` pulls up the slats, to show what's really painted behind them.

## What's proved
The numbers are those of the rules in NOTES.md.

- **What you see (1).** A line of sight gets the color of the nearest picket that it meets, and the
  country's only if it meets none. The pickets' shapes, plain and rainbow paint, and turning lines of
  sight into screen cells are only tested.
- **Slicing (3, 5, 8).** Slicing puts your frames on the selected pair, which is then in tune, and
  leaves every other fence as it was. It refuses exactly these: fewer than two fences, a single
  frame, a far distance that isn't a multiple of the near one, and three or more frames beyond 20 m.
  You then get a refusal, and no fence changes. The reason that the slicer finds is a true one.
  Putting it into words is only tested.
- **Suggested distances (10).** The frames fit at the distances that are worked out, no other fence is
  at either one or between them, and no such distances take less moving. Some are found whenever there
  are any. How a tie is settled, that the message names those for your fences and frames, and that the
  keys can move the pair there are only tested. So is that the message says to pick the far one exactly
  when another fence would stand in front.
- **The line (7, 10).** The description of the selected pair begins "In tune" exactly when that pair is
  a picture and its slats, and is judged to be in tune. A pair whose distances, spacings, gaps and
  leans are right, and that shows its whole picture and nothing that should be hidden, is always judged
  so. A picture is only judged to be cut short, or its slats too short, if that's really so. The line
  offers to slice afresh exactly when the picture is judged out of tune and Enter would slice the frames
  on the easel. It's only tested that it otherwise gives Enter's own refusal, that no row of dots is
  wrongly judged lost, which advice comes first, and how it's worded.
- **A picture in tune (3, 7, 9).** However the pair was moved or adjusted, with n frames, at every road
  position, exactly every nth column of the picture is uncovered, and all of those show the same
  frame. Every dot of every copy can be seen, in its own place, so the drawing is whole, upright and
  the right way round. This is of the pair alone. Another fence may be in the way, and a small
  terminal crops the view.
- **Whole copies (9).** At any distance and spacing, in tune or not, a copy of a picture is painted
  with all of its dots if they fit before the start line, and is blank paper if they don't.
- **Playing (4).** A centimeter further on, such a pair shows the same frame or the next. It never
  stalls: with slats at d m, the next frame comes within 2d cm, anywhere on the road. But a fast
  car goes several centimeters between screens, so what you see may skip, stop or run backward.
- **Changing fences (6).** Planting, moving, adjusting or pulling up a fence leaves every other as it
  was, and no two stand in the same place. Planting and moving always work if there's a free row to
  go to, and a move changes only the fence's distance. Drawing changes no fence. None of these, nor a
  scene or a slice, moves the car, and only drawing touches your frames. Undo doesn't move the car
  either, or put the pen down, or change the ink. Which key makes which change, what an adjustment does
  and what undo restores are only tested.
- **Ripples (11).** Two fences are judged not to overlap, and so to have no ripples, exactly when no line
  of sight passes between the foot and the full height of both. If they're too unlike for broad
  bands, the spacing that's worked out for one of them looks like the other's, rounded down to a
  centimeter. It's one that a fence can have, and with it they're neither too unlike nor too fine.
  That the line prints that number, for that fence, is only tested.
- **Panics.** Making one of those changes, or wording the line, can't panic. Elsewhere, ranges and
  indexes that the compiler doesn't prove are checked at run time.

## What's only tested
Whole screens are compared, cell by cell, with a plain model that paints the fences from back to front
(src/plain_window.tests). That's done for a picture among twelve leaning fences, and for
generated fences and sizes, both in color and in characters. The model has its own geometry, but
shares the program's country, haze and colors, and the test shares its choice of characters.

Other tests check that a dot of any ink shows in any row of a picture, both in color and in characters,
and that no ink has its paper's color on a terminal with 16 or 256. Two inks may look alike there.

For rule 2, the compiler checks that drawing the window reads no clock or anything but the fences, the
road position and the terminal's size and colors. That it's given the present ones, however you got
there, is tested against the same model, after random keys.

The rest of the ripples' description, the drawing tools and the keys are only tested.
