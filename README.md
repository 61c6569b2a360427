# Fences from the Road

A terminal toy. Plant picket fences beside a looping country drive, and tune them until broad bands
ripple through, swell or run backward. Or draw a few tiny frames, which the program slices onto a far
fence, to play through the slats of a nearer one.

    stet build
    tmp/main

It looks best at 80 by 24 or larger, in 24-bit color. With `NO_COLOR=1` it draws in characters.

## Things to try
Press `?` for all of the keys, `u` to undo and `q` to quit.

- **Ripples.** Press `→` four times, and the bands widen until the whole fence swells at once. Press
  it again, and they run backward. `/` leans the pickets, `p` paints them and `n` plants another row.
- **Scenes.** `1` to `6` are ready-made. In `6` a picture is hiding, which `←` tunes in.
- **Your own animation.** Press `1` and then `d`. The arrows and Space draw, `c` clears a frame and
  Tab goes to the next. Enter slices the frames onto the fences, or says why they won't fit. Then
  `x` pulls up the slats, to show what's really painted behind them.

## What's proved
- A line of sight finds the nearest of the pickets that it meets, and none only if it meets none.
  The pickets' shapes, and turning lines of sight into screen cells, are only tested.
- With the two fences that the slicer makes for n frames, at every road position, exactly every nth
  column of the picture is uncovered, and all of those show the same frame. A centimeter further on,
  they show that frame or the next. That the drawing comes out whole and the right way round is only
  tested.
- Any pair that's judged to be in tune, however it was moved or adjusted, also shows one frame at a
  time through every nth column, in order. Its far fence holds the picture's full height, and every
  row of dots has a line of sight. (A small terminal crops the view, and one with no colors shows
  every other row of pixels.) The two fences that the slicer makes are always in tune.
- A picture is only judged to be cut short, or its slats too short, if that's really so. Which pair
  the line speaks of, which advice comes first, and the wording are only tested.
- The slicer refuses exactly these: a single frame, a far distance that isn't a multiple of the near
  one, and three or more frames beyond 20 m. A refused slice leaves the fences as they were.
- Two fences are judged not to overlap, and so to have no ripples, exactly when no line of sight
  passes between the foot and the full height of both.
- Planting or moving a fence leaves every other as it was, and no two stand in the same place.

The picture is a function of the fences, the road position and the terminal's size and colors, and
the compiler checks that it reads no clock or anything else. That a position looks the same however
you reached it is also tested.

The rest of the ripples' description, the wording of refusals, the drawing tools, undo and the keys
are only tested. Ranges and indexes that the compiler doesn't prove are checked at run time.
