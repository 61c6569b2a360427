# Notes

## Open questions
- Does rule 18 cover slats with a third fence between them and their picture? The line never calls those
  two "In tune", since a pair is two neighbors, so it's taken not to. If they're picked and yet another
  fence stands in front, Enter paints over them.

## Rules that must always hold
1. Wherever I look, I see the nearest picket that's in the way, and the country only if none is.
2. With the same fences, the same road position always gives exactly the same picture, however I got
   there.
3. When the program says that my frames fit, all the slits show the same frame at once, all the way
   round the road.
4. As I drive forward, my frames play in the order that I drew them. (At high speed they may seem to
   skip, stop or run backward, as a wagon's spokes do in a film. That needs no warning or slowing.)
5. When my frames won't fit, I'm told why, and my fences stay as they were.
6. Planting or moving one fence never destroys another.
7. When the line says that my frames are in tune, that pair of fences shows the whole picture, one
   frame at a time, all the way round the road.
8. Frames that I have just sliced are always in tune.
9. A picture in tune is made of whole copies, all the way round the road.
10. If the line offers Enter, or I move the pair to the distances that I was told would work, Enter
    slices my frames. Either of the pair may be picked, unless I was told to pick the far one. But the
    distances needn't foresee a move that makes the picked fence the slats of a third one's picture.
11. The spacing that the "too unlike" line tells me to match is one that I can set, and with it the
    fences are no longer too unlike.
12. What I save opens exactly as it was, with the same picture at every road position.
13. A save never leaves half a file, or replaces contents that this run didn't open or save.
14. A damaged or cut-off file never crashes the toy, or opens in part.
15. Slicing onto a pair that's in tune never repaints its slats, or lowers either fence.
16. One `u` takes back all that a slice changed.
17. `q` asks first if a scene replaced my unsaved fences, or my file no longer holds what I opened or
    saved.
18. With the slats of a picture in tune picked, Enter never paints over them.
19. What the toy tells me is shown whole, if the terminal has room.

## Other rules
- Each half of a cell has its own line of sight, which keeps drawings square. With no colors, a cell
  that's half light and half dark shows which is which, and any other has its upper half's shade.
- Fences fade into the haze with distance, as far as 24 m.
- The road is a loop of 432 m. At the start line, a fence whose spacing doesn't divide that has one
  odd picket.
- A picture repeats from the start line on, with two blank columns of dots after each copy. A copy
  whose 11 columns don't all fit before the start line is left out, with blank paper in its place, at
  any distance and spacing, in tune or not. That includes one that would end on the odd picket. A
  whole copy stays, even with no margin after it.
- A fence stands at 3, 4, 5, 6, 8, 9, 10, 12, 15, 16, 18, 20, 24 or 30 m, with one at each at most. A
  moved fence keeps its real size, and hops over any in its way.
- Spacing goes from 2 to 400 cm, height from 20 to 500 cm, lean to 45 degrees either way, and the gap
  from nothing to five sixths of the spacing. The gap keeps its share when the spacing changes.
- There are one to six frames, of 11 by 8 dots. They won't fit if there's only one, if the picture
  would need a fence over 500 cm tall, or if the far distance isn't a multiple of the near one, since
  they would then stutter.
- A refusal suggests two distances where the frames fit, with no fence but the pair at either one or
  between them. It names those that take the fewest meters of moving in all, then the nearest far
  distance, then the nearest near one. If there are none, it ends "Pull up other fences to make room."
  If another fence would stand in front of the two, it ends "would work, with the far one picked."
- With n frames, a freshly sliced dot is n pixels wide, and as tall, up to three pixels.
- Slicing rebuilds both fences where they stand. The picture is a copy, so later drawing doesn't
  change it until it's sliced again. Repainting the fence covers it.
- If the pair is already a picture in tune, wherever it came from, slicing keeps the slats' paint, even
  if that's a picture. Each fence keeps its height too, unless that's too low for the new picture to be
  in tune, when it gets the least that isn't. Any other pair gets black slats and the standard heights,
  even if it was only cut short, or its slats too short.
- A slice that changes no fence leaves nothing to undo.
- A moved picture keeps its size, so it can be in tune where it would be too tall to slice afresh.
- Of a picture that's out of tune, the line offers Enter if that would slice the frames on the easel,
  and otherwise gives the very refusal that Enter would. "In tune", "hiding", "cut short" and "too
  short" go by the picture on the fence. It's out of tune if its distance isn't a multiple of the slats'.
- The line under the window speaks of its pair alone, whatever the terminal's size and colors. It says
  "In tune" even if a third fence hides the picture, or the window crops it.
- A fence may flash if its picket, or its gap if that's 1 cm or more, is fewer centimeters wide than the
  greatest common divisor of its spacing in cm and its distance in m. Its lean, height and paint don't
  count, nor the car's speed. If any may, the line ends by naming the nearest, picked or not, even at the
  easel. Messages and questions after a key don't.
- If no line of sight passes between the foot and the full height of both fences, the line says that
  they don't overlap, in place of anything else about ripples, even that one has no gaps. If the far
  one has a picture, the line speaks of that instead.
- Bands of paint aren't ripples, so the line may say "no ripples" of rainbow boards.
- If two fences are too unlike for broad bands, the line names the far spacing that looks like the
  near one, rounded down to a centimeter. If that's over 400 cm, it names the near spacing that looks
  like the far one instead, also rounded down.
- Once a picture's spacings, gaps and leans are right, the line says the first of these that applies.
  Either fence may be taller than it needs to be, and a drawing's blank paper counts as picture.
  1. It's cut short, if its fence is lower than it was painted, or its pickets' points cut into it.
  2. The slats are too short, if at any road position some of it that should be hidden shows above
     them or between their points.
  3. It's out of tune, if it's been moved so far off that no line of sight finds some row of dots. That
     has no words of its own.
  4. It's in tune.
- A scene replaces the fences, and leaves the car and the user's frames alone.
- Undo takes back changes to fences and frames, but not driving. The car waits while you draw.
- Undoing a change to the frames goes back to the frame and the dot where it was made, and lifts the
  pen if that was up before. Undo never puts the pen down or changes the ink.
- A file keeps the car, the fences, which is picked and the frames. It opens on the road, with the pen
  as usual and nothing to undo. If FILE or its folder doesn't exist, the toy starts as with no FILE.
- A file is refused at its first wrong line, or the one after its last if it stops early. A set of frames
  has as many as its first row does. Tabs, capitals, a byte-order mark and numbers such as +5 or 05 are
  wrong. A FILE that can't be read, or is a folder, a pipe or a device, is refused with no line number.
- Only `w` writes a file. It goes to FILE, unless there's none, it can't be written, or it holds anything
  but the bytes that this run last opened or saved. It then takes the first unused drive-N.fences in the
  working folder, which is FILE from then on. A FILE that has been deleted is written again.
- The line, and every message or question, takes the rows that it needs, and never fewer than two. Extra
  rows cover the bottom of the window or the easel, which doesn't shift. Once that's all covered, the key
  hints give way, then the fence's settings, then the list of fences, and only then are words cut.
- A save that fails changes nothing: FILE is the same, and the work still counts as not saved. Undo goes
  back past a save, without touching the file.
- `q` asks first if the frames or fences differ from those of the last save, or of the start if there's
  been none. Driving, picking, and fences that are exactly a scene's don't count.
- Otherwise it asks if a scene's key has replaced fences that it would have asked about, until the next
  save that works, or until that very key is undone. Undoing past a save doesn't bring that back.
- Otherwise it asks if this run has opened or saved FILE, and can't now read those same bytes there,
  for whatever reason. It never writes FILE, or waits on a pipe.
- `q` asks one question at most. A second `q` quits, and any other key drops the question and does its
  usual job. Ctrl-C never asks.
