# Notes

## Rules that must always hold
README.md and src/playback.stet refer to these by number.

1. Wherever I look, I see the nearest picket that's in the way, and the country only if none is.
2. With the same fences, the same road position always gives exactly the same view, however I got there.
3. When the toy says that my frames fit or are in tune, that pair of fences shows the whole picture, with
   the same frame in all of its slits, all the way round the road.
4. As I drive forward, my frames play in the order that I drew them, though at high speed they may seem
   to skip, stop or run backward.
5. When my frames won't fit, I'm told why, and my fences stay as they were.
6. Planting or moving one fence never destroys another.
7. Frames that I have just sliced are always in tune.
8. A picture is made of whole copies, at any distance and spacing, in tune or not. It repeats from the
   start line on, with two blank columns of dots after each copy. A copy whose 11 columns don't all fit
   before the start line, or that would end on the odd picket, is blank paper. A whole copy stays, even
   with no margin after it.
9. If the line offers Enter, or I move the pair to the distances that I was told would work, Enter
   slices my frames. Either of the pair may be picked, unless I was told to pick the far one. But the
   distances needn't foresee a move that makes the picked fence the slats of a third one's picture.
10. The spacing that the "too unlike" line tells me to match is one that I can set, and with it the
    fences are no longer too unlike.
11. What I save opens exactly as it was, with the same view at every road position.
12. A save never leaves half a file, or replaces contents that this run didn't open or save.
13. A damaged or cut-off file never crashes the toy, or opens in part.
14. Slicing onto a pair that's in tune never repaints its slats, even if their paint is a picture, or
    lowers either fence. With such slats picked, Enter takes that pair, whatever stands in front.
15. One `u` takes back all that a slice changed. A slice that changes no fence leaves nothing to undo.
16. `q` asks before I lose work. It asks the first of these that applies, and no other. A second `q` then
    quits, and any other key drops the question and does its usual job.
    - My frames or fences differ from those of the last save, or of the start if there's been none.
      Driving, picking, and fences that are exactly a scene's don't count.
    - A scene's key has replaced fences that `q` would have asked about. That lasts until the next save
      that works, or until that very key is undone, and undoing past a save doesn't bring it back.
    - This run has opened or saved FILE, and can't now read those same bytes there, for whatever reason.
      `q` never writes FILE, or waits on a pipe.
17. What the toy tells me is shown whole, if the terminal has room. The line, a message or a question
    takes the rows that it needs, and never fewer than two. Extra rows cover the bottom of the window or
    the easel, which doesn't shift. Once that's all covered, the key hints give way, then the fence's
    settings, then the list of fences, and only then are words cut.

## Other rules

### The window and the fences
- Each half of a cell has its own line of sight, which keeps drawings square. With no colors, a cell
  that's half light and half dark shows which is which, and any other has its upper half's shade.
- Fences fade into the haze with distance, as far as 24 m.
- The road is a loop of 432 m. At the start line, a fence whose spacing doesn't divide that has one
  odd picket.
- A moved fence keeps its real size, and hops over any in its way. So a moved picture can be in tune
  where it would be too tall to slice afresh.
- The gap keeps its share when the spacing changes.

### Slicing
- With n frames, a freshly sliced dot is n pixels wide, and as tall, up to three pixels. Frames are
  refused as too tall if that would need a fence over 500 cm.
- Slicing rebuilds both fences where they stand. The picture is a copy, so later drawing doesn't
  change it until it's sliced again. Repainting the fence covers it.
- Of suggested distances that take equally few meters of moving in all, a refusal names the nearest far
  distance, and then the nearest near one. If there are none, it ends "Pull up other fences to make
  room." If another fence would stand in front of the two, it ends "would work, with the far one picked."

### The line
- If the far fence of the pair has a picture, the line speaks of that, and not of ripples. "In tune",
  "hiding", "cut short" and "too short" go by the picture on the fence, and not by the easel's frames.
  A picture is out of tune if its distance isn't a multiple of the slats'.
- Once a picture's spacings, gaps and leans are right, the line says the first of these that applies.
  Either fence may be taller than it needs to be, and a drawing's blank paper counts as picture.
  1. It's cut short, if its fence is lower than it was painted, or its pickets' points cut into it.
  2. The slats are too short, if at any road position some of it that should be hidden shows above
     them or between their points.
  3. It's out of tune, if it's been moved so far off that no line of sight finds some row of dots.
  4. It's in tune.
- That two fences don't overlap is said in place of anything else about ripples, even that one has no
  gaps.
- If two fences are too unlike for broad bands, the line names the far spacing that looks like the near
  one. If that's over 400 cm, it names the near spacing that looks like the far one instead.
- A fence may flash if its picket, or its gap if that's 1 cm or more, is fewer centimeters wide than the
  greatest common divisor of its spacing in cm and its distance in m. Its lean, height and paint don't
  count, nor the car's speed, nor whether it's picked. The line warns of it even at the easel.

### Drawing and undo
- The car waits while you draw.
- Undo takes back changes to fences and frames. It goes back past a save, without touching the file.
- Undoing a change to the frames goes back to the frame and the dot where it was made, and lifts the
  pen if that was up before.

### Files
- A file keeps which fence is picked. It opens on the road, with the pen as usual and nothing to undo.
  If FILE or its folder doesn't exist, the toy starts as with no FILE.
- A file that stops early is refused at the line after its last. A set of frames has as many as its first
  row does. Tabs, capitals, a byte-order mark and numbers such as +5 or 05 are wrong. A FILE that can't
  be read, or is a folder, a pipe or a device, is refused with no line number.
- Once `w` has taken a drive-N.fences, that's FILE from then on. A FILE that has been deleted is written
  again.
- A save that fails changes nothing: FILE is the same, and the work still counts as not saved.
