# Reviews

## 2027-01-07, after "Keep my paint and heights when I slice again"
**No bug found.** All of this was tried on the built program, in a terminal.

- **Slicing.** The ticket's cases 1 to 7, and 400 random pairs from files, with heights at the edge of
  being in tune and one to six frames on the easel. Each was sliced, saved, undone and saved again, and
  agreed with a separate model that follows the lines of sight.
- **Opening.** Files that were empty, cut short, doubled, inside one another or 2 GB long, and odd line
  ends and numbers. The damaged ones were refused with a line number. The 2 GB took 5 s and 2 GB of memory.
- **Saving.** Links, odd and long names, a FILE that was changed, deleted or swapped for a pipe or a folder
  during the run, a write that fails, and three toys on one file. A read-only FILE wasn't really tried,
  since the review ran as root.
- **Keys and screens.** Sizes from 1 by 1 to 400 by 120, resizing, pasting, Esc with another key, help over
  the quit question, and 24,000 strokes at the easel. A burst of 200 keys among 14 fences took 0.1 s at
  80 by 24, and 4 s at 400 by 120.

### For the owner to decide
Each of these is as NOTES.md or the help says, but could cost a user something. The likeliest loss is first.

1. **Enter paints over the slats if they're picked and another fence stands in front.** Press `5`, `↑`, `n`,
   `c` six times and `↑`, which puts a fence at 3 m and picks the slats at 6 m. Then go round as in the
   ticket: `p`, `t`, `d`, Space, Enter. Enter takes 3 m and 6 m, so the rainbow slats of 214 cm become a
   picture of 144 cm, which stands in front of the one at 12 m. `u` takes it back. Painting the slats leaves
   them picked, so this is easy to do. Should Enter take the pair that's in tune?
2. **A scene's key stops `q` from asking.** `n`, `n`, `t`, `2`, `q` quits at once, though the fences that
   were planted aren't saved and `u` would have brought them back. Should `q` ask?
3. **Slats that are a little too short lose their paint.** After `5`, `p`, `s`, `s` the line says that they're
   too short, and Enter makes them black, as the ticket asks of a pair that isn't in tune. `u` takes it back.
4. **The line can say "In tune" when none of the picture shows.** With the fence at 3 m from item 1 picked,
   press `[` six times and `t` ten times, and pick the one at 12 m. The window is all white boards.

One more was seen, which the owner has already accepted. Another program's write to FILE, timed to race
`w`, was lost in 2 of 150 tries.

## 2027-01-08, a second look, where the review above didn't
**No bug found.** All of this was tried on the built program, in a terminal.

- **Ripples.** For 200 random upright pairs with half-open gaps, the bands on the screen had the width and
  direction that the line gave. Those that "stand still" wobble by a few columns, but don't drift.
- **Drawing, changing fences and undo.** 100 runs of 400 random keys agreed with a separate model, checked
  by a save after every 40. Each drive opened again with the same window, and was undone to its start.
- **Advice and playing.** Among 200 random sets of fences, all 128 suggestions of distances were followed by
  keys, and Enter then sliced. At all 27 pairs of distances that fit, the screen showed one frame at a
  time, in order, over the start line.
- **Time and the terminal.** A whole lap at top speed (4 MB throughout), a held key, a terminal that stalls
  or closes, signals, control and keypad keys, 16, 256 and no colors, and odd arguments.
- **Saving.** A private, locked or hard-linked FILE, a working folder that's renamed or deleted, and 20,000
  names already taken. A read-only FILE is still untried, since this review ran as root too.

### For the owner to decide
None of these breaks a written rule. The likeliest harm is first. Keys are from a fresh start at 80 by 24.

1. **A whole fence can flash six times a second.** Press `[` four or five times. The gaps are narrower than
   a column and all close at once, so half of the window flips between bands and a solid white wall. That
   could trouble someone who's sensitive to flashing. `<`, `<` and `←` four times is stronger: the fence flips
   between a wall and nothing, which the line calls "only shimmer". And after `[` five times, `0`, `.` three
   times and `+` six times, it stays a wall, while the line says "bands 36 columns apart run along with the
   pickets". All of this follows from one line of sight for each half cell. Should the line or README.md warn?
2. **Closing the terminal loses unsaved frames.** Press `d`, Space, and close it. Nothing is kept, as only `w`
   writes a file. SIGTERM loses unsaved work too. README.md warns only of Ctrl-C.
3. **`q` doesn't ask if the saved file has since been replaced.** With a FILE, press `d`, Space, `w`, overwrite
   FILE from outside, and press `q`. It quits at once, though it held the only copy of the drawing.
4. **The line can deny bands that are on the screen.** Press `3`, `→`, `[` four times, `↑`, `[` six times and `<`
   six times. The far fence is rainbow boards, and bands of color about 37 columns wide run through the
   slits. The line says "no ripples, since one has no gaps". Should bands of paint count as ripples?
5. **A narrow terminal cuts off a refusal's advice.** Press `2`, `n`, `c` four times, `↑`, `↑`, Enter. At 60 columns
   "with the far one picked" gives way to "…", and at 40 so do the distances. It's whole at 80.
