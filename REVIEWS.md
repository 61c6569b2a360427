# Reviews

## 2027-01-07, after "Keep my paint and heights when I slice again"
**No bug found.** All of this was tried on the built program, in a terminal.

- **Slicing.** The ticket's cases 1 to 7, and 400 random pairs from files, with heights at the edge of
  being in tune and one to six frames on the easel. Each was sliced, saved, undone and saved again, and
  agreed with a separate model that follows the lines of sight.
- **Opening.** Files that were empty, cut short, doubled, inside one another or 2 GB long, and odd line
  ends and numbers. The damaged ones were refused with a line number. The 2 GB took 5 s and 2 GB of memory.
- **Saving.** Links, odd and long names, a FILE that was changed, deleted or swapped for a pipe or a folder
  during the run, a write that fails, and three toys on one file. A read-only FILE wasn't really tried,
  since the review ran as root.
- **Keys and screens.** Sizes from 1 by 1 to 400 by 120, resizing, pasting, Esc with another key, help over
  the quit question, and 24,000 strokes at the easel. A burst of 200 keys among 14 fences took 0.1 s at
  80 by 24, and 4 s at 400 by 120.

### For the owner to decide
Each of these is as NOTES.md or the help says, but could cost a user something. The likeliest loss is first.

1. **Enter paints over the slats if they're picked and another fence stands in front.** Press `5`, `↑`, `n`,
   `c` six times and `↑`, which puts a fence at 3 m and picks the slats at 6 m. Then go round as in the
   ticket: `p`, `t`, `d`, Space, Enter. Enter takes 3 m and 6 m, so the rainbow slats of 214 cm become a
   picture of 144 cm, which stands in front of the one at 12 m. `u` takes it back. Painting the slats leaves
   them picked, so this is easy to do. Should Enter take the pair that's in tune?
2. **A scene's key stops `q` from asking.** `n`, `n`, `t`, `2`, `q` quits at once, though the fences that
   were planted aren't saved and `u` would have brought them back. Should `q` ask?
3. **Slats that are a little too short lose their paint.** After `5`, `p`, `s`, `s` the line says that they're
   too short, and Enter makes them black, as the ticket asks of a pair that isn't in tune. `u` takes it back.
4. **The line can say "In tune" when none of the picture shows.** With the fence at 3 m from item 1 picked,
   press `[` six times and `t` ten times, and pick the one at 12 m. The window is all white boards.

One more was seen, which the owner has already accepted. Another program's write to FILE, timed to race
`w`, was lost in 2 of 150 tries.
