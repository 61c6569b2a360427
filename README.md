# Fences from the Road

This is a toy for the terminal. You plant picket fences beside a looping country drive, and tune them until
broad bands ripple through, swell or run backward. You can also draw a few tiny frames, which the toy slices
onto a far fence as a picture. It plays through the slats of a nearer fence as you drive past.

**Warning: this toy can flash,** which could harm someone who's sensitive to flashing. With some settings,
all of a fence's gaps open and shut together several times a second, and the line under the window says
that it "may flash". Other settings and high speeds can flicker with no warning.

## Make your own frames play
Build the toy and start it. It looks best at 80 by 24 or larger, in 24-bit color, and with `NO_COLOR=1` it
draws in characters.

    stet build
    tmp/main

You're now driving past two white fences. These keys replace them with a bar that spins.

1. Press `d` to go to the easel, where a gull is drawn in three frames. Press `x` to delete one of them.
2. Press `c` to clear the first frame. To draw an upright bar, press `b` to put the pen down, `↓` four
   times, and `b` to lift it.
3. Press Tab for the second frame, and `c` to clear it. Press `↑` twice and `←` twice. To draw a level bar,
   press `b`, `→` four times, and `b`.
4. Press Enter. The toy says "Sliced 2 frames onto the fence at 16 m, with slats every 16 cm at 8 m.", and
   a row of your bars turns between upright and level as you drive.
5. Press `w` to save, and `q` to quit. The toy names the file, which is drive-1.fences the first time, and
   `tmp/main drive-1.fences` brings your drive back.

## More things to try
Press `?` for all of the keys, and `u` to undo. `↑` and `↓` pick the fence that the other keys change.

- **Ripples.** Press `1`, and then `→` four times. The bands widen until the whole fence swells at once, and
  one more press makes them run backward. `/` leans the pickets, `p` paints them and `n` plants another row.
- **Scenes.** `1` to `6` replace your fences with ready-made ones. In `6` a picture is hiding, which `←`
  tunes in. In `5`, `x` pulls up the slats, to show what's really painted behind them.
- **Slicing again.** If the fences are already a picture in tune, Enter keeps the slats' paint and both
  heights, so you can draw some more and slice again. A fence that's too low for the new picture is raised
  just enough to stay in tune. Any other fences are rebuilt with black slats and the standard heights.

## The pair and the line
Enter slices onto two neighboring fences, called the pair. The line under the window describes that same
pair, unless a message or a question is in its place.

The pair is the picked fence and the one in front of it. But it's the picked fence and the next one behind
if the nearest is picked, or if those two are slats and a picture that the line would call "In tune", "cut
short" or "too short".

Enter refuses if there are fewer than two fences or two frames, if the far distance isn't a multiple of the
near one, or if three or more frames would be beyond 20 m. It says why, and suggests distances that would
work. When a picture is out of tune, the line offers Enter, or gives the refusal that Enter would.

## Keeping a drive
Start the toy as `tmp/main FILE`, and `w` saves the car, the fences and your frames to FILE. Starting with
that FILE brings them back. With no FILE, `w` takes the first unused of drive-1.fences, drive-2.fences and
so on, in the working folder. It also does that if FILE can't be written, or something else has put other
contents there.

`q` asks first if your work isn't saved, if a scene has replaced unsaved fences, or if FILE no longer holds
what you opened or saved.

The file is text, which you can touch up in an editor. This is scene 5, with one frame on the easel:

    fences 1
    car at 0 speed 2 parked
    fence 6 spacing 18 gap 20/60 lean 0 height 204 paint black picked
    fence 12 spacing 12 gap 0/60 lean 0 height 288 paint picture 36
    .ww.....ww. ........... ...........
    .www...www. ........... ...........
    ..www.www.. www.....www ...........
    ...wwwww... wwwwwwwwwww ....www....
    ....wow.... ..wwwowww.. ..wwwowww..
    .....o..... .....o..... .www.o.www.
    ........... ........... .ww.....ww.
    ........... ........... ..w.....w..
    easel
    ...........
    ...rr.rr...
    ..rrrrrrr..
    ..rrrrrrr..
    ...rrrrr...
    ....rrr....
    .....r.....
    ...........

- The first line is `fences 1`.
- The car has its position in cm (0 to 43199), its speed (-12 to 12), and `parked` or `driving`.
- Each fence, if there are any, has a line with these, in this order:
  - Its distance: 3, 4, 5, 6, 8, 9, 10, 12, 15, 16, 18, 20, 24 or 30 m, with one fence at each at most.
  - `spacing` from 2 to 400 cm, and `gap` as its share of that, from 0/60 to 50/60.
  - `lean` from -100 to 100, where 100 is 45 degrees, and `height` from 20 to 500 cm.
  - `paint`, and then white, yellow, orange, red, pink, blue, green, black or `rainbow`. Or `picture`
    and its dots' height (12 to 60 cm), with its two to six frames below the line.
  - `picked`, on one fence at most. If none has it, the nearest is picked.
- Last come `easel` and its one to six frames.
- Frames stand side by side, a space apart, in eight rows of 11 dots each. A dot is its ink's initial
  (`b` is blue), or `.` for black.

Fences are saved nearest first, but may come in any order. Blank lines, extra spaces, CRLF and a
missing last newline are fine. Anything else is refused with exit code 1, and standard error names the
first wrong line.

## Limits
- Ctrl-C, closing the terminal or a signal that ends the toy loses unsaved work without asking.
- Slats with a third fence between them and their picture aren't a pair. If they're picked and yet another
  fence stands in front, Enter paints over them, and `u` takes that back.
- The distances that a refusal suggests don't foresee a move that makes the picked fence the slats of a
  third fence's picture. Enter then takes those two as the pair.
- The line speaks of its pair alone, whatever the terminal's size and colors. It says "In tune" even if
  another fence hides the picture, or a small terminal crops it. It doesn't count bands of paint as ripples.
- A fast car goes several centimeters between screens, so frames may seem to skip, stop or run backward.
- Two inks may look alike on a terminal with 16 or 256 colors.
- Another program's write to FILE can be lost, if it falls between a save's last look at the file and the
  rename that follows at once.
- A file is read whole, so it has to fit in memory.

## What's proved
`stet prove` proves these for every input. They're about what the toy works out, and the next section has
the parts that are only tested. The numbers are those of the rules in NOTES.md.

- **What you see (1).** A line of sight gets the color of the nearest picket that it meets, or else the
  country's.
- **Changing fences (6).** Planting, moving, adjusting or pulling up a fence leaves every other as it was,
  and no two stand in one place. Planting and moving work whenever there's a free row, and a move changes
  only the distance. None of these, nor a scene or a slice, moves the car or touches your frames. Drawing
  changes no fence.
- **Slicing (5, 7).** Slicing puts your frames on the pair, in tune, and leaves the other fences alone. It
  refuses in exactly the cases above, for a true reason, and then no fence changes.
- **Slicing again (14).** On a picture in tune, slicing never repaints the slats or lowers a fence, and
  raises one no more than it must. If those slats are picked, that holds whatever stands in front of them.
- **Undo (15).** One undo takes back a whole slice, and a slice that changed nothing adds nothing to undo.
  Undo never moves the car, puts the pen down or changes the ink.
- **A picture in tune (3, 4).** At every road position, all of the slits show the same frame, and every dot
  of it can be seen in its own place. A centimeter further on, they show the same frame or the next. With
  slats at d m, the next frame comes within 2d cm.
- **Whole copies (8).** A copy of a picture has all of its dots if they fit before the start line, and is
  blank if they don't.
- **Suggested distances (9).** When a refusal suggests two distances, the frames fit there, no other fence
  is at or between them, and no such distances take less moving. Some are found whenever there are any.
- **The line on a picture (3, 9).** It begins "In tune" exactly when the pair is judged so. A pair always is,
  if its distances, spacings, gaps and leans are right, and it shows its whole picture and nothing that
  should be hidden. A picture is only judged cut short, or its slats too short, if that's true. The line
  offers Enter exactly when the picture is judged out of tune and Enter would slice.
- **Ripples (10).** Two fences are judged not to overlap exactly when no line of sight passes between the
  foot and the full height of both. If they're too unlike, the spacing that's worked out for one looks like
  the other's, rounded down to a centimeter. It can be set, and they're then neither too unlike nor too fine.
- **Flashing.** The line ends by naming the nearest fence that's judged to flash, if there is one.
- **Saving (12).** Only `w` writes a file. It asks Stet's library either to make a new one, or to replace one
  that holds just what was last opened or saved. Your work counts as saved only if that wrote the present
  drive, and saving changes neither the drive nor what there is to undo.
- **Quitting (16).** The toy decides on the first of `q`'s three questions that applies, and asks no second.
- **Crashes (13).** Changing the fences or frames, wording the line and parsing any bytes as a drive can't
  panic.

## What's only tested
Nothing else is proved. `stet test --scripts` runs the tests, which check these.

- **Keys and words.** Tests check which key does what, and that each message has the right words and numbers.
  They check the drawing tools, what an adjustment does to its own fence, what undo restores after anything
  but a slice, and that undo, saving and drawing the screen don't crash.
- **The window (1, 2).** Whole screens are compared with a plain model, for generated fences and sizes and
  after random keys. That covers the pickets' shapes and paint, and how lines of sight become cells. The
  model shares the toy's country, haze, colors and characters. The compiler does check that drawing the
  window reads no clock, or anything but what it's given.
- **Inks.** A dot of any ink shows in any row of a picture, in color and in characters, and no ink has its
  paper's color.
- **Slicing.** A fresh slice gets black slats, the standard heights and the right height of dots.
- **Advice (9).** The search for distances is given your fences and frames, and settles ties as NOTES.md
  says. You can move the pair there, and are told when to pick the far one. The line gives Enter's own
  refusal, puts its advice in the right order, never wrongly judges a row of dots lost, and describes
  ripples truly.
- **Flashing.** The fences that are judged to flash are those whose gaps or pickets all vanish together,
  which is tested by watching upright ones. Messages and questions don't end with the warning.
- **Files (11, 12, 13).** Drives read back as they were written, and damaged or cut-off files never open in
  part. A save goes to the right file. A kill, a power cut or a failing disk leaves no half file, and two
  toys don't replace each other's work.
- **Quitting (16).** `q` does as the toy decided, never waits on a pipe, and other keys drop its question.
- **Layout (17).** Messages are shown whole at generated sizes, and never shift the window.
