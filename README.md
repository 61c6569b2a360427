# Fences from the Road

A terminal toy. Plant picket fences beside a looping country drive, and tune them until broad bands
ripple through, swell or run backward. Or draw a few tiny frames, which the program slices onto a far
fence, to play through the slats of a nearer one.

**Warning: this toy can flash,** which could harm someone who's sensitive to flashing. With some settings,
all of a fence's gaps open and shut together several times a second, and the line under the window says
that it "may flash". Other settings and high speeds can flicker with no warning.

    stet build
    tmp/main [FILE]

It looks best at 80 by 24 or larger, in 24-bit color. With `NO_COLOR=1` it draws in characters.

## Things to try
Press `?` for all of the keys, `u` to undo, `w` to save and `q` to quit.

- **Ripples.** Press `→` four times, and the bands widen until the whole fence swells at once. Press
  it again, and they run backward. `/` leans the pickets, `p` paints them and `n` plants another row.
- **Scenes.** `1` to `6` are ready-made. In `6` a picture is hiding, which `←` tunes in.
- **Your own animation.** Press `1` and then `d`. The arrows and Space draw, `c` clears a frame and
  Tab goes to the next. Enter slices the frames onto the fences, or says why they won't fit. Then
  `x` pulls up the slats, to show what's really painted behind them.
- **Another round.** If the pair is already a picture in tune, Enter keeps the slats' paint and both
  fences' heights, so you can draw some more and slice again. A fence that's too low for the new
  picture, as it may be when you add a frame, is raised just enough to stay in tune. Any other pair is
  rebuilt with black slats and the standard heights.

Enter and the line under the window go by "the pair", which is the picked fence and the one in front of
it. It's the picked fence and the next one behind it if the nearest is picked, or if those two are slats
and a picture that the line would call "In tune", "cut short" or "too short". The distances that a refusal
suggests don't foresee a move that makes such a pair with a third fence, and Enter then takes that pair.

A pair is always two neighbors. Slats with a third fence between them and their picture aren't a pair, so
if they're picked and yet another fence stands in front, Enter paints over them.

The line speaks of its pair alone, whatever the terminal's size and colors, so it says "In tune" even if a
third fence hides the picture, or the window crops it. It doesn't count bands of paint as ripples.

## Keeping a drive
`w` saves the car, the fences and your frames to FILE, and starting with that FILE brings them back.
With no FILE, it takes the first unused of drive-1.fences, drive-2.fences and so on, in the working
folder. It also does that if FILE can't be written, or something else has put other contents there.

`q` asks first if your work isn't saved, if a scene has replaced unsaved fences, or if FILE no longer holds
what you opened or saved. Ctrl-C, closing the terminal or a signal that ends the toy loses unsaved work
without asking.

The file is text, which you can touch up in an editor. This is scene 5, with one frame on the easel:

    fences 1
    car at 0 speed 2 parked
    fence 6 spacing 18 gap 20/60 lean 0 height 204 paint black picked
    fence 12 spacing 12 gap 0/60 lean 0 height 288 paint picture 36
    .ww.....ww. ........... ...........
    .www...www. ........... ...........
    ..www.www.. www.....www ...........
    ...wwwww... wwwwwwwwwww ....www....
    ....wow.... ..wwwowww.. ..wwwowww..
    .....o..... .....o..... .www.o.www.
    ........... ........... .ww.....ww.
    ........... ........... ..w.....w..
    easel
    ...........
    ...rr.rr...
    ..rrrrrrr..
    ..rrrrrrr..
    ...rrrrr...
    ....rrr....
    .....r.....
    ...........

- The first line is `fences 1`.
- The car has its position in cm (0 to 43199), its speed (-12 to 12), and `parked` or `driving`.
- Each fence, if there are any, has a line with these, in this order:
  - Its distance: 3, 4, 5, 6, 8, 9, 10, 12, 15, 16, 18, 20, 24 or 30 m, with one fence at each at most.
  - `spacing` from 2 to 400 cm, and `gap` as its share of that, from 0/60 to 50/60.
  - `lean` from -100 to 100, and `height` from 20 to 500 cm.
  - `paint`, and then white, yellow, orange, red, pink, blue, green, black or `rainbow`. Or `picture`
    and its dots' height (12 to 60 cm), with its two to six frames below the line.
  - `picked`, on one fence at most. If none has it, the nearest is picked.
- Last come `easel` and its one to six frames.
- Frames stand side by side, a space apart, in eight rows of 11 dots each. A dot is its ink's initial
  (`b` is blue), or `.` for black.

Fences are saved nearest first, but may come in any order. Blank lines, extra spaces, CRLF and a
missing last newline are fine. Anything else is refused with exit code 1, and standard error names the
first wrong line.

## What's proved
The numbers are those of the rules in NOTES.md. "The line" is the description under the window.

These rules are about what the toy works out. Unless one says otherwise, it's only tested which key does
what, and that a message puts the answer into the right words and numbers.

- **What you see (1).** A line of sight gets the color of the nearest picket that it meets, and the
  country's only if it meets none. The pickets' shapes, plain and rainbow paint, and turning lines of
  sight into screen cells are only tested.
- **Slicing (3, 5, 7).** Slicing puts your frames on the pair, which is then in tune, and leaves every
  other fence as it was. It refuses exactly these: fewer than two fences, a single frame, a far distance
  that isn't a multiple of the near one, and three or more frames beyond 20 m. The reason that it finds
  is a true one, and no fence changes.
- **Slicing again (14).** If the pair is already a picture in tune, slicing never repaints its slats or
  lowers either fence. If it raises one, a centimeter less would be out of tune. All else is as in a
  fresh slice, which is what any other pair gets. If the picked fence is in tune with a picture on the
  next one behind it, slicing leaves it picked, in tune and in its own paint, whatever stands in front.
  A fresh slice's black slats, standard heights and height of dots are only tested.
- **Undo (15).** One undo straight after a slice takes back all that it changed, and a slice that changed
  nothing adds nothing to undo. Undo never moves the car, puts the pen down or changes the ink. What it
  restores after any other change is only tested.
- **Suggested distances (9).** When a refusal suggests two distances, the frames fit there, no other fence
  is at either one or between them, and no such distances take less moving. Some are found whenever there
  are any. It's only tested that the search is given your fences and frames, how it settles a tie, that
  you can move the pair there, and when you're told to pick the far one.
- **The line (3, 9).** It begins "In tune" exactly when the pair is a picture and its slats, and is
  judged to be in tune. A pair is always judged so if its distances, spacings, gaps and leans are right,
  and it shows its whole picture and nothing that should be hidden. A picture is only judged to be cut
  short, or its slats too short, if that's really so. The line offers to slice afresh exactly when the
  picture is judged out of tune and Enter would slice the frames on the easel. It's only tested that it
  otherwise gives Enter's own refusal, that no row of dots is wrongly judged lost, and which advice
  comes first.
- **Flashing.** The line ends by naming the nearest fence that's judged to flash, and has nothing added if
  none is. Which fences are judged so is only tested, by watching upright ones for gaps or pickets that all
  vanish together. So is that messages and questions don't get the warning.
- **A picture in tune (3, 8).** With n frames, exactly every nth column of the picture is uncovered, and
  all of those show the same frame. Every dot of every copy can be seen, in its own place, so the drawing
  is whole, upright and the right way round. That holds at every road position, however the fences were
  moved or adjusted. But another fence may be in the way, and a small terminal crops the view.
- **Playing (4).** A centimeter further on, a picture in tune shows the same frame or the next. It never
  stalls: with slats at d m, the next frame comes within 2d cm, anywhere on the road. But a fast
  car goes several centimeters between screens, so what you see may skip, stop or run backward.
- **Whole copies (8).** At any distance and spacing, in tune or not, a copy of a picture is painted
  with all of its dots if they fit before the start line, and is blank paper if they don't.
- **Changing fences (6).** Planting, moving, adjusting or pulling up a fence leaves every other as it
  was, and no two stand in the same place. Planting and moving always work if there's a free row to
  go to, and a move changes only the fence's distance. Drawing changes no fence. None of these, nor a
  scene or a slice, moves the car, and only drawing touches your frames. What an adjustment does to its
  own fence is only tested.
- **Ripples (10).** Two fences are judged not to overlap, and so to have no ripples, exactly when no line
  of sight passes between the foot and the full height of both. If they're too unlike for broad
  bands, the spacing that's worked out for one of them looks like the other's, rounded down to a
  centimeter. It's one that a fence can have, and with it they're neither too unlike nor too fine.
- **Saving (12).** No key but `w` writes a file. Opening one only reads, as does `q`. A save asks Stet's
  library either to make a file whose name is free, or to replace one that holds just what the toy has on
  record as last opened or saved. It counts as made only if that wrote the present drive's text. It changes
  neither the drive nor what there is to undo. Which file it goes to is only tested. So is that a kill, a
  power cut or a failing disk leaves no half file, and that two toys don't replace each other's work.
  Another program's write to FILE can still be lost if it falls between the last look at the file and the
  rename that follows at once.
- **Quitting (16).** Unless it's asking already, the toy decides to ask "Not saved" exactly when the frames
  differ from those last opened or saved, or the fences do and aren't a scene's. Otherwise it asks about a
  scene exactly when one has replaced such fences, and you haven't since saved or undone that key.
  Otherwise it asks about your file exactly when it has bytes on record as opened or saved, and doesn't
  read those back. That it never waits on a pipe, that `q` does as decided, and that other keys drop the
  question, are only tested.
- **Panics (13).** Changing the fences or frames, wording the line, and parsing any bytes as a drive can't
  panic. That isn't proved of the rest, such as undo, saving and drawing the screen. A file is read whole,
  so it has to fit in memory.

## What's only tested
Whole screens are compared, cell by cell, with a plain model that paints the fences from back to front
(src/plain_window.tests). That's done for a picture among twelve leaning fences, and for
generated fences and sizes, both in color and in characters. The model has its own geometry, but
shares the program's country, haze and colors, and the test shares its choice of characters.

Other tests check that a dot of any ink shows in any row of a picture, both in color and in characters,
and that no ink has its paper's color on a terminal with 16 or 256. Two inks may look alike there.

For rule 2, the compiler checks that drawing the window reads no clock or anything but the fences, the
road position and the terminal's size and colors. That it's given the present ones, however you got
there, is tested against the same model, after random keys.

For rule 11, generated drives and every value of every fence setting are written and read back, and
have to be equal. For rule 13, files are cut off at every byte, and a sample has each of its bytes
changed in turn.

For rule 17, the line and each kind of message are read back at generated sizes, and with only just enough
rows. What shows of the window above them has to be as it is with two rows of words.

The rest of the ripples' description, the drawing tools and the keys are only tested.
