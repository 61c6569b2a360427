// What the screen says about its keys.

pub const road_hints =
  "? all keys  ←→ spacing  ↑↓ pick  n plant  f c move  1-6 scenes  d draw  q quit"

pub const easel_hints = "? all keys  ←↑↓→ move  Space dot  p ink  Tab frame  Enter slice  Esc back"

pub const road_keys = """
  ↑ ↓    pick a fence              Space  park or drive
  n x    plant one, pull it up     + -    faster, slower or reverse
  f c    move it farther, closer   . ,    creep forward, back
  ← →    spacing by 1 cm           0      go to the start line
  < >    spacing by 10 cm
  [ ]    narrower, wider gaps      1-6    ready-made scenes
  \\ /    lean left, right          d      draw frames
  s t    shorter, taller           u      undo
  p      next paint                w      save to a file
                                   q      quit

  Enter slices your frames onto the picked fence, or the one behind if the
  nearest or slats in tune are picked. The one in front becomes the slats.
  The far distance has to be a multiple of the near one.
  """

pub const easel_keys = """
  ←↑↓→   move the pen              Tab .  next frame
  Space  draw or rub out a dot     ,      previous frame
  b      pen down or up            n      new frame, a copy of this one
  p      next ink (black erases)   x c    delete, clear this frame
  u      undo                      Esc d  back to the road
  Enter  slice onto the fences     w      save to a file
                                   q      quit

  Small dots show where the frame before has ink.
  Bold shapes and two or three frames are the easiest to make out.
  """
