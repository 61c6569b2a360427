// Files for tests to compare with, and to open.

pub const gull_art = """
  .ww.....ww. ........... ...........
  .www...www. ........... ...........
  ..www.www.. www.....www ...........
  ...wwwww... wwwwwwwwwww ....www....
  ....wow.... ..wwwowww.. ..wwwowww..
  .....o..... .....o..... .www.o.www.
  ........... ........... .ww.....ww.
  ........... ........... ..w.....w..

  """

// Scene 5, parked at the start line.
pub const gull_file: Text = """
  fences 1
  car at 0 speed 2 parked
  fence 6 spacing 18 gap 20/60 lean 0 height 204 paint black picked
  fence 12 spacing 12 gap 0/60 lean 0 height 288 paint picture 36
  {gull_art}easel
  {gull_art}
  """
