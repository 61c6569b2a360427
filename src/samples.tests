// Fences, files and words that several modules' tests use.
import ./fence { Fence }

// Thins generated fences to some that can stand together, in no particular order.
pub fn one_per_row(fences: [Fence]) -> List<Fence> {
  Map.of(fences, fence => (fence.distance, fence)).values()
}

pub const gull_art = """
  .ww.....ww. ........... ...........
  .www...www. ........... ...........
  ..www.www.. www.....www ...........
  ...wwwww... wwwwwwwwwww ....www....
  ....wow.... ..wwwowww.. ..wwwowww..
  .....o..... .....o..... .www.o.www.
  ........... ........... .ww.....ww.
  ........... ........... ..w.....w..

  """

// Scene 5, parked at the start line.
pub const gull_file: Text = """
  fences 1
  car at 0 speed 2 parked
  fence 6 spacing 18 gap 20/60 lean 0 height 204 paint black picked
  fence 12 spacing 12 gap 0/60 lean 0 height 288 paint picture 36
  {gull_art}easel
  {gull_art}
  """

pub const not_saved_question = "Not saved. Press w to save, or q again to quit."

pub const scene_question =
  "A scene replaced unsaved fences. Press u to go back, or q again to quit."

pub const file_question = "Your file has changed. Press w to save, or q again to quit."

pub const stutter_at_8_and_10 =
  "Won't fit: 10 m isn't a multiple of 8 m, so the frames would stutter back and forth."

pub const gull_in_tune = "In tune: 3 frames at 12 m play through the slats at 6 m."
pub const gull_too_short = "The slats at 6 m are too short to cover the picture. Make them taller."
pub const gull_cut_short = "The picture at 12 m is cut short. Make its fence taller."
