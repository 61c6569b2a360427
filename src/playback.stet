// Proofs of what's seen of a picture through its slats. Nothing here runs. Each section is headed
// by the rule in NOTES.md that it proves, and each `pub proof fn` states a part of that rule in its
// claims. Whatever follows the claims is only steps for the prover.
part playback_lemmas

import ./fence { Fence }
import ./flipbook { Flipbook }
import ./paint { Spot }
import ./picture { Picture, panel_width }
import ./road { Distance, Position, Sight }
import ./slicer
import ./tuning

// ---- Terms that several of the proofs use ----

// The frame that should show: one more for each pixel that the slats have gained on the picture.
spec fn frame_at(position: Int, near: Int, far: Int, frame_count: Int) -> Int {
  require near > 0, far > 0, frame_count > 0

  (position / near - position / far).floor_mod(frame_count)
}

// This holds of every pair that's in tune, and so of every pair that has just been sliced.
spec fn can_play(near: Distance, far: Distance, frame_count: Int) -> Bool {
  frame_count >= 2 and far % near == 0
}

// Whether the line of sight crosses the far fence between the picture's foot and its top.
spec fn is_toward_picture(sight: Sight, far: Fence, picture: Picture) -> Bool {
  0 <= sight.height(far.distance) < flipbook.height * picture.dot_height
}

// Whether the line of sight is in one of the columns that the slats should leave open.
spec fn is_in_slit(sight: Sight, near: Fence, picture: Picture) -> Bool {
  (sight.position / near.distance + sight.column).floor_mod(picture.frames.size) == 0
}

// Whether a copy of the picture has room for all 11 of its columns of dots before the start line.
spec fn is_whole_copy(copies_before: Int, frame_count: Int, spacing: Int) -> Bool {
  (13 * copies_before + 11) * frame_count * spacing <= 43_200
}

// One dot's place on the far fence. Copies of the picture are counted from the start line, and each
// is 11 columns of dots and then two of margin. Rows are counted from the top, as they're drawn.
pub spec data Dot { copies_before: Size, x: Size, y: Size } where x < 13, y < 8

// ---- Rule 7: frames that have just been sliced are in tune ----

// Frames that have just been sliced are in tune, at the distances that were asked for. So all
// that's proved here of a picture in tune holds of them, from the foot of their fence to its very
// top.
pub proof fn sliced_is_in_tune(near: Distance, far: Distance, frames: Flipbook) {
  require near < far

  claim if slicer.fit(near, far, frames) returns fit {
    fit.far.paint is :picture(picture)
      and picture.frames == frames
      and tuning.judge(fit.near, fit.far, picture) is :in_tune(_)
      and (fit.near.distance, fit.far.distance, fit.far.spacing) == (near, far, far)
      and fit.far.height == flipbook.height * picture.dot_height
  }
}

// ---- Rule 3: a pair in tune shows the whole picture, one frame at a time ----

// However a pair came to be in tune, the far fence holds all of the picture, and exactly every nth
// column of that is uncovered.
pub proof fn in_tune_is_whole(near: Fence, far: Fence, picture: Picture, sight: Sight) {
  require near.distance < far.distance

  claim if tuning.judge(near, far, picture) is :in_tune(_) {
    far.height >= flipbook.height * picture.dot_height
      and if is_toward_picture(sight, far, picture) {
        far.spot_on(sight) is not none
          and (near.spot_on(sight) is none) == is_in_slit(sight, near, picture)
      }
  }

  counts_pixels(sight, near.distance, picture.frames.size)
}

// No row of dots of a picture that's in tune falls between two rows of the window.
pub proof fn in_tune_loses_no_row(near: Fence, far: Fence, picture: Picture, dots_below: Int) {
  require near.distance < far.distance, 0 <= dots_below < flipbook.height

  claim if tuning.judge(near, far, picture) is :in_tune(_) {
    any sight: Sight {
      sight.height(far.distance).floor_div(picture.dot_height) == dots_below
    }
  }

  row = road.row_below((dots_below + 1) * picture.dot_height, far.distance)
  highest = Sight { position: 0, column: 0, row }
  prove if tuning.judge(near, far, picture) is :in_tune(_) {
    highest.height(far.distance).floor_div(picture.dot_height) == dots_below
  }
}

// All that shows of a picture that's in tune is one frame, and the distances play those in order.
pub proof fn in_tune_shows_one_frame(near: Fence, far: Fence, picture: Picture, sight: Sight) {
  require near.distance < far.distance, far.paint == :picture(picture)

  claim if tuning.judge(near, far, picture) is :in_tune(_) {
    if near.spot_on(sight) is none and far.spot_on(sight) is some(spot) {
      count = picture.frames.size
      drawing = picture.frames[frame_at(sight.position, near.distance, far.distance, count)]
      x = spot.picket / count % panel_width
      y = flipbook.height - 1 - spot.height / picture.dot_height
      is_whole = is_whole_copy(spot.picket / count / panel_width, count, far.spacing)
      far.pigment_at(spot)
        == if is_whole and x < flipbook.width and y >= 0 { drawing.dots[y][x] } else { :black }
    }
  }

  // So `frames_play_in_order` and `frames_keep_playing` cover this pair too.
  claim if tuning.judge(near, far, picture) is :in_tune(_) {
    can_play(near.distance, far.distance, picture.frames.size)
  }

  in_tune_is_whole(near, far, picture, sight)
  slit_finds_frame(sight, near.distance, far.distance, picture.frames.size)
}

// Whether the line of sight lands between the dot's four edges. These are measured out from the
// start line and the ground, with none of the code's own sums, so that a slip there can't agree.
spec fn lands_on(sight: Sight, dot: Dot, far: Fence, picture: Picture) -> Bool {
  width = picture.frames.size * far.distance
  left = (13 * dot.copies_before + dot.x) * width
  top = (8 - dot.y) * picture.dot_height
  left <= (sight.position + sight.column * far.distance).floor_mod(43_200) < left + width
    and top - picture.dot_height <= 90 + sight.row * far.distance < top
}

// Each dot of a picture that's in tune shows in its own place, so the picture is upright and the
// right way round. A copy that the start line would cut into doesn't show at all.
pub proof fn dots_are_in_place(near: Fence, far: Fence, picture: Picture, sight: Sight, dot: Dot) {
  require near.distance < far.distance, far.paint == :picture(picture)

  claim if tuning.judge(near, far, picture) is :in_tune(_) {
    if lands_on(sight, dot, far, picture) and near.spot_on(sight) is none {
      frame = frame_at(sight.position, near.distance, far.distance, picture.frames.size)
      is_whole = is_whole_copy(dot.copies_before, picture.frames.size, far.spacing)
      far.spot_on(sight) is some(spot)
        and far.pigment_at(spot)
          == if is_whole and dot.x < 11 { picture.frames[frame].dots[dot.y][dot.x] } else { :black }
    }
  }

  in_tune_is_whole(near, far, picture, sight)
  in_tune_shows_one_frame(near, far, picture, sight)
  if lands_on(sight, dot, far, picture) {
    prove sight.along(far.distance) / far.distance / picture.frames.size
      == 13 * dot.copies_before + dot.x

    prove sight.height(far.distance) / picture.dot_height == 7 - dot.y
  }
}

// From every road position, every dot of a picture that's in tune can be seen past the slats.
pub proof fn every_dot_shows(
  near: Fence,
  far: Fence,
  picture: Picture,
  position: Position,
  dot: Dot,
) {
  require near.distance < far.distance

  // This holds of every dot of a whole copy.
  require (13 * dot.copies_before + dot.x + 1) * picture.frames.size * far.distance <= 43_200

  claim if tuning.judge(near, far, picture) is :in_tune(_) {
    any sight: Sight {
      sight.position == position
        and lands_on(sight, dot, far, picture)
        and near.spot_on(sight) is none
    }
  }

  // A dot is as many columns wide as there are frames, so one of those is in a slit.
  count = picture.frames.size
  first_picket = (13 * dot.copies_before + dot.x) * count
  first = first_picket - position / far.distance
  skipped = (-position / near.distance - first).floor_mod(count)
  prove 0 <= first_picket <= 43_200 by { cases far.distance }
  row = road.row_below((8 - dot.y) * picture.dot_height, far.distance)
  through_slit = Sight { position, column: first + skipped, row }
  prove is_in_slit(through_slit, near, picture) by { cases count }
  prove if tuning.judge(near, far, picture) is :in_tune(_) {
    (7 - dot.y) * picture.dot_height <= 90 + row * far.distance < (8 - dot.y) * picture.dot_height
  } by {
    cases dot.y
  }

  prove first_picket * far.distance
      <= (position + (first + skipped) * far.distance).floor_mod(43_200)
      < (first_picket + count) * far.distance by {
    cases far.distance
  }

  prove if tuning.judge(near, far, picture) is :in_tune(_) {
    lands_on(through_slit, dot, far, picture)
  }

  in_tune_is_whole(near, far, picture, through_slit)
}

// ---- Rule 4: the frames play in order ----

// A centimeter further on, even over the start line, the frame is the same one or the next.
pub proof fn frames_play_in_order(
  near: Distance,
  far: Distance,
  frames: Flipbook,
  position: Position,
) {
  require near < far

  claim if can_play(near, far, frames.size) {
    now = frame_at(position, near, far, frames.size)
    next = frame_at((position + 1) % road.lap, near, far, frames.size)
    next == now or next == (now + 1) % frames.size
  }

  if far % near == 0 { steps_by_one(position, near, far, frames.size) }
}

// The picture never stalls. Wherever the car is, the next frame has come by the time the slats have
// moved two pixels.
pub proof fn frames_keep_playing(
  near: Distance,
  far: Distance,
  frames: Flipbook,
  position: Position,
) {
  require near < far

  claim if can_play(near, far, frames.size) {
    now = frame_at(position, near, far, frames.size)
    any length in 1..=2 * near {
      later = frame_at((position + length) % road.lap, near, far, frames.size)
      later != now and later == (now + 1) % frames.size
    }
  }

  if far % near == 0 {
    length = length_to_next_frame(position, near, far)
    gains_a_pixel(position, near, far)
    ignores_laps(position + length, near, far, frames.size)
  }
}

// ---- Rule 8: a picture is made of whole copies ----

// At any distance and spacing, in tune or not, a copy has all of its dots or is blank paper.
pub proof fn copies_are_whole_or_blank(fence: Fence, picture: Picture, spot: Spot, dot: Dot) {
  require fence.paint == :picture(picture)
  require spot.picket / picture.frames.size == 13 * dot.copies_before + dot.x
  require spot.height / picture.dot_height == 7 - dot.y

  claim if is_whole_copy(dot.copies_before, picture.frames.size, fence.spacing) and dot.x < 11 {
    drawing = picture.frames[(-spot.picket).floor_mod(picture.frames.size)]
    fence.pigment_at(spot) == drawing.dots[dot.y][dot.x]
  } else {
    fence.pigment_at(spot) == :black
  }
}

// ---- The line: "cut short", "too short" and "In tune" are judged fairly ----

// A fence is only called too low if it is: some of the picture is missing, or shows outside a slit.
pub proof fn too_low_is_real(near: Fence, far: Fence, picture: Picture) {
  require near.distance < far.distance

  claim if tuning.judge(near, far, picture) is :cut_short {
    far.height < flipbook.height * picture.dot_height or any sight: Sight {
      is_toward_picture(sight, far, picture) and far.spot_on(sight) is none
    }
  }

  claim if tuning.judge(near, far, picture) is :too_short {
    any sight: Sight { is_leak(sight, near, far, picture) }
  }

  if far.height >= flipbook.height * picture.dot_height {
    // Either way, the line of sight that shows it is in the picture's top row, at a picket's edge.
    row = road.row_below(picture.height(), far.distance)
    past_picture = Sight { position: 0, column: 0, row }

    // If it's cut short, this one passes between the points of the picture's own pickets.
    prove if tuning.judge(near, far, picture) is :cut_short {
      is_toward_picture(past_picture, far, picture) and far.spot_on(past_picture) is none
    }

    prove if tuning.judge(near, far, picture) is :too_short {
      is_leak(Sight { position: 0, column: 1, row }, near, far, picture)
    }
  }
}

spec fn is_leak(sight: Sight, near: Fence, far: Fence, picture: Picture) -> Bool {
  is_toward_picture(sight, far, picture)
    and not is_in_slit(sight, near, picture)
    and near.spot_on(sight) is none
    and far.spot_on(sight) is not none
}

// Whether the pair has what it takes to play in order: a picket of the picture for each column of
// the window, a slit of one column for each group of frames, and distances that don't stutter.
spec fn is_lined_up(near: Fence, far: Fence, frame_count: Int) -> Bool {
  can_play(near.distance, far.distance, frame_count)
    and far.spacing == far.distance
    and far.gap() == 0
    and far.lean == 0
    and near.spacing == frame_count * near.distance
    and near.gap() == near.distance
    and near.lean == 0
}

spec fn shows_all_and_no_more(near: Fence, far: Fence, picture: Picture) -> Bool {
  has_no_hole_or_leak = every sight: Sight {
    if is_toward_picture(sight, far, picture) {
      far.spot_on(sight) is not none and not is_leak(sight, near, far, picture)
    }
  }

  has_no_hole_or_leak
    and far.height >= flipbook.height * picture.dot_height
    and not picture.loses_a_row_at(far.distance)
}

// A pair that plays its whole picture is called in tune, wherever that was sliced.
pub proof fn playing_is_in_tune(near: Fence, far: Fence, picture: Picture) {
  require near.distance < far.distance

  claim if is_lined_up(near, far, picture.frames.size)
      and shows_all_and_no_more(near, far, picture) {
    tuning.judge(near, far, picture) is :in_tune(_)
  }

  too_low_is_real(near, far, picture)
}
