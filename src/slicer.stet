// Turns two fences into an animation: the far one into a picture, and the near one into its slats.
//
// Each of the picture's pickets is one pixel wide. With n frames, the slats leave a slit of one
// pixel in every n, so the slits uncover one frame's pickets at a time. The slats pass faster than
// the picture does, which moves the slits on to the next frame.
import ./fence { Fence, Height }
import ./flipbook { Flipbook }
import ./pair { Pair }
import ./picture { Picture }
import ./road { Distance }
import ./tuning { plays }

pub type Misfit =
  | one_frame
  // Each fence moves a whole pixel at a time. Unless the picture only ever moves together with the
  // slats, each move that it makes alone takes the animation back a frame.
  | stutters
  | too_tall(Int)

// A dot is as tall as it's wide, up to three pixels, which is what a 24-row terminal has room for.
fn dot_height(far: Distance, frame_count: Size) -> Int { min(frame_count, 3) * far }

// Why this many frames can't be sliced at these distances.
pub fn misfit(near: Distance, far: Distance, frame_count: Size) -> Misfit? {
  if frame_count < 2 { return :one_frame }
  height = flipbook.height * dot_height(far, frame_count)
  if height > fence.max_height { return :too_tall(height) }
  if far % near != 0 { return :stutters }
  none
}

pub spec fn fits(near: Distance, far: Distance, frame_count: Int) -> Bool {
  frame_count >= 2 and far % near == 0 and (frame_count == 2 or far <= 20)
}

pub fn fit(near: Distance, far: Distance, frames: Flipbook) -> Pair {
  require near < far

  // Nothing else is ever refused.
  claim succeeds == fits(near, far, frames.size)
  claim never panics

  // The reason that's given is a true one.
  claim if fails :one_frame { frames.size == 1 }
  claim if fails :stutters { far % near != 0 }
  claim if fails :too_tall(needed) { frames.size >= 3 and far > 20 and needed > 500 }

  if misfit(near, far, frames.size) is some(reason) { fail reason }
  picture = Picture { frames, dot_height: dot_height(far, frames.size) }
  height = picture.height()
  Pair {
    near: Fence {
      distance: near,
      spacing: frames.size * near,
      openness: fence.full_openness / frames.size,
      height: height_to_hide(near, far, height),
      paint: :plain(:black),
    },
    far: Fence { distance: far, spacing: far, openness: 0, height, paint: :picture(picture) },
  }
}

// How tall slats have to be to cover a picture, with three pixels to spare for their points.
fn height_to_hide(near: Distance, far: Distance, picture_height: Height) -> Int {
  road.eye_height + ((picture_height - road.eye_height).floor_div(far) + 3) * near
}

// Rebuilds the pair to play the frames. A picture that's in tune keeps its slats' paint and both
// heights, except that a fence grows if the new picture would be cut short, or its slats too short.
pub fn refit(pair: Pair, frames: Flipbook) -> Pair {
  // Work on a picture in tune is never lost.
  claim if succeeds and plays(pair.near, pair.far) {
    result.near.paint == pair.near.paint
      and result.near.height >= pair.near.height
      and result.far.height >= pair.far.height
  }

  // It refuses just what a fresh fit does, and for the same reason.
  claim if fit(pair.near.distance, pair.far.distance, frames) returns standard {
    succeeds and is_rebuilt(pair.near, pair.far, result.near, result.far, standard)
  } else {
    fails
  }

  claim if fails Misfit(reason) {
    misfit(pair.near.distance, pair.far.distance, frames.size) == reason
  }

  claim never panics

  Pair { near, far } = pair
  fresh = fit(near.distance, far.distance, frames)
  if pair.tuning() is not some(:in_tune(_)) { return fresh }

  // A fresh picture's fence is exactly as tall as the picture, but fresh slats have height to
  // spare.
  top_row = road.row_below(fresh.far.height, far.distance)
  slats_height = max(near.height, fresh.near.least_height_to_fill(top_row))
  Pair {
    near: Fence { ..fresh.near, height: slats_height, paint: near.paint },
    far: Fence { ..fresh.far, height: max(far.height, fresh.far.height) },
  }
}

// Whether `new_near` and `new_far` are what slicing should make of `near` and `far`.
pub spec fn is_rebuilt(
  near: Fence,
  far: Fence,
  new_near: Fence,
  new_far: Fence,
  standard: Pair,
) -> Bool {
  if not plays(near, far) { return new_near == standard.near and new_far == standard.far }

  // A height changes only by going up, and only if a centimeter less would be out of tune.
  has_least_near = new_near.height == near.height
    or (new_near.height > near.height
      and not plays(Fence { ..new_near, height: new_near.height - 1 }, new_far))

  has_least_far = new_far.height == far.height
    or (new_far.height > far.height
      and not plays(new_near, Fence { ..new_far, height: new_far.height - 1 }))

  new_near == Fence { ..standard.near, height: new_near.height, paint: near.paint }
    and new_far == Fence { ..standard.far, height: new_far.height }
    and plays(new_near, new_far)
    and has_least_near
    and has_least_far
}
