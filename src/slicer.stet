// Turns two fences into an animation: the far one into a picture, and the near one into its slats.
//
// Each of the picture's pickets is one pixel wide. With n frames, the slats leave a slit of one
// pixel in every n, so the slits uncover one frame's pickets at a time. The slats pass faster than
// the picture does, which moves the slits on to the next frame.
import ./fence { Fence, Height }
import ./flipbook { Flipbook }
import ./pair { Pair }
import ./picture { Picture }
import ./road { Distance }
import ./roadside { Roadside }
import ./tuning { Tuning, plays }

pub type Misfit =
  | one_frame
  // Each fence moves a whole pixel at a time. Unless the picture only ever moves together with the
  // slats, each move that it makes alone takes the animation back a frame.
  | stutters
  | too_tall(Int)

// A dot is as tall as it's wide, up to three pixels, which is what a 24-row terminal has room for.
fn dot_height(far: Distance, frame_count: Size) -> Int { min(frame_count, 3) * far }

// Why this many frames can't be sliced at these distances.
fn misfit(near: Distance, far: Distance, frame_count: Size) -> Misfit? {
  if frame_count < 2 { return :one_frame }
  height = flipbook.height * dot_height(far, frame_count)
  if height > fence.max_height { return :too_tall(height) }
  if far % near != 0 { return :stutters }
  none
}

spec fn fits(near: Distance, far: Distance, frame_count: Int) -> Bool {
  frame_count >= 2 and far % near == 0 and (frame_count == 2 or far <= 20)
}

pub fn fit(near: Distance, far: Distance, frames: Flipbook) -> Pair {
  require near < far

  // Nothing else is ever refused.
  claim succeeds == fits(near, far, frames.size)
  claim never panics

  // The reason that's given is a true one.
  claim if fails :one_frame { frames.size == 1 }
  claim if fails :stutters { far % near != 0 }
  claim if fails :too_tall(needed) { frames.size >= 3 and far > 20 and needed > 500 }

  if misfit(near, far, frames.size) is some(reason) { fail reason }
  picture = Picture { frames, dot_height: dot_height(far, frames.size) }
  height = picture.height()
  Pair {
    near: Fence {
      distance: near,
      spacing: frames.size * near,
      openness: 60 / frames.size,
      height: height_to_hide(near, far, height),
      paint: :plain(:black),
    },
    far: Fence { distance: far, spacing: far, openness: 0, height, paint: :picture(picture) },
  }
}

// How tall slats have to be to cover a picture, with three pixels to spare for their points.
fn height_to_hide(near: Distance, far: Distance, picture_height: Height) -> Int {
  road.eye_height + ((picture_height - road.eye_height).floor_div(far) + 3) * near
}

// Rebuilds the pair to play the frames. A picture that's in tune keeps its slats' paint and both
// heights, except that a fence grows if the new picture would be cut short, or its slats too short.
pub fn refit(pair: Pair, frames: Flipbook) -> Pair {
  // Work on a picture in tune is never lost.
  claim if succeeds and plays(pair.near, pair.far) {
    result.near.paint == pair.near.paint
      and result.near.height >= pair.near.height
      and result.far.height >= pair.far.height
  }

  // It refuses just what a fresh fit does, and for the same reason.
  claim if fit(pair.near.distance, pair.far.distance, frames) returns standard {
    succeeds and is_rebuilt(pair.near, pair.far, result.near, result.far, standard)
  } else {
    fails
  }

  claim if fails Misfit(reason) {
    misfit(pair.near.distance, pair.far.distance, frames.size) == reason
  }

  claim never panics

  Pair { near, far } = pair
  fresh = fit(near.distance, far.distance, frames)
  if pair.tuning() is not some(:in_tune(_)) { return fresh }

  // A fresh picture's fence is exactly as tall as the picture, but fresh slats have height to
  // spare.
  top_row = road.row_below(fresh.far.height, far.distance)
  slats_height = max(near.height, fresh.near.least_height_to_fill(top_row))
  Pair {
    near: Fence { ..fresh.near, height: slats_height, paint: near.paint },
    far: Fence { ..fresh.far, height: max(far.height, fresh.far.height) },
  }
}

// Whether `new_near` and `new_far` are what slicing should make of `near` and `far`.
pub spec fn is_rebuilt(
  near: Fence,
  far: Fence,
  new_near: Fence,
  new_far: Fence,
  standard: Pair,
) -> Bool {
  if not plays(near, far) { return new_near == standard.near and new_far == standard.far }

  // A height changes only by going up, and only if a centimeter less would be out of tune.
  has_least_near = new_near.height == near.height
    or (new_near.height > near.height
      and not plays(Fence { ..new_near, height: new_near.height - 1 }, new_far))

  has_least_far = new_far.height == far.height
    or (new_far.height > far.height
      and not plays(new_near, Fence { ..new_far, height: new_far.height - 1 }))

  new_near == Fence { ..standard.near, height: new_near.height, paint: near.paint }
    and new_far == Fence { ..standard.far, height: new_far.height }
    and plays(new_near, new_far)
    and has_least_near
    and has_least_far
}

// Says whether a picture is playing, and if not, how to tune it in. `frames` are those that Enter
// would slice, which may not be the picture's.
pub fn describe(pair: Pair, tuning: Tuning, frames: Flipbook, roadside: Roadside) -> Text {
  Pair { near, far } = pair
  match tuning {
    :in_tune(frame_count) => "In tune: {frame_count} frames at {far.distance} m play through the slats at {near.distance} m."
    :cut_short => "The picture at {far.distance} m is cut short. Make its fence taller."
    :too_short =>
      "The slats at {near.distance} m are too short to cover the picture. Make them taller."
    :hiding(wanted_spacing) => {
      change = if near.spacing < wanted_spacing { "Widen" } else { "Narrow" }
      "A picture is hiding at {far.distance} m. {change} the spacing at {near.distance} m to find it."
    }
    :out_of_tune => match misfit(near.distance, far.distance, frames.size) {
      some(reason) => explain(reason, near.distance, far.distance, frames.size, roadside)
      none =>
        "The picture at {far.distance} m is out of tune. Enter slices your frames onto it afresh."
    }
  }
}

// Says why frames won't fit the roadside's fences at `near` and `far`, and what to do about it.
pub fn explain(
  reason: Misfit,
  near: Distance,
  far: Distance,
  frame_count: Size,
  roadside: Roadside,
) -> Text {
  why = match reason {
    :one_frame => return "One frame can't move. Draw at least two."
    :stutters => "{far} m isn't a multiple of {near} m, so the frames would stutter back and forth."
    :too_tall(height) => "at {far} m, {frame_count} frames need a fence {height} cm tall, and pickets stop at {fence.max_height} cm."
  }

  (better_near, better_far) = closest_fit(near, far, frame_count, roadside)
    else return "Won't fit: {why} Pull up other fences to make room."

  // With the near one picked, Enter would pair it with the fence in front.
  has_fence_in_front = roadside.fences.any(fence => {
    fence.distance != near and fence.distance != far and fence.distance < better_near
  })

  advice = "Won't fit: {why} Fences at {better_near} m and {better_far} m would work"
  if has_fence_in_front { "{advice}, with the far one picked." } else { "{advice}." }
}

// Whether the frames fit at `a` and `b`, with no fence but the pair's at either one or between.
spec fn would_work(
  a: Distance,
  b: Distance,
  pair: (Distance, Distance),
  frame_count: Int,
  roadside: Roadside,
) -> Bool {
  is_clear = every fence in roadside.fences {
    if a <= fence.distance <= b { fence.distance == pair.0 or fence.distance == pair.1 }
  }

  a < b and fits(a, b, frame_count) and is_clear
}

// Where the pair at `near` and `far` would work with the least moving. A tie goes to the nearest
// far distance, and then the nearest near one.
fn closest_fit(
  near: Distance,
  far: Distance,
  frame_count: Size,
  roadside: Roadside,
) -> (Distance, Distance)? {
  claim if result is some((a, b)) { would_work(a, b, (near, far), frame_count, roadside) }

  // If any distances would work, some are found, and they take no more moving.
  claim every a: Distance {
    every b: Distance {
      if would_work(a, b, (near, far), frame_count, roadside) {
        result is some(best)
          and (best.0 - near).abs() + (best.1 - far).abs() <= (a - near).abs() + (b - far).abs()
      }
    }
  }

  working = distance_pairs().filter(((a, b)) => {
    is_blocked = roadside.fences.any(fence => {
      fence.distance != near and fence.distance != far and a <= fence.distance <= b
    })

    misfit(a, b, frame_count) is none and not is_blocked
  })

  working.min_by(((a, b)) => ((a - near).abs() + (b - far).abs(), b, a))
}

// Every pair of distances, with the nearer first.
fn distance_pairs() -> List<(Distance, Distance)> {
  claim every pair in result { pair.0 < pair.1 }
  claim every near: Distance {
    every far: Distance {
      if near < far { result.has((near, far)) }
    }
  }

  var pairs = List<(Distance, Distance)>()
  for index, far in road.distances {
    invariant every j in 0..index {
      every i in 0..j { pairs.has((road.distances[i], road.distances[j])) }
    }

    for at, near in road.distances[..index] {
      invariant every j in 0..index {
        every i in 0..j { pairs.has((road.distances[i], road.distances[j])) }
      }

      invariant every i in 0..at { pairs.has((road.distances[i], far)) }

      pairs.push((near, far))
    }
  }

  pairs
}
