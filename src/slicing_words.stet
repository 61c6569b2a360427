// All that the toy says about slicing: Enter's news and refusals, and the line's words on a
// picture.
import ./fence
import ./flipbook { Flipbook }
import ./pair { Pair }
import ./roadside { Roadside }
import ./slicer { Misfit }
import ./suggestion
import ./tuning { Tuning }

pub const no_pair = "A picture takes two fences: one to paint, and a nearer one to look through."

// Says that the frames have been sliced onto this pair of the roadside's fences.
pub fn news(pair: Pair, frame_count: Size, roadside: Roadside) -> Text {
  Pair { near, far } = pair
  sliced = "Sliced {frame_count} frames onto the fence at {far.distance} m, "
    + "with slats every {near.spacing} cm at {near.distance} m."

  if roadside.fences.all(other => other.distance >= near.distance) { return sliced }
  "{sliced} Fences in front of the slats may hide some of the picture."
}

// Says why the frames won't fit this pair of the roadside's fences, and what to do about it.
pub fn refusal(reason: Misfit, pair: Pair, frame_count: Size, roadside: Roadside) -> Text {
  (near, far) = (pair.near.distance, pair.far.distance)
  why = match reason {
    :one_frame => return "One frame can't move. Draw at least two."
    :stutters => "{far} m isn't a multiple of {near} m, so the frames would stutter back and forth."
    :too_tall(height) => "at {far} m, {frame_count} frames need a fence {height} cm tall, and pickets stop at {fence.max_height} cm."
  }

  better = suggestion.closest(near, far, frame_count, roadside)
    else return "Won't fit: {why} Pull up other fences to make room."

  advice = "Won't fit: {why} Fences at {better.near} m and {better.far} m would work"
  if better.needs_far_picked { "{advice}, with the far one picked." } else { "{advice}." }
}

// Says whether a picture is playing, and if not, how to tune it in. `frames` are those that Enter
// would slice, which may not be the picture's.
pub fn about_picture(pair: Pair, tuning: Tuning, frames: Flipbook, roadside: Roadside) -> Text {
  Pair { near, far } = pair
  match tuning {
    :in_tune(frame_count) => "In tune: {frame_count} frames at {far.distance} m play through the slats at {near.distance} m."
    :cut_short => "The picture at {far.distance} m is cut short. Make its fence taller."
    :too_short =>
      "The slats at {near.distance} m are too short to cover the picture. Make them taller."
    :hiding(wanted_spacing) => {
      change = if near.spacing < wanted_spacing { "Widen" } else { "Narrow" }
      "A picture is hiding at {far.distance} m. {change} the spacing at {near.distance} m to find it."
    }
    :out_of_tune => match slicer.misfit(near.distance, far.distance, frames.size) {
      some(reason) => refusal(reason, pair, frames.size, roadside)
      none =>
        "The picture at {far.distance} m is out of tune. Enter slices your frames onto it afresh."
    }
  }
}
