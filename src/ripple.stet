// What pattern two fences make together, so that the user can tell what their tuning does.
import ./fence { Fence }
import ./road { Distance, Sight }

// Which way the bands cross the window, compared with the pickets.
pub table Drift | words: Str {
  along         | "run along with the pickets"
  still         | "stand still as the pickets pass"
  backward      | "run backward, against the pickets"
}

pub data Bands { columns: Int, drift: Drift, is_slanted: Bool = false }

pub type Ripple =
  | bands(Bands)
  | swell  // The spacings look the same from the road, and so do the leans.
  | roll   // The spacings look the same, but the leans differ.
  | no_overlap
  | no_gaps
  | too_fine    // The screen has less than two columns for each picket.
  | too_unlike  // A band would be under two pickets wide.

// Whether the line of sight passes between the fence's foot and its full height.
spec fn crosses(sight: Sight, fence: Fence) -> Bool {
  0 <= sight.height(fence.distance) < fence.height
}

pub fn between(near: Fence, far: Fence) -> Ripple {
  // Ripples are described exactly when some line of sight, in any terminal, crosses both fences.
  claim (result is not :no_overlap)
    == any sight: Sight { crosses(sight, near) and crosses(sight, far) }

  // They overlap if the highest row that's below both their tops is also above both their feet.
  row = min(road.row_below(near.height, near.distance), road.row_below(far.height, far.distance))
  highest = Sight { position: 0, column: 0, row }
  if highest.height(near.distance) < 0 or highest.height(far.distance) < 0 { return :no_overlap }

  if near.gap() == 0 or far.gap() == 0 { return :no_gaps }
  if near.spacing < 2 * near.distance or far.spacing < 2 * far.distance { return :too_fine }

  // A column crosses distance / spacing of a fence's pickets, and a band is as wide as it takes
  // one fence to gain a picket on the other.
  gain = near.distance * far.spacing - far.distance * near.spacing
  is_slanted = near.lean * near.distance * far.spacing != far.lean * far.distance * near.spacing
  if gain == 0 {
    return if is_slanted { :roll } else { :swell }
  }

  columns = near.spacing * far.spacing / gain.abs()
  if columns * near.distance < 2 * near.spacing or columns * far.distance < 2 * far.spacing {
    return :too_unlike
  }

  // Bands run backward when the fence that looks finer is really the coarser one.
  drift: Drift = match (gain * (far.spacing - near.spacing)).sign() {
    1 => :along
    0 => :still
    else => :backward
  }

  :bands(Bands { columns, drift, is_slanted })
}

pub fn describe(near: Fence, far: Fence) -> Text {
  pattern: Text = match between(near, far) {
    :bands(bands) => {
      kind = if bands.is_slanted { "slanted bands" } else { "bands" }
      "{kind} {bands.columns} columns apart {bands.drift.words}"
    }
    :swell => "in tune, so the whole fence swells and fades at once"
    :roll => "in tune and leaning, so level bands roll through the fence"
    :no_overlap => "no ripples, since they don't overlap. Make them taller"
    :no_gaps => "no ripples, since one has no gaps"
    :too_fine => "pickets this close are finer than the screen, and only shimmer"
    :too_unlike => {
      (kept, changed) = if can_far_match(near, far) { (near, far) } else { (far, near) }
      in_tune = lookalike_spacing(kept, changed.distance)
      "too unlike for broad bands. A spacing of {kept.spacing} cm at {kept.distance} m "
        + "looks like {in_tune} cm at {changed.distance} m"
    }
  }

  "{near.distance} m and {far.distance} m: {pattern}."
}

// The spacing at `distance` that looks the same from the road as this fence's. It may be wider than
// a fence can have.
fn lookalike_spacing(fence: Fence, distance: Distance) -> Int {
  // It looks no wider, and a centimeter more would.
  claim result * fence.distance <= fence.spacing * distance < (result + 1) * fence.distance

  fence.spacing * distance / fence.distance
}

// If it can't, the line says how the near fence can match the far one instead.
fn can_far_match(near: Fence, far: Fence) -> Bool {
  lookalike_spacing(near, far.distance) <= fence.max_spacing
}

// The spacing that the line names can be set, and whoever sets it isn't told that it's still wrong.
pub proof fn named_spacing_helps(near: Fence, far: Fence) {
  require near.distance < far.distance, between(near, far) is :too_unlike

  claim if can_far_match(near, far) {
    fence.Spacing.of(lookalike_spacing(near, far.distance)) is some(spacing)
      and between(near, Fence { ..far, spacing }) is not :too_unlike | :too_fine
  } else {
    fence.Spacing.of(lookalike_spacing(far, near.distance)) is some(spacing)
      and between(Fence { ..near, spacing }, far) is not :too_unlike | :too_fine
  }

  // Rounding loses so little that a band has twice as many columns as that spacing has centimeters.
  if can_far_match(near, far) {
    spacing = lookalike_spacing(near, far.distance)
    lost = far.distance * near.spacing - near.distance * spacing
    if lost > 0 {
      prove lost < near.distance and spacing >= near.spacing
      prove near.spacing * spacing / lost >= 2 * spacing
    }
  } else {
    spacing = lookalike_spacing(far, near.distance)
    lost = near.distance * far.spacing - far.distance * spacing
    if lost > 0 {
      prove lost < far.distance and spacing >= 2 * near.distance
      prove spacing * far.spacing / lost >= 2 * spacing
      prove spacing * far.distance >= far.spacing
    }
  }
}
