// Judges whether a picture plays through the fence in front of it. src/playback.stet proves that
// the judgment is true of what's seen.
import ./fence { Fence, Spacing }
import ./picture { Picture }
import ./road

pub type Tuning =
  | in_tune(frame_count: Size)
  | cut_short  // The far fence doesn't hold all of the picture.
  | too_short  // More than one frame shows above the slats, or between their points.
  | hiding(wanted_spacing: Spacing)
  | out_of_tune

// `picture` is what's painted on the far fence.
pub fn judge(near: Fence, far: Fence, picture: Picture) -> Tuning {
  require near.distance < far.distance

  claim never panics

  // A picture keeps its size when its fence is moved, so it can play where a fresh one is too tall.
  count = picture.frames.size
  if count < 2 or far.distance % near.distance != 0 { return :out_of_tune }

  slat_spacing = count * near.distance
  if not is_upright_with(far, spacing: far.distance, gap: 0) { return :out_of_tune }
  if near.spacing != slat_spacing { return :hiding(slat_spacing) }
  if not is_upright_with(near, spacing: slat_spacing, gap: near.distance) { return :out_of_tune }

  if far.height < picture.height() { return :cut_short }
  top_row = road.row_below(picture.height(), far.distance)
  if not far.is_full_width_at(top_row) { return :cut_short }
  if not near.is_full_width_at(top_row) { return :too_short }
  if picture.loses_a_row_at(far.distance) { return :out_of_tune }
  :in_tune(count)
}

fn is_upright_with(actual: Fence, spacing: Int, gap: Int) -> Bool {
  actual.spacing == spacing and actual.gap() == gap and actual.lean == 0
}

// Whether the two are a picture and its slats, in tune.
pub spec fn plays(near: Fence, far: Fence) -> Bool {
  near.distance < far.distance
    and far.paint is :picture(picture)
    and judge(near, far, picture) is :in_tune(_)
}
