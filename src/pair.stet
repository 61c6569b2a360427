// The pair: the two neighboring fences that Enter slices onto, and that the line speaks of.
import ./fence { Fence }
import ./roadside { Roadside }
import ./tuning { Tuning }

// Once it's sliced, the near fence is the slats and the far one has the picture.
pub data Pair { near: Fence, far: Fence } where near.distance < far.distance

// The picked fence is paired with the one in front of it. But the nearest fence, or a picture's
// slats, is paired with the one behind. It's none if there aren't two fences.
pub fn Pair.around(roadside: Roadside, picked: Size) -> Pair? {
  require picked < max(roadside.fences.size, 1)

  claim {
    (fences, far) = (roadside.fences, far_index(roadside, picked))
    if result is some(pair) {
      far < fences.size and pair.near == fences[far - 1] and pair.far == fences[far]
    } else {
      far >= fences.size
    }
  }

  fences = roadside.fences
  if fences.size < 2 { return none }
  if picked + 1 < fences.size {
    with_next = Pair { near: fences[picked], far: fences[picked + 1] }
    if picked == 0 or with_next.is_slats_and_picture() { return with_next }
  }

  Pair { near: fences[picked - 1], far: fences[picked] }
}

// The far fence of the pair is the picked one, unless that's the nearest or a picture's slats.
pub spec fn far_index(roadside: Roadside, picked: Size) -> Int {
  fences = roadside.fences
  is_slats = fences.get(picked + 1) is some(behind)
    and behind.paint is :picture(picture)
    and tuning.judge(fences[picked], behind, picture) is :in_tune(_) | :cut_short | :too_short

  if picked == 0 or is_slats { picked + 1 } else { picked }
}

// It's none if the far fence has no picture.
pub fn Pair.tuning(self) -> Tuning? {
  :picture(picture) = @far.paint else return none
  tuning.judge(@near, @far, picture)
}

// Whether the far fence's picture plays through the near one, or only needs one of them taller.
fn Pair.is_slats_and_picture(self) -> Bool {
  match @tuning() {
    some(:in_tune(_) | :cut_short | :too_short) => true
    some(:hiding(_) | :out_of_tune) | none => false
  }
}
