// The changes that a key can make to the work, and the job that each is proved to do.
import ./fence { Adjustment, Fence }
import ./notice { Notice }
import ./pair { far_index }
import ./road { Distance }
import ./roadside { Direction, is_beyond, without }
import ./scene { Scene }
import ./sketchpad { Stroke }
import ./slicer
import ./tuning
import ./work { Work }

// What the user can do that undo takes back.
pub type Change =
  | visit(Scene)
  | plant
  | pull_up
  | move(Direction)
  | adjust(Adjustment)
  | sketch(Stroke)
  | slice

// Returns what to tell the user, if anything.
pub fn Change.apply_to(self, edit work: Work) -> Notice? {
  claim has_done_its_job(self, old work, work, result)

  {
    match self {
      :visit(scene) => work.visit(scene)
      :plant => work.plant()
      :pull_up => work.pull_up()
      :move(direction) => work.move(direction)
      :adjust(adjustment) => work.adjust(adjustment)
      :sketch(stroke) => work.sketch(stroke)
      :slice => return :news(work.slice())
    }
  } catch refusal {
    return :refusal(refusal.reason)
  }

  none
}

// Each change does its own job to the fences, and nothing else. So a fence is only ever lost by
// pulling it up, or by going to a scene.
pub spec fn has_done_its_job(change: Change, before: Work, after: Work, notice: Notice?) -> Bool {
  match change {
    :visit(scene) => after.roadside == scene.roadside()
    :plant => has_planted(before, after, notice)
    :pull_up => has_pulled_up(before, after)
    :move(direction) => has_moved(before, after, direction, notice)
    :adjust(_) => spares_unpicked(before, after)
    :sketch(_) => after.roadside == before.roadside
    :slice => has_sliced(before, after, notice)
  }
}

// The picked fence is new and the others are as they were, unless there was no room at all.
spec fn has_planted(before: Work, after: Work, notice: Notice?) -> Bool {
  if every place: Distance { not before.roadside.is_free(place) } {
    return after.roadside == before.roadside and notice is some(:refusal(_))
  }

  after.picked_fence() is some(fence)
    and fence == Fence.new(fence.distance)
    and unpicked(after) == before.roadside.fences
}

spec fn has_pulled_up(before: Work, after: Work) -> Bool {
  after.roadside.fences == unpicked(before)
}

// The picked fence has gone that way, and is otherwise the same, unless there was no room for it.
spec fn has_moved(before: Work, after: Work, direction: Direction, notice: Notice?) -> Bool {
  fence = before.picked_fence() else return after.roadside == before.roadside
  has_room = any place: Distance {
    before.roadside.is_free(place) and is_beyond(place, fence.distance, direction)
  }

  if not has_room {
    return after.roadside == before.roadside and notice is some(:refusal(_))
  }

  after.picked_fence() is some(moved)
    and moved == Fence { ..fence, distance: moved.distance }
    and is_beyond(moved.distance, fence.distance, direction)
    and spares_unpicked(before, after)
}

// The user's frames are on the picked pair, which is then in tune, and every other fence is as it
// was. Only if they won't fit is the user refused, and then no fence has changed.
spec fn has_sliced(before: Work, after: Work, notice: Notice?) -> Bool {
  (was, now) = (before.roadside.fences, after.roadside.fences)
  is_refused = notice is some(:refusal(_)) and now == was

  far = far_index(before.roadside, before.picked)
  near = far - 1
  if far >= was.size { return is_refused }

  if slicer.fit(was[near].distance, was[far].distance, before.pad.frames) returns fit {
    notice is some(:news(_))
      and after.picked == before.picked
      and now.size == was.size
      and now == was[..near] + [now[near], now[far]] + was[far + 1..]
      and slicer.is_rebuilt(was[near], was[far], now[near], now[far], fit)
      and now[far].paint is :picture(picture)
      and picture.frames == before.pad.frames
      and tuning.judge(now[near], now[far], picture) is :in_tune(_)
  } else {
    is_refused
  }
}

pub spec fn has_playing_slats_picked(work: Work) -> Bool {
  (fences, picked) = (work.roadside.fences, work.picked)
  picked + 1 < fences.size and tuning.plays(fences[picked], fences[picked + 1])
}

// The count matters too, since nothing is unpicked whether there's one fence or none.
spec fn spares_unpicked(before: Work, after: Work) -> Bool {
  after.roadside.fences.size == before.roadside.fences.size and unpicked(after) == unpicked(before)
}

spec fn unpicked(work: Work) -> [Fence] {
  if work.picked_fence() is none { [] } else { without(work.roadside.fences, work.picked) }
}
