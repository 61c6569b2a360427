// All of the fences, and which of them a line of sight meets first.
import ./fence { Fence }
import ./paint { Spot }
import ./road { Distance, Sight }

pub type Roadside { pub readonly fences: List<Fence> = [] }
  // The fences are in order, nearest first, and no two stand in the same place.
  claim every far in 0..@fences.size {
    every near in 0..far { @fences[near].distance < @fences[far].distance }
  }

// A spot on the fence that has this index.
pub data Hit { index: Size, spot: Spot }

pub type Direction = nearer | farther

pub fn Roadside.of(fences: [Fence]) -> Roadside {
  var roadside = Roadside {}
  for fence in fences {
    if not roadside.is_free(fence.distance) { panic("two fences stand in the same place") }
    _ = roadside.plant(fence)
  }

  roadside
}

pub fn Roadside.nearest(self, sight: Sight) -> Hit? {
  // The country shows only where no picket is in the way.
  claim (result is none) == every fence in @fences { fence.spot_on(sight) is none }

  // What shows is a picket on this line of sight, and no picket on it is nearer.
  claim if result is some(hit) {
    hit.index < @fences.size
      and @fences[hit.index].spot_on(sight) == hit.spot
      and every fence in @fences {
        if fence.spot_on(sight) is not none { @fences[hit.index].distance <= fence.distance }
      }
  }

  for index, fence in @fences {
    if fence.spot_on(sight) is some(spot) { return Hit { index, spot } }
  }

  none
}

pub fn Roadside.is_free(self, distance: Distance) -> Bool {
  @fences.all(fence => fence.distance != distance)
}

// The first place with no fence, going that way from `start`.
pub fn Roadside.next_free(self, start: Distance, direction: Direction) -> Distance? {
  claim if result is some(found) { @is_free(found) and is_beyond(found, start, direction) }

  // No free place is passed over.
  claim every place: Distance {
    if @is_free(place) and is_beyond(place, start, direction) {
      result is some(found) and not is_beyond(found, place, direction)
    }
  }

  match direction {
    :nearer => road.distances.last_where(distance => distance < start and @is_free(distance))
    :farther => road.distances.first_where(distance => distance > start and @is_free(distance))
  }
}

pub spec fn is_beyond(place: Int, start: Int, direction: Direction) -> Bool {
  match direction {
    :nearer => place < start
    :farther => place > start
  }
}

// Returns the new fence's index.
pub fn Roadside.plant(edit self, take fence: Fence) -> Size {
  proved require @is_free(fence.distance)

  // Every other fence is left as it was.
  claim result <= (old @fences).size
  claim @fences == (old @fences)[..result] + [old fence] + (old @fences)[result..]

  index = @fences.find_where(other => other.distance > fence.distance) else @fences.size
  @fences.insert(index, fence)
  index
}

pub fn Roadside.remove(edit self, index: Size) -> Fence {
  require index < @fences.size

  claim result == (old @fences)[index] and @fences == without(old @fences, index)

  @fences.remove(index)
}

// Returns the fence's new index.
pub fn Roadside.move(edit self, index: Size, distance: Distance) -> Size {
  require index < @fences.size
  proved require @is_free(distance)

  // Only its distance changes, and every other fence is left as it was.
  claim result < @fences.size and @fences[result] == Fence { ..(old @fences)[index], distance }
  claim without(@fences, result) == without(old @fences, index)

  fence = @remove(index)
  @plant(Fence { ..fence, distance })
}

pub spec fn without(fences: [Fence], index: Int) -> [Fence] {
  require 0 <= index < fences.size

  fences[..index] + fences[index + 1..]
}

// Puts the fence in place of the one that stands at its distance.
pub fn Roadside.rebuild(edit self, take fence: Fence) {
  proved require not @is_free(fence.distance)

  claim every index in 0..(old @fences).size {
    if (old @fences)[index].distance == (old fence).distance {
      @fences == (old @fences)[..index] + [old fence] + (old @fences)[index + 1..]
    }
  }

  index = @fences.find_where(other => other.distance == fence.distance)
    else panic("no fence stands there")
  @fences[index] = fence
}
