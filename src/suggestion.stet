// Searches for distances to suggest, when the frames won't fit where the pair stands.
import ./road { Distance }
import ./roadside { Roadside }
import ./slicer

pub data Suggestion {
  near: Distance,
  far: Distance,
  // Another fence would stand in front, and Enter would pair the near one with that.
  needs_far_picked: Bool,
}

// Where the pair at `near` and `far` would work with the least moving. A tie goes to the nearest
// far distance, and then the nearest near one.
pub fn closest(
  near: Distance,
  far: Distance,
  frame_count: Size,
  roadside: Roadside,
) -> Suggestion? {
  claim if result is some(best) {
    would_work(best.near, best.far, (near, far), frame_count, roadside)
  }

  // If any distances would work, some are found, and they take no more moving.
  claim every a: Distance {
    every b: Distance {
      if would_work(a, b, (near, far), frame_count, roadside) {
        result is some(best)
          and (best.near - near).abs() + (best.far - far).abs()
            <= (a - near).abs() + (b - far).abs()
      }
    }
  }

  others =
    roadside.fences.map(fence => fence.distance).filter(other => other != near and other != far)
  working = distance_pairs().filter(((a, b)) => {
    slicer.misfit(a, b, frame_count) is none and not others.any(other => a <= other <= b)
  })

  (new_near, new_far) = try working.min_by(((a, b)) => ((a - near).abs() + (b - far).abs(), b, a))
  Suggestion {
    near: new_near,
    far: new_far,
    needs_far_picked: others.any(other => other < new_near),
  }
}

// Whether the frames fit at `a` and `b`, with no fence but the pair's at either one or between.
spec fn would_work(
  a: Distance,
  b: Distance,
  pair: (Distance, Distance),
  frame_count: Int,
  roadside: Roadside,
) -> Bool {
  is_clear = every fence in roadside.fences {
    if a <= fence.distance <= b { fence.distance == pair.0 or fence.distance == pair.1 }
  }

  a < b and slicer.fits(a, b, frame_count) and is_clear
}

// Every pair of distances, with the nearer first.
pub fn distance_pairs() -> List<(Distance, Distance)> {
  claim every pair in result { pair.0 < pair.1 }
  claim every near: Distance {
    every far: Distance {
      if near < far { result.has((near, far)) }
    }
  }

  var pairs = List<(Distance, Distance)>()
  for index, far in road.distances {
    invariant every j in 0..index {
      every i in 0..j { pairs.has((road.distances[i], road.distances[j])) }
    }

    for at, near in road.distances[..index] {
      invariant every j in 0..index {
        every i in 0..j { pairs.has((road.distances[i], road.distances[j])) }
      }

      invariant every i in 0..at { pairs.has((road.distances[i], far)) }

      pairs.push((near, far))
    }
  }

  pairs
}
