import ./fence { Fence }
import ./flipbook { Drawing }

test "the distances that are suggested always fit" {
  count = each(2..=6)
  for (near, far) in distance_pairs() {
    pair = Roadside.of([Fence.new(near), Fence.new(far)])
    better = closest(near, far, count, pair) else panic("nothing is in the way")
    sliced = slicer.fit(better.near, better.far, List.filled(count, Drawing {}))
    expect sliced.near.distance == better.near
  }
}
