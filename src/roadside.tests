import ./samples { one_per_row }

fn planted_at(distances: [Distance]) -> Roadside {
  Roadside.of(distances.map(distance => Fence.new(distance)))
}

test "the far fence shows only through the near one's gaps" {
  roadside = Roadside.of([Fence { ..Fence.new(10), spacing: 60 }, Fence.new(5)])
  var seen = ""
  for column in 0..12 {
    hit = roadside.nearest(Sight { position: 0, column, row: 0 })
    seen.add(if hit is some(found) { "{found.index}" } else { "." })
  }

  expect seen == "..001100.100"
}

test "the nearest picket shows, whatever order the fences were planted in" (
  fences: List<Fence>,
  position: road.Position,
  column: i8,
) {
  planted = one_per_row(fences)
  var roadside = Roadside {}
  for fence in planted { _ = roadside.plant(fence) }

  for row in -10..10 {
    sight = Sight { position, column, row }
    in_the_way = planted.filter(fence => fence.spot_on(sight) is not none)
    shown = roadside.nearest(sight).map(hit => roadside.fences[hit.index].distance)
    expect shown == in_the_way.map(fence => fence.distance).min()
  }
}

test "the next free place is past any fences that are in the way" {
  roadside = planted_at([3, 4, 5, 30])
  expect roadside.next_free(3, :farther) == 6 and roadside.next_free(30, :nearer) == 24
  expect roadside.next_free(5, :nearer) is none and roadside.next_free(24, :farther) is none
}

test "a fence can move past others" {
  var roadside = planted_at([3, 4, 5, 30])
  expect roadside.move(0, 6) == 2
  expect roadside.fences.map(fence => fence.distance) == [4, 5, 6, 30]
  expect roadside.fences[2].spacing == 12
}
