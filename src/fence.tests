import ./road { Pixels, Position }

// One row of twelve pixels, with # for a picket.
fn Fence.row_seen(self, position: Position, row: Pixels) -> Text {
  var seen = ""
  for column in 0..12 {
    seen.push(if @spot_on(Sight { position, column, row }) is none { '.' } else { '#' })
  }

  seen
}

test "a new fence looks the same at any distance" (distance: Distance) {
  expect Fence.new(distance).row_seen(0, 0) == "..##..##..##"
}

test "near rows pass quickly and far rows slowly" {
  expect Fence.new(4).row_seen(12, 0) == "#..##..##..#"   // three columns on
  expect Fence.new(12).row_seen(12, 0) == ".##..##..##."  // one column on
}

test "a picket stands on the ground and ends in a point" {
  wide = Fence { distance: 10, spacing: 60, height: 140, openness: 10 }
  expect wide.row_seen(5, 5) == "............"
  expect wide.row_seen(5, 4) == "..##....##.."
  expect wide.row_seen(5, 2) == ".#####.#####"
  expect wide.row_seen(5, -9) == ".#####.#####"
  expect wide.row_seen(5, -10) == "............"
}

test "a leaning picket's top is ahead of its foot" {
  leaning = Fence { ..Fence.new(10), lean: 100 }
  expect leaning.row_seen(0, -7) == "##..##..##.."
  expect leaning.row_seen(0, -8) == "#..##..##..#"
  expect leaning.row_seen(0, -9) == "..##..##..##"
}

test "a fence with no gaps can't be seen through" (fence: Fence, position: Position) {
  expect Fence { ..fence, openness: 0, height: 91 }.row_seen(position, 0) == "############"
}

test "pickets are numbered from the start line, round to the last one before it" {
  fence = Fence.new(10)
  expect fence.spot_on(Sight { position: 0, column: 2, row: 1 }) == Spot { picket: 0, height: 100 }
  expect fence.spot_on(Sight { position: 0, column: -1, row: 0 })?.picket == 1079
}
