// Arithmetic that the proofs in playback.stet lean on. None of it is a rule of the toy.
part of playback

// In a lap, a fence at this distance moves by this many times `road.frame_cycle` pixels.
spec fn cycles_in_a_lap(distance: Distance) -> Int { road.lap / road.frame_cycle / distance }

// Wrapping at the start line doesn't change a pixel's place in its group of `count`.
proof fn counts_pixels(sight: Sight, distance: Distance, count: Int) {
  require 1 <= count <= flipbook.max_frames

  claim sight.along(distance) / distance % count
    == (sight.position / distance + sight.column).floor_mod(count)

  claim (sight.along(distance) % (count * distance) < distance)
    == (sight.along(distance) / distance % count == 0)

  laps = (sight.position + sight.column * distance).floor_div(road.lap)
  cycles = laps * cycles_in_a_lap(distance)
  prove sight.along(distance) / distance
    == sight.position / distance + sight.column - road.frame_cycle * cycles

  ignores_cycles(sight.position / distance + sight.column, cycles, count)
}

// Nor do whole cycles, since any number of frames divides one.
proof fn ignores_cycles(number: Int, cycles: Int, count: Int) {
  require 1 <= count <= flipbook.max_frames

  claim (number - road.frame_cycle * cycles).floor_mod(count) == number.floor_mod(count) by {
    cases count
  }
}

proof fn slit_finds_frame(sight: Sight, near: Distance, far: Distance, count: Int) {
  require 1 <= count <= flipbook.max_frames

  claim if (sight.position / near + sight.column).floor_mod(count) == 0 {
    (-(sight.along(far) / far)).floor_mod(count) == frame_at(sight.position, near, far, count)
  } by {
    cases count
  }

  counts_pixels(sight, far, count)
}

proof fn steps_by_one(position: Position, near: Distance, far: Distance, count: Int) {
  require 1 <= count <= flipbook.max_frames, far % near == 0

  claim {
    now = frame_at(position, near, far, count)
    next = frame_at((position + 1) % road.lap, near, far, count)
    next == now or next == (now + 1) % count
  }

  gain = position / near - position / far
  if position + 1 == road.lap {
    cycles = cycles_in_a_lap(near) - cycles_in_a_lap(far)

    // A lap is a whole number of plays, so the next one starts where it left off.
    prove gain == road.frame_cycle * cycles
  } else {
    // The picture only moves when the slats do.
    prove gain <= (position + 1) / near - (position + 1) / far <= gain + 1
  }
}

// The frame changes when the slats next move, or if the picture moves with them, the time after
// that.
spec fn length_to_next_frame(position: Int, near: Distance, far: Distance) -> Int {
  length = near - position % near
  if (position + length) % far == 0 { length + near } else { length }
}

proof fn gains_a_pixel(position: Position, near: Distance, far: Distance) {
  require near < far, far % near == 0

  claim {
    later = position + length_to_next_frame(position, near, far)
    later / near - later / far == position / near - position / far + 1
  } by {
    cases near
  }
}

// A lap is a whole number of plays.
proof fn ignores_laps(driven: Int, near: Distance, far: Distance, count: Int) {
  require 0 <= driven < 2 * road.lap, 1 <= count <= flipbook.max_frames

  claim frame_at(driven % road.lap, near, far, count) == frame_at(driven, near, far, count)

  if driven >= road.lap {
    prove (driven - road.lap) / near == driven / near - road.frame_cycle * cycles_in_a_lap(near)
    prove (driven - road.lap) / far == driven / far - road.frame_cycle * cycles_in_a_lap(far)
    ignores_cycles(
      driven / near - driven / far,
      cycles_in_a_lap(near) - cycles_in_a_lap(far),
      count,
    )
  }
}
