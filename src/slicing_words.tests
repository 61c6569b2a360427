import ./fence { Fence }
import ./road { Distance }

fn refusal_at(near: Distance, far: Distance, reason: Misfit, frame_count: Size) -> Text {
  pair = Pair { near: Fence.new(near), far: Fence.new(far) }
  refusal(reason, pair, frame_count, Roadside.of([]))
}

test "a refusal says why, and what would work" {
  expect refusal_at(6, 12, :one_frame, 1) == "One frame can't move. Draw at least two."
  expect refusal_at(8, 10, :stutters, 4)
    == "Won't fit: 10 m isn't a multiple of 8 m, so the frames would stutter back and forth. "
      + "Fences at 5 m and 10 m would work."
  expect refusal_at(4, 24, :too_tall(576), 4)
    == "Won't fit: at 24 m, 4 frames need a fence 576 cm tall, and pickets stop at 500 cm. "
      + "Fences at 4 m and 20 m would work."
}
