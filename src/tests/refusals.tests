// What Enter says when the frames won't fit, and the distances that it suggests.
import extra/term_ui as ui
import ../app { App }
import ../fence { Fence }
import ../road { Distance }
import ../roadside { Roadside }
import ../samples { stutter_at_8_and_10 }
import ./keys { at_easel, down, make_frames, move, park, respace, up }
import ./setups { fences_at_3_8_and_10, fences_at_6_8_and_10 }
import ./toy { Toy, line_after, screen_after, two_fences }

// The distances that should be suggested, found the plain way.
fn best_places(pair: (Int, Int), others: [Distance], frame_count: Int) -> (Distance, Distance)? {
  for meters in 0..=60 {
    for index, far in road.distances {
      for near in road.distances[..index] {
        fits = far % near == 0 and (frame_count == 2 or far <= 20)
        is_clear = others.all(other => other < near or other > far)
        moved = (near - pair.0).abs() + (far - pair.1).abs()
        if fits and is_clear and moved == meters { return (near, far) }
      }
    }
  }

  none
}

fn Toy.pick(edit self, distance: Distance) {
  fences = @app.work.roadside.fences
  _ = @press(
    down.repeat(@app.work.picked) + up.repeat(fences.count(fence => fence.distance < distance))
  )
}

fn Toy.move(edit self, from: Distance, to: Distance) {
  @pick(from)
  on_the_way = road.distances.filter(place => min(from, to) <= place <= max(from, to))
  presses = on_the_way.count(place => @app.work.roadside.is_free(place))
  key = if to < from { "c" } else { "f" }
  expect @press(key.repeat(presses)).contains("[{to}]")
}

test "frames that won't fit are explained, and the fences are left alone" {
  var toy = Toy {}
  expect toy.press("\r").contains("Won't fit: 10 m isn't a multiple of 8 m")
  expect toy.app.work.roadside == two_fences()
  expect screen_after("x\r").contains("A picture takes two fences")
}

test "a misfit that's mended by moving fences goes back to the road" {
  screen = screen_after("d\r")
  expect screen.contains("Won't fit") and not screen.contains("Frame")
}

test "a pair that's in tune is refused like any other" {
  (keys, reason) = each(
    ("5pt{at_easel("xx")}", "One frame can't move."),
    (
      "5pt{up}{move(12, 24)}{respace(12, 24)}",
      "Won't fit: at 24 m, 3 frames need a fence 576 cm tall",
    ),
  )

  var toy = Toy {}
  expect toy.line_after("{park}{keys}").starts_with("In tune")
  planted = toy.app.work.roadside
  expect toy.line_after("\r").starts_with(reason) and toy.app.work.roadside == planted
}

test "every refusal gives its own reason, whole, on a screen of 80 columns" {
  count = each(1..=6)
  for index, far in road.distances {
    for near in road.distances[..index] {
      reason: Text = if count == 1 {
        "One frame can't move."
      } else if count > 2 and far > 20 {
        "Won't fit: at {far} m, {count} frames need a fence {24 * far} cm tall"
      } else if far % near != 0 {
        "Won't fit: {far} m isn't a multiple of {near} m"
      } else {
        continue
      }

      planted = Roadside.of([Fence.new(near), Fence.new(far)])
      var toy = Toy { app: App.new(planted), session: ui.Session.new((80, 5)) }
      message = toy.line_after("{make_frames(count)}\r")
      expect message.starts_with(reason) and toy.app.work.roadside == planted
      expect message.ends_with(if count == 1 { "at least two." } else { "would work." })
    }
  }
}

test "the distances that Enter suggests have no other fence between them" {
  expect line_after("{park}2\r") == "{stutter_at_8_and_10} Fences at 5 m and 10 m would work."

  var toy = Toy {}
  expect toy.press("{park}{fences_at_6_8_and_10}").contains("Fences at 6 8 [10] m")
  expect toy.line_after("\r")
    == "{stutter_at_8_and_10} Fences at 8 m and 16 m would work, with the far one picked."
  expect toy.line_after("{move(10, 16)}\r").starts_with("Sliced 3 frames onto the fence at 16 m")
}

test "the advice says to pick the far one if another fence would stand in front" {
  var toy = Toy {}
  expect toy.press("{park}{fences_at_3_8_and_10}").contains("Fences at 3 8 [10] m")
  expect toy.line_after("\r")
    == "{stutter_at_8_and_10} Fences at 5 m and 10 m would work, with the far one picked."
  expect toy.line_after("{down}{move(8, 5)}\r")
    .starts_with("Won't fit: 5 m isn't a multiple of 3 m")
  expect toy.line_after("{up}\r").starts_with("Sliced 3 frames onto the fence at 10 m")
}

test "if other fences are in the way of every fit, Enter says to pull them up" {
  var toy = Toy {}
  expect toy.press("{park}{fences_at_6_8_and_10}nf{down}").contains("Fences at 6 8 [10] 15 m")
  planted = toy.app.work.roadside
  expect toy.line_after("\r") == "{stutter_at_8_and_10} Pull up other fences to make room."
  expect toy.app.work.roadside == planted
}

test "among any fences, the closest distances that work are suggested, and they do work" (
  bystanders: List<Distance>,
) {
  set_time_limit(120s)
  far = each(road.distances[1..])
  near = each(road.distances.filter(place => place < far))
  others = road.distances.filter(place => bystanders.has(place) and not (near <= place <= far))
  planted = Roadside.of((others + [near, far]).map(place => Fence.new(place)))
  var toy = Toy { app: App.new(planted), session: ui.Session.new((80, 5)) }
  toy.pick(far)
  count = each(2, 3, 6)
  message = toy.line_after("{make_frames(count)}\r")
  (new_near, new_far) = best_places((near, far), others, count) else {
    expect message.ends_with(". Pull up other fences to make room.")
    return
  }

  needs_far_picked = others.any(other => other < new_near)
  if (new_near, new_far) != (near, far) {
    ending = if needs_far_picked { ", with the far one picked." } else { "." }
    expect message.ends_with(". Fences at {new_near} m and {new_far} m would work{ending}")
  }

  // Neither can go to its place while the other is standing there.
  var moves = [(near, new_near), (far, new_far)]
  if new_near == far { moves.reverse() }
  for (from, to) in moves { toy.move(from, to) }
  pickable: List<Distance> = if needs_far_picked { [new_far] } else { [new_near, new_far] }
  for picked in pickable {
    toy.pick(picked)
    expect toy.line_after("\r").starts_with("Sliced {count} frames onto the fence at {new_far} m")
  }
}
