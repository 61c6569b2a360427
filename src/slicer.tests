import ./flipbook { Drawing }
import ./paint { Paint }
import ./pigment { Pigment }
import ./road { Position, Sight }
import ./roadside { Roadside }
import ./suggestion { distance_pairs }

// Frame n is filled with pigment n.
fn numbered_frames(count: Size) -> Flipbook {
  List.filled_by(count, n => Drawing { dots: [[Pigment.all[n]; 11]; 8] })
}

// The paint that shows through the slits, in one row of the window.
fn through_slits(
  roadside: Roadside,
  position: Position,
  row: Int,
  first: Int,
  end: Int,
) -> List<Pigment> {
  var seen = List<Pigment>()
  for column in first..end {
    if roadside.nearest(Sight { position, column, row }) is some(hit) and hit.index == 1 {
      seen.push(roadside.fences[1].pigment_at(hit.spot))
    }
  }

  seen
}

fn Pair.planted(self) -> Roadside { Roadside.of([@near, @far]) }

test "slat spacing follows from the distances and the number of frames" {
  four = fit(6, 12, numbered_frames(4))
  expect four.near.spacing == 24 and four.near.gap() == 6 and four.far.spacing == 12
  five = fit(3, 9, numbered_frames(5))
  expect five.near.spacing == 15 and five.near.gap() == 3 and five.far.spacing == 9
}

test "a dot is as tall as it's wide, up to three pixels" {
  (count, pixels) = each((2, 2), (3, 3), (4, 3), (6, 3))
  for far in [6, 9, 18] {
    expect fit(3, far, numbered_frames(count)).far.height == 8 * pixels * far
  }
}

test "the slits show a drawing whole, and the right way round" (drawing: Drawing) {
  roadside = fit(5, 10, [drawing, Drawing {}, Drawing {}]).planted()

  // The picture stands 9 pixels below the horizon, and is 24 tall.
  for down in 0..24 {
    expect through_slits(roadside, 0, 14 - down, 0, 33) == drawing.dots[down / 3]
  }
}

// Whether this place along a picture is in a whole copy, and not in a margin or a copy that's left
// out.
fn is_in_a_copy(along: Position, dot_width: Int) -> Bool {
  copy_end = along - along % (13 * dot_width) + 11 * dot_width
  along < copy_end <= 43_200
}

test "every fit shows one frame at a time and plays them in order, even across the start line" {
  count = each(2..=6)
  for (near, far) in distance_pairs() {
    if far % near != 0 or (far > 20 and count > 2) {
      expect fit(near, far, numbered_frames(count)) fails _
      continue
    }

    roadside = fit(near, far, numbered_frames(count)).planted()
    var played = List<Int>()
    for position in -200..200 {
      slits =
        List.filled_by(13, n => (n - 6) * count + (-position.floor_div(near)).floor_mod(count))
      over_copies =
        slits.count(column => is_in_a_copy(road.wrap(position + column * far), count * far))
      seen = through_slits(roadside, road.wrap(position), 0, -6 * count, 7 * count)
      inked = seen.filter(pigment => pigment != :black)
      expect seen.size == 13 and inked.size == over_copies
      expect inked.all(pigment => pigment == inked[0])
      played.push(Int(inked[0]))
    }

    played.dedup()
    expect played.size > count
    for at in 1..played.size { expect played[at] == (played[at - 1] + 1) % count }
  }
}

test "the frames keep playing in order for a whole lap" {
  // A lap has one change of frame for each pixel that the slats gain on the picture.
  (near, far, count, changes_wanted) = each(
    (3, 30, 2, 12_960),
    (6, 12, 3, 3600),
    (5, 15, 4, 5760),
    (10, 20, 5, 2160),
    (4, 16, 6, 8100),
  )

  roadside = fit(near, far, numbered_frames(count)).planted()
  var changes = 0, changed_at = 0
  for driven in 0..=43_200 {
    // Of 13 slits, no more than 12 are over a margin and a copy that's left out.
    seen = through_slits(roadside, road.wrap(driven), 0, 0, 13 * count)
    frame = Int(seen.first_where(pigment => pigment != :black) else panic("no frame shows"))
    if frame != changes % count { (changes, changed_at) = (changes + 1, driven) }
    expect frame == changes % count and driven - changed_at < 2 * near
  }

  expect changes == changes_wanted
}

test "slats keep any paint, even a picture of their own" (paint: Paint) {
  was = fit(6, 12, flipbook.gull)
  repainted = Pair { near: Fence { ..was.near, paint }, far: was.far }
  expect refit(repainted, flipbook.heart).near.paint == paint
}

test "distances that are refused as stuttering really would stutter" {
  frames = numbered_frames(4)
  roadside = Roadside.of([fit(8, 16, frames).near, fit(5, 10, frames).far])
  played = [0, 8, 10, 16].map(position => Int(through_slits(roadside, position, 0, 0, 4)[0]))
  expect played == [0, 1, 0, 1]
}

test "a misfit says why" {
  expect fit(6, 12, numbered_frames(1)) fails :one_frame
  expect fit(8, 10, numbered_frames(4)) fails :stutters
  expect fit(4, 24, numbered_frames(4)) fails :too_tall(576)
}
