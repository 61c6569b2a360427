import ./road { Sight }

const front = Fence { distance: 5, spacing: 100, height: 400 }

fn behind(spacing: fence.Spacing) -> Fence { Fence { distance: 6, spacing, height: 400 } }

test "widening the far fence's spacing goes through every pattern" {
  expect between(front, behind(11)) == :too_fine
  expect between(front, behind(50)) == :too_unlike
  expect between(front, behind(96)) == :bands(Bands { columns: 80, drift: :along })
  expect between(front, behind(100)) == :bands(Bands { columns: 100, drift: :still })
  expect between(front, behind(108)) == :bands(Bands { columns: 180, drift: :backward })
  expect between(front, behind(120)) == :swell
  expect between(front, behind(135)) == :bands(Bands { columns: 180, drift: :along })
  expect between(front, behind(300)) == :too_unlike
}

test "lean tilts the bands, and a wall has none" {
  expect between(front, Fence { ..behind(120), lean: 10 }) == :roll
  expect between(Fence { ..front, lean: 10 }, Fence { ..behind(120), lean: 10 }) == :swell
  expect describe(front, Fence { ..behind(108), lean: 10 })
    == "5 m and 6 m: slanted bands 180 columns apart run backward, against the pickets."
  expect between(front, Fence { ..behind(108), openness: 0 }) == :no_gaps
}

test "the edges of the other patterns" {
  // Two columns for each picket are just enough, and a gap of under a centimeter is none.
  expect between(Fence { ..front, spacing: 10 }, behind(12)) == :swell
  expect between(Fence { ..front, spacing: 9 }, behind(12)) == :too_fine
  expect between(Fence { ..front, spacing: 11, openness: 5 }, behind(12)) == :no_gaps

  // The same lean still slants the bands, unless the spacings look the same.
  expect describe(Fence { ..front, lean: 10 }, Fence { ..behind(100), lean: 10 })
    == "5 m and 6 m: slanted bands 100 columns apart stand still as the pickets pass."
}

test "fences are too unlike once one looks over half as wide again as the other" {
  // At 6 m, 120 cm looks like the front fence.
  expect between(front, behind(79)) == :too_unlike and between(front, behind(80)) is :bands(_)
  expect between(front, behind(181)) == :too_unlike and between(front, behind(180)) is :bands(_)
}

test "the spacing that's named is rounded down, either way round" {
  expect describe(Fence { ..front, spacing: 104 }, behind(50))
    == "5 m and 6 m: too unlike for broad bands. A spacing of 104 cm at 5 m looks like 124 cm at 6 m."
  expect describe(front, Fence.new(30)).ends_with("120 cm at 30 m looks like 20 cm at 5 m.")

  // At 6 m, these look like 400.8 cm and 402 cm.
  expect describe(Fence { ..front, spacing: 334 }, behind(50))
    .ends_with("334 cm at 5 m looks like 400 cm at 6 m.")
  expect describe(Fence { ..front, spacing: 335 }, behind(50))
    .ends_with("50 cm at 6 m looks like 41 cm at 5 m.")
}

test "the spacing that the line says to match can be set, and mends the pair" (
  near_spacing: fence.Spacing,
  far_spacing: fence.Spacing,
) {
  for index, far in road.distances {
    for near in road.distances[..index] {
      var pair = [
        Fence { ..Fence.new(near), spacing: near_spacing },
        Fence { ..Fence.new(far), spacing: far_spacing },
      ]

      if between(pair[0], pair[1]) is not :too_unlike { continue }
      line = describe(pair[0], pair[1])
      words = line.words().list()
      ["like", named, "cm", "at", place, "m."] =
        words.last_items(6) else panic("it names no spacing")
      edit matched =
        pair.first_where(fence => place == "{fence.distance}") else panic("no fence is there")
      number = named.to_int() else panic("that's no number")
      matched.spacing =
        fence.Spacing.of(number) else panic("no fence can have a spacing of {number} cm")
      expect between(pair[0], pair[1]) is not :too_unlike | :too_fine
    }
  }
}

// Measures the bands that are really seen. It sums the daylight on the horizon as a wave of this
// length, and returns the wave's strength and how far right its crest is, in radians.
fn daylight_wave(far: Fence, position: road.Position, columns: Int) -> (F64, F64) {
  var cosines = 0.0, sines = 0.0
  for column in 0..columns {
    sight = Sight { position, column, row: 0 }
    if front.spot_on(sight) is none and far.spot_on(sight) is none {
      angle = (360.0 * F64(column) / F64(columns)).to_radians()
      cosines += angle.cos()
      sines += angle.sin()
    }
  }

  ((cosines * cosines + sines * sines).sqrt() / F64(columns), sines.atan2(cosines))
}

test "the bands on the screen are as wide as is said, and move that way" {
  far = behind(each(90, 96, 100, 108, 114, 135, 150))
  :bands(bands) = between(front, far) else panic("no bands")
  (strength, before) = daylight_wave(far, 1000, bands.columns)
  (_, after) = daylight_wave(far, 1100, bands.columns)
  expect strength > 0.08

  // Pickets move left.
  shift = (after - before).sin()
  expect bands.drift == if shift < 0.0 { :along } else if shift > 0.0 { :backward } else { :still }
}
