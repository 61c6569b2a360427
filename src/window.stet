// The view from the window. It follows from the fences and the road position alone.
import colors { Color, rgb }
import extra/tui { Frame, Style }
import ./country
import ./road { Position, Sight }
import ./roadside { Roadside }

pub fn color_seen(roadside: Roadside, sight: Sight) -> Color uses nothing {
  // The color is that of the nearest picket that's in the way, or the country's if none is.
  claim if every fence in roadside.fences { fence.spot_on(sight) is none } {
    result == country.color_seen(sight)
  }

  claim every fence in roadside.fences {
    is_in_view = every other in roadside.fences {
      other.distance >= fence.distance or other.spot_on(sight) is none
    }

    if is_in_view and fence.spot_on(sight) is some(spot) {
      result == country.through_haze(fence.pigment_at(spot).color, fence.distance)
    }
  }

  hit = roadside.nearest(sight) else return country.color_seen(sight)
  fence = roadside.fences[hit.index]
  country.through_haze(fence.pigment_at(hit.spot).color, fence.distance)
}

// The line of sight through the upper half of a cell. The horizon is two fifths of the way up.
fn sight_through(frame: Frame, position: Position, column: Int, row: Int) -> Sight {
  rows_of_sky = frame.rows - frame.rows * 2 / 5
  Sight { position, column: column - frame.columns / 2, row: 2 * (rows_of_sky - row) - 1 }
}

pub fn draw(edit frame: Frame, roadside: Roadside, position: Position, has_color: Bool)
    uses nothing {
  for row in 0..frame.rows {
    for column in 0..frame.columns {
      sight = sight_through(frame, position, column, row)
      upper = color_seen(roadside, sight)
      lower = color_seen(roadside, Sight { ..sight, row: sight.row - 1 })
      if not has_color {
        frame.put(column, row, character(upper, lower), Style {})
        continue
      }

      background = on_terminal(lower)
      if upper == lower {
        frame.put(column, row, " ", Style { background })
      } else {
        frame.put(column, row, "▀", Style { color: on_terminal(upper), background })
      }
    }
  }
}

// A cell on a terminal with no colors. Any ink is light and paper is dark, and a dot may fill just
// half of a cell, so a light half always shows beside a dark one.
fn character(upper: Color, lower: Color) -> Str {
  match (shade(upper), shade(lower)) {
    ("▓" | "█", " " | ".") => "▀"
    (" " | ".", "▓" | "█") => "▄"
    (":", " " | ".") => "'"
    (" " | ".", ":") => ","
    (whole, _) => whole
  }
}

// A character that's as bright as the color.
fn shade(color: Color) -> Str {
  match max(color.red(), max(color.green(), color.blue())) {
    0..=89 => " "
    90..=139 => "."
    140..=174 => ":"
    175..=209 => "▓"
    else => "█"
  }
}

pub fn on_terminal(color: Color) -> tui.Color { :rgb(color.red(), color.green(), color.blue()) }
