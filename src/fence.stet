// One row of pickets, which runs beside the road for the whole lap.
import ./paint { Paint, Spot }
import ./pigment { Pigment }
import ./road { Distance, Pixels, Sight }

pub const min_spacing = 2
pub const max_spacing = 400
pub const min_height = 20
pub const max_height = 500
pub const max_lean = 100
pub const max_openness = 50

// A gap is measured in sixtieths of the spacing, so that a half, a third and so on to a sixth are
// all exact. Saved files spell this number out.
pub const full_openness = 60

// From the start of one picket to the start of the next.
pub type Spacing = Int where min_spacing <= it <= max_spacing
pub type Height = Int where min_height <= it <= max_height

// How far a picket's top is ahead of its foot, as a percentage of its height.
pub type Lean = Int where -max_lean <= it <= max_lean

// The gap's share of the spacing, out of `full_openness`.
pub type Openness = Int where 0 <= it <= max_openness

pub data Fence {
  distance: Distance,
  spacing: Spacing,
  height: Height,
  openness: Openness = 30,
  lean: Lean = 0,
  paint: Paint = :plain(:white),
}

// A white fence that looks the same size from the road at any distance.
pub fn Fence.new(distance: Distance) -> Fence {
  Fence { distance, spacing: 4 * distance, height: road.eye_height + 10 * distance }
}

pub fn Fence.gap(self) -> Int { @spacing * @openness / full_openness }

// The window's columns only meet the fence at every `step` centimeters of its spacing, so anything
// narrower can slip between all of them at once.
pub fn Fence.may_flash(self) -> Bool {
  step = @spacing.gcd(@distance)
  @spacing - @gap() < step or 0 < @gap() < step
}

// Returns where the line of sight meets a picket, or none if it gets past the fence.
pub fn Fence.spot_on(self, sight: Sight) -> Spot? {
  height = sight.height(@distance)
  if not (0 <= height < @height) { return none }

  // Follow the lean down to the ground, where each spacing is a gap and then a picket.
  foot = road.wrap(sight.along(@distance) - (height * @lean).floor_div(100))
  across = foot % @spacing - @gap()
  if across < 0 or height >= @top(across) { return none }
  Spot { picket: foot / @spacing, height }
}

pub fn Fence.pigment_at(self, spot: Spot) -> Pigment {
  @paint.pigment_at(spot, road.lap / @spacing)
}

// Whether this row of the window is below the pickets' points, which begin at their edges.
pub fn Fence.is_full_width_at(self, row: Pixels) -> Bool {
  road.height_of_row(row, @distance) < @top(0)
}

// How tall the fence has to be for its pickets to have their full width at this row.
pub fn Fence.least_height_to_fill(self, row: Pixels) -> Int {
  point_height = @height - @top(0)
  road.height_of_row(row, @distance) + 1 + point_height
}

// How tall a picket is, this far across it. Pickets are pointed, unless they're boards that touch.
fn Fence.top(self, across: Int) -> Int {
  require 0 <= across < max_spacing

  if @openness == 0 { return @height }
  width = @spacing - @gap()
  @height - (2 * across + 1 - width).abs() / 2
}

// How much one key press changes a setting.
pub type Step = Int where -10 <= it <= 10

pub type Adjustment = spacing(Step) | openness(Step) | lean(Step) | height(Step) | repaint

// Like a dial, each setting stops at the end of its range.
pub fn Fence.adjust(edit self, adjustment: Adjustment) {
  match adjustment {
    :spacing(step) => @spacing = (@spacing + step).clamp(min_spacing, max_spacing)
    :openness(step) => @openness = (@openness + step).clamp(0, max_openness)
    :lean(step) => @lean = (@lean + step).clamp(-max_lean, max_lean)
    :height(step) => @height = (@height + step).clamp(min_height, max_height)
    :repaint => @paint = @paint.next()
  }
}
