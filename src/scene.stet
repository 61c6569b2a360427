// Ready-made roadsides, each of which shows off one effect.
import ./fence { Fence, Lean, Spacing }
import ./flipbook
import ./paint { Paint }
import ./road { Distance }
import ./roadside { Roadside }
import ./slicer

pub table Scene | key: Char {
  ripples       | '1'
  backward      | '2'
  swell         | '3'
  leaning       | '4'
  gull          | '5'
  hidden        | '6'
}

pub fn Scene.roadside(self) -> Roadside {
  match self {
    :ripples => Roadside.of([pickets(8, 32), pickets(16, 72)])
    :backward => Roadside.of([pickets(8, 36), pickets(10, 40)])
    :swell => Roadside.of([pickets(6, 36), pickets(12, 72, paint: :rainbow)])
    :leaning => Roadside.of([
      pickets(8, 32, paint: :plain(:yellow)),
      pickets(10, 45, lean: 15, paint: :plain(:yellow)),
    ])
    :gull => animation(flipbook.gull, 0)
    :hidden => animation(flipbook.heart, 5)
  }
}

fn pickets(
  distance: Distance,
  spacing: Spacing,
  lean: Lean = 0,
  take paint: Paint = :plain(:white),
) -> Fence {
  Fence { ..Fence.new(distance), spacing, lean, paint }
}

// A picture, behind slats whose spacing is off by `error`.
fn animation(frames: flipbook.Flipbook, error: fence.Step) -> Roadside {
  var fit = slicer.fit(6, 12, frames) catch _ { panic("6 m and 12 m fit two frames or more") }
  fit.near.adjust(:spacing(error))
  Roadside.of([fit.near, fit.far])
}
