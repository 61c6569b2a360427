// The frames that the user is drawing, and where their pen is.
import ./flipbook { Drawing, Flipbook }
import ./pigment { Pigment }

pub type Column = Int where 0 <= it < flipbook.width
pub type Row = Int where 0 <= it < flipbook.height
pub type Step = Int where -1 <= it <= 1

pub type Sketchpad {
  pub readonly frames: Flipbook,
  pub readonly page: Size = 0,
  pub readonly x: Column = flipbook.width / 2,
  pub readonly y: Row = 1,
  pub readonly ink: Pigment = :white,
  pub readonly is_pen_down: Bool = false,
}
  // The pad is always open at a frame that exists.
  claim @page < @frames.size

pub type Stroke =
  | move(Step, Step)
  | toggle_dot
  | toggle_pen
  | next_ink
  | turn_page(Step)
  | add_frame
  | remove_frame
  | clear_frame

pub type Refusal = too_many_frames | only_frame

pub fn Sketchpad.of(take frames: Flipbook) -> Sketchpad { Sketchpad { frames } }

pub fn Sketchpad.apply(edit self, stroke: Stroke) {
  match stroke {
    :move(across, down) => {
      @x = (@x + across).floor_mod(flipbook.width)
      @y = (@y + down).floor_mod(flipbook.height)
      if @is_pen_down { @set_dot(@ink) }
    }
    :toggle_dot => @set_dot(if @frames[@page].dots[@y][@x] == @ink { :black } else { @ink })
    :toggle_pen => {
      @is_pen_down = not @is_pen_down
      if @is_pen_down { @set_dot(@ink) }
    }
    :next_ink => @ink = Pigment.all[(Int(@ink) + 1) % Pigment.all.size]
    :turn_page(step) => @page = (@page + step).floor_mod(@frames.size)
    :add_frame => {
      if @frames.size == flipbook.max_frames { fail Refusal.too_many_frames }
      @frames.insert(@page + 1, @frames[@page])
      @page += 1
    }
    :remove_frame => {
      if @frames.size == 1 { fail Refusal.only_frame }
      _ = @frames.remove(@page)
      @page = max(@page - 1, 0)
    }
    :clear_frame => @frames[@page] = Drawing {}
  }
}

// Brings back earlier frames, with the pen where they were changed. The ink stays as it was chosen,
// and the pen may be lifted but is never put down.
pub fn Sketchpad.go_back_to(edit self, earlier: Sketchpad) {
  self = Sketchpad { ..earlier, ink: @ink, is_pen_down: @is_pen_down and earlier.is_pen_down }
}

fn Sketchpad.set_dot(edit self, pigment: Pigment) { @frames[@page].dots[@y][@x] = pigment }

pub fn Refusal.explanation(self) -> Text {
  match self {
    :too_many_frames => "More than {flipbook.max_frames} frames won't fit: the slits would be too far apart to make a picture."
    :only_frame => "That's the only frame. Press c to clear it."
  }
}
