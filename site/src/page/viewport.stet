// Which part of the table the canvas shows.
import shading { Camera2d, Vec2, vec2 }
import extra/gestures { Motion }
import extra/zoomable/zoom { Extent, Zoom, drawn_at, point_at }
import ../land/grid

// The bowl and a little of the cloth are this many plots across.
const span = 116.0
pub const closest = 8.0

// `width` and `height` are the canvas's, in the page's pixels, and papers lie on a `margin` at each
// side of it.
pub data Viewport { width: F64 = 1, height: F64 = 1, margin: F64 = 0, lens: Zoom = Zoom.new() }

// The size of the span with no zoom. It fits the canvas, and the soup fits between the margins.
fn Viewport.whole(self) -> F64 {
  min(min(@width, @height), (@width - 2 * @margin) * span / F64(2 * grid.radius))
}

fn Viewport.across(self) -> Extent { Extent.new(@width, @whole()) }

fn Viewport.down(self) -> Extent { Extent.new(@height, @whole()) }

pub fn Viewport.follow(edit self, motion: Motion) {
  (across, down) = (@across(), @down())
  @lens.follow(motion, across, down, closest)
}

pub fn Viewport.center_on(edit self, place: Vec2, least_scale: F64 = 1) {
  share = (place / span + 0.5).to_f64()
  @lens = Zoom.new(max(@lens.scale, least_scale), share.x, share.y)
}

pub fn Viewport.place_at(self, x: F64, y: F64) -> Vec2 {
  share = vec2(
    F32(point_at(x, @lens.x, @lens.scale, @across())),
    F32(point_at(y, @lens.y, @lens.scale, @down())),
  )
  (share - 0.5) * span
}

pub fn Viewport.pixel_of(self, place: Vec2) -> (F64, F64) {
  share = (place / span + 0.5).to_f64()
  (
    drawn_at(share.x, @lens.x, @lens.scale, @across()),
    drawn_at(share.y, @lens.y, @lens.scale, @down()),
  )
}

pub fn Viewport.camera(self) -> Camera2d {
  top_left = @place_at(0, 0)
  Camera2d { top_left, size: @place_at(@width, @height) - top_left }
}
