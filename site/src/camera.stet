// Which part of the moor is on the screen.
import shading { Camera2d, Vec2, sqrt, vec2 }
import ./rules/lattice { extent }

// `span` is the side, in meters, of a square with the same area as the view. So a tall window shows
// as many sheep as a wide one.
pub data Camera { center: Vec2, span: F32 }

// `aspect` is the window's width over its height.
pub fn Camera.whole_moor(aspect: F32) -> Camera {
  Camera { center: extent / 2, span: max(extent.x / sqrt(aspect), extent.y * sqrt(aspect)) }
}

pub fn Camera.view(self, aspect: F32) -> Camera2d {
  size = vec2(sqrt(aspect), 1 / sqrt(aspect)) * @span
  Camera2d { top_left: @center - size / 2, size }
}
