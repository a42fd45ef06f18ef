// Measures the window and its panels, in pixels, so that the signs can keep clear of them.
import page
import shading { Vec2, vec2 }
import ../signs { Area }

pub fn areas() -> List<Area> {
  [".flight", ".toolbar", ".notice", ".radio", ".actions"].filter_map(panel => {
    page.rect(panel).map(box => {
      size = vec2(F32(box.width), F32(box.height))
      Area { center: vec2(F32(box.x), F32(box.y)) + size / 2, size }
    })
  })
}

pub fn window_size() -> Vec2 {
  (width, height) = Window.size()
  vec2(F32(width), F32(height))
}
