import gpu
import graphics { Blend, RenderPass }
import shading { Quad, Rgba, Vec2, vec2 }

const corners: [Vec2; 6] = [
  vec2(-1, -1), vec2(1, -1), vec2(-1, 1), vec2(-1, 1), vec2(1, -1), vec2(1, 1),
]

// Like `draw_quads`, except that `color` is given a place on the moor. The quads are one long list
// of triangles, since some GPUs are slow to draw fifty thousand tiny instances.
pub fn draw_all<T: Plain>(
  edit pass: RenderPass,
  items: gpu.Buffer<T>,
  blend: Blend,
  place: pure fn(T) -> Quad,
  color: pure fn(Vec2, T) -> Rgba,
) {
  view = copy pass.camera
  pass.draw(
    :triangles,
    items.size * corners.size,
    1,
    blend,
    (vertex, _) => {
      item = items.items()[u32(vertex) / 6]
      (quad, corner) = (place(item), corners[u32(vertex) % 6])
      at = quad.center + quad.across * corner.x + quad.down * corner.y
      some((view.project(at), (at, item)))
    },
    (_, (at, item), _) => color(at, item),
  )
}
