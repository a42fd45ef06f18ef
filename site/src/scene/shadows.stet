// Dawn's long shadows. They're all drawn first, into one texture, whose red is the shade on the
// ground and whose green is the shade on the sheep's backs.
import gpu
import graphics { RenderPass }
import shading { Quad, Rgba, Vec2, rgba, saturate, smoothstep }
import ./land { away_from_sun }
import ./quads { draw_all }
import ./shapes { from_stroke }

// A shadow is this many times as long as the thing that casts it is tall.
const stretch: F32 = 1.9

// A stroke with round ends. `tallness` is 1 if it falls on the sheep too.
pub data Shadow { from: Vec2, to: Vec2, radius: F32, tallness: F32 }

// The shadow of something upright that stands, or hovers, over `at`.
pub fn Shadow.of(at: Vec2, radius: F32, bottom: F32, top: F32) -> Shadow {
  Shadow { from: cast(at, bottom), to: cast(at, top), radius, tallness: saturate(top - 1) }
}

// Where the shadow of a point falls.
fn cast(at: Vec2, height: F32) -> Vec2 { at + away_from_sun * (height * stretch) }

pub fn draw(edit pass: RenderPass, shadows: gpu.Buffer<Shadow>) {
  draw_all(edit pass, shadows, :max, Shadow.quad, (at, shadow) => shadow.shade_at(at))
}

pub fn Shadow.quad(self) -> Quad { Quad.stroke(@from, @to, @radius * 1.2) }

pub fn Shadow.shade_at(self, at: Vec2) -> Rgba {
  shade = smoothstep(1.2, 0.7, from_stroke(at, @from, @to).length() / @radius)
  rgba(shade, shade * @tallness, 0, 0)
}
