// The light, which every shader shares so that the moor looks like one place.
import graphics { Texture }
import shading { Camera2d, Rgb, Vec2, mix, noise, rgb, saturate, smoothstep, vec2 }
import ../rules/lattice { extent }
import ./land { Land, away_from_sun }
import ./pose { Pose }

pub const skylight: Rgb = rgb(0.3, 0.37, 0.62)
pub const sunlight: Rgb = rgb(1.9, 1.1, 0.3)
pub const firelight: Rgb = rgb(3.2, 0.75, 0.02)

const last_of_the_night: Rgb = rgb(0.3, 0.27, 0.6)
const rose: Rgb = rgb(0.68, 0.33, 0.44)
const first_gold: Rgb = rgb(1.25, 0.58, 0.22)

// `pixel` is the width of one of the screen's pixels, in meters.
pub data Dawn { land: Land, shadows: Texture, view: Camera2d, rocket: Pose, time: F32, pixel: F32 }

pub fn Dawn.light_on_ground(self, at: Vec2, catches: F32) -> Rgb {
  shade = @shade_at(at).x
  @light(at, catches * (1 - shade * 0.9)) * (1 - shade * 0.1)
}

// `bulge` runs from zero at the top of a round thing to a unit vector at its edge.
pub fn Dawn.light_on_sheep(self, at: Vec2, bulge: Vec2) -> Rgb {
  @light_on_dome(at, bulge, @shade_at(at).y)
}

// The same for something that stands clear of the shadows.
pub fn Dawn.light_on_top(self, at: Vec2, bulge: Vec2) -> Rgb { @light_on_dome(at, bulge, 0) }

fn Dawn.light_on_dome(self, at: Vec2, bulge: Vec2, shade: F32) -> Rgb {
  catches = saturate(0.62 - bulge.dot(away_from_sun) * 0.62) * (1 - shade)
  @light(at, catches) * (1.05 - min(bulge.length_squared(), 1) * 0.25 - shade * 0.25)
}

fn Dawn.shade_at(self, at: Vec2) -> Vec2 {
  @shadows.sample((at - @view.top_left) / @view.size).rg()
}

// The light on a surface that catches this share of the sun.
fn Dawn.light(self, at: Vec2, catches: F32) -> Rgb {
  @sky_over(at) + sunlight * (@land.at(at).sunshine * catches) + firelight * @rocket.firelight(at)
}

// From high enough to see the whole moor, the sunrise can be seen crossing it, in long rays.
fn Dawn.sky_over(self, at: Vec2) -> Rgb {
  height = smoothstep(230, 410, @view.size.x)
  if height <= 0 { return skylight }

  from_sun = at - (extent / 2 - away_from_sun * 330)
  rays = noise(vec2(away_from_sun.cross(from_sun) / max(from_sun.length(), 1) * 17, 3))
  risen = smoothstep(560, 90, from_sun.length()) * mix(0.55, 1.2, rays)
  sky = last_of_the_night
    .mix(rose, smoothstep(0, 0.5, risen))
    .mix(first_gold, smoothstep(0.35, 1, risen))
  skylight.mix(sky, height)
}

// How much of a pixel a shape covers, from the distance to its edge, which is negative inside it.
pub fn Dawn.coverage(self, distance: F32) -> F32 { saturate(0.5 - distance / @pixel) }

// Fades out a pattern of this size as it becomes too small to draw.
pub fn Dawn.detail(self, meters: F32) -> F32 { saturate(meters / @pixel - 0.6) }
