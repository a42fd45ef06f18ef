// The light, which every shader shares so that the moor looks like one place.
import shading { Rgb, Vec2, rgb, saturate }
import ./land { Land }

pub const skylight: Rgb = rgb(0.3, 0.37, 0.62)
pub const sunlight: Rgb = rgb(1.35, 0.82, 0.34)

// `pixel` is the width of one of the screen's pixels, in meters.
pub data Dawn { land: Land, time: F32, pixel: F32 }

// The light on a surface that catches this share of the sun.
pub fn Dawn.light(self, at: Vec2, catches: F32) -> Rgb {
  skylight + sunlight * (@land.at(at).sunshine * catches)
}

// How much of a pixel a shape covers, from the distance to its edge, which is negative inside it.
pub fn Dawn.coverage(self, distance: F32) -> F32 { saturate(0.5 - distance / @pixel) }

// Fades out a pattern of this size as it becomes too small to draw.
pub fn Dawn.detail(self, meters: F32) -> F32 { saturate(meters / @pixel - 0.6) }
