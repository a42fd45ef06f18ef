// The hills and the heather, which are worked out once for each moor and kept in a texture.
import gpu
import graphics { Sampler, Texture }
import shading { Camera2d, Rgba, Vec2, mix, noise, random, rgba, smoothstep, transparent, vec2 }
import ../rules/lattice { extent }
import ../rules/moor { Moor, boundary_distance, flat_radius }

// The way that shadows fall. The sun is rising in the east.
pub const away_from_sun: Vec2 = vec2(-0.93, 0.37)

// The texture reaches this far beyond the moor, into the mist.
const border: F32 = 100

pub type Land { texture: Texture }

// Each of these runs from 0 to 1.
pub data Terrain { sunshine: F32, heather: F32, flatness: F32, frost: F32 }

pub fn Land.new(moor: Moor) -> Land {
  flats = gpu.Buffer.of(moor.flats.map(flat => flat.center))
  shift = vec2(random(moor.seed), random(moor.seed +% 1)) * 900
  texture = graphics.create_texture_by_drawing(
    768,
    576,
    transparent,
    (edit pass) => {
      pass.camera = Camera2d { top_left: vec2(-border, -border), size: extent + 2 * border }
      pass.fill_with_alpha(:replace, pixel => texel_at(pixel.position_2d(), shift, flats.items()))
    },
    sampler: Sampler { repeats: false, mipmaps: false },
  )

  Land { texture }
}

pub fn Land.at(self, point: Vec2) -> Terrain {
  texel = @texture.sample((point + border) / (extent + 2 * border))
  Terrain { sunshine: texel.r, heather: texel.g, flatness: texel.b, frost: texel.a }
}

// Each moor is cut from a different part of one endless landscape, which `shift` chooses.
fn texel_at(point: Vec2, shift: Vec2, flats: [Vec2]) -> Rgba {
  var from_flat: F32 = 1000
  for flat in flats {
    from_flat = min(from_flat, (point - flat).length() - flat_radius)
  }

  here = point + shift
  sunshine = mix(sunshine_at(here), 0.7, smoothstep(16, 0, from_flat) * 0.8)
  patches = noise(here * 0.035) * 0.55 + noise(here * 0.13) * 0.3 + noise(here * 0.5) * 0.15
  ungrazed = smoothstep(-1, 4, boundary_distance(point)) * 0.17
  heather = smoothstep(0.56, 0.7, patches + ungrazed) * smoothstep(3, 12, from_flat)
  frost = noise(here * 0.06 + 40) * 0.6 + noise(here * 0.3) * 0.4
  rgba(sunshine, heather, smoothstep(0.8, -0.8, from_flat), frost)
}

// The sun is so low that it hardly reaches the slopes that face away from it.
fn sunshine_at(point: Vec2) -> F32 {
  mix(0.13, 1, smoothstep(-0.15, 0.17, height_at(point + away_from_sun) - height_at(point)))
}

fn height_at(point: Vec2) -> F32 {
  turned = point.rotate(vec2(0.8, 0.6))
  noise(turned * 0.011) * 19 + noise(point * 0.027) * 7.5 + noise(turned * 0.08) * 0.8
}
