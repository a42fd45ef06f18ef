// Ponds, which have the dawn sky in them and ice around their edges.
import shading { Quad, Rgb, Rgba, Vec2, abs, exp, noise, rgb, saturate, sin, smoothstep, vec2 }
import ../rules/moor { Pond }
import ./dawn { Dawn, firelight }
import ./land { away_from_sun }

const shallows: Rgb = rgb(0.02, 0.07, 0.1)
const blue_sky: Rgb = rgb(0.04, 0.13, 0.3)
const pink_sky: Rgb = rgb(0.7, 0.32, 0.36)
const gold_sky: Rgb = rgb(1.7, 0.85, 0.38)
const ice: Rgb = rgb(0.42, 0.55, 0.78)
const peat: Rgb = rgb(0.05, 0.06, 0.11)

pub fn quad(pond: Pond) -> Quad { Quad.square(pond.center, pond.radius + 3) }

pub fn color_at(at: Vec2, pond: Pond, dawn: Dawn) -> Rgba {
  shore = pond.shore_distance(at) + (noise(at * 0.6) - 0.5) * 0.6
  water = shallows.mix(reflection(at, pond, dawn), smoothstep(1, -8, shore))

  shelf = 0.3 + noise(at * 0.17) * 3.2 + noise(at * 0.9) * 0.6
  cracks = smoothstep(0.04, 0, abs(noise(at.rotate(away_from_sun) * 0.6) - 0.5))
  whiteness = 0.25 + smoothstep(-shelf, 0, shore) * 0.5 + cracks * 0.2
  iced = water.mix(ice, dawn.coverage(-shore - shelf) * whiteness)
  iced.mix(peat, dawn.coverage(-shore)).with_alpha(smoothstep(1.3, 0.1, shore))
}

fn reflection(at: Vec2, pond: Pond, dawn: Dawn) -> Rgb {
  rings = rings_at(at, dawn)
  ripple = noise(at * vec2(0.35, 1.5) + vec2(0.3, 0.5) * dawn.time) - 0.5 + rings
  cloud = noise(at * vec2(0.05, 0.16) + vec2(dawn.time * 0.02, ripple * 0.3)) - 0.5
  glow = (pond.center - at).dot(away_from_sun) / pond.radius * 0.45 + cloud * 0.8 + ripple * 0.2
  sky = blue_sky.mix(pink_sky, smoothstep(-0.2, 0.7, glow)).mix(gold_sky, smoothstep(0.35, 1, glow))
  sky
    + ice * saturate(rings * 0.5 - 0.1)
    + firelight * (dawn.rocket.firelight(at) * saturate(0.25 + ripple * 0.4))
}

// Rings spread from under the flame, or from a booster that's bobbing in the water.
fn rings_at(at: Vec2, dawn: Dawn) -> F32 {
  distance = (at - dawn.rocket.at).length()
  stirring = saturate(-dawn.rocket.height / 5 + 0.2)
    + dawn.rocket.burn * smoothstep(25, 8, dawn.rocket.height)
  sin(distance * 2 - dawn.time * 4) * exp(-distance / 8) * stirring * 1.2
}
