// Ponds, which have the dawn sky in them and ice around their edges.
import shading { Quad, Rgb, Rgba, Vec2, noise, rgb, smoothstep, vec2 }
import ../rules/moor { Pond }
import ./dawn { Dawn }
import ./land { away_from_sun }

const deep_sky: Rgb = rgb(0.025, 0.085, 0.2)
const pink_sky: Rgb = rgb(0.75, 0.3, 0.36)
const gold_sky: Rgb = rgb(1.7, 0.85, 0.38)
const ice: Rgb = rgb(0.42, 0.55, 0.78)
const peat: Rgb = rgb(0.035, 0.035, 0.07)

pub fn quad(pond: Pond) -> Quad { Quad.square(pond.center, pond.radius + 3) }

pub fn color_at(at: Vec2, pond: Pond, dawn: Dawn) -> Rgba {
  shore = pond.shore_distance(at) + (noise(at * 0.6) - 0.5) * 0.6
  ripple = noise(at * vec2(0.35, 1.5) + vec2(dawn.time * 0.3, dawn.time * 0.5)) - 0.5
  cloud = noise(at * vec2(0.05, 0.16) + vec2(dawn.time * 0.02, ripple * 0.3)) - 0.5
  eastward = (pond.center - at).dot(away_from_sun) / pond.radius * 0.45 + cloud + ripple * 0.16
  water = deep_sky
    .mix(pink_sky, smoothstep(-0.15, 0.8, eastward))
    .mix(gold_sky, smoothstep(0.45, 1.1, eastward))

  shelf = 0.6 + noise(at * 0.2) * 2.4
  iced = water.mix(ice, dawn.coverage(-shore - shelf) * (0.45 + noise(at * 2) * 0.3))
  iced.mix(peat, dawn.coverage(-shore)).with_alpha(smoothstep(1.3, 0.3, shore))
}
