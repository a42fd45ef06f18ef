// The frosty ground.
import shading { Rgb, Vec2, floor, fract, noise, rgb, saturate, sin, smoothstep, vec2 }
import ./dawn { Dawn, sunlight }
import ./land { away_from_sun }

const sedge: Rgb = rgb(0.15, 0.22, 0.33)
const hoarfrost: Rgb = rgb(0.34, 0.48, 0.72)
const heather: Rgb = rgb(0.21, 0.17, 0.33)

pub fn color_at(at: Vec2, dawn: Dawn) -> Rgb {
  terrain = dawn.land.at(at)
  roughness = 1 - terrain.flatness
  tussock = tussock_at(at)
  facing_sun = 0.8 + (tussock_at(at + away_from_sun * 0.3) - tussock) * 3 * roughness
  blades = (noise(at.rotate(away_from_sun) * 6) - 0.5) * dawn.detail(0.17)

  rime = saturate(terrain.frost + blades * 0.6 + terrain.flatness * 0.6)
  frozen =
    sedge.mix(hoarfrost, rime).mix(heather, terrain.heather * saturate(0.3 + tussock - blades))
  frozen * dawn.light_on_ground(at, facing_sun) + sunlight * (glitter(at, dawn) * terrain.sunshine)
}

fn tussock_at(at: Vec2) -> F32 { (noise(at * 0.45) + noise(at.rotate(vec2(0.8, 0.6)))) / 2 }

// Here and there, a crystal of frost catches the sun for a moment.
fn glitter(at: Vec2, dawn: Dawn) -> F32 {
  luck = noise((at * 3).map(floor))
  twinkle = smoothstep(0.985, 1, sin(luck * 900 + dawn.time * 0.4))
  twinkle * smoothstep(0.22, 0.05, ((at * 3).map(fract) - 0.5).length()) * dawn.detail(0.2)
}
