// The ground, frosty or green.
import shading { Rgb, Vec2, floor, fract, mix, noise, rgb, saturate, sin, smoothstep, vec2 }
import ./dawn { Dawn, sunlight }
import ./land { away_from_sun }
import ./turf { Turf }

const sedge: Rgb = rgb(0.15, 0.22, 0.33)
const hoarfrost: Rgb = rgb(0.34, 0.48, 0.72)
const heather: Rgb = rgb(0.21, 0.17, 0.33)
const cropped: Rgb = rgb(0.17, 0.2, 0.06)
const lush: Rgb = rgb(0.075, 0.37, 0.055)
const irresistible: Rgb = rgb(0.26, 0.66, 0.05)

pub fn color_at(at: Vec2, turf: Turf, dawn: Dawn) -> Rgb {
  terrain = dawn.land.at(at)
  roughness = 1 - terrain.flatness
  tussock = tussock_at(at)
  facing_sun = 0.8 + (tussock_at(at + away_from_sun * 0.3) - tussock) * 3 * roughness
  blades = (noise(at.rotate(away_from_sun) * 6) - 0.5) * dawn.detail(0.17)

  rime = saturate(terrain.frost + blades * 0.6 + mix(tussock - 0.5, 0.6, terrain.flatness))
  frozen =
    sedge.mix(hoarfrost, rime).mix(heather, terrain.heather * saturate(0.3 + tussock - blades))

  sod = turf.at(at + (tussock - 0.5) * 2 + blades * 0.7)
  surface = frozen.mix(grass_color(sod.lushness) * (0.5 + tussock + blades * 0.8), sod.thaw)
  sparkle = glitter(at, dawn) * terrain.sunshine * (1 - sod.thaw)
  surface * dawn.light_on_ground(at, facing_sun) + sunlight * sparkle
}

fn grass_color(lushness: F32) -> Rgb {
  cropped.mix(lush, smoothstep(0, 0.45, lushness)).mix(irresistible, smoothstep(0.5, 1, lushness))
}

fn tussock_at(at: Vec2) -> F32 { (noise(at * 0.45) + noise(at.rotate(vec2(0.8, 0.6)))) / 2 }

// Here and there, a crystal of frost catches the sun for a moment.
fn glitter(at: Vec2, dawn: Dawn) -> F32 {
  luck = noise((at * 3).map(floor))
  twinkle = smoothstep(0.985, 1, sin(luck * 900 + dawn.time * 0.4))
  twinkle * smoothstep(0.22, 0.05, ((at * 3).map(fract) - 0.5).length()) * dawn.detail(0.2)
}
