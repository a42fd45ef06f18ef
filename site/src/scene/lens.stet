// The last touches to the whole picture: mist, the sun's glare, and a film's soft highlights.
import graphics { RenderPass, Texture }
import shading { Rgb, Vec2, exp, noise, rgb, saturate, smoothstep, vec2 }
import ../rules/moor { boundary_distance }
import ./dawn { Dawn }

const cold_mist: Rgb = rgb(0.3, 0.33, 0.56)
const warm_mist: Rgb = rgb(1.15, 0.72, 0.55)

pub fn develop(edit pass: RenderPass, picture: Texture, dawn: Dawn) {
  pass.camera = dawn.view
  pass.fill(pixel => color_at(picture.sample(pixel.uv).rgb(), pixel.position_2d(), pixel.uv, dawn))
}

fn color_at(scene: Rgb, at: Vec2, uv: Vec2, dawn: Dawn) -> Rgb {
  sunward = smoothstep(1.3, 0, (uv - vec2(1.05, 0.1)).length())
  misted = scene.mix(cold_mist.mix(warm_mist, sunward), mist_at(at, dawn.time))
  vignette = 1.08 - (uv - 0.5).length_squared() * 0.55
  ((misted + warm_mist * (sunward.powi(3) * 0.1)) * vignette).map(film_curve)
}

// Wisps drift over the moor, and thicken beyond its wall until they hide everything.
fn mist_at(at: Vec2, time: F32) -> F32 {
  drifted = at * vec2(0.012, 0.03) + vec2(time * 0.02, 0)
  wisps = noise(drifted) * 0.65 + noise(drifted * 3.1 + vec2(time * 0.02, 7)) * 0.35
  beyond = smoothstep(0, 85, boundary_distance(at) + (wisps - 0.5) * 50)
  saturate(smoothstep(0.55, 0.9, wisps) * 0.16 + beyond)
}

fn film_curve(light: F32) -> F32 { (1 - exp(max(light, 0) * -1.9)).pow(1.45) }
