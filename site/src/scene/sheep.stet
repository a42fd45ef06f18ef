// What a sheep looks like from above.
import gpu
import graphics { RenderPass }
import shading {
  Quad, Rgb, Rgba, Vec2, abs, direction, fract, mix, noise, rgb, saturate, sin, smoothstep, vec2,
}
import ./bodies { Body }
import ./dawn { Dawn, skylight }
import ./quads { draw_all }
import ./shadows { Shadow }
import ./shapes { oval }
import ./turf { Turf }

const cream: Rgb = rgb(0.95, 0.88, 0.8)
const oatmeal: Rgb = rgb(0.78, 0.68, 0.56)
const soot: Rgb = rgb(0.06, 0.05, 0.06)
const red_dye: Rgb = rgb(0.85, 0.2, 0.2)
const blue_dye: Rgb = rgb(0.15, 0.4, 0.85)
const grass_glow: Rgb = rgb(0.25, 0.8, 0.1)

// Half the length and width of a fleece.
const fleece_size: Vec2 = vec2(0.7, 0.53)

// All the heads come last, so that they show even in a crush.
pub fn draw(edit pass: RenderPass, flock: gpu.Buffer<Body>, turf: Turf, dawn: Dawn) {
  draw_all(edit pass, flock, :alpha, fleece_quad, (at, body) => fleece_at(at, body, turf, dawn))
  draw_all(edit pass, flock, :alpha, head_quad, (at, body) => head_at(at, body, dawn))
}

pub fn draw_shadows(edit pass: RenderPass, flock: gpu.Buffer<Body>) {
  draw_all(edit pass, flock, :max, shadow_quad, (at, body) => shadow(body).shade_at(at))
}

// Another random number from 0 to 1 for each `salt`.
fn quirk(body: Body, salt: F32) -> F32 { fract(body.nature * salt) }

fn build(body: Body) -> F32 { 0.9 + quirk(body, 37) * 0.2 }

// A point as the sheep sees it: x is toward its nose.
fn local(body: Body, at: Vec2) -> Vec2 {
  offset = (at - body.at) / build(body)
  vec2(offset.dot(body.facing), body.facing.cross(offset))
}

fn shadow(body: Body) -> Shadow { Shadow.of(body.at, 0.5, 0, 0.75) }

fn shadow_quad(body: Body) -> Quad { shadow(body).quad() }

fn fleece_quad(body: Body) -> Quad {
  size = fleece_size * 1.4
  Quad { center: body.at, across: body.facing * size.x, down: body.facing.perpendicular() * size.y }
}

fn fleece_at(at: Vec2, body: Body, turf: Turf, dawn: Dawn) -> Rgba {
  waddle = sin(dawn.time * 13 + body.nature * 300) * body.pace * 0.14
  point = local(body, at).rotate(direction(waddle))
  curls = (noise(point * 6.5 + body.nature * 200) - 0.5) * dawn.detail(0.2)
  from_middle = (point / fleece_size).length() - curls * 0.2

  bulge = (at - body.at).normalize_or_zero() * from_middle
  lit = wool_at(point, body) * (1 + curls * 0.25) * dawn.light_on_sheep(at, bulge)

  // Grass throws its color up onto the wool, so that a trail shows even when it's solid sheep.
  glow = saturate(turf.at(at).lushness * 1.7)
    * mix(0.5 - dawn.detail(0.08) * 0.35, 0.9, saturate(from_middle).powi(3))
  lit.mix(lit * grass_glow, glow).with_alpha(dawn.coverage((from_middle - 1) * fleece_size.y))
}

// There's the odd black sheep, and some have a farmer's dab of dye on the rump.
fn wool_at(point: Vec2, body: Body) -> Rgb {
  if body.nature < 0.008 { return soot * 1.6 }
  wool = cream.mix(oatmeal, quirk(body, 91).powi(3))
  dye = if body.nature < 0.93 { red_dye } else { blue_dye }
  dab = smoothstep(0.22, 0.1, (point + vec2(0.25, 0)).length())
  if body.nature > 0.86 { wool.mix(dye, dab * 0.7) } else { wool }
}

fn head_quad(body: Body) -> Quad {
  Quad.square(body.at + body.facing * (0.7 * build(body)), 0.52)
}

fn head_at(at: Vec2, body: Body, dawn: Dawn) -> Rgba {
  chewing = sin(dawn.time * (6 + quirk(body, 53) * 3) + body.nature * 90) * 0.07
  gazing = sin(dawn.time * 0.4 + body.nature * 700).powi(5) * 0.5
  point = (local(body, at) - vec2(0.5, 0)).rotate(direction((chewing + gazing) * (1 - body.pace)))

  skull = oval(point - vec2(0.22, 0), vec2(0.28, 0.21 - point.x * 0.1))
  ears = oval(vec2(point.x - 0.17 + abs(point.y) * 0.2, abs(point.y) - 0.27), vec2(0.065, 0.12))
  topknot = dawn.coverage(oval(point + vec2(0.02, 0), vec2(0.12, 0.14)))
  face = if quirk(body, 17) < 0.12 { oatmeal * 0.5 } else { soot }

  // From far off, fifty thousand black heads would only look like grit.
  lit = face.mix(wool_at(point, body), topknot) * dawn.light_on_sheep(at, Vec2.zero())
  lit.with_alpha(dawn.coverage(min(skull, ears)) * (0.35 + 0.65 * dawn.detail(0.25)))
}

// Draws a sheep in a pool of shade, between the quivering arcs that a cartoonist would give it.
pub fn draw_scratching(edit pass: RenderPass, one: gpu.Buffer<Body>, turf: Turf, dawn: Dawn) {
  draw_all(edit pass, one, :alpha, quiver_quad, (at, body) => quiver_at(at, body, dawn))
  draw(edit pass, one, turf, dawn)
}

fn quiver_quad(body: Body) -> Quad { Quad.square(body.at, 2.8) }

fn quiver_at(at: Vec2, body: Body, dawn: Dawn) -> Rgba {
  point = local(body, at)
  arcs = max(abs(abs(point.length() - 0.98) - 0.12) - 0.04, abs(point.x + 0.15) - 0.4)
  halo = smoothstep(2.5, 0.9, point.length()) * 0.85
  (skylight * 0.1).mix(cream * 2, dawn.coverage(arcs))
    .with_alpha(max(dawn.coverage(arcs), halo) * (1 - body.pace))
}
