// What the booster looks like: a sooty hull, four legs, two grid fins and a flame.
import gpu
import graphics { RenderPass }
import shading {
  Quad, Rgb, Rgba, Vec2, abs, noise, rgb, saturate, sin, smoothstep, sqrt, step, vec2,
}
import ../rules/legs { feet }
import ./dawn { Dawn, firelight, skylight, sunlight }
import ./pose { Pose, hull_length, hull_radius, leg_height, raised, tilt }
import ./quads { draw_all }
import ./shadows { Shadow }
import ./shapes { from_stroke }

const paint: Rgb = rgb(0.85, 0.87, 0.9)
const vermilion: Rgb = rgb(0.8, 0.075, 0.025)
const carbon: Rgb = rgb(0.04, 0.045, 0.065)
const steel: Rgb = rgb(0.3, 0.32, 0.36)

data Strut { from: Vec2, to: Vec2, radius: F32, color: Rgb }

pub fn draw(edit pass: RenderPass, pose: Pose, dawn: Dawn) {
  poses = gpu.Buffer.of([pose])
  draw_struts(edit pass, fins(pose) + feet[..2].flat_map(foot => leg(pose, foot)), dawn)
  draw_all(edit pass, poses, :alpha, flame_quad, (at, _) => flame_at(at, pose, dawn.time))
  draw_all(edit pass, poses, :alpha, hull_quad, (at, _) => hull_at(at, pose, dawn))
  draw_struts(edit pass, feet[2..].flat_map(foot => leg(pose, foot)), dawn)
}

// The shadow is of a shorter drop than the real one, or it would be off the screen.
pub fn shadow(pose: Pose) -> Shadow {
  bottom = max(pose.height, 0) * 0.45
  upright =
    Shadow.of(pose.at, hull_radius * 1.15, bottom, bottom + hull_length + min(pose.height, 0))
  Shadow { ..upright, to: upright.to + pose.tip }
}

fn hull_quad(pose: Pose) -> Quad {
  Quad.stroke(pose.along(0), pose.along(hull_length), hull_radius + 0.5)
}

fn hull_at(at: Vec2, pose: Pose, dawn: Dawn) -> Rgba {
  point = pose.local(at)
  across = point.x / hull_radius

  // A ring around the hull looks like an ellipse, which sags by this much toward the viewer.
  sag = sqrt(saturate(1 - across * across)) * hull_radius * 0.7 / tilt
  meters = point.y + sag
  past_ends = max(max(pose.waterline(), 0) - meters, point.y - sag - hull_length) * tilt
  edge = max(abs(point.x) - hull_radius, past_ends)

  side = livery(across, meters)
    * (light_around(across) + firelight * (pose.burn * smoothstep(7, 0, meters)))
  inside = carbon * light_around(-across) * 0.7
  top = steel.mix(inside, dawn.coverage((abs(point.y - hull_length) - sag) * tilt + 0.22))
  lit = side.mix(top, dawn.coverage((hull_length - meters) * tilt))
  (carbon * 0.6).mix(lit, dawn.coverage(edge + 0.1)).with_alpha(dawn.coverage(edge))
}

fn livery(across: F32, meters: F32) -> Rgb {
  if meters < 1.8 or meters > 21.5 { return carbon }
  if 12 < meters < 19.5 or 10.2 < meters < 11 { return vermilion }
  soot = smoothstep(12, 0, meters) * (0.5 + noise(vec2(across * 6, meters * 0.2)) * 0.5)
  paint.mix(carbon, soot)
}

// The light on a tube, from its west side at -1 to its east side at 1.
fn light_around(across: F32) -> Rgb {
  skylight * (0.85 + across * 0.25) + sunlight * smoothstep(-0.35, 0.75, across)
}

// A leg lies up along the hull, and swings out and down for a landing.
fn leg(pose: Pose, foot: Vec2) -> List<Strut> {
  if pose.height < 0 { return [] }
  outward = foot.normalize_or_zero() * vec2(1, 0.7) * hull_radius
  (stowed, planted) = (pose.along(7) + outward, raised(pose.at + foot, pose.height))
  toe = stowed.mix(planted, pose.legs_out) + outward * (sin(pose.legs_out * 3.14) * 1.5)
  [
    Strut { from: toe - vec2(0.1, 0), to: toe, radius: 0.2 + pose.legs_out * 0.3, color: carbon },
    Strut { from: pose.along(5) + outward, to: toe, radius: 0.13, color: steel },
    Strut { from: pose.along(0.8) + outward, to: toe, radius: 0.27, color: carbon * 1.5 },
  ]
}

fn fins(pose: Pose) -> List<Strut> {
  sideways = (pose.along(1) - pose.along(0)).normalize_or_zero().perpendicular()
  var bars = List<Strut>()
  for k in 0..3 {
    middle = pose.along(21.5 + F32(k))
    bars.push(Strut {
      from: middle - sideways * 3.3,
      to: middle + sideways * 3.3,
      radius: 0.12,
      color: carbon,
    })
  }

  for k in -6..=6 {
    out = sideways * (F32(k) * 0.55)
    bars.push(Strut {
      from: pose.along(21.5) + out,
      to: pose.along(23.5) + out,
      radius: 0.1,
      color: carbon,
    })
  }

  bars
}

fn draw_struts(edit pass: RenderPass, struts: [Strut], dawn: Dawn) {
  draw_all(edit pass, gpu.Buffer.of(struts), :alpha, Strut.quad, (at, it) => it.color_at(at, dawn))
}

fn Strut.quad(self) -> Quad { Quad.stroke(@from, @to, @radius + 0.2) }

fn Strut.color_at(self, at: Vec2, dawn: Dawn) -> Rgba {
  offset = from_stroke(at, @from, @to)
  (@color * light_around(offset.x / @radius)).with_alpha(dawn.coverage(offset.length() - @radius))
}

fn flame_quad(pose: Pose) -> Quad { Quad.stroke(pose.along(0), pose.along(-18), 3) }

// The flame spreads as it nears the ground, and stops short of any wool. It reaches the ground only
// just before touchdown, when there can't be a sheep below.
fn flame_at(at: Vec2, pose: Pose, time: F32) -> Rgba {
  point = pose.local(at)
  full_length = 7 + pose.burn * 12
  length = min(full_length, leg_height + max(pose.height - 1.5, 1.5))
  down = saturate(-point.y / length)
  lick = noise(vec2(point.x * 1.6, point.y * 0.45 + time * 17))
  width = (0.9 + down * (4.2 - length / full_length * 2)) * sqrt(1 - down) * (0.7 + lick * 0.55)

  heat = saturate(1 - abs(point.x) / max(width, 0.001)) * (1 - down * down) * step(point.y, 0)
  color = rgb(2.2, 0.22, 0.02).mix(rgb(4, 2.8, 1.3), heat.powi(3))
  color.with_alpha(smoothstep(0, 0.22, heat) * saturate(pose.burn * 4))
}
