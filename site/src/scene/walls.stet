// Dry stone walls, and the wooden gates that hang in them.
import shading {
  Quad, Rgb, Rgba, Vec2, clamp, direction, mix, noise, random, rgb, sin, smoothstep, sqrt, vec2,
}
import ../rules/mission { Mission }
import ../rules/moor { GateHalf, Moor, stone_radius }
import ./dawn { Dawn }
import ./shadows { Shadow }
import ./shapes { from_stroke }

const slate: Rgb = rgb(0.07, 0.085, 0.13)
const frosted: Rgb = rgb(0.25, 0.3, 0.4)
const timber: Rgb = rgb(0.42, 0.13, 0.06)

// `grain` is the way that it's turned.
pub data Stone { at: Vec2, grain: Vec2, radius: F32, color: Rgb }

// Dark footings, with two rows of smaller stones on top of them, and a tall post for each gate.
pub fn stones_of(moor: Moor) -> List<Stone> {
  var stones = moor.stones.map(at => stone(at, stone_radius * 0.9, slate * 0.7))
  for k, at in moor.stones + moor.stones {
    weathered = slate.mix(frosted, 0.15 + random(-k).powi(2) * 0.85)
    stones.push(stone(at + direction(F32(k) * 2.4) * 0.6, 0.42 + random(k) * 0.22, weathered))
  }

  stones + moor.gate_halves().map(half => stone(half.hinge, 0.95, frosted))
}

fn stone(at: Vec2, radius: F32, color: Rgb) -> Stone {
  Stone { at, grain: direction(at.x * 7 + at.y * 5), radius, color }
}

pub fn shadows_of(moor: Moor) -> List<Shadow> {
  moor.stones.map(at => Shadow.of(at, 0.8, 0, 1.75))
    + moor.gate_halves().map(half => Shadow.of(half.hinge, 0.9, 0, 3.2))
}

pub fn Stone.quad(self) -> Quad { Quad.square(@at, @radius * 1.3) }

// A slab with rounded corners, a flat top and a beveled edge.
pub fn Stone.color_at(self, at: Vec2, dawn: Dawn) -> Rgba {
  point = (at - @at).rotate(@grain) / (vec2(1, 0.75) * @radius)
  grit = noise(at * 4) - 0.5
  from_middle = sqrt((point * point).length()) + grit * 0.2
  bevel = (at - @at).normalize_or_zero() * smoothstep(0.55, 0.9, from_middle)
  lit = @color * (1 + grit * 0.4) * dawn.light_on_top(at, bevel)
  lit.with_alpha(dawn.coverage((from_middle - 1) * @radius))
}

// The halves of all the gates, as they stand just now. The farmer's are drawn last.
pub fn halves_in(mission: Mission) -> List<GateHalf> {
  var halves = List<GateHalf>()
  for index, gate in mission.moor.gates {
    if index != mission.moor.farmers_gate_index { halves.extend(gate.halves) }
  }

  halves + farmers_halves(mission)
}

// An open half is short of half the gap, so it's drawn longer as it swings, until the two meet.
pub fn farmers_halves(mission: Mission) -> List<GateHalf> {
  (gate, swing) = (mission.moor.farmers_gate(), mission.gate_swing())
  gate.halves.map(half => {
    (open, shut) = (half.latch - half.hinge, gate.gateway.middle - half.hinge)
    turned = open.rotate(direction(open.cross(shut).atan2(open.dot(shut)) * swing))
    GateHalf { ..half, latch: half.hinge + turned * mix(1, shut.length() / open.length(), swing) }
  })
}

pub fn half_quad(half: GateHalf) -> Quad { Quad.stroke(half.hinge, half.latch, 1.3) }

pub fn half_at(at: Vec2, half: GateHalf, dawn: Dawn) -> Rgba {
  way = (half.latch - half.hinge).normalize_or_zero()
  uprights = smoothstep(0.7, 0.9, sin(way.dot(at - half.hinge) * 5)) * 0.1

  // From far off, it's drawn thicker than it is.
  edge =
    from_stroke(at, half.hinge, half.latch).length() - clamp(dawn.pixel * 1.6, 0.24, 0.9) - uprights
  (timber * dawn.light_on_top(at, Vec2.zero())).with_alpha(dawn.coverage(edge))
}
