// Dry stone walls, and the wooden gates that hang in them.
import shading {
  Quad, Rgb, Rgba, Vec2, clamp, direction, mix, noise, random, rgb, sin, smoothstep, sqrt, vec2,
}
import ../rules/mission { Mission }
import ../rules/moor { Gate, Moor, stone_radius }
import ./dawn { Dawn }
import ./shadows { Shadow }
import ./shapes { from_stroke }

const slate: Rgb = rgb(0.07, 0.085, 0.13)
const frosted: Rgb = rgb(0.25, 0.3, 0.4)
const timber: Rgb = rgb(0.42, 0.13, 0.06)

// `grain` is the way that it's turned.
pub data Stone { at: Vec2, grain: Vec2, radius: F32, color: Rgb }

// Dark footings, with two rows of smaller stones on top of them, and a tall post for each gate.
pub fn stones_of(moor: Moor) -> List<Stone> {
  var stones = moor.stones.map(at => stone(at, stone_radius * 0.9, slate * 0.7))
  for k, at in moor.stones + moor.stones {
    weathered = slate.mix(frosted, 0.15 + random(-k).powi(2) * 0.85)
    stones.push(stone(at + direction(F32(k) * 2.4) * 0.6, 0.42 + random(k) * 0.22, weathered))
  }

  stones + moor.gates.map(gate => stone(gate.hinge, 0.95, frosted))
}

fn stone(at: Vec2, radius: F32, color: Rgb) -> Stone {
  Stone { at, grain: direction(at.x * 7 + at.y * 5), radius, color }
}

pub fn shadows_of(moor: Moor) -> List<Shadow> {
  moor.stones.map(at => Shadow.of(at, 0.8, 0, 1.75))
    + moor.gates.map(gate => Shadow.of(gate.hinge, 0.9, 0, 3.2))
}

pub fn Stone.quad(self) -> Quad { Quad.square(@at, @radius * 1.3) }

// A slab with rounded corners, a flat top and a beveled edge.
pub fn Stone.color_at(self, at: Vec2, dawn: Dawn) -> Rgba {
  point = (at - @at).rotate(@grain) / (vec2(1, 0.75) * @radius)
  grit = noise(at * 4) - 0.5
  from_middle = sqrt((point * point).length()) + grit * 0.2
  bevel = (at - @at).normalize_or_zero() * smoothstep(0.55, 0.9, from_middle)
  lit = @color * (1 + grit * 0.4) * dawn.light_on_top(at, bevel)
  lit.with_alpha(dawn.coverage((from_middle - 1) * @radius))
}

// The halves of all the gates, as they stand just now.
pub fn gates_in(mission: Mission) -> List<Gate> {
  mission.moor.gates.filter(gate => not is_farmers(gate, mission.moor)) + farmers_halves(mission)
}

// An open half is short of half the gap, so it's drawn longer as it swings, until the two meet.
pub fn farmers_halves(mission: Mission) -> List<Gate> {
  (middle, swing) = (mission.moor.farmers_gate().middle, mission.gate_swing())
  mission.moor.gates.filter(gate => is_farmers(gate, mission.moor)).map(gate => {
    (open, shut) = (gate.latch - gate.hinge, middle - gate.hinge)
    turned = open.rotate(direction(open.cross(shut).atan2(open.dot(shut)) * swing))
    Gate { ..gate, latch: gate.hinge + turned * mix(1, shut.length() / open.length(), swing) }
  })
}

fn is_farmers(gate: Gate, moor: Moor) -> Bool {
  moor.farmers_gate().posts().any(post => (post - gate.hinge).length() < 0.01)
}

pub fn gate_quad(gate: Gate) -> Quad { Quad.stroke(gate.hinge, gate.latch, 1.3) }

pub fn gate_at(at: Vec2, gate: Gate, dawn: Dawn) -> Rgba {
  way = (gate.latch - gate.hinge).normalize_or_zero()
  uprights = smoothstep(0.7, 0.9, sin(way.dot(at - gate.hinge) * 5)) * 0.1

  // From far off, it's drawn thicker than it is.
  edge =
    from_stroke(at, gate.hinge, gate.latch).length() - clamp(dawn.pixel * 1.6, 0.24, 0.9) - uprights
  (timber * dawn.light_on_top(at, Vec2.zero())).with_alpha(dawn.coverage(edge))
}
