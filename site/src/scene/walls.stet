// Dry stone walls, and the wooden gates that stand open in them.
import shading { Quad, Rgb, Rgba, Vec2, abs, direction, noise, random, rgb, sin, smoothstep }
import ../rules/moor { Gate, Moor, stone_radius }
import ./dawn { Dawn }
import ./shadows { Shadow }

const slate: Rgb = rgb(0.07, 0.085, 0.13)
const lichen: Rgb = rgb(0.26, 0.3, 0.36)
const timber: Rgb = rgb(0.42, 0.13, 0.06)

pub data Stone { at: Vec2, radius: F32, color: Rgb }

// Big footings, with smaller stones on top of them, and a tall post on each side of a gate.
pub fn stones_of(moor: Moor) -> List<Stone> {
  var stones = moor.stones.map(at => Stone { at, radius: stone_radius * 0.85, color: slate * 0.6 })
  for k, at in moor.stones {
    stones.push(Stone {
      at: at + direction(F32(k) * 2.4) * 0.42,
      radius: 0.45 + random(k) * 0.2,
      color: slate.mix(lichen, random(-k).powi(2)),
    })
  }

  stones + moor.gates.map(gate => Stone { at: gate.hinge, radius: stone_radius, color: lichen })
}

pub fn shadows_of(moor: Moor) -> List<Shadow> {
  moor.stones.map(at => Shadow.of(at, 0.8, 0, 1.75))
    + moor.gates.map(gate => Shadow.of(gate.hinge, 0.9, 0, 3.2))
}

pub fn Stone.quad(self) -> Quad { Quad.square(@at, @radius * 1.3) }

pub fn Stone.color_at(self, at: Vec2, dawn: Dawn) -> Rgba {
  bulge = (at - @at) / (@radius * (0.8 + noise(at * 2.5 + @at * 9) * 0.4))
  (@color * dawn.light_on_top(at, bulge)).with_alpha(dawn.coverage((bulge.length() - 1) * @radius))
}

pub fn gate_quad(gate: Gate) -> Quad { Quad.stroke(gate.hinge, gate.latch, 0.5) }

pub fn gate_at(at: Vec2, gate: Gate, dawn: Dawn) -> Rgba {
  way = (gate.latch - gate.hinge).normalize_or_zero()
  uprights = smoothstep(0.7, 0.9, sin(way.dot(at - gate.hinge) * 5)) * 0.1
  edge = abs(way.cross(at - gate.hinge)) - 0.24 - uprights
  (timber * dawn.light_on_top(at, Vec2.zero())).with_alpha(dawn.coverage(edge))
}
