// Rowans that have kept their autumn leaves.
import shading { Quad, Rgb, Rgba, Vec2, direction, noise, random, rgb, saturate, sin, sqrt }
import ../rules/moor { Moor }
import ./dawn { Dawn }
import ./shadows { Shadow }

const boughs_per_tree = 16
const crown_radius: F32 = 3.2

// Turning by this much each time spreads the boughs evenly around the trunk.
const golden_angle: F32 = 2.4

const russet: Rgb = rgb(0.22, 0.05, 0.035)
const amber: Rgb = rgb(0.7, 0.3, 0.05)

// `height` runs from 0 at the edge of the crown to 1 at its top.
pub data Bough { trunk: Vec2, at: Vec2, radius: F32, height: F32 }

pub fn boughs_of(moor: Moor) -> List<Bough> {
  List.filled_by(moor.trees.size * boughs_per_tree, k => {
    trunk = moor.trees[k / boughs_per_tree]
    height = F32(k % boughs_per_tree + 1) / boughs_per_tree
    reach = sqrt(1 - height) * crown_radius * (0.75 + random(k) * 0.4)
    at = trunk + direction(F32(k) * golden_angle) * reach
    Bough { trunk, at, radius: 1 + random(-k) * 0.6, height }
  })
}

pub fn shadows_of(moor: Moor) -> List<Shadow> {
  moor.trees.map(trunk => Shadow.of(trunk, 0.6, 0, 6))
    + boughs_of(moor).map(bough => Shadow.of(bough.at, bough.radius, 5, 6 + bough.height * 4))
}

pub fn Bough.quad(self) -> Quad { Quad.square(@at, @radius * 1.5) }

pub fn Bough.color_at(self, at: Vec2, dawn: Dawn) -> Rgba {
  leaves = noise(at * 3.2 + @at * 7 + sin(dawn.time * 1.3 + @at.x) * 0.2)
  bulge = (at - @at) / (@radius * (0.7 + leaves * 0.6))
  light = dawn.light_on_top(at, bulge * 0.8 + (at - @trunk) / crown_radius * 0.4)
  (russet.mix(amber, saturate(@height * 0.5 + leaves - bulge.length() * 0.45)) * light).with_alpha(
    dawn.coverage((bulge.length() - 1) * @radius)
  )
}
