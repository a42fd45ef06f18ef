// The things on a moor that stay where they are.
import gpu
import graphics { RenderPass }
import ../rules/mission { Mission }
import ../rules/moor { Moor, Pond }
import ./dawn { Dawn }
import ./ponds
import ./quads { draw_all }
import ./shadows { Shadow }
import ./trees { Bough }
import ./walls { Stone }

pub type Scenery {
  ponds: gpu.Buffer<Pond>,
  stones: gpu.Buffer<Stone>,
  boughs: gpu.Buffer<Bough>,
  pub readonly shadows: gpu.Buffer<Shadow>,
}

pub fn Scenery.of(moor: Moor) -> Scenery {
  Scenery {
    ponds: gpu.Buffer.of(moor.ponds),
    stones: gpu.Buffer.of(walls.stones_of(moor)),
    boughs: gpu.Buffer.of(trees.boughs_of(moor)),
    shadows: gpu.Buffer.of(walls.shadows_of(moor) + trees.shadows_of(moor)),
  }
}

pub fn Scenery.draw_under_sheep(self, edit pass: RenderPass, dawn: Dawn) {
  draw_all(edit pass, @ponds, :alpha, ponds.quad, (at, pond) => ponds.color_at(at, pond, dawn))
}

pub fn Scenery.draw_over_sheep(self, edit pass: RenderPass, mission: Mission, dawn: Dawn) {
  halves = gpu.Buffer.of(walls.halves_in(mission))
  draw_all(edit pass, halves, :alpha, walls.half_quad, (at, half) => walls.half_at(at, half, dawn))
  draw_all(edit pass, @stones, :alpha, Stone.quad, (at, stone) => stone.color_at(at, dawn))
  draw_all(edit pass, @boughs, :alpha, Bough.quad, (at, bough) => bough.color_at(at, dawn))
}
