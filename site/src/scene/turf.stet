// The pasture as the GPU sees it: a square grid that eases toward what the rules say.
import gpu
import graphics { Grid }
import shading { Vec2, exp, mix, saturate, vec2 }
import ../rules/lattice { cell_at, cell_count, extent }
import ../rules/pasture { Pasture, sweetest }

const columns = 416
const rows = 265

// Both run from 0 to 1. `thaw` outlasts the grass, and leaves a mark where each trail has been.
pub data Sod { lushness: F32, thaw: F32 }
pub Sod is vector

pub type Turf { sods: Grid<Sod> }

pub fn Turf.new() -> Turf {
  Turf { sods: Grid.filled(columns, rows, Sod { lushness: 0, thaw: 0 }) }
}

pub fn Turf.follow(edit self, pasture: Pasture, seconds: F32) {
  var lushness = List.filled(cell_count, F32(0))
  for cell, tuft in pasture.tufts { lushness[cell] = F32(tuft.grass) / sweetest }

  (wanted, ease) = (gpu.Buffer.of(lushness), 1 - exp(-5 * seconds))
  @sods.update((x, y, edit sod) => {
    cell = cell_at((vec2(F32(x), F32(y)) + 0.5) / vec2(columns, rows) * extent)
    sod.lushness = mix(sod.lushness, wanted.items()[cell], ease)
    sod.thaw = max(sod.thaw - seconds / 90, saturate(sod.lushness * 6))
  })
}

pub fn Turf.at(self, point: Vec2) -> Sod {
  @sods.sample(point / extent, (a, b, t) => a + (b - a) * t)
}
