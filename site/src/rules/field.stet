// The sheep and the grass together. Nothing here knows that there is a booster, or a siren.
import random
import ./crowding { Crowding }
import ./flock { Flock, Sheep, head_count }
import ./gateway { Gateway, is_stopped_by }
import ./lattice { Cell, cell_count, strides }
import ./moor { Moor }
import ./pasture { Pasture, Percent, Sweetness }
import ./reasons { all_have_reasons, has_reason, is_next_door }
import ./scent { Scent, drift_from, is_true_to, scent_of }

// The grass grows, and its smell spreads, once in each round.
pub const ticks_per_round = 16

// A sheep that smells grass looks up this often, and one that doesn't hardly ever does.
const keen_ticks = 4
const idle_ticks = 32
const ticks_per_stride = 16

// A step toward grass is worth this much elbow room.
const appetite = 6

// A sheep that's no more crowded than this has all the room that it wants.
const comfortable = 13

// `tally` counts the sheep through the farmer's gate. It makes no difference to them.
// `shut_at` is the tick on which that gate was shut.
pub type Field {
  pub readonly flock: Flock,
  pub readonly pasture: Pasture,
  pub readonly scent: Scent,
  pub readonly tick: Size = 0,
  pub readonly farmers_gateway: Gateway,
  pub readonly tally: Int = 0,
  pub readonly shut_at: Size? = none,
  crowding: Crowding,
  drift: Set<Cell> = Set(),
  rests_until: List<Size>,
  luck: u32,
}
  // The crowding that a sheep feels comes from where the sheep really are.
  claim @crowding.is_of(@flock.places)
  // The smell that it follows comes from the grass that's really there, and not through a shut
  // gate.
  claim is_true_to(@scent, @pasture, @flock, barrier(@farmers_gateway, @shut_at))

pub fn Field.new(moor: Moor) -> Field {
  claim every cell in 0..cell_count {
    result.flock.occupants[cell] == :barred or moor.open_cells().has(cell)
  }

  flock = Flock.turn_out(scattered(moor.open_cells(), moor.seed))
    else panic("a moor has room for twice as many sheep")

  Field {
    crowding: Crowding.of(flock.places),
    flock,
    pasture: Pasture(),
    scent: List.filled(cell_count, i16(0)),
    farmers_gateway: moor.farmers_gateway(),
    rests_until: List.filled(head_count, 0),
    luck: moor.seed,
  }
}

// Puts first one cell for each sheep, chosen evenly from all over the moor, but in no pattern.
fn scattered(open: [Cell], seed: u32) -> List<Cell> {
  claim every cell in result { open.has(cell) }

  var rng = random.new(seed), chosen = List<Cell>()
  for sheep in 0..head_count {
    (first, next) = (sheep * open.size / head_count, (sheep + 1) * open.size / head_count)
    chosen.push(open[first + rng.below(next - first)])
  }

  chosen + open
}

// What neither a sheep nor a smell can cross, once the farmer's gate is shut. It isn't a method,
// since a Field's claims have to hold at each call of one, and this is needed to mend a stale
// scent.
fn barrier(gateway: Gateway, shut_at: Size?) -> Gateway? {
  if shut_at is none { none } else { gateway }
}

// Shuts the farmer's gate for good. Any smell that had come through it is gone at once.
pub fn Field.shut_gate(edit self) {
  claim @shut_at is not none
  claim identical(self, Field { ..old self, shut_at: @shut_at, scent: @scent })
  claim if old @shut_at is not none { identical(self, old self) }

  if @shut_at is not none { return }
  @shut_at = @tick
  @scent = scent_of(@pasture, @flock, barrier(@farmers_gateway, @shut_at), @drift)
}

// A sixtieth of a second.
pub fn Field.step(edit self) {
  claim @flock.keeps_bars_of(old @flock) and @tick == old @tick + 1
  claim all_have_reasons(@scent, (old @flock).places, @flock.places)
  claim @tally == old @tally + @farmers_gateway.passages((old @flock).places, @flock.places)
  claim if @shut_at is not none {
    @tally == old @tally and @farmers_gateway.lets_none_through((old @flock).places, @flock.places)
  }

  claim every cell, _ in @pasture.tufts { (old @pasture).tufts.has(cell) }
  claim every cell in 0..cell_count {
    @pasture.sweetness_in(cell) <= (old @pasture).sweetness_in(cell)
  }

  @tick += 1
  if @tick % ticks_per_round == 0 {
    @pasture.age(@flock)
    @scent = scent_of(@pasture, @flock, barrier(@farmers_gateway, @shut_at), @drift)
  }

  idle_turn = @tick % idle_ticks
  for sheep in @tick % keen_ticks..head_count by keen_ticks {
    // Those whose turn is still to come haven't moved.
    invariant every other in sheep..head_count {
      @flock.places[other] == (old @flock).places[other]
    }

    invariant @tally == old @tally + @farmers_gateway.passages((old @flock).places, @flock.places)

    looks_up = sheep % idle_ticks == idle_turn or @scent[@flock.places[sheep]] > 0
    if looks_up and @rests_until[sheep] <= @tick { @give_turn(sheep) }
  }
}

// This is the only place where a sheep moves.
fn Field.give_turn(edit self, sheep: Sheep) {
  spec earlier = (old @flock).places
  spec others = earlier[..sheep] + earlier[sheep + 1..]
  claim has_reason(@scent, others, earlier[sheep], @flock.places[sheep])
  claim every other in 0..head_count { other == sheep or @flock.places[other] == earlier[other] }

  claim @flock.keeps_bars_of(old @flock)
  claim @tally == old @tally + @farmers_gateway.passage(earlier[sheep], @flock.places[sheep])
  claim if @shut_at is not none {
    @farmers_gateway.passage(earlier[sheep], @flock.places[sheep]) == 0
  }

  @luck = @luck *% 1_664_525 +% 1_013_904_223
  here = @flock.places[sheep]
  next = @best_step(here, @luck) else return
  @flock.walk(sheep, next)
  @crowding.follow(here, next)
  @tally += @farmers_gateway.passage(here, next)
  @rests_until[sheep] = @tick + ticks_per_stride
}

spec fn Field.feels_better(self, from: Cell, to: Cell) -> Bool {
  is_next_door(from, to) and (@scent[to] > @scent[from] or @crowding.relief(from, to) > 0)
}

// Four bits of `luck` go to each direction. They sway the choice among steps that are worth taking.
fn Field.best_step(self, from: Cell, luck: u32) -> Cell? {
  claim if result is some(to) { @flock.is_free(to) and @feels_better(from, to) }
  claim if result is some(to) {
    not is_stopped_by(barrier(@farmers_gateway, @shut_at), from, to)
  }

  var best: Cell? = none, best_worth = 0
  for k, stride in strides {
    to = Cell(from + stride)
    if not @flock.is_free(to) { continue }
    worth = @appeal(from, to)
    if worth <= 0 or is_stopped_by(barrier(@farmers_gateway, @shut_at), from, to) { continue }

    swayed = worth * (6 + Int((luck >> (8 + 4 * k)) & 15))
    if swayed > best_worth { (best, best_worth) = (to, swayed) }
  }

  best
}

fn Field.appeal(self, from: Cell, to: Cell) -> Int {
  hunger = (Int(@scent[to]) - @scent[from]).clamp(-1, 1) * appetite
  has_room = max(@crowding.at(from), @crowding.at(from) - @crowding.relief(from, to)) <= comfortable
  if has_room { hunger } else { hunger + @crowding.relief(from, to) }
}

// No grass grows on a wall or in a pond.
pub fn Field.thaw(edit self, cells: [Cell], warmth: Sweetness, throttle: Percent) {
  claim identical(@flock, old @flock)

  for cell in cells {
    if @flock.occupants[cell] is not :barred { @pasture.thaw(cell, warmth, throttle) }
  }
}

// From now on, any grass in these cells can be smelled by the nearest sheep, however far off they
// are.
pub fn Field.waft(edit self, cells: [Cell]) {
  @drift = drift_from(cells, @flock, barrier(@farmers_gateway, @shut_at))
}

// Keeps the sheep out of these cells from now on. It never moves or covers one.
pub fn Field.bar(edit self, cells: [Cell]) {
  claim @flock.places == (old @flock).places and @flock.keeps_bars_of(old @flock)
  claim every cell in cells {
    (old @flock).has_sheep_in(cell) or @flock.occupants[cell] == :barred
  }

  @flock.bar(cells)
}
