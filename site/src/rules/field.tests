import shading { Vec2, vec2 }
import ./helpers { walled_moor }
import ./lattice { cells_within, center_of }
import ./layout { lay_out }

fn Field.run(edit self, seconds: Int) {
  for _ in 0..seconds * 60 { @step() }
}

fn Field.sheep_within(self, center: Vec2, radius: F32) -> Int {
  cells_within(center, radius).count(cell => @flock.has_sheep_in(cell))
}

// Thaws a stripe at about the speed of a low pass.
fn Field.paint(edit self, from: Vec2, way: Vec2, seconds: Int) {
  for tick in 0..seconds * 60 {
    @thaw(cells_within(from + way * (F32(tick) / 6), 6), 9000, 40)
    @step()
  }
}

test "with no grass, sheep find elbow room and then will not move" {
  var field = Field(walled_moor())
  turned_out = field.flock.places
  field.run(20)
  settled = field.flock.places
  field.run(3)
  expect settled != turned_out and field.flock.places == settled
}

test "sheep pack onto a patch of grass, and spread out again once it's gone" {
  var field = Field(walled_moor())
  patch = vec2(100, 100)
  expect field.sheep_within(patch, 6) < 70

  field.paint(patch, vec2(0, 0), 1)
  field.run(8)
  packed = field.sheep_within(patch, 6)
  expect packed > 105

  // They stop once no single step gains any room, so a gentle heap is left.
  field.run(50)
  expect field.pasture.tufts.is_empty() and field.sheep_within(patch, 6) < packed * 4 / 5
}

test "a trail draws the sheep out of a fold, through its gate" {
  moor = lay_out(1, 2)
  fold = moor.flats[0]
  var field = Field(moor)
  expect field.sheep_within(fold.center, 14) > 300

  field.paint(fold.center - fold.facing * 6, fold.facing, 10)
  field.run(10)
  expect field.sheep_within(fold.center, 14) < 60
}

test "the crowding that sheep feel keeps up with where they are" {
  var field = Field(walled_moor())
  field.paint(vec2(180, 126), vec2(1, 0), 5)
  expect field.crowding == Crowding.of(field.flock.places)
}

test "the smell keeps up with the grass as it's thawed, eaten and frozen, and ends with it" {
  var field = Field(walled_moor())
  field.paint(vec2(180, 126), vec2(1, 0), 5)
  expect field.scent.any(strength => strength > 0)
  for _ in 0..55 {
    expect field.scent == scent_of(field.pasture, field.flock, none, Set())
    field.run(1)
  }

  expect field.scent.all(strength => strength == 0)
}

fn Field.sheep_in_the_east(self) -> Int { @flock.places.count(cell => center_of(cell).x > 200) }

test "where the farmer's gate is the only way through, the tally is what the far side has gained" {
  var field = Field(walled_moor())
  at_first = field.sheep_in_the_east()
  field.paint(vec2(160, 126), vec2(1, 0), 9)
  field.run(6)
  expect field.tally > 200 and field.tally == field.sheep_in_the_east() - at_first

  field.paint(vec2(250, 126), vec2(-1, 0), 11)
  field.run(25)
  expect field.tally < 0 and field.tally == field.sheep_in_the_east() - at_first
}

test "sheep that get past by another gap aren't in the tally" {
  moor = walled_moor()
  var field = Field(Moor { ..moor, stones: moor.stones.filter(stone => not (50 < stone.y < 62)) })
  field.run(20)
  (at_first, tally) = (field.sheep_in_the_east(), field.tally)
  field.paint(vec2(160, 56), vec2(1, 0), 9)
  expect field.sheep_in_the_east() > at_first + 40 and field.tally == tally
}

test "a gate that's shut on a river of sheep moves none of them, and none gets through after" {
  set_time_limit(2m)
  var field = Field(walled_moor())
  field.paint(vec2(160, 126), vec2(1, 0), 8)
  (flock, tally, in_the_east) = (copy field.flock, copy field.tally, field.sheep_in_the_east())
  expect field.sheep_within(vec2(200, 126), 4) > 30

  field.shut_gate()
  expect field.flock == flock
  for (from, way) in [(vec2(180, 126), vec2(1, 0)), (vec2(230, 126), vec2(-1, 0))] {
    field.paint(from, way, 8)
    expect field.tally == tally and field.sheep_in_the_east() == in_the_east
  }
}

test "the smell that had come through the gate is gone as soon as it's shut" {
  var field = Field(walled_moor())
  field.paint(vec2(192, 126), vec2(0, 0), 2)
  expect cells_within(vec2(204, 126), 3).all(cell => field.scent[cell] > 0)
  field.shut_gate()
  expect cells_within(vec2(204, 126), 3).all(cell => field.scent[cell] == 0)
}

test "shutting the farmer's gate leaves another gap open" {
  moor = walled_moor()
  var field = Field(Moor { ..moor, stones: moor.stones.filter(stone => not (50 < stone.y < 62)) })
  field.shut_gate()
  at_first = field.sheep_in_the_east()
  field.paint(vec2(160, 56), vec2(1, 0), 9)
  expect field.sheep_in_the_east() > at_first + 40 and field.tally == 0
}
