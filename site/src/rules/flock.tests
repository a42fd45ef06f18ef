// Sheep number n stands in cell n, and the ten cells after the last of them are free.
fn in_a_row() -> Flock {
  Flock.turn_out(List.filled_by(head_count + 10, k => Cell(k))) else panic("they all fit")
}

test "a flock needs a cell for every sheep, and a cell that's listed twice counts once" {
  expect Flock.turn_out(List.filled_by(head_count, k => Cell(k))) is not none
  expect Flock.turn_out(List.filled_by(head_count, k => Cell(max(k, 1)))) is none
}

test "a sheep that walks leaves its old cell free" {
  var flock = in_a_row()
  flock.walk(7, 50_003)
  expect flock.is_free(7) and flock.occupants[50_003] == :sheep(7)
}

test "a cell can't be barred while a sheep is in it" {
  var flock = in_a_row()
  flock.bar([49_999, 50_000])
  expect flock.occupants[49_999..50_002] == [:sheep(49_999), :barred, :nobody]
}
