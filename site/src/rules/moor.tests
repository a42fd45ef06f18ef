import shading { vec2 }

test "ground is flat only if the whole footprint is inside one of the rings" {
  flats = [vec2(100, 100), vec2(300, 50)].map(center => Flat {
    center,
    facing: vec2(1, 0),
    is_fold: center.x < 200,
  })

  moor = Moor { seed: 1, wind: vec2(0, 0), flats }
  (center, way) = (each(flats).center, direction(F32(each(0..6))))
  expect [F32(0), 6.4, 6.6, 12].map(meters => moor.is_flat(center + way * meters, 4.5))
    == [true, true, false, false]
}
