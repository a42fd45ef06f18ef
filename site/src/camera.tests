test "the whole moor fits in a window of any shape, without being stretched" {
  aspect = F32(each(0.45, 1.0, 1.6, 3.0))
  view = Camera.whole_moor(aspect).view(aspect)
  expect (view.size.x / view.size.y).is_near(aspect, 0.001)
  expect (extent / view.size).max_abs_component().is_near(1, 0.001)
}

test "a point in the window is a place on the moor" {
  expect Camera { center: vec2(100, 50), span: 40 }.place_at(vec2(1, 0.25), 4) == vec2(140, 45)
}
