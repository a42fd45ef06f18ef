test "the whole moor fits in a window of any shape, without being stretched" {
  aspect = F32(each(0.45, 1.0, 1.6, 3.0))
  view = Camera.whole_moor(aspect).view(aspect)
  expect (view.size.x / view.size.y).is_near(aspect, 0.001)
  expect (extent / view.size).max_abs_component().is_near(1, 0.001)
}

test "pulling back runs from a close-up to the whole moor" {
  near = Camera { center: vec2(100, 50), span: 100 }
  expect near.pulled_back(-1, 1).span == 40 and near.pulled_back(0, 1) == near
  expect near.pulled_back(1, 1) == Camera.whole_moor(1)
}
