import shading { vec2 }
import ./lattice { extent }

fn expect_a_safe_lob(start: Vec2, height: F32, pond: Vec2) {
  var booster = Booster { at: start, height, fuel: 0 }
  ditch = Ditch { cause: :dry_tank, from: booster, pond }
  for tick in 1..=20 * 60 {
    next = ditch.booster_after(F32(tick) / 60)
    expect next.height > 0 or next.at == pond

    // It flies all the way there, and doesn't jump.
    expect (next.at - booster.at).length() < 1.2 and (next.height - booster.height).abs() < 1
    booster = next
  }

  expect booster.at == pond and booster.height.is_near(-9, 0.01)
}

test "a lob reaches a pond that's right below, or at the far corner of the moor" {
  expect_a_safe_lob(extent * F32(each(0, 0.01, 0.3, 1)), F32(each(0, 2, 30)), vec2(0, 0))
}

test "a lob from anywhere clears the sheep" (start: (u8, u8), height: u8, pond: (u8, u8)) {
  expect_a_safe_lob(
    vec2(F32(start.0), F32(start.1)) / 255 * extent,
    F32(height) / 8,
    vec2(F32(pond.0), F32(pond.1)) / 255 * extent,
  )
}
