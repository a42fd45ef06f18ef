import ./camera { Camera }
import ./rules/helpers { first_moor }
import ./rules/lattice { center_of, extent }

// A phone's panels, which leave little room.
const phone: Vec2 = vec2(360, 640)

const panels: List<Area> = [
  Area { center: vec2(156, 62), size: vec2(296, 108) },
  Area { center: vec2(331, 109), size: vec2(42, 202) },
  Area { center: vec2(180, 542), size: vec2(344, 180) },
]

test "wherever the camera is, each sign is in the window, overlaps nothing and points truly" {
  mission = Mission(first_moor)
  places = [mission.moor.farmers_gateway().middle] + mission.moor.flats.map(flat => flat.center)
  for k in 0..600 {
    center = vec2(F32(k % 20) / 19, F32(k / 20 % 10) / 9) * extent
    view = Camera { center, span: [F32(30), 140, 550][k / 200] }.view(phone.x / phone.y)
    signs = signs_for(mission, view, phone, panels)
    expect signs.count(sign => sign.subject is :ring(_)) == mission.moor.flats.size

    var taken = copy panels
    for n, place in places {
      pixel = (place - view.top_left) / view.size * phone
      can_be_seen = 0 < pixel.x < 360 and 0 < pixel.y < 640 and not panels.any(it => it.has(pixel))
      if n == 0 and can_be_seen { continue }

      sign = signs[taken.size - panels.size]
      expect (sign.subject is :farmers_gate) == (n == 0) and (sign.way is none) == can_be_seen
      if sign.way is some(way) { expect (sign.at + way - pixel).length() < 0.1 }

      size = if can_be_seen { vec2(36, 18) } else { vec2(112, 26) }
      expect ((sign.at - phone / 2) / (phone - size)).max_abs_component() <= 0.5
      expect taken.all(it => ((sign.at - it.center) / (it.size + size)).max_abs_component() > 0.5)
      taken.push(Area { center: sign.at, size })
    }
  }
}

test "a sign counts the sheep in its own ring" {
  mission = Mission(first_moor)
  signs = signs_for(mission, Camera.whole_moor(1).view(1), vec2(600, 600), [])
  expect signs.map(sign => sign.subject) == mission.moor.flats.map(flat => {
    Subject.ring(
      mission.field.flock.places.count(cell => (center_of(cell) - flat.center).length() <= 11)
    )
  })
}
