// Signs over the picture, which say how many sheep are in each ring, and point the way to any ring
// or farmer's gate that can't be seen. Places here are in pixels, from the window's top left.
import shading { Camera2d, Vec2, vec2 }
import ./rules/mission { Mission }
import ./rules/moor { flat_radius }

// The most room that each kind of sign takes, with a margin. hud/signposts.css has to agree.
const pointer_size: Vec2 = vec2(120, 34)
const tag_size: Vec2 = vec2(40, 22)

pub type Subject = ring(sheep: Int) | farmers_gate

// `way` runs from the sign to a subject that's out of sight.
pub data Sign { subject: Subject, at: Vec2, way: Vec2? }

pub data Area { center: Vec2, size: Vec2 }

fn Area.has(self, point: Vec2) -> Bool { ((point - @center) / @size).max_abs_component() < 0.5 }

pub fn signs_for(mission: Mission, view: Camera2d, window: Vec2, panels: [Area]) -> List<Sign> {
  if mission.phase is not :flying { return [] }
  scale = window / view.size
  subjects = [(Subject.farmers_gate, mission.moor.farmers_gateway().middle)]
    + mission.moor.flats.map(flat => {
      (Subject.ring(mission.sheep_within(flat.center, flat_radius)), flat.center)
    })

  var signs = List<Sign>(), taken = List<Area>()
  taken.extend(panels)
  for (subject, place) in subjects {
    target = (place - view.top_left) * scale
    is_in_sight = Area { center: window / 2, size: window }.has(target)
      and not panels.any(panel => panel.has(target))
    if is_in_sight and subject is :farmers_gate { continue }

    wanted = if is_in_sight {
      Area { center: target - vec2(0, flat_radius * scale.y + tag_size.y / 2), size: tag_size }
    } else {
      Area { center: on_the_way_to(target, window), size: pointer_size }
    }

    at = nearest_room(wanted, window, taken) else continue
    signs.push(Sign { subject, at, way: if is_in_sight { none } else { target - at } })
    taken.push(Area { ..wanted, center: at })
  }

  signs
}

// Where the line from the middle of the window to a point leaves it, if it does.
fn on_the_way_to(target: Vec2, window: Vec2) -> Vec2 {
  offset = target - window / 2
  window / 2 + offset / max((offset / (window / 2)).max_abs_component(), 1)
}

// The nearest place in the window where an area overlaps nothing. If it has to move, that's up
// against the edge of something.
fn nearest_room(wanted: Area, window: Vec2, taken: [Area]) -> Vec2? {
  start = wanted.center.max(wanted.size / 2).min(window - wanted.size / 2)
  barred = taken.map(area => Area { ..area, size: area.size + wanted.size })
  corners =
    barred.flat_map(area => [area.center - area.size / 2 - 0.5, area.center + area.size / 2 + 0.5])
  stops = corners + [start]
  allowed = Area { center: window / 2, size: window - wanted.size + 1 }
  stops
    .flat_map(across => stops.map(down => vec2(across.x, down.y)))
    .filter(spot => allowed.has(spot) and not barred.any(area => area.has(spot)))
    .min_by(spot => (spot - start).length())
}
