import ../rules/helpers { Rehearsal, cell, first_moor, northern_flock }
import ../rules/scratch { scratch_in }
import ../rules/survey { MoorNumber, survey }

test "a body catches up with its sheep, and ends up facing the way that it went" {
  var flock = northern_flock()
  var bodies = Bodies.of(flock)
  (walker, bystander) = (head_count - 1, 0)
  from = center_of(flock.places[walker])
  flock.walk(walker, cell(from.x, from.y + 2))
  for _ in 0..20 { bodies.follow(flock, 0.1) }

  for sheep in [walker, bystander] {
    expect (bodies.all.items()[sheep].at - center_of(flock.places[sheep])).length() < tether + 0.01
  }

  expect bodies.all.items()[walker].facing.y > 0.9
}

// Points around the edge of the largest sheep's fleece, skull and ears, as sheep.stet draws them.
fn outline_of(body: Body) -> List<Vec2> {
  List
    .filled_by(16, k => direction(F32(k) / 16 * tau))
    .flat_map(way => [
      way * vec2(0.77, 0.58),
      vec2(0.5, 0) + vec2(way.x.abs(), way.y) * vec2(0.5, 0.42),
    ])
    .map(point => body.at + point.rotate(body.facing) * 1.1)
}

// On moor 11, a sheep is already beside a foot at touchdown.
test "from touchdown on, no part of any sheep is under a foot, even if it's scratching" {
  set_time_limit(5m)
  var rehearsal = Rehearsal(survey(MoorNumber(each(1, 11))).briefing)
  rehearsal.fly_to_the_end()

  var bodies = Bodies.of(rehearsal.mission.field.flock), nearest: F32 = 100
  for _ in 0..120 {
    mission = rehearsal.mission
    bodies.follow(mission.field.flock, 0.1)
    if scratch_in(mission) is some(found) { bodies.rub(found, mission.seconds(), 0.1) }
    bodies.keep_off_feet(mission.booster.at)
    near = bodies.all.items().filter(body => (body.at - mission.booster.at).length() < 7)
    for point in near.flat_map(outline_of) {
      for foot in feet {
        nearest = min(nearest, (mission.booster.at + foot - point).length())
      }
    }

    for _ in 0..6 { rehearsal.step() }
  }

  // A foot is half a meter in radius, and they do come right up to it.
  expect 0.6 < nearest < 0.8
}

test "once the gate is shut on a crush, every sheep is drawn clear of it, and on its own side" {
  set_time_limit(5m)
  var rehearsal = Rehearsal(first_moor)
  rehearsal.fly_until(mission => mission.tally >= 100)

  gateway = rehearsal.mission.moor.farmers_gateway()
  var bodies = Bodies.of(rehearsal.mission.field.flock), nearest: F32 = 100
  rehearsal.mission.shut_gate()
  for _ in 0..50 {
    for _ in 0..6 { rehearsal.step() }
    mission = rehearsal.mission
    bodies.follow(mission.field.flock, 0.1)
    bodies.keep_off_gate(gateway, mission.gate_swing())
    if mission.gate_state() is not :shut { continue }
    for sheep, body in bodies.all.items() {
      offset = center_of(mission.field.flock.places[sheep]) - gateway.middle
      if offset.length() > gateway.half_width - 1 { continue }
      away = if offset.dot(gateway.arrow) > 0 { gateway.arrow } else { -gateway.arrow }
      for point in outline_of(body) { nearest = min(nearest, (point - gateway.middle).dot(away)) }
    }
  }

  // The gate is half a meter thick, and they do come right up to it.
  expect 0.25 < nearest < 0.45
}
