// All that's kept on the GPU for one mission, and the order in which it's drawn.
import browser
import gpu
import graphics { Frame, RenderPass }
import shading { black, transparent }
import ../flight { Flight }
import ../rules/mission { Mission }
import ../rules/scratch { scratch_in }
import ./bodies { Bodies }
import ./dawn { Dawn }
import ./ground
import ./land { Land }
import ./lens
import ./markers
import ./pose { Pose, raised }
import ./rocket
import ./scenery { Scenery }
import ./shadows
import ./sheep
import ./steam { Steam }
import ./turf { Turf }

pub type Scene { land: Land, scenery: Scenery, turf: Turf, bodies: Bodies, steam: Steam }

pub fn Scene.new(mission: Mission) -> Scene {
  Scene {
    land: Land(mission.moor),
    scenery: Scenery.of(mission.moor),
    turf: Turf(),
    bodies: Bodies.of(mission.field.flock),
    steam: Steam(),
  }
}

// Catches up with a mission that has moved on by this many seconds.
pub fn Scene.follow(edit self, mission: Mission, seconds: F32) {
  @steam.follow(mission, seconds)
  @turf.follow(mission.field.pasture, seconds)
  @bodies.follow(mission.field.flock, seconds)
  if mission.gate_state() is not :open {
    @bodies.keep_off_gate(mission.moor.farmers_gateway(), mission.gate_swing())
  }

  if scratch_in(mission) is some(found) { @bodies.rub(found, mission.seconds(), seconds) }
  if mission.phase is :landed {
    pose = Pose.of(mission)
    @bodies.keep_off_feet(raised(pose.at, pose.height))
  }
}

pub fn Scene.draw(self, canvas: HTMLCanvasElement, flight: Flight) {
  var frame = Frame.new(canvas)
  mission = flight.mission
  (view, pose) = (flight.view(), Pose.of(mission))
  shade = frame.render_to_texture(frame.width, frame.height, transparent, (edit pass) => {
    pass.camera = view
    @draw_shadows(edit pass, pose)
  })

  dawn = Dawn {
    land: @land,
    shadows: shade,
    view,
    rocket: pose,
    time: mission.seconds(),
    pixel: view.size.y / F32(frame.height),
  }

  picture = frame.render_to_texture(frame.width, frame.height, transparent, (edit pass) => {
    pass.camera = view
    @draw_moor(edit pass, mission, dawn)
    markers.draw(edit pass, flight, dawn)
    rocket.draw(edit pass, pose, dawn)
  })

  frame.render_to_screen(black, (edit pass) => lens.develop(edit pass, picture, dawn))
}

fn Scene.draw_shadows(self, edit pass: RenderPass, pose: Pose) {
  sheep.draw_shadows(edit pass, @bodies.all)
  shadows.draw(edit pass, @scenery.shadows)
  shadows.draw(edit pass, gpu.Buffer.of([rocket.shadow(pose)]))
}

fn Scene.draw_moor(self, edit pass: RenderPass, mission: Mission, dawn: Dawn) {
  pass.fill(pixel => ground.color_at(pixel.position_2d(), @turf, dawn))
  @scenery.draw_under_sheep(edit pass, dawn)
  sheep.draw(edit pass, @bodies.all, @turf, dawn)
  if scratch_in(mission) is some(found) {
    sheep.draw_scratching(edit pass, @bodies.only(found.sheep), @turf, dawn)
  }

  @scenery.draw_over_sheep(edit pass, mission, dawn)
  @steam.draw(edit pass, dawn)
}
