// All that's kept on the GPU for one mission, and the order in which it's drawn.
import browser
import gpu
import graphics { Frame, RenderPass }
import shading { Camera2d, black, transparent }
import ../rules/mission { Mission }
import ../rules/moor { Pond }
import ./bodies { Bodies }
import ./dawn { Dawn }
import ./ground
import ./land { Land }
import ./lens
import ./ponds
import ./quads { draw_all }
import ./sheep

pub type Scene { land: Land, ponds: gpu.Buffer<Pond>, bodies: Bodies }

pub fn Scene.new(mission: Mission) -> Scene {
  Scene {
    land: Land(mission.moor),
    ponds: gpu.Buffer.of(mission.moor.ponds),
    bodies: Bodies.of(mission.field.flock),
  }
}

// Catches up with a mission that has moved on by this many seconds.
pub fn Scene.follow(edit self, mission: Mission, seconds: F32) {
  @bodies.follow(mission.field.flock, seconds)
}

pub fn Scene.draw(self, canvas: HTMLCanvasElement, mission: Mission, view: Camera2d) {
  var frame = Frame.new(canvas)
  shadows = frame.render_to_texture(frame.width, frame.height, transparent, (edit pass) => {
    pass.camera = view
    @draw_shadows(edit pass)
  })

  dawn = Dawn {
    land: @land,
    shadows,
    view,
    time: mission.seconds(),
    pixel: view.size.y / F32(frame.height),
  }

  picture = frame.render_to_texture(frame.width, frame.height, transparent, (edit pass) => {
    pass.camera = view
    @draw_ground(edit pass, dawn)
    @draw_sheep(edit pass, dawn)
  })

  frame.render_to_screen(black, (edit pass) => {
    pass.camera = view
    pass.fill(
      pixel => lens.develop(picture.sample(pixel.uv).rgb(), pixel.position_2d(), pixel.uv, dawn)
    )
  })
}

fn Scene.draw_shadows(self, edit pass: RenderPass) {
  draw_all(
    edit pass,
    @bodies.all,
    :max,
    body => sheep.shadow(body).quad(),
    (at, body) => sheep.shadow(body).shade_at(at),
  )
}

// All the heads come last, so that they show even in a crush.
fn Scene.draw_sheep(self, edit pass: RenderPass, dawn: Dawn) {
  draw_all(
    edit pass,
    @bodies.all,
    :alpha,
    body => sheep.fleece_quad(body, dawn.pixel),
    (at, body) => sheep.fleece_at(at, body, dawn),
  )
  draw_all(
    edit pass,
    @bodies.all,
    :alpha,
    body => sheep.head_quad(body, dawn.pixel),
    (at, body) => sheep.head_at(at, body, dawn),
  )
}

fn Scene.draw_ground(self, edit pass: RenderPass, dawn: Dawn) {
  pass.fill(pixel => ground.color_at(pixel.position_2d(), dawn))
  draw_all(edit pass, @ponds, :alpha, ponds.quad, (at, pond) => ponds.color_at(at, pond, dawn))
}
