// All that's kept on the GPU for one mission, and the order in which it's drawn.
import browser
import gpu
import graphics { Frame, RenderPass }
import shading { Camera2d, black, transparent }
import ../rules/mission { Mission }
import ../rules/moor { Pond }
import ./dawn { Dawn }
import ./ground
import ./land { Land }
import ./lens
import ./ponds

pub type Scene { land: Land, ponds: gpu.Buffer<Pond> }

pub fn Scene.new(mission: Mission) -> Scene {
  Scene { land: Land(mission.moor), ponds: gpu.Buffer.of(mission.moor.ponds) }
}

pub fn Scene.draw(self, canvas: HTMLCanvasElement, mission: Mission, view: Camera2d) {
  var frame = Frame.new(canvas)
  dawn = Dawn { land: @land, time: mission.seconds(), pixel: view.size.y / F32(frame.height) }
  picture = frame.render_to_texture(frame.width, frame.height, transparent, (edit pass) => {
    pass.camera = view
    @draw_ground(edit pass, dawn)
  })

  frame.render_to_screen(black, (edit pass) => {
    pass.camera = view
    pass.fill(
      pixel => lens.develop(picture.sample(pixel.uv).rgb(), pixel.position_2d(), pixel.uv, dawn)
    )
  })
}

fn Scene.draw_ground(self, edit pass: RenderPass, dawn: Dawn) {
  pass.fill(pixel => ground.color_at(pixel.position_2d(), dawn))
  pass.draw_quads(
    @ponds,
    :alpha,
    ponds.quad,
    (pixel, pond) => ponds.color_at(pixel.position_2d(), pond, dawn),
  )
}
