// The flight computer's marks on the picture: the gates, the flats, the target, and the ground
// below the booster.
import gpu
import graphics { RenderPass }
import shading { Camera2d, Quad, Rgb, Rgba, Vec2, abs, direction, rgb, saturate, sin }
import ../flight { Flight }
import ../rules/ditch { Hazard }
import ../rules/legs { footprint_radius }
import ../rules/mission { Mission }
import ../rules/moor { flat_radius }
import ./dawn { Dawn }
import ./pose { hull_length, raised }
import ./quads { draw_all }
import ./shapes { from_stroke }
import ./walls { farmers_halves }

const gold: Rgb = rgb(2.2, 0.8, 0.03)
const red: Rgb = rgb(1.5, 0.05, 0.05)
const mint: Rgb = rgb(0.22, 2.4, 0.5)
const pink: Rgb = rgb(2.4, 0.16, 1.5)
const chalk: Rgb = rgb(2, 2, 2)
const ink: Rgb = rgb(0.015, 0.02, 0.06)

// From farther off than where lines are this wide, a shut gate's timber is too thin to notice.
const rail_from_width: F32 = 0.35

// With no radius it's a dot, and with no dashes it's unbroken.
data Ring { at: Vec2, radius: F32 = 0, width: F32, color: Rgb, dashes: F32 = 0 }

// A line with round ends, which is a dot if they're in the same place.
data Stroke { from: Vec2, to: Vec2, radius: F32, color: Rgb }

pub fn draw(edit pass: RenderPass, flight: Flight, dawn: Dawn) {
  strokes = gpu.Buffer.of(gate_marks(flight.mission, line_width(dawn.view)))
  draw_all(edit pass, strokes, :alpha, Stroke.quad, (at, stroke) => stroke.color_at(at, dawn))
  marks =
    gpu.Buffer.of(guides(flight.mission, flight.controls.target, dawn.view) + wails(flight, dawn))
  draw_all(edit pass, marks, :alpha, Ring.quad, (at, ring) => ring.color_at(at, dawn))
}

// Lines are as wide on the screen whatever the zoom.
fn line_width(view: Camera2d) -> F32 { (view.size.x + view.size.y) / 1150 }

// Every gate has white posts. The farmer's are pink, with an arrow or a rail between them.
fn gate_marks(mission: Mission, width: F32) -> List<Stroke> {
  posts = mission.moor.gate_halves().map(half => half.hinge)
  farmers_posts = mission.moor.farmers_gateway().posts()
  marks = posts.map(post => Stroke { from: post, to: post, radius: width * 2, color: chalk })
    + farmers_posts.map(post => Stroke { from: post, to: post, radius: width * 2.8, color: pink })
    + between_posts(mission, width)

  // All the dark rims go underneath.
  marks.map(mark => Stroke { ..mark, radius: mark.radius + width * 1.3, color: ink }) + marks
}

// Once the farmer has been asked to shut his gate, the arrow goes. From far off, each half then has
// a pink rail.
fn between_posts(mission: Mission, width: F32) -> List<Stroke> {
  if mission.gate_state() is not :open {
    if width < rail_from_width { return [] }
    return farmers_halves(mission)
      .map(half => Stroke { from: half.hinge, to: half.latch, radius: width * 1.2, color: pink })
  }

  gateway = mission.moor.farmers_gateway()
  reach = gateway.arrow * max(width * 20, 8)
  tip = gateway.middle + reach
  arrow = [-reach * 2, reach.rotate(direction(2.55)) * 0.6, reach.rotate(direction(-2.55)) * 0.6]
  arrow.map(line => Stroke { from: tip, to: tip + line, radius: width * 1.7, color: pink })
}

fn Stroke.quad(self) -> Quad {
  Quad.square(@from.mix(@to, 0.5), (@to - @from).length() / 2 + @radius * 2)
}

fn Stroke.color_at(self, at: Vec2, dawn: Dawn) -> Rgba {
  @color.with_alpha(dawn.coverage(from_stroke(at, @from, @to).length() - @radius))
}

// The siren's sound spreads from the top of the booster.
fn wails(flight: Flight, dawn: Dawn) -> List<Ring> {
  progress = flight.siren_progress else return []
  List
    .filled_by(4, k => {
      age = saturate(progress * 1.9 - F32(k) * 0.3)
      Ring {
        at: dawn.rocket.along(hull_length),
        radius: age * 60,
        width: age * (1 - age),
        color: red,
      }
    })
    .filter(ring => ring.width > 0)
}

fn guides(mission: Mission, target: Vec2, view: Camera2d) -> List<Ring> {
  if mission.phase is not :flying { return [] }
  width = line_width(view)
  (booster, color) = (mission.booster, warning(mission.hazard()))

  var marks = mission.moor.flats.map(flat => Ring {
    at: flat.center,
    radius: flat_radius + 0.5,
    width: width * 1.2,
    color: gold,
    dashes: 18,
  })

  marks.push(Ring { at: target, radius: width * 4, width, color: chalk })
  marks.push(Ring { at: booster.at, radius: footprint_radius + 0.5, width, color })

  // A plumb line of dots shows which ground the booster is over.
  for meters in 0..booster.height.to_int_clamped() by 3 {
    marks.push(Ring { at: raised(booster.at, F32(meters)), width: width * 1.2, color })
  }

  marks
}

table warning(hazard: Hazard?) -> Rgb {
  none         => mint
  some(:slope) => gold
  else         => red
}

fn Ring.quad(self) -> Quad { Quad.square(@at, @radius + @width * 3) }

// A dark rim keeps it clear against wool.
fn Ring.color_at(self, at: Vec2, dawn: Dawn) -> Rgba {
  offset = at - @at
  gap = if @dashes > 0.5 {
    (sin(offset.y.atan2(offset.x) * @dashes) - 0.3) * @radius / @dashes
  } else {
    -1
  }

  edge = max(abs(offset.length() - @radius) - @width, gap)
  ink.mix(@color, dawn.coverage(edge)).with_alpha(dawn.coverage(edge - @width * 0.9) * 0.92)
}
