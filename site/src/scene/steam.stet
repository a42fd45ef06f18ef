// Steam from thawing frost, puffs from the escape motor, and the spray of a splash.
import gpu
import graphics { RenderPass }
import math { tau }
import shading { Quad, Rgba, Vec2, direction, exp, noise, random, smoothstep, sqrt, vec2 }
import ../rules/mission { Mission }
import ../rules/pasture { sweetest }
import ./dawn { Dawn }
import ./pose { Pose }
import ./quads { draw_all }

const lifetime: F32 = 2.4

// `age` runs from 0 to 1, and `size` is the radius that it grows to.
data Puff { at: Vec2, velocity: Vec2, size: F32, thickness: F32, age: F32 = 0 }

// `owed` is the fraction of a puff that's left over from the last frame.
pub type Steam { puffs: List<Puff> = [], made: Size = 0, owed: F32 = 0 }

pub fn Steam.new() -> Steam { Steam {} }

data Source { at: Vec2, per_second: F32, speed: F32, size: F32, thickness: F32 }

fn source_in(mission: Mission) -> Source? {
  booster = mission.booster
  match mission.phase {
    :flying => {
      heat = F32(booster.warmth()) / sweetest * F32(booster.throttle)
      Source { at: booster.at, per_second: heat * 1.3, speed: 22, size: 5.5, thickness: 0.24 }
    }
    :ditching(ditch) => {
      afloat = mission.seconds_since_flight() - ditch.flight_seconds()
      if afloat < -1.2 {
        Source { at: Pose.of(mission).along(-1), per_second: 50, speed: 3, size: 3, thickness: 0.9 }
      } else if 0 < afloat < 0.35 {
        Source { at: booster.at, per_second: 260, speed: 22, size: 2.4, thickness: 1 }
      } else {
        none
      }
    }
    :landed => none
  }
}

pub fn Steam.follow(edit self, mission: Mission, seconds: F32) {
  drift = mission.wind() * 2 + vec2(0, -0.8)
  for edit puff in @puffs {
    puff.velocity = drift.mix(puff.velocity, exp(-2.2 * seconds))
    puff.at += puff.velocity * seconds
    puff.age += seconds / lifetime
  }

  @puffs.retain(puff => puff.age < 1)
  if source_in(mission) is some(source) { @vent(source, seconds) }
}

fn Steam.vent(edit self, source: Source, seconds: F32) {
  @owed += source.per_second * seconds
  while @owed >= 1 {
    (@owed, @made) = (@owed - 1, @made + 1)
    vigor = 0.5 + random(-@made) * 0.7
    velocity = direction(random(@made) * tau) * source.speed * vigor
    at = source.at + velocity * 0.1
    @puffs.push(Puff { at, velocity, size: source.size * vigor, thickness: source.thickness })
  }
}

pub fn Steam.draw(self, edit pass: RenderPass, dawn: Dawn) {
  draw_all(edit pass, gpu.Buffer.of(@puffs), :alpha, Puff.quad, (at, it) => it.color_at(at, dawn))
}

fn Puff.radius(self) -> F32 { @size * sqrt(0.1 + @age) }

fn Puff.quad(self) -> Quad { Quad.square(@at, @radius()) }

fn Puff.color_at(self, at: Vec2, dawn: Dawn) -> Rgba {
  bulge = (at - @at) / @radius()
  billow = bulge.length() + noise(bulge * 2.5 + @size * 40 + @age) * 0.3
  fading = smoothstep(1, 0.25, @age) * smoothstep(1, 0.2 + @thickness * 0.4, billow)
  (dawn.light_on_top(at, bulge) * 1.2).with_alpha(@thickness * fading)
}
