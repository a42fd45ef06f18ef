// The rules move a sheep a whole cell at a time. Its body, which is kept on the GPU, ambles after
// it, and leans away from its neighbors so that the honeycomb doesn't show.
import gpu
import math { tau }
import shading { Vec2, direction, exp, mix, noise, random, saturate, sin, vec2 }
import ../rules/booster { at_most }
import ../rules/flock { Flock, Sheep, head_count }
import ../rules/gateway { Gateway }
import ../rules/lattice { cell_count, center_of, strides }
import ../rules/legs { feet }
import ../rules/scratch { Scratch }
import ./shapes { from_stroke }

// A body at rest is never farther than this from the center of its cell.
const tether: F32 = 0.5

// A sheep, with its curls and ears, fits within `girth` of a line from its haunches to its nose.
const haunches: F32 = -0.13
const nose: F32 = 0.6
const girth: F32 = 0.68

// A foot, with a little grass showing around it.
const foot_room: F32 = 0.66

// Half the thickness of a gate.
const gate_room: F32 = 0.3

const nobody: u32 = head_count

// `nature` is a random number from 0 to 1, which settles the sheep's size, markings and habits.
// `aim` runs a little ahead of it, and rounds off the corners. `pace` runs from 0 to 1.
pub data Body { at: Vec2, aim: Vec2, facing: Vec2, nature: F32, pace: F32 = 0 }

pub type Bodies { pub readonly all: gpu.Buffer<Body> }

pub fn Bodies.of(flock: Flock) -> Bodies {
  places = places_of(flock)
  all = gpu.Buffer.filled_by(head_count, sheep => {
    (aim, nature) = (center_of(places.items()[sheep]), random(sheep))

    // Neighbors tend to face the same way, as they do in a real field.
    angle = (noise(aim * 0.05) * 1.5 + random(sheep + head_count) * 0.4) * tau
    Body { at: aim + direction(nature * 500) * 0.2, aim, facing: direction(angle), nature }
  })

  Bodies { all }
}

pub fn Bodies.follow(edit self, flock: Flock, seconds: F32) {
  (places, occupants) = (places_of(flock), occupants_of(flock))
  were_at = gpu.Buffer.filled_by(head_count, sheep => @all.items()[sheep].at)
  @all.each((sheep, edit body) => {
    cell = places.items()[sheep]
    var nudge = direction(body.nature * 500) * 0.12
    for stride in strides {
      neighbor = occupants.items()[cell + stride]
      if neighbor != nobody { nudge += shove(body.at - were_at.items()[neighbor]) }
    }

    body.amble(center_of(cell), at_most(nudge, tether), seconds)
  })
}

// Backs a sheep up against a foot, and rubs its rump from side to side.
pub fn Bodies.rub(edit self, scratch: Scratch, time: F32, seconds: F32) {
  @all.each((sheep, edit body) => {
    if sheep != scratch.sheep { return }
    away = (body.aim - scratch.foot).normalize_or_zero()
    (wiggle, ease) = (sin(time * 11), (1 - exp(-25 * seconds)) * (1 - body.pace))
    body.at = body.at.mix(scratch.foot + away * 1.4 + away.perpendicular() * (wiggle * 0.2), ease)
    body.facing =
      body.facing.mix(away.rotate(direction(wiggle * -0.35)), ease).normalize() else away
  })
}

// A body is larger than its cell, so those beside a landed booster's feet have to lean away.
pub fn Bodies.keep_off_feet(edit self, booster: Vec2) {
  @all.each((_, edit body) => {
    for foot in feet {
      to_foot =
        from_stroke(booster + foot, body.at + body.facing * haunches, body.at + body.facing * nose)
      way = to_foot.normalize() else body.facing.perpendicular()
      body.at -= way * max(girth + foot_room - to_foot.length(), 0)
    }
  })
}

// Those in the gateway lean back to their own side of it, as `swing` goes from 0 to 1.
pub fn Bodies.keep_off_gate(edit self, gateway: Gateway, swing: F32) {
  @all.each((_, edit body) => {
    offset = body.aim - gateway.middle
    if gateway.arrow.cross(offset).abs() > gateway.half_width { return }
    away = if offset.dot(gateway.arrow) > 0 { gateway.arrow } else { -gateway.arrow }
    heading = body.facing.dot(away)
    clearance = (body.at - gateway.middle).dot(away) + min(heading * haunches, heading * nose)
    body.at += away * (max(girth + gate_room - clearance, 0) * swing)
  })
}

pub fn Bodies.only(self, sheep: Sheep) -> gpu.Buffer<Body> {
  gpu.Buffer.filled_by(1, _ => @all.items()[sheep])
}

fn places_of(flock: Flock) -> gpu.Buffer<u32> { gpu.Buffer.of(flock.places.map(cell => u32(cell))) }

fn occupants_of(flock: Flock) -> gpu.Buffer<u32> {
  var occupants = List.filled(cell_count, nobody)
  for sheep, cell in flock.places { occupants[cell] = u32(sheep) }
  gpu.Buffer.of(occupants)
}

fn shove(apart: Vec2) -> Vec2 {
  apart.normalize_or_zero() * max(1.8 - apart.length(), 0) * 0.7
}

fn Body.amble(edit self, to: Vec2, nudge: Vec2, seconds: F32) {
  ease = 1 - exp(-6 * seconds)
  ahead = to - @aim
  @aim += ahead * ease
  @at = @at.mix(@aim + nudge, ease)
  @pace = mix(@pace, saturate(ahead.length() * 2), ease)
  @facing = (@facing + ahead * (ease * 1.6)).normalize() else vec2(1, 0)
}
