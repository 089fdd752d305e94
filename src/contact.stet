// Vector loops that measure any position of a pin against a track.
//
// Every pin is given in the sector of the first flank, between the first root and the first tip.
// The track is mirrored at both, so whatever part of it is closest to the pin is on that flank too.
// The loops find it by halving the flank. Newton's method takes fewer steps, but it goes astray in
// a deep root, whose radius can be smaller than the change to the profile. So the quicker loops in
// `sweep` and `touch` fall back on these.
import math { pi }
import vectors { vec2 }
import ./plane { Vector, Vectors, mirrored, turned, unit }
import ./track { Track, Tracks }

// The loops work on this many pins side by side. Each step of a search waits for the last, so it
// takes several vectors to keep the processor busy.
pub const lanes = 32

// This finds a phase to within 3e-11, which is less than a nanometer along the largest track.
const halvings = 36
pub const resolution = pi.ldexp(-halvings)

pub type Row = [F64; lanes]

pub const lane_numbers = numbered_lanes()

fn numbered_lanes() -> Row {
  var row = [0.0; lanes]
  for lane in 0..lanes { row[lane] = F64(lane) }
  row
}

// The search moves by turning its two unit vectors through these fixed angles, so it has no
// trigonometry and no branches. The first move is from the root to the middle of the flank.
pub type Move { phase: Vector, frame: Vector }

const move_angles: List<F64> = List.filled_by(halvings + 1, i => pi.ldexp(-i - 1))
const move_phases: List<Vector> = move_angles.map(unit)

pub fn moves_along(lobes: Int) -> List<Move> {
  List.filled_by(halvings + 1, i => Move {
    phase: move_phases[i],
    frame: unit(move_angles[i] / F64(lobes)),
  })
}

// A place on the flank for each lane.
data Places { phase_x: Row, phase_y: Row, frame_x: Row, frame_y: Row }

inline fn Places.phase(self, lane: Int) -> Vector { vec2(@phase_x[lane], @phase_y[lane]) }
inline fn Places.frame(self, lane: Int) -> Vector { vec2(@frame_x[lane], @frame_y[lane]) }

inline fn Places.all_at(start: Move) -> Places {
  Places {
    phase_x: [start.phase.x; lanes],
    phase_y: [start.phase.y; lanes],
    frame_x: [start.frame.x; lanes],
    frame_y: [start.frame.y; lanes],
  }
}

// Moves each lane on if `is_short(lane, phase, frame)`, and otherwise back. After all the moves,
// it's at the place where that turns from true to false.
inline fn Places.halve(edit self, move: Move, is_short: fn(Int, Vector, Vector) -> Bool) {
  claim every lane in 0..lanes {
    from = (old self).at(lane)
    identical(@at(lane), from.moved(move, is_short(lane, from.phase, from.frame)))
  }

  for lane in 0..lanes {
    invariant every each in lane..lanes { identical(@at(each), (old self).at(each)) }
    invariant every each in 0..lane {
      from = (old self).at(each)
      identical(@at(each), from.moved(move, is_short(each, from.phase, from.frame)))
    }

    (phase, frame) = (@phase(lane), @frame(lane))
    goes_on = is_short(lane, phase, frame)
    next_phase =
      turned(phase, vec2(move.phase.x, if goes_on { move.phase.y } else { -move.phase.y }))
    next_frame =
      turned(frame, vec2(move.frame.x, if goes_on { move.frame.y } else { -move.frame.y }))
    (@phase_x[lane], @phase_y[lane]) = (next_phase.x, next_phase.y)
    (@frame_x[lane], @frame_y[lane]) = (next_frame.x, next_frame.y)
  }
}

// Returns the way from a place on the track to a pin, in that place's frame.
inline fn toward(track: Track, phase: Vector, frame: Vector, pin: Vector) -> Vector {
  turned(pin, mirrored(frame)) - track.place(phase)
}

// Returns how far the pin's center stands outside the track in each lane. It's negative if it's
// inside.
inline fn measure(moves: [Move], track: fn(Int) -> Track, pin: fn(Int) -> Vector) -> Row {
  claim every lane in 0..lanes {
    identical(result[lane], standoff_by(moves, track(lane), pin(lane)))
  }

  var nearest = Places.all_at(moves[0])
  for done, move in moves[1..] {
    invariant every lane in 0..lanes {
      identical(nearest.at(lane), nearest_after(moves, done, track(lane), pin(lane)))
    }

    nearest.halve(move, (lane, phase, frame) => {
      track(lane).outward(phase).cross(toward(track(lane), phase, frame, pin(lane))) > 0.0
    })
  }

  var distances = [0.0; lanes]
  for lane in 0..lanes {
    way = toward(track(lane), nearest.phase(lane), nearest.frame(lane), pin(lane))
    distances[lane] = way.dot(track(lane).normal(nearest.phase(lane)))
  }

  distances
}

// Measures many pins against one track.
pub fn standoffs(track: Track, pins: Vectors) -> List<F64> {
  claim result.size == pins.size()
  claim every i in 0..result.size { identical(result[i], standoff(track, pins.at(i))) }

  standoffs_with(moves_along(track.lobes), track, pins)
}

pub simd fn standoffs_with(moves: [Move], track: Track, pins: Vectors) -> List<F64> {
  claim result.size == pins.size()
  claim every i in 0..result.size { identical(result[i], standoff_by(moves, track, pins.at(i))) }

  var distances = List.filled(pins.size(), 0.0)
  for first in 0..pins.size() by lanes {
    // Spare lanes measure the row's first pin again.
    count = min(lanes, pins.size() - first)
    var xs = [pins.xs[first]; lanes], ys = [pins.ys[first]; lanes]
    xs[..count].copy_from(pins.xs[first..first + count])
    ys[..count].copy_from(pins.ys[first..first + count])
    row = measure(moves, _ => track, lane => vec2(xs[lane], ys[lane]))
    distances[first..first + count].copy_from(row[..count])
  }

  distances
}

// Measures one pin against a row of tracks.
pub simd fn standoffs_from(moves: [Move], tracks: Tracks<lanes>, pin: Vector) -> Row {
  claim every lane in 0..lanes {
    identical(result[lane], standoff_by(moves, tracks.at(lane), pin))
  }

  measure(moves, lane => tracks.at(lane), _ => pin)
}

// The bearing of a touch, and so the twist, for a pin that would pass over the tip.
pub const endless = F64.infinity()

// Where each pin meets the flank, if the disc is twisted about its own center until the two touch.
pub data Landings {
  bearings: List<F64>,  // The angle from the root to the pin's center, about the disc's center.
  levers: List<F64>,    // How far the line of the touch's force passes from the disc's center.
  speeds: List<F64>,    // The track's speed at the touch, which gives its curvature.
}

// A pin touches the disc when its center is `depth` inside the track. None may be deeper already.
pub simd fn landings(track: Track, depth: F64, pins: Vectors) -> Landings {
  require pins.size() >= lanes

  moves = moves_along(track.lobes)
  tip = track.radius + track.offset - depth
  var bearings = List.filled(pins.size(), 0.0), levers = List.filled(pins.size(), 0.0)
  var speeds = List.filled(pins.size(), 0.0)
  for start in 0..pins.size() by lanes {
    first = min(start, pins.size() - lanes)

    // A twist keeps a pin's distance from the center, so look for the place that's just as far.
    // This is |place - depth * normal| < |pin|, squared and multiplied out to save a division.
    var found = Places.all_at(moves[0])
    for move in moves[1..] {
      found.halve(move, (lane, phase, _) => {
        (pin, place) = (pins.at(first + lane), track.place(phase))
        (place.dot(place) + depth * depth - pin.dot(pin)) * track.speed(phase)
          < 2.0 * depth * place.dot(track.outward(phase))
      })
    }

    for lane in 0..lanes {
      pin = pins.at(first + lane)
      (place, normal) = (track.place(found.phase(lane)), track.normal(found.phase(lane)))
      touch = turned(place - normal.scale(depth), found.frame(lane))
      misses = pin.dot(pin) >= tip * tip
      bearings[first + lane] = if misses { endless } else { touch.y.atan2(touch.x) }
      levers[first + lane] = normal.cross(place)
      speeds[first + lane] = track.speed(found.phase(lane))
    }
  }

  Landings { bearings, levers, speeds }
}

// One pin's standoff, found by itself with no vectors. It's what the claims mean by a standoff.
pub spec fn standoff(track: Track, pin: Vector) -> F64 {
  opaque
  standoff_by(moves_along(track.lobes), track, pin)
}

pub spec fn standoff_by(moves: [Move], track: Track, pin: Vector) -> F64 {
  opaque
  if moves.size == 0 { return F64.nan() }
  Move { phase, frame } = nearest_after(moves, moves.size - 1, track, pin)
  (turned(pin, mirrored(frame)) - track.place(phase)).dot(track.normal(phase))
}

// Where the search for the place that's nearest to a pin is, after the first move and `done` more.
spec fn nearest_after(moves: [Move], done: Int, track: Track, pin: Vector) -> Move {
  require 0 <= done < moves.size

  if done == 0 { return moves[0] }
  from = nearest_after(moves, done - 1, track, pin)
  way = turned(pin, mirrored(from.frame)) - track.place(from.phase)
  from.moved(moves[done], track.outward(from.phase).cross(way) > 0.0)
}

spec fn Move.moved(self, by: Move, goes_on: Bool) -> Move {
  Move {
    phase: turned(@phase, if goes_on { by.phase } else { mirrored(by.phase) }),
    frame: turned(@frame, if goes_on { by.frame } else { mirrored(by.frame) }),
  }
}

spec fn Places.at(self, lane: Int) -> Move {
  require 0 <= lane < lanes

  Move { phase: @phase(lane), frame: @frame(lane) }
}
