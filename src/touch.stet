// Finds where each pin touches the disc, if the disc is twisted about its own center.
//
// A twist keeps a pin's distance from the center, so the touch is at the place on the flank that's
// just as far. The square of that distance depends only on the track's speed there, and makes the
// speed the root of a cubic. A pin for which that doesn't converge is left to contact's halving.
import math { pi, tau }
import vectors { vec2 }
import ./contact { Row, endless, lanes }
import ./design { Millimeters }
import ./mesh { Assembly }
import ./profile { Profile }
import ./series { max_tangent, small_atan, upper_angle, upper_unit }
import ./track { Track }

// What happens to the pin in each lane. A twist is in radians, or is `endless`.
pub data TouchRow {
  forward: Row,   // This is the counterclockwise twist that brings the disc against the pin.
  backward: Row,  // This is the clockwise one, which is also the opposite lead's forward twist.
  levers: Row,    // This is how far the line of the touch's force passes from the disc's center.
  speeds: Row,    // This is the track's speed at the touch, if there is one.
}

// A disc in an assembly. A pin touches it when the pin's center is `depth` inside the track.
pub type Fit {
  pub readonly assembly: Assembly,
  pub readonly track: Track,
  pub readonly depth: F64,
  cubic: Cubic,
}

// With s for the speed, this is s^3 - square s^2 - linear s - constant. Only `linear` depends on
// the pin: it's `scale` times the square of the pin's distance, plus `shift`.
data Cubic { square: F64, constant: F64, scale: F64, shift: F64 }

pub fn Fit.of(assembly: Assembly, track: Track, depth: F64) -> Fit {
  (radius, offset, k) = (track.radius, track.offset, track.k)

  // |place - depth * normal|^2 is |place|^2 + depth^2 - 2 depth (place . outward) / s, and those
  // products are linear in s^2, which is 1 + k^2 - 2 k cos(phase).
  scale = k / (radius * offset)
  slope = (radius * k + offset) / (2.0 * k)
  cubic = Cubic {
    square: 2.0 * depth * scale * slope,
    constant: 2.0 * depth * scale * (radius + offset * k - slope * (1.0 + k * k)),
    scale,
    shift: 1.0 + k * k - scale * (radius * radius + offset * offset + depth * depth),
  }

  Fit { assembly, track, depth, cubic }
}

pub fn fit_of(assembly: Assembly, profile: Profile, excess: Millimeters) -> Fit {
  Fit.of(assembly, profile.track, F64(profile.change.trim - excess))
}

// Measures `count` pins, whose leads begin at `first` and are `stride` apart. Spare lanes repeat
// the last one. A lead may be up to a turn below 0, or half a turn too high. No pin may be inside
// the disc.
pub simd fn Fit.touches(self, first: Int, stride: Int, count: Int) -> TouchRow {
  (track, depth, assembly) = (@track, @depth, @assembly)
  turn = F64(assembly.shaft.angles())
  lead_angle = tau / turn
  per_lobe = 1.0 / F64(track.lobes)
  tip = track.radius + track.offset - depth

  // The work is split into short loops, so that the processor can overlap their vectors. A pin with
  // a negative lead is the mirror image of one on the first flank.
  var leads = [0.0; lanes], bearings = [0.0; lanes], squared_distances = [0.0; lanes]
  for lane in 0..lanes {
    place = contact.lane_numbers[lane]
    lead = F64(first) + F64(stride) * (if place < F64(count) { place } else { F64(count - 1) })
    leads[lane] = if 2.0 * lead > turn {
      lead - turn
    } else if 2.0 * lead <= -turn {
      lead + turn
    } else {
      lead
    }

    angle = leads[lane].abs() * lead_angle
    pin = vec2(assembly.ring, 0.0) - upper_unit(angle).scale(assembly.offset)
    squared_distances[lane] = pin.dot(pin)
    bearings[lane] = pin.y / pin.x
  }

  for lane in 0..lanes {
    bearings[lane] = leads[lane].abs() * lead_angle * per_lobe + small_atan(bearings[lane])
  }

  var speeds = @speeds(squared_distances, tip * tip)
  cosine_scale = 0.5 / track.k
  var cosines = [0.0; lanes], sines = [0.0; lanes], slownesses = [0.0; lanes], angles = [0.0; lanes]
  for lane in 0..lanes {
    cosines[lane] = (1.0 + track.k * track.k - speeds[lane] * speeds[lane]) * cosine_scale
    sines[lane] = (1.0 - cosines[lane] * cosines[lane]).sqrt()
    slownesses[lane] = 1.0 / speeds[lane]
  }

  for lane in 0..lanes { angles[lane] = upper_angle(vec2(cosines[lane], sines[lane])) }

  var xs = [0.0; lanes], ys = [0.0; lanes], levers = [0.0; lanes]
  for lane in 0..lanes {
    // Move to the phase that halving ends at, so that no answer depends on which method found it.
    angle = ((angles[lane] * (1.0 / contact.resolution)).floor() + 0.5) * contact.resolution
    nudge = angle - angles[lane]
    (cosine, sine, slowness) = (cosines[lane], sines[lane], slownesses[lane])
    phase = vec2(cosine - nudge * sine, sine + nudge * cosine)
    normal = track.outward(phase)
      .scale(slowness - nudge * (track.k * sine * slowness * slowness * slowness))
    touch = track.place(phase) - normal.scale(depth)
    (angles[lane], xs[lane], ys[lane]) = (angle, touch.x, touch.y)
    levers[lane] = if squared_distances[lane] >= tip * tip {
      0.0
    } else {
      normal.cross(track.place(phase))
    }
  }

  var touches = [0.0; lanes], unsolved = 0
  for lane in 0..lanes {
    // The comparison is false for a NaN, which is what a root that's off the flank leads to.
    is_solved = ys[lane].abs() < max_tangent * xs[lane]
    bearing = angles[lane] * per_lobe + small_atan(ys[lane] / xs[lane])
    touches[lane] = if squared_distances[lane] >= tip * tip {
      endless
    } else if is_solved {
      bearing
    } else {
      F64.nan()
    }

    unsolved += Int(touches[lane].is_nan())
  }

  if unsolved > 0 {
    @solve_by_halving(leads, edit touches, edit levers, edit speeds)
  }

  // A pin in a root or on a tip is its own mirror image.
  var forward = [0.0; lanes], backward = [0.0; lanes]
  for lane in 0..lanes {
    bearing = if leads[lane] < 0.0 { -bearings[lane] } else { bearings[lane] }
    forward[lane] = touches[lane] - bearing
    is_level = (leads[lane] == 0.0) | (2.0 * leads[lane] == turn)
    backward[lane] = if is_level { forward[lane] } else { touches[lane] + bearing }
  }

  TouchRow { forward, backward, levers, speeds }
}

// Most roots take two steps.
const max_steps = 6

// Solves the cubic by Halley's method, for each pin whose squared distance is below `limit`. A
// lane that doesn't converge gets a NaN.
inline fn Fit.speeds(self, squared_distances: Row, limit: F64) -> Row {
  Cubic { square, constant, scale, shift } = @cubic

  // The first guess is exact where the flank is steepest.
  steepest = @track.steepest_speed()
  head_start = square * steepest + constant / steepest
  var linears = [0.0; lanes], speeds = [0.0; lanes], moving = [0.0; lanes]
  for lane in 0..lanes {
    linears[lane] = squared_distances[lane].mul_add(scale, shift)
    speeds[lane] = (linears[lane] + head_start).abs().sqrt()
    moving[lane] = if squared_distances[lane] < limit { 1.0 } else { 0.0 }
  }

  for _ in 0..max_steps {
    var unsettled = 0
    for lane in 0..lanes {
      speed = speeds[lane]
      value = (speed - square).mul_add(speed, -linears[lane]).mul_add(speed, -constant)
      bend = speed.mul_add(3.0, -square)
      slope = (bend - square).mul_add(speed, -linears[lane])
      step = value * slope / slope.mul_add(slope, -value * bend)

      // Each step cubes the error, so one this small leaves only rounding. That lane then stays as
      // it is, which keeps its answer from depending on its neighbors.
      is_last = (speed > 0.0) & (step.abs() * (speed + square.abs()) < 2e-6 * slope)
      speeds[lane] = if moving[lane] > 0.0 { speed - step } else { speed }
      moving[lane] = if is_last { 0.0 } else { moving[lane] }
      unsettled += Int(moving[lane] > 0.0)
    }

    if unsettled == 0 { return speeds }
  }

  for lane in 0..lanes {
    speeds[lane] = if moving[lane] > 0.0 { F64.nan() } else { speeds[lane] }
  }

  speeds
}

// Fills in the lanes whose touch is a NaN.
fn Fit.solve_by_halving(self, leads: Row, edit touches: Row, edit levers: Row, edit speeds: Row) {
  folded = leads.map(lead => lead.abs().to_int() else panic("a lead is a whole number"))
  found = contact.landings(@track, @depth, @assembly.centers(folded))
  for lane in 0..lanes {
    if touches[lane].is_nan() {
      (touches[lane], levers[lane]) = (found.bearings[lane], found.levers[lane])
      speeds[lane] = found.speeds[lane]
    }
  }
}
