// Measures a pin's standoff at every tested shaft angle.
//
// The nearest place on the track moves smoothly with the pin, so each row of leads can guess it
// from the rows before, and Newton's method seldom needs a second step. The sweep runs from the
// tip, where the first guess is easy, down to the root. A row that doesn't converge is left to
// halving.
import math { pi, tau }
import vectors { vec2 }
import ./contact { Row, lanes }
import ./mesh { Assembly }
import ./plane { Vector, turned }
import ./series { upper_unit }
import ./track { Track }

const max_steps = 6

// Which of several assemblies' standoffs to keep at each lead.
pub type Extreme = least | greatest

// Sets how far a pin's center stands outside the track, for each folded lead.
pub fn standoffs(assemblies: [Assembly], track: Track, extreme: Extreme, edit distances: [F64]) {
  distances.fill(if extreme is :least { F64.infinity() } else { -F64.infinity() })
  var swept = List.filled(distances.size, 0.0)
  for assembly in assemblies {
    measure(assembly, track, edit swept)
    keep(extreme, swept, edit distances)
  }
}

simd fn keep(extreme: Extreme, swept: [F64], edit kept: [F64]) {
  require kept.size == swept.size

  claim every lead in 0..kept.size {
    (new, had) = (swept[lead], (old kept)[lead])
    if not new.is_nan() and not had.is_nan() {
      kept[lead] == if extreme is :least { min(new, had) } else { max(new, had) }
    }
  }

  for lead, standoff in swept {
    kept[lead] = if (standoff < kept[lead]) == (extreme is :least) { standoff } else { kept[lead] }
  }
}

// Sets the standoff at each folded lead of one assembly.
pub simd fn measure(assembly: Assembly, track: Track, edit distances: [F64]) {
  require distances.size == assembly.shaft.angles() / 2 + 1

  claim every lead in 0..distances.size { is_standoff(distances[lead], assembly, track, lead) }

  size = distances.size

  // A lag is the phase of the nearest place, less the pin's own.
  var lags = [0.0; lanes], trends = [0.0; lanes]
  for done in 0..size by lanes {
    invariant every lead in size - done..size {
      is_standoff(distances[lead], assembly, track, lead)
    }

    first = max(size - done - lanes, 0)  // The last row overlaps the one before it.
    var guesses = [0.0; lanes]
    for lane in 0..lanes { guesses[lane] = lags[lane] + trends[lane] }

    // A pin at a root or a tip is level with a place that needn't be the nearest.
    is_inner = done > 0 and first > 0
    var row = [0.0; lanes]
    if is_inner and newton(assembly, track, first, edit guesses) is some(found) {
      row = copy found
      for lane in 0..lanes { trends[lane] = guesses[lane] - lags[lane] }
      lags = guesses
    } else {
      centers = assembly.centers(List.filled_by(lanes, lane => first + lane))
      row.copy_from(contact.standoffs(track, centers))
      (lags, trends) = ([0.0; lanes], [0.0; lanes])
    }

    distances[first..first + lanes].copy_from(row)
  }
}

// Improves the lags of the leads from `first` on, and returns their standoffs if all converge.
inline fn newton(assembly: Assembly, track: Track, first: Int, edit lags: Row) -> Row? {
  require 0 <= first <= assembly.shaft.angles()

  claim if result is some(row) {
    every lane in 0..lanes { has_settled(row[lane], assembly, track, first + lane) }
  }

  lead_angle = tau / F64(assembly.shaft.angles())
  lobes = F64(track.lobes)
  per_lobe = 1.0 / lobes
  per_length = lobes / track.radius
  var angles = [0.0; lanes], pin_xs = [0.0; lanes], pin_ys = [0.0; lanes]
  for lane in 0..lanes {
    proof counts_on(first, lane)
    angles[lane] = (F64(first) + contact.lane_numbers[lane]) * lead_angle
    pin = vec2(assembly.ring, 0.0) - upper_unit(angles[lane]).scale(assembly.offset)
    (pin_xs[lane], pin_ys[lane]) = (pin.x, pin.y)
  }

  // The curvature times the cube of the speed is linear in the square of the speed.
  bend_slope = (lobes + 2.0) / (2.0 * track.radius)
  bend_shift = -lobes * (1.0 - track.k * track.k) / (2.0 * track.radius)

  for _ in 0..max_steps {
    // These are the pin's distances along the track and out from it, both times the speed.
    var alongs = [0.0; lanes], outs = [0.0; lanes], squares = [0.0; lanes]
    spec tried = lags
    for lane in 0..lanes {
      invariant every each in 0..lane {
        identical(
          (alongs[each], outs[each], squares[each]),
          sighting(assembly, track, first + each, tried[each]),
        )
      }

      phase = upper_unit(angles[lane] + lags[lane])
      frame = upper_unit(lags[lane].mul_add(per_lobe, pi / 2.0))  // It's a quarter turn ahead.
      way = turned(vec2(pin_xs[lane], pin_ys[lane]), vec2(frame.y, frame.x)) - track.place(phase)
      outward = track.outward(phase)
      (alongs[lane], outs[lane], squares[lane]) =
        (outward.cross(way), outward.dot(way), outward.dot(outward))
    }

    var distances = [0.0; lanes], unsettled = 0
    for lane in 0..lanes {
      invariant if unsettled == 0 {
        every each in 0..lane {
          settles_at(distances[each], assembly, track, first + each, tried[each])
        }
      }

      // Step to the nearest place on the circle that fits the track here.
      (along, out, square) = (alongs[lane], outs[lane], squares[lane])
      bend = square.mul_add(bend_slope, bend_shift)
      firmness = square * square + bend * out
      stride = along / firmness
      step = stride * square * per_length
      distances[lane] = (out + 0.5 * bend * along * stride) / square.sqrt()

      // Only one place inside the flank is nearer than its neighbors. The error in the distance to
      // it goes as the cube of the step.
      phase = angles[lane] + lags[lane]
      is_settled = (firmness > 0.0)
        & (step * step < 4e-10 * square)
        & (step.abs() < phase)
        & (phase + step.abs() < pi)
      unsettled += Int(not is_settled)
      lags[lane] += step
    }

    if unsettled == 0 { return distances }
  }

  none
}

// This is the standoff at this lead, as halving finds it or as Newton's method does.
pub spec fn is_standoff(distance: F64, assembly: Assembly, track: Track, lead: Int) -> Bool {
  identical(distance, contact.standoff(track, assembly.center(lead)))
    or has_settled(distance, assembly, track, lead)
}

// It doesn't matter how the lag was guessed, since the test of the last step is what counts.
spec fn has_settled(distance: F64, assembly: Assembly, track: Track, lead: Int) -> Bool {
  any lag: F64 { settles_at(distance, assembly, track, lead, lag) }
}

// For one pin by itself, a step from this lag is small enough to be the last, and ends on the flank
// at this distance.
spec fn settles_at(distance: F64, assembly: Assembly, track: Track, lead: Int, lag: F64) -> Bool {
  (along, out, square) = sighting(assembly, track, lead, lag)
  (lobes, diameter) = (F64(track.lobes), 2.0 * track.radius)
  bend = square.mul_add((lobes + 2.0) / diameter, -lobes * (1.0 - track.k * track.k) / diameter)
  firmness = square * square + bend * out
  step = along / firmness * square * (lobes / track.radius)
  phase = angle_of(assembly, lead) + lag
  firmness > 0.0
    and step * step < 4e-10 * square
    and step.abs() < phase
    and phase + step.abs() < pi
    and identical(distance, (out + 0.5 * bend * along * (along / firmness)) / square.sqrt())
}

// How far a pin is along the track and out from it, at this lag, and the square of the speed there.
spec fn sighting(assembly: Assembly, track: Track, lead: Int, lag: F64) -> (F64, F64, F64) {
  phase = upper_unit(angle_of(assembly, lead) + lag)
  frame = upper_unit(lag.mul_add(1.0 / F64(track.lobes), pi / 2.0))
  way = turned(pin_at(assembly, lead), vec2(frame.y, frame.x)) - track.place(phase)
  outward = track.outward(phase)
  (outward.cross(way), outward.dot(way), outward.dot(outward))
}

spec fn pin_at(assembly: Assembly, lead: Int) -> Vector {
  vec2(assembly.ring, 0.0) - upper_unit(angle_of(assembly, lead)).scale(assembly.offset)
}

spec fn angle_of(assembly: Assembly, lead: Int) -> F64 {
  F64(lead) * (tau / F64(assembly.shaft.angles()))
}

proof fn counts_on(first: Int, lane: Int) {
  require 0 <= first <= 1_000_000_000, 0 <= lane < lanes

  claim identical(F64(first) + contact.lane_numbers[lane], F64(first + lane))

  prove identical(F64(first) + F64(lane), F64(first + lane))
}
