// How far the disc twists before it meets each pin. The play and the loads are worked out from
// this.
import math { tau }
import ./clearance
import ./contact { endless, lanes }
import ./design { Millimeters }
import ./mesh { Assembly, Mesh, Shaft }
import ./profile { Profile }
import ./touch { Fit, fit_of }

// For each lead, the counterclockwise twist that brings the disc against a pin with that lead. By
// symmetry, the clockwise twist is that of the opposite lead.
//
// The lists have `width` leads of each pitch, from `first_pin`'s on. That's the whole pitch, except
// in a Stretch. A lead that isn't in them, or wasn't measured, counts as one that the disc never
// meets.
pub type Slack {
  pub readonly shaft: Shaft,
  pub readonly first_pin: Int,
  pub readonly width: Int,
  pub readonly twists: List<F64>,
  pub readonly levers: List<F64>,
}

// The profile mustn't bind in this assembly.
pub fn Slack.of(assembly: Assembly, profile: Profile, excess: Millimeters) -> Slack {
  Slack.over(fit_of(assembly, profile, excess), 0, assembly.shaft.angles() - 1)
}

// Measures the reducer as drawn, but only at the leads that a twist of up to `limit` could meet.
pub fn Slack.within(mesh: Mesh, profile: Profile, limit: F64) -> Slack {
  (shaft, drawn, track) = (mesh.shaft, mesh.as_drawn(), profile.track)
  (trim, lobes) = (F64(profile.change.trim), F64(track.lobes))

  // A pin that's over the root has twice its bearing further to go. That grows at least this fast.
  per_lead = tau / F64(shaft.angles()) * (1.0 / lobes - drawn.offset / (drawn.ring - drawn.offset))
  var first = shaft.angles(), last = -shaft.angles()
  for floor in clearance.floors(mesh, drawn, track) {
    // No lever is longer than offset x lobes, so closing a gap takes at least this twist.
    least = (floor.standoff + trim) / (track.offset * lobes)
    if least <= limit { (first, last) = (min(first, floor.first), floor.last) }
    if least + 2.0 * per_lead * F64(floor.first) <= limit { first = -floor.last }
  }

  if last < first or last - first + 2 * shaft.pitch > shaft.angles() {
    return Slack.of(drawn, profile, 0)
  }

  Slack.over(fit_of(drawn, profile, 0), first, last)
}

// Measures the leads from `first` to `last`.
fn Slack.over(fit: Fit, first: Int, last: Int) -> Slack {
  shaft = fit.assembly.shaft
  first_pin = first.floor_div(shaft.pitch)
  start = first_pin * shaft.pitch
  var slack = Slack.unmeasured(shaft, first_pin, (last - start) / shaft.pitch + 1, shaft.pitch)
  slack.measure(fit, first - start, first, last + 1 - first, (_, _) => {})
  slack
}

fn Slack.unmeasured(shaft: Shaft, first_pin: Int, pitches: Int, width: Int) -> Slack {
  size = pitches * width
  Slack {
    shaft,
    first_pin,
    width,
    twists: List.filled(size, endless),
    levers: List.filled(size, 0.0),
  }
}

// Measures `size` neighboring leads from `first` on, into the lists from `start` on. It passes on
// the track's speeds, a row at a time, with their position in the lists.
inline fn Slack.measure(
  edit self,
  fit: Fit,
  start: Int,
  first: Int,
  size: Int,
  keep_speeds: fn(Int, [F64]),
) {
  for done in 0..size by lanes {
    (at, count) = (start + done, min(lanes, size - done))
    touches = fit.touches(first + done, 1, count)
    @twists[at..][..count].copy_from(touches.forward[..count])
    @levers[at..][..count].copy_from(touches.levers[..count])
    keep_speeds(at, touches.speeds[..count])
  }
}

// What happens to one pin, as the disc twists one way. The twist is in radians. The lever is how
// far the line of the force passes from the disc's center.
pub data Touch { twist: F64 = endless, lever: F64 = 0.0 }

// Measures `width` neighboring shaft angles for each of these pins, by the pin and the angle.
pub fn Slack.by(shaft: Shaft, pins: [Int], width: Int, touch: fn(Int, Int) -> Touch) -> Slack {
  var slack = Slack.unmeasured(shaft, 0, pins.size, width)
  for row, pin in pins {
    edit twists = slack.twists[row * width..][..width]
    edit levers = slack.levers[row * width..][..width]
    for i in 0..width {
      found = touch(pin, i)
      (twists[i], levers[i]) = (found.twist, found.lever)
    }
  }

  slack
}

pub fn Slack.pitches(self) -> Int { @twists.size / @width }

// Every pin, at a run of neighboring shaft angles. There's a speed of the track for each twist.
pub data Stretch { slack: Slack, speeds: List<F64> }

// Measures `width` leads of each pitch, from its `first` on. The profile mustn't bind here.
pub fn Stretch.of(
  assembly: Assembly,
  profile: Profile,
  excess: Millimeters,
  first: Int,
  width: Int,
) -> Stretch {
  (shaft, fit) = (assembly.shaft, fit_of(assembly, profile, excess))
  var slack = Slack.unmeasured(shaft, 0, shaft.pins, width)
  var speeds = List.filled(shaft.pins * width, 0.0)
  for pin in 0..shaft.pins {
    slack.measure(fit, pin * width, pin * shaft.pitch + first, width, (at, row) => {
      speeds[at..][..row.size].copy_from(row)
    })
  }

  Stretch { slack, speeds }
}

// Returns the most play, and the lead of a pin at the shaft angle that has it.
pub fn Slack.widest(self) -> (F64, Int) { widest_play(first_stops(@twists, @shaft.pitch), 0) }

// At any one shaft angle the pins' leads are a pitch apart, and the least twist stops the disc.
simd fn first_stops(twists: [F64], pitch: Size) -> List<F64> {
  require pitch > 0

  claim result.size == pitch
  claim every lead in 0..pitch {
    is_first_stop(result[lead], twists, pitch, lead, twists.size / pitch)
  }

  var stops = List.filled(pitch, endless)
  for pin in 0..twists.size / pitch {
    invariant every each in 0..pitch { is_first_stop(stops[each], twists, pitch, each, pin) }

    for lead, twist in twists[pin * pitch..][..pitch] {
      stops[lead] = if twist < stops[lead] { twist } else { stops[lead] }
    }
  }

  stops
}

// It's the least twist of the first `pins` pins at this angle, or `endless` if none of them is met.
spec fn is_first_stop(stop: F64, twists: [F64], pitch: Int, lead: Int, pins: Int) -> Bool {
  (every pin in 0..pins {
    not (twists.get(pin * pitch + lead) is some(twist) and twist < stop)
  }) and (stop == endless or any pin in 0..pins { twists.get(pin * pitch + lead) == stop })
}

// Takes a counterclockwise twist for each lead in one pitch, beginning with `first`. Adds to each
// the twist of its opposite lead, and returns the greatest sum and its lead.
pub fn widest_play(stops: [F64], first: Int) -> (F64, Int) {
  var most = 0.0, at = 0, opposite = (-2 * first).floor_mod(stops.size)
  for i, stop in stops {
    if stop + stops[opposite] > most { (most, at) = (stop + stops[opposite], i) }
    opposite = if opposite == 0 { stops.size - 1 } else { opposite - 1 }
  }

  (most, first + at)
}
