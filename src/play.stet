// Free play is how far the disc can be twisted about its own center while the input shaft is held.
import math { tau }
import ./clearance
import ./contact { endless, lanes }
import ./design { Millimeters }
import ./mesh { Assembly, Mesh, Shaft }
import ./polygon { Touch }
import ./profile { Profile }
import ./touch { Fit }

// For each lead, the counterclockwise twist that brings the disc against a pin with that lead. By
// symmetry, the clockwise twist is that of the opposite lead.
//
// The lists have `width` leads of each pitch, from `first_pin`'s on. That's the whole pitch, except
// in a Stretch. A lead that isn't in them, or wasn't measured, counts as one that the disc never
// meets.
pub type Slack {
  pub readonly shaft: Shaft,
  pub readonly first_pin: Int,
  pub readonly width: Int,
  pub readonly twists: List<F64>,
  pub readonly levers: List<F64>,
}

// The profile mustn't bind in this assembly.
pub fn Slack.of(assembly: Assembly, profile: Profile, excess: Millimeters) -> Slack {
  Slack.over(fit_of(assembly, profile, excess), 0, assembly.shaft.angles() - 1)
}

// Measures the reducer as drawn, but only at the leads that a twist of up to `limit` could meet.
pub fn Slack.within(mesh: Mesh, profile: Profile, limit: F64) -> Slack {
  (shaft, drawn, track) = (mesh.shaft, mesh.as_drawn(), profile.track)
  (trim, lobes) = (F64(profile.change.trim), F64(track.lobes))

  // A pin that's over the root has twice its bearing further to go. That grows at least this fast.
  per_lead = tau / F64(shaft.angles()) * (1.0 / lobes - drawn.offset / (drawn.ring - drawn.offset))
  var first = shaft.angles(), last = -shaft.angles()
  for floor in clearance.floors(mesh, drawn, track) {
    // No lever is longer than offset x lobes, so closing a gap takes at least this twist.
    least = (floor.standoff + trim) / (track.offset * lobes)
    if least <= limit { (first, last) = (min(first, floor.first), floor.last) }
    if least + 2.0 * per_lead * F64(floor.first) <= limit { first = -floor.last }
  }

  if last < first or last - first + 2 * shaft.pitch > shaft.angles() {
    return Slack.of(drawn, profile, 0)
  }

  Slack.over(fit_of(drawn, profile, 0), first, last)
}

// Measures the leads from `first` to `last`.
fn Slack.over(fit: Fit, first: Int, last: Int) -> Slack {
  shaft = fit.assembly.shaft
  first_pin = first.floor_div(shaft.pitch)
  start = first_pin * shaft.pitch
  size = (last + 1 - start).round_up(shaft.pitch)
  var twists = List.filled(size, endless), levers = List.filled(size, 0.0)
  for lead in first..=last by lanes {
    count = min(lanes, last + 1 - lead)
    touches = fit.touches(lead, 1, count)
    twists[lead - start..][..count].copy_from(touches.forward[..count])
    levers[lead - start..][..count].copy_from(touches.levers[..count])
  }

  Slack { shaft, first_pin, width: shaft.pitch, twists, levers }
}

// Measures `width` neighboring shaft angles for each of these pins, by the pin and the angle.
pub fn Slack.by(shaft: Shaft, pins: [Int], width: Int, touch: fn(Int, Int) -> Touch) -> Slack {
  var twists = List.filled(pins.size * width, endless), levers = List.filled(pins.size * width, 0.0)
  for row, pin in pins {
    for i in 0..width {
      found = touch(pin, i)
      (twists[row * width + i], levers[row * width + i]) = (found.twist, found.lever)
    }
  }

  Slack { shaft, first_pin: 0, width, twists, levers }
}

pub fn Slack.pitches(self) -> Int { @twists.size / @width }

// Every pin, at a run of neighboring shaft angles. There's a speed of the track for each twist.
pub data Stretch { slack: Slack, speeds: List<F64> }

// Measures `width` leads of each pitch, from its `first` on. The profile mustn't bind here.
pub fn Stretch.of(
  assembly: Assembly,
  profile: Profile,
  excess: Millimeters,
  first: Int,
  width: Int,
) -> Stretch {
  (shaft, fit) = (assembly.shaft, fit_of(assembly, profile, excess))
  size = shaft.pins * width
  var twists = List.filled(size, endless), levers = List.filled(size, 0.0)
  var speeds = List.filled(size, 0.0)
  for pin in 0..shaft.pins {
    for done in 0..width by lanes {
      (at, count) = (pin * width + done, min(lanes, width - done))
      touches = fit.touches(pin * shaft.pitch + first + done, 1, count)
      twists[at..][..count].copy_from(touches.forward[..count])
      levers[at..][..count].copy_from(touches.levers[..count])
      speeds[at..][..count].copy_from(touches.speeds[..count])
    }
  }

  Stretch { slack: Slack { shaft, first_pin: 0, width, twists, levers }, speeds }
}

pub fn fit_of(assembly: Assembly, profile: Profile, excess: Millimeters) -> Fit {
  Fit.of(assembly, profile.track, F64(profile.change.trim - excess))
}

fn unless_endless(twist: F64) -> F64? {
  if twist == endless { none } else { twist }
}

// Returns the most play, and the lead of a pin at the shaft angle that has it.
pub fn Slack.widest(self) -> (F64, Int) { widest(first_stops(@twists, @shaft.pitch), 0) }

// At any one shaft angle the pins' leads are a pitch apart, and the least twist stops the disc.
simd fn first_stops(twists: [F64], pitch: Size) -> List<F64> {
  require pitch > 0

  claim result.size == pitch
  claim every lead in 0..pitch {
    is_first_stop(result[lead], twists, pitch, lead, twists.size / pitch)
  }

  var stops = List.filled(pitch, endless)
  for pin in 0..twists.size / pitch {
    invariant every each in 0..pitch { is_first_stop(stops[each], twists, pitch, each, pin) }

    for lead, twist in twists[pin * pitch..][..pitch] {
      stops[lead] = if twist < stops[lead] { twist } else { stops[lead] }
    }
  }

  stops
}

// It's the least twist of the first `pins` pins at this angle, or `endless` if none of them is met.
spec fn is_first_stop(stop: F64, twists: [F64], pitch: Int, lead: Int, pins: Int) -> Bool {
  (every pin in 0..pins {
    not (twists.get(pin * pitch + lead) is some(twist) and twist < stop)
  }) and (stop == endless or any pin in 0..pins { twists.get(pin * pitch + lead) == stop })
}

// Takes a counterclockwise twist for each lead in one pitch, beginning with `first`. Adds to each
// the twist of its opposite lead, and returns the greatest sum and its lead.
pub fn widest(stops: [F64], first: Int) -> (F64, Int) {
  var most = 0.0, at = 0, opposite = (-2 * first).floor_mod(stops.size)
  for i, stop in stops {
    if stop + stops[opposite] > most { (most, at) = (stop + stops[opposite], i) }
    opposite = if opposite == 0 { stops.size - 1 } else { opposite - 1 }
  }

  (most, first + at)
}

// How far the disc twists each way at one shaft angle, and the lead of the pin that stops it going
// counterclockwise.
pub data Stops { forward: F64, backward: F64, lead: Int }

// Measures every pin, at the shaft angle where one has this lead.
pub fn stops_at(fit: Fit, lead: Int) -> Stops {
  (pins, pitch) = (fit.assembly.shaft.pins, fit.assembly.shaft.pitch)
  var stops = Stops { forward: endless, backward: endless, lead: lead.floor_mod(pitch) }
  for pin in 0..pins by lanes {
    (first, count) = (lead.floor_mod(pitch) + pin * pitch, min(lanes, pins - pin))
    touches = fit.touches(first, pitch, count)
    for lane in 0..count {
      if touches.forward[lane] < stops.forward {
        (stops.forward, stops.lead) = (touches.forward[lane], first + lane * pitch)
      }

      if touches.backward[lane] < stops.backward { stops.backward = touches.backward[lane] }
    }
  }

  stops
}

// The play in one assembly, at the shaft angle where a pin has this lead. It's `endless` if the
// disc slips there.
pub data Play { radians: F64, assembly: Assembly, lead: Int }

fn wider(a: Play, b: Play) -> Play {
  if b.radians > a.radians { b } else { a }
}

// Returns the last lead before a pin takes over from the one that's a pitch ahead of it, in
// stopping the disc. There can be several, and then it's any of them.
fn handover(fit: Fit) -> Int {
  pitch = fit.assembly.shaft.pitch
  var high = stops_at(fit, 0).lead, low = high - pitch
  while high - low > 1 {
    stride = (high - low).ceil_div(lanes)
    count = (high - low - 1) / stride
    behind = fit.touches(low + stride, stride, count).forward
    ahead = fit.touches(low + stride + pitch, stride, count).forward
    var passed = 0
    while passed < count and behind[passed] > ahead[passed] { passed += 1 }
    (low, high) = (low + passed * stride, min(low + (passed + 1) * stride, high))
  }

  low
}

// The play nearly always peaks at a handover, since neither pin is then at its closest.
fn play_at_handover(fit: Fit, handover: Int) -> Play {
  wider(play_at(fit, handover), play_at(fit, handover + 1))
}

fn play_at(fit: Fit, lead: Int) -> Play {
  stops = stops_at(fit, lead)
  Play { radians: stops.forward + stops.backward, assembly: fit.assembly, lead }
}

// Returns the most play at any tested tolerance and shaft angle. Less metal always means more play,
// so only the smallest pins and the deepest cut are tried in each assembly.
pub fn worst_play(mesh: Mesh, profile: Profile) -> Play {
  claim mesh.has(result.assembly)
  claim if likely_worst_play(mesh, profile) returns likely { not (likely.radians > result.radians) }

  widest_of(mesh.loosest.map(assembly => worst_in(mesh, profile, assembly)))
}

fn worst_in(mesh: Mesh, profile: Profile, assembly: Assembly) -> Play {
  claim identical(result.assembly, assembly)
  claim if likely_in(mesh, profile, assembly) returns likely {
    likely.radians.is_nan() or likely.radians <= result.radians
  }

  excess = -mesh.design.tolerances.excess()
  fit = fit_of(assembly, profile, excess)
  lead = handover(fit)
  play = play_at_handover(fit, lead)

  // Any one pin limits the twist, so following one for a pitch limits the play at every angle.
  var twists = List<F64>()
  for done in 0..mesh.shaft.pitch by lanes {
    count = min(lanes, mesh.shaft.pitch - done)
    twists.extend(fit.touches(lead + 1 + done, 1, count).forward[..count])
  }

  if widest(twists, lead + 1).0 <= play.radians { return play }
  (radians, widest_lead) = Slack.of(assembly, profile, excess).widest()
  wider(play, Play { radians, assembly, lead: widest_lead })
}

// Returns the most play at a handover. That's never above the worst play, and is nearly always
// equal.
pub fn likely_worst_play(mesh: Mesh, profile: Profile) -> Play {
  claim mesh.has(result.assembly)

  widest_of(mesh.loosest.map(assembly => likely_in(mesh, profile, assembly)))
}

fn likely_in(mesh: Mesh, profile: Profile, assembly: Assembly) -> Play {
  claim identical(result.assembly, assembly)

  fit = fit_of(assembly, profile, -mesh.design.tolerances.excess())
  play_at_handover(fit, handover(fit))
}

fn widest_of(plays: [Play]) -> Play {
  claim any play in plays { identical(play, result) }
  claim every play in plays { not (play.radians > result.radians) }

  var most = plays.first() else panic("a mesh has assemblies")
  for play in plays { most = wider(most, play) }
  most
}

// In radians. It's none if the disc slips.
pub fn Play.amount(self) -> F64? { unless_endless(@radians) }
