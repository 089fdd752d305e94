// Free play is how far the disc can be twisted about its own center while the input shaft is held.
import ./contact { endless, lanes }
import ./design { Millimeters }
import ./mesh { Assembly, Mesh, Shaft }
import ./profile { Profile }
import ./touch { Fit }

// For each lead, the counterclockwise twist that brings the disc against a pin with that lead. By
// symmetry, the clockwise twist is that of the opposite lead.
pub type Slack {
  pub readonly shaft: Shaft,
  pub readonly twists: List<F64>,
  pub readonly levers: List<F64>,
}

// The profile mustn't bind in this assembly.
pub simd fn Slack.of(assembly: Assembly, profile: Profile, excess: Millimeters) -> Slack {
  shaft = assembly.shaft
  fit = fit_of(assembly, profile, excess)
  (turn, half) = (shaft.angles(), shaft.angles() / 2)
  var twists = List.filled(turn, 0.0), levers = List.filled(turn, 0.0)
  for start in 1..=half by lanes {
    first = min(start, half + 1 - lanes)  // The last row overlaps the one before it.
    touches = fit.touches(first, 1, lanes)
    edit mirror_twists = twists[turn + 1 - first - lanes..turn + 1 - first]
    edit mirror_levers = levers[turn + 1 - first - lanes..turn + 1 - first]
    for lane in 0..lanes {
      mirror_twists[lane] = touches.backward[lanes - 1 - lane]
      mirror_levers[lane] = touches.levers[lanes - 1 - lane]
    }

    twists[first..first + lanes].copy_from(touches.forward)
    levers[first..first + lanes].copy_from(touches.levers)
  }

  in_root = fit.touches(0, 1, 1)
  (twists[0], levers[0]) = (in_root.forward[0], in_root.levers[0])
  Slack { shaft, twists, levers }
}

fn fit_of(assembly: Assembly, profile: Profile, excess: Millimeters) -> Fit {
  Fit.of(assembly, profile.track, F64(profile.change.trim - excess))
}

// In radians. It's none if that pin would pass over the tips.
pub fn Slack.twist(self, lead: Int) -> F64? { unless_endless(@twists[lead]) }

// In millimeters.
pub fn Slack.lever(self, lead: Int) -> F64 { @levers[lead] }

fn unless_endless(twist: F64) -> F64? {
  if twist == endless { none } else { twist }
}

// Returns the most play at any tested shaft angle, in radians. It's none if the disc can slip past
// all of its pins at some angle.
pub fn Slack.play(self) -> F64? { unless_endless(@widest().0) }

// Returns the most play, and the lead of a pin at the shaft angle that has it.
fn Slack.widest(self) -> (F64, Int) { widest(first_stops(@twists, @shaft.pitch), 0) }

// At any one shaft angle the pins' leads are a pitch apart, and the least twist stops the disc.
simd fn first_stops(twists: [F64], pitch: Size) -> List<F64> {
  var stops = List.filled(pitch, endless)
  for pin in twists.chunks(pitch) {
    for lead, twist in pin {
      stops[lead] = if twist < stops[lead] { twist } else { stops[lead] }
    }
  }

  stops
}

// Takes a counterclockwise twist for each lead in one pitch, beginning with `first`. Adds to each
// the twist of its opposite lead, and returns the greatest sum and its lead.
fn widest(stops: [F64], first: Int) -> (F64, Int) {
  var most = 0.0, at = 0, opposite = (-2 * first).floor_mod(stops.size)
  for i, stop in stops {
    if stop + stops[opposite] > most { (most, at) = (stop + stops[opposite], i) }
    opposite = if opposite == 0 { stops.size - 1 } else { opposite - 1 }
  }

  (most, first + at)
}

// How far the disc twists each way at one shaft angle, and the lead of the pin that stops it going
// counterclockwise.
pub data Stops { forward: F64, backward: F64, lead: Int }

// Measures every pin, at the shaft angle where one has this lead.
pub fn stops_at(fit: Fit, lead: Int) -> Stops {
  (pins, pitch) = (fit.assembly.shaft.pins, fit.assembly.shaft.pitch)
  var stops = Stops { forward: endless, backward: endless, lead: lead.floor_mod(pitch) }
  for pin in 0..pins by lanes {
    (first, count) = (lead.floor_mod(pitch) + pin * pitch, min(lanes, pins - pin))
    touches = fit.touches(first, pitch, count)
    for lane in 0..count {
      if touches.forward[lane] < stops.forward {
        (stops.forward, stops.lead) = (touches.forward[lane], first + lane * pitch)
      }

      if touches.backward[lane] < stops.backward { stops.backward = touches.backward[lane] }
    }
  }

  stops
}

// The play in one assembly, at the shaft angle where a pin has this lead. It's `endless` if the
// disc slips there.
pub data Play { radians: F64, assembly: Assembly, lead: Int }

fn wider(a: Play, b: Play) -> Play {
  if b.radians > a.radians { b } else { a }
}

// Returns the last lead before a pin takes over from the one that's a pitch ahead of it, in
// stopping the disc. There can be several, and then it's any of them.
fn handover(fit: Fit) -> Int {
  pitch = fit.assembly.shaft.pitch
  var high = stops_at(fit, 0).lead, low = high - pitch
  while high - low > 1 {
    stride = (high - low).ceil_div(lanes)
    count = (high - low - 1) / stride
    behind = fit.touches(low + stride, stride, count).forward
    ahead = fit.touches(low + stride + pitch, stride, count).forward
    var passed = 0
    while passed < count and behind[passed] > ahead[passed] { passed += 1 }
    (low, high) = (low + passed * stride, min(low + (passed + 1) * stride, high))
  }

  low
}

// The play nearly always peaks at a handover, since neither pin is then at its closest.
fn play_at_handover(fit: Fit, handover: Int) -> Play {
  wider(play_at(fit, handover), play_at(fit, handover + 1))
}

fn play_at(fit: Fit, lead: Int) -> Play {
  stops = stops_at(fit, lead)
  Play { radians: stops.forward + stops.backward, assembly: fit.assembly, lead }
}

// Returns the most play at any tested tolerance and shaft angle. Less metal always means more play,
// so only the smallest pins and the deepest cut are tried in each assembly.
pub fn worst_play(mesh: Mesh, profile: Profile) -> Play {
  excess = -mesh.design.tolerances.excess()
  plays = mesh.loosest.map(assembly => {
    fit = fit_of(assembly, profile, excess)
    lead = handover(fit)
    play = play_at_handover(fit, lead)

    // Any one pin limits the twist, so following one for a pitch limits the play at every angle.
    var twists = List<F64>()
    for done in 0..mesh.shaft.pitch by lanes {
      count = min(lanes, mesh.shaft.pitch - done)
      twists.extend(fit.touches(lead + 1 + done, 1, count).forward[..count])
    }

    if widest(twists, lead + 1).0 <= play.radians { return play }
    (radians, widest_lead) = Slack.of(assembly, profile, excess).widest()
    Play { radians, assembly, lead: widest_lead }
  })

  plays.max_by(play => play.radians) else panic("a mesh has assemblies")
}

// Returns the most play at a handover. That's never above the worst play, and is nearly always
// equal.
pub fn likely_worst_play(mesh: Mesh, profile: Profile) -> Play {
  plays = mesh.loosest.map(assembly => {
    fit = fit_of(assembly, profile, -mesh.design.tolerances.excess())
    play_at_handover(fit, handover(fit))
  })

  plays.max_by(play => play.radians) else panic("a mesh has assemblies")
}

// In radians. It's none if the disc slips.
pub fn Play.amount(self) -> F64? { unless_endless(@radians) }
