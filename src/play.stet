// Free play is how far the disc can be twisted about its own center while the input shaft is held.
import ./contact { endless, lanes }
import ./design { Millimeters }
import ./mesh { Assembly, Mesh, Shaft }
import ./profile { Profile }
import ./touch { Fit }

// For each lead, the counterclockwise twist that brings the disc against a pin with that lead. By
// symmetry, the clockwise twist is that of the opposite lead.
pub type Slack { pub readonly shaft: Shaft, twists: List<F64>, levers: List<F64> }

// The profile mustn't bind in this assembly.
pub fn Slack.of(assembly: Assembly, profile: Profile, excess: Millimeters) -> Slack {
  fit = Fit.of(assembly, profile.track, F64(profile.change.trim - excess))
  shaft = assembly.shaft
  folded = shaft.angles() / 2 + 1
  var twists = List.filled(shaft.angles(), 0.0), levers = List.filled(folded, 0.0)
  for first in 0..folded by lanes {
    count = min(lanes, folded - first)
    touches = fit.touches(first, 1, count)
    for lane in 0..count {
      twists[(shaft.angles() - first - lane) % shaft.angles()] = touches.backward[lane]
      twists[first + lane] = touches.forward[lane]
      levers[first + lane] = touches.levers[lane]
    }
  }

  Slack { shaft, twists, levers }
}

// In radians. It's none if that pin would pass over the tips.
pub fn Slack.twist(self, lead: Int) -> F64? { unless_endless(@twists[lead]) }

// In millimeters.
pub fn Slack.lever(self, lead: Int) -> F64 { @levers[@shaft.folded(lead)] }

fn unless_endless(twist: F64) -> F64? {
  if twist == endless { none } else { twist }
}

// Returns the most play at any tested shaft angle, in radians. It's none if the disc can slip past
// all of its pins at some angle.
pub fn Slack.play(self) -> F64? {
  stops = first_stops(@twists, @shaft.pitch)
  var most = 0.0
  for lead in 0..=@shaft.pitch / 2 {
    counterclockwise = try unless_endless(stops[lead])
    clockwise = try unless_endless(stops[(@shaft.pitch - lead) % @shaft.pitch])
    most = max(most, counterclockwise + clockwise)
  }

  most
}

// At any one shaft angle the pins' leads are a pitch apart, and the least twist stops the disc.
simd fn first_stops(twists: [F64], pitch: Size) -> List<F64> {
  var stops = List.filled(pitch, endless)
  for pin in twists.chunks(pitch) {
    for lead, twist in pin {
      stops[lead] = if twist < stops[lead] { twist } else { stops[lead] }
    }
  }

  stops
}

// Returns the most play at any tested tolerance, or none if the disc slips at one. Less metal
// always means more play, so only the smallest pins and the deepest cut are tried in each assembly.
pub fn worst_play(mesh: Mesh, profile: Profile) -> F64? {
  var most = 0.0
  for assembly in mesh.loosest {
    slack = Slack.of(assembly, profile, -mesh.design.tolerances.excess())
    most = max(most, try slack.play())
  }

  most
}
