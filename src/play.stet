// Free play is how far the disc can be twisted about its own center while the input shaft is held.
import ./contact
import ./design { Millimeters }
import ./mesh { Assembly, Mesh, Shaft }
import ./profile { Profile }

// For each lead, the counterclockwise twist that brings the disc against a pin with that lead. By
// symmetry, the clockwise twist is that of the opposite lead.
pub type Slack { pub readonly shaft: Shaft, half_tangents: List<F64>, levers: List<F64> }

// The profile mustn't bind in this assembly.
pub fn Slack.of(shaft: Shaft, assembly: Assembly, profile: Profile, excess: Millimeters) -> Slack {
  touches = contact.touches(profile.track, F64(profile.change.trim - excess), assembly.centers)
  second_half = touches.across_root[1..shaft.angles() / 2].reversed()
  Slack { shaft, half_tangents: touches.uphill + second_half, levers: touches.levers }
}

// In radians. It's none if that pin would pass over the tips.
pub fn Slack.twist(self, lead: Int) -> F64? { to_angle(@half_tangents[lead]) }

// In millimeters.
pub fn Slack.lever(self, lead: Int) -> F64 { @levers[@shaft.folded(lead)] }

fn to_angle(half_tangent: F64) -> F64? {
  if half_tangent == contact.endless { none } else { 2.0 * half_tangent.atan() }
}

// Returns the most play at any tested shaft angle, in radians. It's none if the disc can slip past
// all of its pins at some angle.
pub fn Slack.play(self) -> F64? {
  stops = first_stops(@half_tangents, @shaft.pitch)
  var most = 0.0
  for lead in 0..=@shaft.pitch / 2 {
    counterclockwise = try to_angle(stops[lead])
    clockwise = try to_angle(stops[(@shaft.pitch - lead) % @shaft.pitch])
    most = max(most, counterclockwise + clockwise)
  }

  most
}

// At any one shaft angle the pins' leads are a pitch apart, and the least twist stops the disc.
simd fn first_stops(twists: [F64], pitch: Size) -> List<F64> {
  var stops = List.filled(pitch, contact.endless)
  for pin in twists.chunks(pitch) {
    for lead, twist in pin {
      stops[lead] = if twist < stops[lead] { twist } else { stops[lead] }
    }
  }

  stops
}

// Returns the most play at any tested tolerance, or none if the disc slips at one. Less metal
// always means more play, so only the smallest pins and the deepest cut are tried in each assembly.
pub fn worst_play(mesh: Mesh, profile: Profile) -> F64? {
  var most = 0.0
  for assembly in mesh.assemblies {
    slack = Slack.of(mesh.shaft, assembly, profile, -mesh.design.tolerances.excess())
    most = max(most, try slack.play())
  }

  most
}
