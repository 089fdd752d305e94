// Free play is how far the disc can be twisted about its own center while the input shaft is held.
import ./contact { endless, lanes }
import ./mesh { Assembly, Mesh }
import ./profile { Profile }
import ./slack { Slack, widest_play }
import ./touch { Fit, fit_of }

// How far the disc twists each way at one shaft angle, and the lead of the pin that stops it going
// counterclockwise.
pub data Stops { forward: F64, backward: F64, lead: Int }

// Measures every pin, at the shaft angle where one has this lead.
pub fn stops_at(fit: Fit, lead: Int) -> Stops {
  (pins, pitch) = (fit.assembly.shaft.pins, fit.assembly.shaft.pitch)
  var stops = Stops { forward: endless, backward: endless, lead: lead.floor_mod(pitch) }
  for pin in 0..pins by lanes {
    (first, count) = (lead.floor_mod(pitch) + pin * pitch, min(lanes, pins - pin))
    touches = fit.touches(first, pitch, count)
    for lane in 0..count {
      if touches.forward[lane] < stops.forward {
        (stops.forward, stops.lead) = (touches.forward[lane], first + lane * pitch)
      }

      if touches.backward[lane] < stops.backward { stops.backward = touches.backward[lane] }
    }
  }

  stops
}

// The play in one assembly, at the shaft angle where a pin has this lead. It's `endless` if the
// disc slips there.
pub data Play { radians: F64, assembly: Assembly, lead: Int }

fn wider(a: Play, b: Play) -> Play {
  if b.radians > a.radians { b } else { a }
}

// Returns the last lead before a pin takes over from the one that's a pitch ahead of it, in
// stopping the disc. There can be several, and then it's any of them.
fn handover(fit: Fit) -> Int {
  pitch = fit.assembly.shaft.pitch
  var high = stops_at(fit, 0).lead, low = high - pitch
  while high - low > 1 {
    stride = (high - low).ceil_div(lanes)
    count = (high - low - 1) / stride
    behind = fit.touches(low + stride, stride, count).forward
    ahead = fit.touches(low + stride + pitch, stride, count).forward
    var passed = 0
    while passed < count and behind[passed] > ahead[passed] { passed += 1 }
    (low, high) = (low + passed * stride, min(low + (passed + 1) * stride, high))
  }

  low
}

// The play nearly always peaks at a handover, since neither pin is then at its closest.
fn play_at_handover(fit: Fit, handover: Int) -> Play {
  wider(play_at(fit, handover), play_at(fit, handover + 1))
}

fn play_at(fit: Fit, lead: Int) -> Play {
  stops = stops_at(fit, lead)
  Play { radians: stops.forward + stops.backward, assembly: fit.assembly, lead }
}

// Returns the most play at any tested tolerance and shaft angle. Less metal always means more play,
// so only the smallest pins and the deepest cut are tried in each assembly.
pub fn worst_play(mesh: Mesh, profile: Profile) -> Play {
  claim mesh.has(result.assembly)
  claim if likely_worst_play(mesh, profile) returns likely { not (likely.radians > result.radians) }

  widest_of(mesh.loosest.map(assembly => worst_in(mesh, profile, assembly)))
}

fn worst_in(mesh: Mesh, profile: Profile, assembly: Assembly) -> Play {
  claim identical(result.assembly, assembly)
  claim if likely_in(mesh, profile, assembly) returns likely {
    likely.radians.is_nan() or likely.radians <= result.radians
  }

  excess = -mesh.design.tolerances.excess()
  fit = fit_of(assembly, profile, excess)
  lead = handover(fit)
  play = play_at_handover(fit, lead)

  // Any one pin limits the twist, so following one for a pitch limits the play at every angle.
  var twists = List<F64>()
  for done in 0..mesh.shaft.pitch by lanes {
    count = min(lanes, mesh.shaft.pitch - done)
    twists.extend(fit.touches(lead + 1 + done, 1, count).forward[..count])
  }

  if widest_play(twists, lead + 1).0 <= play.radians { return play }
  (radians, widest_lead) = Slack.of(assembly, profile, excess).widest()
  wider(play, Play { radians, assembly, lead: widest_lead })
}

// Returns the most play at a handover. That's never above the worst play, and is nearly always
// equal.
pub fn likely_worst_play(mesh: Mesh, profile: Profile) -> Play {
  claim mesh.has(result.assembly)

  widest_of(mesh.loosest.map(assembly => likely_in(mesh, profile, assembly)))
}

fn likely_in(mesh: Mesh, profile: Profile, assembly: Assembly) -> Play {
  claim identical(result.assembly, assembly)

  fit = fit_of(assembly, profile, -mesh.design.tolerances.excess())
  play_at_handover(fit, handover(fit))
}

fn widest_of(plays: [Play]) -> Play {
  claim any play in plays { identical(play, result) }
  claim every play in plays { not (play.radians > result.radians) }

  var most = plays.first() else panic("a mesh has assemblies")
  for play in plays { most = wider(most, play) }
  most
}

// In radians. It's none if the disc slips.
pub fn Play.amount(self) -> F64? {
  if @radians == endless { none } else { @radians }
}
