// Measures a rounded outline as it's written: every lobe, at every tested tolerance and angle.
import math { tau }
import parallel
import ./contact { endless }
import ./mesh { Assembly }
import ./play { fit_of, stops_at }
import ./polygon { Pin, Polygon }
import ./rounding { FewerPlaces, Rounded }
import ./search { Radians }

pub data Slips { decimals: FewerPlaces }

pub Slips is Shown {
  fn text(self) -> LogLine {
    "at {@decimals} places the outline would slip past the pins; try a larger --decimals"
  }
}

// Returns the most free play, or none if the disc can turn through a whole lobe without touching a
// pin. Less metal always means more play, so only the smallest pins and the deepest cut are tried.
pub fn play_of(rounded: Rounded) -> Radians? {
  mesh = rounded.mesh
  polygons = Polygon.both_ways(rounded, -mesh.design.tolerances.excess())
  plays = parallel.map(mesh.assemblies, assembly => play_in(assembly, rounded, polygons))
  play = plays.max() else panic("a mesh has assemblies")
  if play < tau / F64(mesh.design.lobes()) { play } else { none }
}

// Any one pin limits the twist. So the pins that stop the exact profile go first, and an angle is
// left as soon as it can't have the most play.
fn play_in(assembly: Assembly, rounded: Rounded, polygons: [Polygon; 2]) -> F64 {
  (design, shaft) = (rounded.mesh.design, assembly.shaft)
  fit = fit_of(assembly, rounded.outline.profile, -design.tolerances.excess())
  var most = 0.0
  for lead in 0..shaft.pitch {
    ahead = pins_around(assembly, stops_at(fit, lead).lead)
    behind = pins_around(assembly, -stops_at(fit, -lead).lead)
    for pitches in 0..design.lobes() {
      var forward = endless, backward = endless
      for i in 0..shaft.pins {
        forward = min(forward, polygons[0].touch(ahead[i].after(pitches)).twist)
        backward = min(backward, polygons[1].touch(behind[i].after(pitches).mirrored()).twist)
        if forward + backward <= most { break }
      }

      most = max(most, forward + backward)
    }
  }

  most
}

// Returns the pin with this lead, and then all the others at that angle, the nearest first.
fn pins_around(assembly: Assembly, lead: Int) -> List<Pin> {
  List.filled_by(assembly.shaft.pins, i => {
    away = if i % 2 == 0 { i / 2 } else { -(i + 1) / 2 }
    Pin.of(assembly, lead + away * assembly.shaft.pitch)
  })
}
