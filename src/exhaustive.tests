// The program's answers with none of its shortcuts. This measures every lead by halving.
import ./contact
import ./mesh { Assembly, Mesh }
import ./profile { Profile }
import ./track { Track }

// `twists` has one for every lead, and the others for every folded lead.
pub data Twists { twists: List<F64>, levers: List<F64>, speeds: List<F64> }

pub fn twists(assembly: Assembly, track: Track, depth: F64) -> Twists {
  angles = assembly.shaft.angles()
  centers = assembly.centers(List.filled_by(angles / 2 + 1, lead => lead))
  landings = contact.landings(track, depth, centers)
  by_lead = List.filled_by(angles, lead => {
    folded = min(lead, angles - lead)
    bearing = centers.at(folded).y.atan2(centers.at(folded).x)
    landings.bearings[folded] + (if lead == folded { -bearing } else { bearing })
  })

  Twists { twists: by_lead, levers: landings.levers, speeds: landings.speeds }
}

pub fn standoffs(assembly: Assembly, track: Track) -> List<F64> {
  leads = List.filled_by(assembly.shaft.angles() / 2 + 1, lead => lead)
  contact.standoffs(track, assembly.centers(leads))
}

pub fn closest_standoff(mesh: Mesh, track: Track) -> F64 {
  mesh.assemblies.flat_map(assembly => standoffs(assembly, track)).min()
    else panic("there are pins")
}

// It's infinite if the disc slips.
pub fn worst_play(mesh: Mesh, profile: Profile) -> F64 {
  shaft = mesh.shaft
  var most = 0.0
  for assembly in mesh.assemblies {
    depth = F64(profile.change.trim + mesh.design.tolerances.excess())
    by_lead = twists(assembly, profile.track, depth).twists
    for angle in 0..shaft.pitch {
      var forward = F64.infinity(), backward = F64.infinity()
      for pin in 0..shaft.pins {
        forward = min(forward, by_lead[shaft.lead(angle, pin)])
        backward = min(backward, by_lead[shaft.lead(-angle, -pin)])
      }

      most = max(most, forward + backward)
    }
  }

  most
}
