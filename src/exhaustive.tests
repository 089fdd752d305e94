// The program's answers with none of its shortcuts. This measures every lead by halving.
import ./contact
import ./mesh { Assembly }
import ./track { Track }

// `twists` has one for every lead, and `levers` for every folded lead.
pub data Twists { twists: List<F64>, levers: List<F64> }

pub fn twists(assembly: Assembly, track: Track, depth: F64) -> Twists {
  angles = assembly.shaft.angles()
  centers = assembly.centers_at(List.filled_by(angles / 2 + 1, lead => lead))
  touches = contact.touches(track, depth, centers)
  by_lead = List.filled_by(angles, lead => {
    folded = min(lead, angles - lead)
    bearing = centers.at(folded).y.atan2(centers.at(folded).x)
    touches.bearings[folded] + (if lead == folded { -bearing } else { bearing })
  })

  Twists { twists: by_lead, levers: touches.levers }
}
