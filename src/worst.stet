// Finds a profile's worst load and stress, at any tested tolerance and shaft angle.
//
// A deeper cut changes the levers and the curvature as well as the gaps, so unlike the play, these
// are measured in every combination.
import parallel
import ./contact { lanes }
import ./design { Millimeters }
import ./load { forces_in }
import ./mesh { Assembly, Mesh, tested_errors }
import ./play { Stretch }
import ./profile { Profile }
import ./rating { Peaks, Rating }

// One combination of the tolerances, at `width` neighboring shaft angles. Those are the angles at
// which a pin has a lead from `first` on.
pub data Site {
  assembly: Assembly,
  pin_error: Millimeters,
  profile_error: Millimeters,
  first: Int,
  width: Int,
}

// Each combination's angles are split among no more than this many sites.
const max_stretches = 16

// After one pitch, each pin takes the place of its neighbor. So a pitch of angles stands for all.
fn sites_of(mesh: Mesh) -> List<Site> {
  (pitch, tolerances) = (mesh.shaft.pitch, mesh.design.tolerances)
  stride = pitch.ceil_div(max_stretches).round_up(lanes)
  var sites = List<Site>()
  for assembly in mesh.assemblies {
    for pin_error in tested_errors(tolerances.pin) {
      for profile_error in tested_errors(tolerances.profile) {
        for first in 0..pitch by stride {
          width = min(stride, pitch - first)
          sites.push(Site { assembly, pin_error, profile_error, first, width })
        }
      }
    }
  }

  sites
}

// The profile has to run, without binding or slipping.
pub fn peaks_at(site: Site, mesh: Mesh, profile: Profile, rating: Rating) -> Peaks {
  excess = site.pin_error + site.profile_error
  stretch = Stretch.of(site.assembly, profile, excess, site.first, site.width)
  forces = forces_in(stretch.slack, rating.duty)
  pin_curvature = 1.0 / F64(mesh.design.pin_radius + site.pin_error)
  depth = profile.depth - F64(site.profile_error)
  var load = 0.0, crowding = 0.0
  for at, force in forces {
    if force == 0.0 { continue }

    // The outline runs `depth` inside the track, so the radius of its bend is that much less.
    bend = profile.track.curvature(stretch.speeds[at])
    load = max(load, force)
    crowding = max(crowding, force * (pin_curvature + bend / (1.0 - depth * bend)))
  }

  Peaks { load, stress: if rating.face is some(face) { face.stress(crowding) } else { 0.0 } }
}

// A profile's peaks over all the sites, and the site where it's furthest toward a limit or past
// one.
pub data Worst { peaks: Peaks, hardest: Site }

// The profile has to run, without binding or slipping.
pub fn Worst.of(mesh: Mesh, profile: Profile, rating: Rating) -> Worst {
  sites = sites_of(mesh)
  by_site = parallel.map(sites, site => peaks_at(site, mesh, profile, rating))
  var peaks = Peaks {}
  for each in by_site { peaks = peaks.with_those_of(each) }
  at = by_site.find_max_by(each => rating.ratio(each)) else panic("a mesh has sites")
  Worst { peaks, hardest: sites[at] }
}
