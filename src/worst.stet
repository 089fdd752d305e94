// Finds a profile's worst load and stress, at any tested tolerance and shaft angle.
//
// A deeper cut changes the levers and the curvature as well as the gaps, so unlike the play, these
// are measured in every combination.
import parallel
import ./contact { lanes }
import ./design { Millimeters, ends_and_middle }
import ./load { Strain }
import ./mesh { Assembly, Mesh, tested_errors }
import ./profile { Profile }
import ./rating { Peaks, Rating, greatest_of }
import ./slack { Stretch }

// One combination of the tolerances, at `width` neighboring shaft angles. Those are the angles at
// which a pin has a lead from `first` on.
pub data Site {
  assembly: Assembly,
  pin_error: Millimeters,
  profile_error: Millimeters,
  first: Int,
  width: Int,
}

pub fn Site.excess(self) -> Millimeters { @pin_error + @profile_error }

pub fn Site.has_the_errors_of(self, other: Site) -> Bool {
  (@assembly, @pin_error, @profile_error) == (other.assembly, other.pin_error, other.profile_error)
}

// Each combination's angles are split among no more than this many sites.
const max_stretches = 16

// After one pitch, each pin takes the place of its neighbor. So a pitch of angles stands for all.
pub fn sites_of(mesh: Mesh) -> List<Site> {
  claim every assembly in mesh.assemblies { have_every_error(result, mesh, assembly) }

  var sites = List<Site>()
  for assembly in mesh.assemblies { sites.append(sites_in(mesh, assembly)) }

  sites
}

fn sites_in(mesh: Mesh, assembly: Assembly) -> List<Site> {
  claim have_every_error(result, mesh, assembly)

  tolerances = mesh.design.tolerances
  (pin_errors, profile_errors) = (tested_errors(tolerances.pin), tested_errors(tolerances.profile))
  var sites = List<Site>()
  for i, pin_error in pin_errors {
    for j, profile_error in profile_errors {
      invariant every pin in pin_errors[..i] {
        every profile in profile_errors { have_every_angle(sites, mesh, assembly, pin, profile) }
      }

      invariant every profile in profile_errors[..j] {
        have_every_angle(sites, mesh, assembly, pin_error, profile)
      }

      sites.append(stretches_of(mesh, assembly, pin_error, profile_error))
    }
  }

  sites
}

fn stretches_of(
  mesh: Mesh,
  assembly: Assembly,
  pin_error: Millimeters,
  profile_error: Millimeters,
) -> List<Site> {
  claim have_every_angle(result, mesh, assembly, pin_error, profile_error)

  pitch = mesh.shaft.pitch
  stride = pitch.ceil_div(max_stretches).round_up(lanes)
  var sites = List<Site>()
  for first in 0..pitch by stride {
    width = min(stride, pitch - first)
    sites.push(Site { assembly, pin_error, profile_error, first, width })
  }

  sites
}

// The pin and the outline are each as drawn and at both ends of their tolerances, at every angle.
spec fn have_every_error(sites: [Site], mesh: Mesh, assembly: Assembly) -> Bool {
  every pin_error in ends_and_middle(mesh.design.tolerances.pin) {
    every profile_error in ends_and_middle(mesh.design.tolerances.profile) {
      have_every_angle(sites, mesh, assembly, pin_error, profile_error)
    }
  }
}

spec fn have_every_angle(
  sites: [Site],
  mesh: Mesh,
  assembly: Assembly,
  pin_error: Millimeters,
  profile_error: Millimeters,
) -> Bool {
  every lead in 0..mesh.shaft.pitch {
    any site in sites { site.has(assembly, pin_error, profile_error, lead) }
  }
}

spec fn Site.has(
  self,
  assembly: Assembly,
  pin_error: Millimeters,
  profile_error: Millimeters,
  lead: Int,
) -> Bool {
  identical(@assembly, assembly)
    and (@pin_error, @profile_error) == (pin_error, profile_error)
    and @first <= lead < @first + @width
}

// Returns the exact profile's peaks at one site. It has to run, without binding or slipping.
pub fn profile_peaks(site: Site, mesh: Mesh, profile: Profile, rating: Rating) -> Peaks {
  stretch = Stretch.of(site.assembly, profile, site.excess(), site.first, site.width)
  peaks_of_forces(
    Strain.of(stretch.slack, rating.duty).forces,
    stretch.speeds,
    site,
    mesh,
    profile,
    rating,
  )
}

// For each force, `speeds` has the track's speed where that pin touches the profile.
pub fn peaks_of_forces(
  forces: [F64],
  speeds: [F64],
  site: Site,
  mesh: Mesh,
  profile: Profile,
  rating: Rating,
) -> Peaks {
  pin_curvature = 1.0 / F64(mesh.design.pin_radius + site.pin_error)
  depth = profile.depth - F64(site.profile_error)
  var load = 0.0, crowding = 0.0
  for at, force in forces {
    if force == 0.0 { continue }

    // The outline runs `depth` inside the track, so the radius of its bend is that much less.
    bend = profile.track.curvature(speeds[at])
    load = max(load, force)
    crowding = max(crowding, force * (pin_curvature + bend / (1.0 - depth * bend)))
  }

  Peaks { load, stress: if rating.face is some(face) { face.stress(crowding) } else { 0.0 } }
}

// A profile's peaks over all the sites, and the site where it's furthest toward a limit or past
// one.
pub data Worst { peaks: Peaks, hardest: Site }

// The profile has to run, without binding or slipping.
pub fn Worst.of(mesh: Mesh, profile: Profile, rating: Rating) -> Worst {
  claim are_worst(result.peaks, mesh, profile, rating)
  claim result.peaks.are_within(rating) == never_exceeds(mesh, profile, rating)
  claim any site in sites_of(mesh) { identical(site, result.hardest) }

  sites = sites_of(mesh)
  by_site = parallel.map(sites, site => profile_peaks(site, mesh, profile, rating))
  at = by_site.find_max_by(each => rating.ratio(each)) else panic("a mesh has sites")
  Worst { peaks: greatest_of(by_site), hardest: sites[at] }
}

// No site has a greater load or stress.
pub spec fn are_worst(peaks: Peaks, mesh: Mesh, profile: Profile, rating: Rating) -> Bool {
  are_reached(peaks, mesh, profile, rating) and every site in sites_of(mesh) {
    profile_peaks(site, mesh, profile, rating).are_at_most(peaks)
  }
}

// Each figure is that of some site, or is still 0.
pub spec fn are_reached(peaks: Peaks, mesh: Mesh, profile: Profile, rating: Rating) -> Bool {
  sites = sites_of(mesh)
  (peaks.load == 0.0 or any site in sites {
    profile_peaks(site, mesh, profile, rating).load == peaks.load
  })
    and (peaks.stress == 0.0 or any site in sites {
      profile_peaks(site, mesh, profile, rating).stress == peaks.stress
    })
}

// No limit is exceeded, at any tested tolerance and angle.
pub spec fn never_exceeds(mesh: Mesh, profile: Profile, rating: Rating) -> Bool {
  (rating.max_load is none and rating.max_stress is none) or every site in sites_of(mesh) {
    profile_peaks(site, mesh, profile, rating).are_within(rating)
  }
}
