// Measures a rounded outline as it's written: every lobe, at every tested tolerance and angle.
import math { tau }
import parallel
import ./contact { endless }
import ./decimals { TooFewPlaces }
import ./design { Millimeters }
import ./load { Strain }
import ./lobe_loads { forces_at }
import ./mesh { Assembly }
import ./play { stops_at }
import ./polygon { Pin, Polygon }
import ./rating { Peaks, Rating, greatest_of }
import ./rounding { Rounded }
import ./slack { Stretch }
import ./touch { fit_of }
import ./trial { Radians }
import ./worst { Site, Worst, peaks_of_forces, sites_of }

// A rounded outline that may be saved. Each figure is the greater of its own and its profile's.
pub type Written {
  pub readonly rounded: Rounded,
  pub readonly play: Radians,
  pub readonly peaks: Peaks?,  // This is none if the rating needs none.
}
  claim has_play_within(@rounded, @play)

// Returns none if it exceeds a limit. `play` and `worst` are the exact profile's.
pub fn Written.of(rounded: Rounded, play: Radians, worst: Worst?, rating: Rating) -> Written? {
  proved require (worst is not none) == rating.needs_peaks()
  claim if succeeds and result is some(written) {
    identical(written.rounded, rounded)
      and keeps_the_limits(rounded, rating)
      and play <= written.play
  }

  claim if succeeds and result is some(written) and worst is some(exact) {
    written.peaks is some(most)
      and exact.peaks.are_at_most(most)
      and bears_at_most(rounded, most, rating)
  }

  // It's refused only if it slips or exceeds a limit.
  claim fails == (play_of(rounded) is none)
  claim if succeeds and result is none { not keeps_the_limits(rounded, rating) }

  own_play = play_of(rounded)
    else fail TooFewPlaces { decimals: rounded.decimals, harm: :skips_a_lobe }
  exact = worst else return Written { rounded, play: max(play, own_play), peaks: none }

  // A file that's over is usually so at the tolerances that are hardest on its profile.
  sites = sites_of(rounded.mesh)
  suspects = sites.filter(site => site.has_the_errors_of(exact.hardest))
  if rating.has_limits() and not rating.allows(greatest_peaks(suspects, rounded, rating)) {
    return none
  }

  peaks = greatest_peaks(sites, rounded, rating)
  if not rating.allows(peaks) { return none }
  Written { rounded, play: max(play, own_play), peaks: peaks.with_those_of(exact.peaks) }
}

// Returns the most free play, or none if the disc can turn through a whole lobe without touching a
// pin. Less metal always means more play, so only the smallest pins and the deepest cut are tried.
pub fn play_of(rounded: Rounded) -> Radians? {
  mesh = rounded.mesh
  polygons = Polygon.both_ways(rounded, -mesh.design.tolerances.excess())
  plays = parallel.map(mesh.assemblies, assembly => play_in(assembly, rounded, polygons))
  play = plays.max() else panic("a mesh has assemblies")
  if play < tau / F64(mesh.design.lobes()) { play } else { none }
}

// Any one pin limits the twist. So the pins that stop the exact profile go first, and an angle is
// left as soon as it can't have the most play.
fn play_in(assembly: Assembly, rounded: Rounded, polygons: [Polygon; 2]) -> F64 {
  (design, shaft) = (rounded.mesh.design, assembly.shaft)
  fit = fit_of(assembly, rounded.outline.profile, -design.tolerances.excess())
  var most = 0.0
  for lead in 0..shaft.pitch {
    ahead = pins_around(assembly, stops_at(fit, lead).lead)
    behind = pins_around(assembly, -stops_at(fit, -lead).lead)
    for pitches in 0..design.lobes() {
      var forward = endless, backward = endless
      for i in 0..shaft.pins {
        forward = min(forward, polygons[0].touch(ahead[i].after(pitches)).twist)
        backward = min(backward, polygons[1].touch(behind[i].after(pitches).mirrored()).twist)
        if forward + backward <= most { break }
      }

      most = max(most, forward + backward)
    }
  }

  most
}

// Returns the pin with this lead, and then all the others at that angle, the nearest first.
fn pins_around(assembly: Assembly, lead: Int) -> List<Pin> {
  List.filled_by(assembly.shaft.pins, i => {
    away = if i % 2 == 0 { i / 2 } else { -(i + 1) / 2 }
    Pin.of(assembly, lead + away * assembly.shaft.pitch)
  })
}

// Returns the greatest load and stress at these sites. The outline mustn't slip.
fn greatest_peaks(sites: [Site], rounded: Rounded, rating: Rating) -> Peaks {
  claim every site in sites { rounded_peaks(site, rounded, rating).are_at_most(result) }
  claim if all_are_within(sites, rounded, rating) { result.are_within(rating) }

  var excesses = List<Millimeters>(), peaks = Peaks {}
  for done, site in sites {
    invariant every each in sites[..done] { excesses.has(each.excess()) }
    invariant every each in sites {
      if excesses.has(each.excess()) { rounded_peaks(each, rounded, rating).are_at_most(peaks) }
    }

    invariant if all_are_within(sites, rounded, rating) { peaks.are_within(rating) }

    if excesses.has(site.excess()) { continue }
    excesses.push(site.excess())
    peaks = peaks.with_those_of(greatest_with_excess(site.excess(), sites, rounded, rating))
  }

  peaks
}

// Measures just the sites that have this excess, since they share their polygons.
fn greatest_with_excess(
  excess: Millimeters,
  sites: [Site],
  rounded: Rounded,
  rating: Rating,
) -> Peaks {
  claim every site in sites {
    if site.excess() == excess { rounded_peaks(site, rounded, rating).are_at_most(result) }
  }

  claim if all_are_within(sites, rounded, rating) { result.are_within(rating) }

  polygons = Polygon.both_ways(rounded, excess)
  greatest_of(parallel.map(sites, site => {
    if site.excess() == excess { polygon_peaks(site, rounded, polygons, rating) } else { Peaks {} }
  }))
}

// Returns the outline's peaks at one site. The polygons have to be for that site's excess.
//
// A corner has no curvature, so the stress goes by that of the pin's contact with the exact
// profile. For a pin that has none, it's the tip's.
fn polygon_peaks(site: Site, rounded: Rounded, polygons: [Polygon; 2], rating: Rating) -> Peaks {
  profile = rounded.outline.profile
  exact = Stretch.of(site.assembly, profile, site.excess(), site.first, site.width)
  speeds = List.filled_by(exact.speeds.size, at => {
    if exact.slack.twists[at] == endless { 1.0 + profile.track.k } else { exact.speeds[at] }
  })

  guess = Strain.of(exact.slack, rating.duty).furthest
  forces = forces_at(site, rounded, polygons, rating.duty, guess)
  peaks_of_forces(forces, speeds, site, rounded.mesh, profile, rating)
}

// It doesn't slip, and has no more play than this.
pub spec fn has_play_within(rounded: Rounded, most: Radians) -> Bool {
  play_of(rounded) is some(play) and play <= most
}

spec fn bears_at_most(rounded: Rounded, most: Peaks, rating: Rating) -> Bool {
  every site in sites_of(rounded.mesh) { rounded_peaks(site, rounded, rating).are_at_most(most) }
}

// No limit is exceeded, at any tested tolerance and angle.
pub spec fn keeps_the_limits(rounded: Rounded, rating: Rating) -> Bool {
  (rating.max_load is none and rating.max_stress is none)
    or all_are_within(sites_of(rounded.mesh), rounded, rating)
}

spec fn all_are_within(sites: [Site], rounded: Rounded, rating: Rating) -> Bool {
  every site in sites { rounded_peaks(site, rounded, rating).are_within(rating) }
}

spec fn rounded_peaks(site: Site, rounded: Rounded, rating: Rating) -> Peaks {
  polygon_peaks(site, rounded, Polygon.both_ways(rounded, site.excess()), rating)
}
