// Finds the pin that comes closest to a track, at any tested tolerance and shaft angle.
//
// As the shaft turns, a pin's standoff can only bend so sharply. So a few samples rule out most of
// the turn, and each round samples what's left more finely, until it's down to single angles.
part proofs/clearance

import math { tau }
import ./contact
import ./design { Design }
import ./mesh { Assembly, Mesh }
import ./plane { Vector, Vectors }
import ./track { Track }

pub data Closest { standoff: F64, center: Vector }

// Each round samples this many times as finely as the last.
const refinement = 4

// The first round has no more than about this many samples in each assembly.
const first_samples = 48

pub fn closest(mesh: Mesh, track: Track) -> Closest {
  claim is_a_pin(mesh, result.center)
  claim if limits_hold(mesh, track) { result.standoff == contact.standoff(track, result.center) }
  claim if limits_hold(mesh, track) { none_is_below(mesh, track, result.standoff) }

  last = mesh.shaft.angles() / 2
  var stride = 1
  while stride * first_samples < last { stride *= refinement }

  // These are the leads to sample in each of the tightest assemblies.
  var samples = List.filled(mesh.tightest.size, leads_by(stride, last))
  moves = contact.moves_along(track.lobes)
  spec (which, lowest) = lowest_pin(mesh.tightest, track, last, mesh.tightest.size)
  loop {
    invariant 1 <= stride <= max(last, 1), samples.size == mesh.tightest.size
    invariant if limits_hold(mesh, track) { surround(samples[which], lowest, stride) }

    centers = centers_of(mesh.tightest, samples, last, stride == 1)
    standoffs = contact.standoffs_with(moves, track, centers)
    least = standoffs.min() else panic("the least is never ruled out")
    spec round = Round { samples, stride, centers, standoffs, least }
    if stride == 1 {
      proof if limits_hold(mesh, track) { least_is_lowest(round, mesh, track, which, lowest) }
      at = standoffs.find(least) else panic("a standoff is a number")
      return Closest { standoff: least, center: centers.at(at) }
    }

    limit = least + rounding * track.radius + sag(mesh, track, stride)
    proof if limits_hold(mesh, track) { lowest_is_kept(round, mesh, track, which, lowest) }
    samples = refine_all(samples, standoffs, limit, stride)
    stride /= refinement
  }
}

// Puts the samples of all the assemblies in one list, to fill the lanes. Only the last round's
// centers have to be right to the last bit.
fn centers_of(assemblies: [Assembly], samples: [List<Int>], last: Int, is_exact: Bool) -> Vectors {
  proved require samples.size == assemblies.size, every leads in samples { are_within(leads, last) }
  claim every i, leads in samples {
    holds_centers(result, start_of(samples, i), assemblies[i], leads, is_exact)
  }

  claim every at in 0..result.size() { is_center(result.at(at), assemblies, last, is_exact) }

  var centers = Vectors.zeros(0)
  for i, leads in samples {
    invariant centers.size() == start_of(samples, i)
    invariant every each in 0..i {
      holds_centers(centers, start_of(samples, each), assemblies[each], samples[each], is_exact)
    }

    invariant every at in 0..centers.size() {
      is_center(centers.at(at), assemblies, last, is_exact)
    }

    assembly = assemblies[i]
    centers.extend(if is_exact { assembly.centers(leads) } else { assembly.rough_centers(leads) })
  }

  centers
}

// No standoff from lead `first` to lead `last` is below `standoff`.
pub data Floor { first: Int, last: Int, standoff: F64 }

// The floors come from no more than this many samples.
const floor_samples = 96

// Returns floors for all the folded leads of one assembly, in order.
pub fn floors(mesh: Mesh, assembly: Assembly, track: Track) -> List<Floor> {
  last = mesh.shaft.angles() / 2
  stride = last.ceil_div(floor_samples - 1)
  leads = leads_by(stride, last)
  standoffs = contact.standoffs(track, assembly.rough_centers(leads))
  dip = sag(mesh, track, stride)
  List.filled_by(leads.size - 1, i => Floor {
    first: leads[i],
    last: leads[i + 1],
    standoff: min(standoffs[i], standoffs[i + 1]) - dip,
  })
}

// Returns the leads from 0 to `last` that are `stride` apart, and `last` too.
fn leads_by(stride: Int, last: Int) -> List<Int> {
  require stride > 0, last > 0

  claim are_within(result, last)
  claim every lead in 0..=last { surround(result, lead, stride) }

  List.filled_by(last.ceil_div(stride) + 1, i => min(i * stride, last))
}

fn refine_all(samples: [List<Int>], standoffs: [F64], limit: F64, stride: Int) -> List<List<Int>> {
  require stride >= refinement

  claim result.size == samples.size
  claim every i, leads in samples {
    refines(result[i], leads, share_of(standoffs, samples, i), limit, stride)
  }

  var finer = List<List<Int>>(), done = 0
  for leads in samples {
    finer.push(refine(leads, standoffs[done..done + leads.size], limit, stride))
    done += leads.size
  }

  finer
}

// Keeps each stretch between neighboring samples that has an end within the limit, and returns the
// next round's samples of those. Samples that are more than `stride` apart aren't neighbors.
fn refine(leads: [Int], standoffs: [F64], limit: F64, stride: Int) -> List<Int> {
  require standoffs.size == leads.size, stride >= refinement

  claim refines(result, leads, standoffs, limit, stride)

  var finer = List<Int>()
  for i in 1..leads.size {
    (from, to) = (leads[i - 1], leads[i])
    if to - from > stride or (standoffs[i - 1] > limit and standoffs[i] > limit) { continue }
    add_stretch(edit finer, from, to, stride / refinement)
  }

  finer
}

inline fn add_stretch(edit leads: List<Int>, from: Int, to: Int, stride: Int) {
  require stride > 0

  claim every lead in from..=to { surround(leads, lead, stride) }
  claim every lead: Int {
    if surround(old leads, lead, stride) { surround(leads, lead, stride) }
  }

  claim (old leads).is_prefix_of(leads)
  claim every i in old leads.size..leads.size { min(from, to) <= leads[i] <= max(from, to) }

  if leads.last() != from { leads.push(from) }
  var reached = from
  while reached + stride < to {
    reached += stride
    leads.push(reached)
  }

  leads.push(to)
}

// Returns how far a standoff can dip below the lower of two samples that are `stride` apart. That's
// no further than a parabola with the sharpest bend would.
fn sag(mesh: Mesh, track: Track, stride: Int) -> F64 {
  width = tau * F64(stride) / F64(mesh.shaft.angles())
  sharpest_bend(mesh, track) * width * width / 8.0 + rounding * track.radius
}

// A computed standoff is off by much less than this share of the radius.
const rounding = 1e-13

// The limit for any tested pin. If one could be near the center of a bend, nothing is ruled out.
fn sharpest_bend(mesh: Mesh, track: Track) -> F64 {
  deepest = F64(mesh.design.tolerances.ring + mesh.design.tolerances.offset)
  if 2.0 * deepest > 1.0 / track.greatest_curvature() { return F64.infinity() }
  sharpest_bend_within(mesh.design, track, deepest)
}

// Returns a limit on the standoff's second derivative, for each radian of the shaft, while a pin is
// no more than `depth` inside the track. It bends upward as the pin accelerates, and as the track
// curves away from under it.
pub fn sharpest_bend_within(design: Design, track: Track, depth: F64) -> F64 {
  tolerances = design.tolerances
  (ring, offset) =
    (F64(design.ring_radius + tolerances.ring), F64(design.offset + tolerances.offset))
  (pins, lobes) = (F64(design.pins), F64(design.lobes()))
  speed = (ring + offset * pins) / lobes
  acceleration = (ring + offset * pins * pins) / (lobes * lobes)

  // A pin that's inside the track goes round its bends more sharply.
  acceleration + speed * speed / (1.0 / track.greatest_curvature() - depth)
}

// What `closest` takes from geometry. These three facts are only tested.
pub spec fn limits_hold(mesh: Mesh, track: Track) -> Bool {
  tightest_are_closest(mesh, track)
    and rough_is_near(mesh, track)
    and dips_are_within_sag(mesh, track)
}

spec fn tightest_are_closest(mesh: Mesh, track: Track) -> Bool {
  every assembly in mesh.assemblies {
    every lead in 0..=mesh.shaft.angles() / 2 {
      any tight in mesh.tightest { exact(tight, track, lead) <= exact(assembly, track, lead) }
    }
  }
}

spec fn rough_is_near(mesh: Mesh, track: Track) -> Bool {
  every assembly in mesh.tightest {
    every lead in 0..=mesh.shaft.angles() / 2 {
      exact(assembly, track, lead) <= rough(assembly, track, lead) + rounding * track.radius
    }
  }
}

spec fn dips_are_within_sag(mesh: Mesh, track: Track) -> Bool {
  last = mesh.shaft.angles() / 2
  every assembly in mesh.tightest {
    every stride in 2..=last {
      every from in 0..=last {
        every to in from..=min(from + stride, last) {
          every lead in from..=to { dips_within(mesh, assembly, track, stride, from, to, lead) }
        }
      }
    }
  }
}

spec fn dips_within(
  mesh: Mesh,
  assembly: Assembly,
  track: Track,
  stride: Int,
  from: Int,
  to: Int,
  lead: Int,
) -> Bool {
  raised = exact(assembly, track, lead) + sag(mesh, track, stride)
  rough(assembly, track, from) <= raised or rough(assembly, track, to) <= raised
}

pub spec fn none_is_below(mesh: Mesh, track: Track, standoff: F64) -> Bool {
  every assembly in mesh.assemblies {
    every lead in 0..=mesh.shaft.angles() / 2 { standoff <= exact(assembly, track, lead) }
  }
}

// It's the center of a pin, at a tested tolerance and angle.
pub spec fn is_a_pin(mesh: Mesh, center: Vector) -> Bool {
  is_center(center, mesh.assemblies, mesh.shaft.angles() / 2, true)
}

pub spec fn exact(assembly: Assembly, track: Track, lead: Int) -> F64 {
  contact.standoff(track, center_at(assembly, lead, true))
}

spec fn rough(assembly: Assembly, track: Track, lead: Int) -> F64 {
  contact.standoff(track, center_at(assembly, lead, false))
}

spec fn center_at(assembly: Assembly, lead: Int, is_exact: Bool) -> Vector {
  opaque
  if is_exact { assembly.center(lead) } else { assembly.rough_center(lead) }
}
