// Finds the pin that comes closest to a track, at any tested tolerance and shaft angle.
//
// As the shaft turns, a pin's standoff can only bend so sharply. So a few samples rule out most of
// the turn, and each round samples what's left more finely, until it's down to single angles.
import math { tau }
import ./contact
import ./mesh { Assembly, Mesh }
import ./plane { Vector, Vectors }
import ./track { Track }

pub data Closest { standoff: F64, center: Vector }

// Each round samples this many times as finely as the last.
const refinement = 4

// The first round has no more than about this many samples in each assembly.
const first_samples = 48

pub fn closest(mesh: Mesh, track: Track) -> Closest {
  last = mesh.shaft.angles() / 2
  var stride = 1
  while stride * first_samples < last { stride *= refinement }

  // These are the leads to sample in each of the tightest assemblies.
  var samples = List.filled(mesh.tightest.size, leads_by(stride, last))
  moves = contact.moves_along(track.lobes)
  loop {
    // Only the last round's centers have to be right to the last bit.
    centers = Vectors.joined(List.filled_by(samples.size, i => {
      assembly = mesh.tightest[i]
      if stride == 1 { assembly.centers(samples[i]) } else { assembly.rough_centers(samples[i]) }
    }))

    standoffs = contact.standoffs_with(moves, track, centers)
    least = standoffs.min() else panic("the least is never ruled out")
    if stride == 1 {
      at = standoffs.find(least) else panic("a standoff is a number")
      return Closest { standoff: least, center: centers.at(at) }
    }

    limit = least + sag(mesh, track, stride)
    var done = 0
    for edit leads in samples {
      finer = refine(leads, standoffs[done..done + leads.size], limit, stride)
      done += leads.size
      leads = finer
    }

    stride /= refinement
  }
}

// No standoff from lead `first` to lead `last` is below `standoff`.
pub data Floor { first: Int, last: Int, standoff: F64 }

// The floors come from no more than this many samples.
const floor_samples = 96

// Returns floors for all the folded leads of one assembly, in order.
pub fn floors(mesh: Mesh, assembly: Assembly, track: Track) -> List<Floor> {
  last = mesh.shaft.angles() / 2
  stride = last.ceil_div(floor_samples - 1)
  leads = leads_by(stride, last)
  standoffs = contact.standoffs(track, assembly.rough_centers(leads))
  dip = sag(mesh, track, stride)
  List.filled_by(leads.size - 1, i => Floor {
    first: leads[i],
    last: leads[i + 1],
    standoff: min(standoffs[i], standoffs[i + 1]) - dip,
  })
}

// Returns the leads from 0 to `last` that are `stride` apart, and `last` too.
fn leads_by(stride: Int, last: Int) -> List<Int> {
  List.filled_by(last.ceil_div(stride) + 1, i => min(i * stride, last))
}

// Keeps each stretch between neighboring samples that has an end within the limit, and returns the
// next round's samples of those. Samples that are more than `stride` apart aren't neighbors.
fn refine(leads: [Int], standoffs: [F64], limit: F64, stride: Int) -> List<Int> {
  var finer = List<Int>()
  for i in 1..leads.size {
    (from, to) = (leads[i - 1], leads[i])
    if to - from > stride or (standoffs[i - 1] > limit and standoffs[i] > limit) { continue }
    if finer.last() != from { finer.push(from) }
    for lead in from + stride / refinement..to by stride / refinement { finer.push(lead) }
    finer.push(to)
  }

  finer
}

// Returns how far a standoff can dip below the lower of two samples that are `stride` apart. That's
// no further than a parabola with the sharpest bend would.
fn sag(mesh: Mesh, track: Track, stride: Int) -> F64 {
  width = tau * F64(stride) / F64(mesh.shaft.angles())
  sharpest_bend(mesh, track) * width * width / 8.0 + rounding * track.radius
}

// A computed standoff is off by much less than this share of the radius.
const rounding = 1e-13

// Returns a limit on the standoff's second derivative, for each radian of the shaft. It bends
// upward as the pin accelerates, and as the track curves away from under it.
fn sharpest_bend(mesh: Mesh, track: Track) -> F64 {
  (design, tolerances) = (mesh.design, mesh.design.tolerances)
  (ring, offset) =
    (F64(design.ring_radius + tolerances.ring), F64(design.offset + tolerances.offset))
  (pins, lobes) = (F64(design.pins), F64(design.lobes()))
  speed = (ring + offset * pins) / lobes
  acceleration = (ring + offset * pins * pins) / (lobes * lobes)

  // A pin that's inside the track goes round its bends more sharply. If it could be near the center
  // of one, nothing is ruled out.
  radius = 1.0 / track.greatest_curvature()
  deepest = F64(tolerances.ring + tolerances.offset)
  if 2.0 * deepest > radius { return F64.infinity() }
  acceleration + speed * speed / (radius - deepest)
}
