// Finds the pin that comes closest to a track, at any tested tolerance and shaft angle.
//
// As the shaft turns, a pin's standoff can only bend so sharply. So a few samples rule out most of
// the turn, and each round samples what's left more finely, until it's down to single angles.
import math { tau }
import ./contact
import ./mesh { Assembly, Mesh }
import ./plane { Vector, Vectors }
import ./track { Track }

pub data Closest { standoff: F64, center: Vector }

// Each round cuts a stretch of leads into this many, which takes one more sample than that.
const pieces = 7

// The leads from `first` on, in one of the mesh's tightest assemblies.
data Stretch { assembly: Int, first: Int }

pub fn closest(mesh: Mesh, track: Track) -> Closest {
  last = mesh.shaft.angles() / 2
  var stride = 1
  while stride * pieces * pieces < last { stride *= pieces }
  var stretches = List<Stretch>()
  for assembly in 0..mesh.tightest.size {
    for first in 0..last by stride * pieces { stretches.push(Stretch { assembly, first }) }
  }

  bend = sharpest_bend(mesh, track)
  loop {
    centers = sample(mesh.tightest, stretches, stride)
    standoffs = contact.standoffs(track, centers)
    nearest = standoffs.find_min_by(standoff => standoff) else panic("the least is never ruled out")
    if stride == 1 {
      return Closest { standoff: standoffs[nearest], center: centers.at(nearest) }
    }

    // Between two samples, the standoff sags no lower than a parabola with that bend would.
    width = tau * F64(stride) / F64(mesh.shaft.angles())
    limit = standoffs[nearest] + bend * width * width / 8.0 + rounding * track.radius
    var finer = List<Stretch>()
    for i, stretch in stretches {
      for piece in 0..pieces {
        (at, first) = (i * (pieces + 1) + piece, stretch.first + piece * stride)
        if first < last and min(standoffs[at], standoffs[at + 1]) <= limit {
          finer.push(Stretch { ..stretch, first })
        }
      }
    }

    (stretches, stride) = (finer, stride / pieces)
  }
}

// A computed standoff is off by much less than this share of the radius.
const rounding = 1e-13

// Returns the centers at the ends of each stretch's pieces, and repeats the last to fill a row.
fn sample(assemblies: [Assembly], stretches: [Stretch], stride: Int) -> Vectors {
  count = stretches.size * (pieces + 1)
  var centers = Vectors.zeros(max(count, contact.lanes))
  for i in 0..centers.size() {
    at = min(i, count - 1)
    stretch = stretches[at / (pieces + 1)]
    assembly = assemblies[stretch.assembly]
    lead = min(stretch.first + at % (pieces + 1) * stride, assembly.shaft.angles() / 2)
    centers.set(i, assembly.center(lead))
  }

  centers
}

// Returns a limit on the standoff's second derivative, for each radian of the shaft. It bends
// upward as the pin accelerates, and as the track curves away from under it.
fn sharpest_bend(mesh: Mesh, track: Track) -> F64 {
  (design, tolerances) = (mesh.design, mesh.design.tolerances)
  (ring, offset) =
    (F64(design.ring_radius + tolerances.ring), F64(design.offset + tolerances.offset))
  (pins, lobes) = (F64(design.pins), F64(design.lobes()))
  speed = (ring + offset * pins) / lobes
  acceleration = (ring + offset * pins * pins) / (lobes * lobes)

  // A pin that's inside the track goes round its bends more sharply. If it could be near the center
  // of one, nothing is ruled out.
  radius = 1.0 / track.greatest_curvature()
  deepest = F64(tolerances.ring + tolerances.offset)
  if 2.0 * deepest > radius { return F64.infinity() }
  acceleration + speed * speed / (radius - deepest)
}
