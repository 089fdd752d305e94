// Traces a profile as a closed polygon.
import math { pi, tau }
import ./plane { Vector, Vectors, mirrored, turned, unit }
import ./profile { Profile }
import ./track { Track }

// No side of the polygon strays further than this from the true curve, in millimeters.
pub const max_sag = 0.000_05

// The curvature is per millimeter, and is positive where the disc bulges.
data Point { place: Vector, curvature: F64 }

// Half of a lobe, without its last point, which is where the next half begins.
pub data Flank { places: Vectors, curvatures: List<F64> }

// The first `size` points of one of the outline's flanks, turned about the disc's center.
pub data Arc { flank: Int, turn: Vector, size: Int }

// The arcs run counterclockwise about the disc's center, from a root on the x axis.
pub type Outline { pub readonly flanks: [Flank; 2], pub readonly arcs: List<Arc> }
  // The outline closes.
  claim @arcs.size > 1 and identical(@arcs[@arcs.size - 1], Arc { ..@arcs[0], size: 1 })

pub fn Outline.of(profile: Profile) -> Outline {
  points = trace_flank(profile)
  size = points.size - 1

  // The way down is the mirror image of the way up from the next root.
  up = Flank.of(points[..size])
  down =
    Flank.of(points[1..].reversed().map(point => Point { ..point, place: mirrored(point.place) }))

  lobes = profile.track.lobes
  var arcs = List<Arc>()
  for lobe in 0..lobes {
    arcs.push(Arc { flank: 0, turn: unit(tau * F64(lobe) / F64(lobes)), size })
    arcs.push(Arc { flank: 1, turn: unit(tau * F64(lobe + 1) / F64(lobes)), size })
  }

  arcs.push(Arc { ..arcs[0], size: 1 })
  Outline { flanks: [up, down], arcs }
}

fn Flank.of(points: [Point]) -> Flank {
  Flank {
    places: Vectors.of(points.map(point => point.place)),
    curvatures: points.map(point => point.curvature),
  }
}

pub inline fn Outline.place(self, arc: Arc, i: Int) -> Vector {
  turned(@flanks[arc.flank].places.at(i), arc.turn)
}

// Returns the points from the first root to the first tip. It halves each side until it's close
// enough to the curve, so the points crowd into the sharp bends.
fn trace_flank(profile: Profile) -> List<Point> {
  var angles = List.filled_by(33, i => pi * F64(i) / 32.0)
  loop {
    phases = Vectors.of(angles.map(unit))
    frames = Vectors.of(angles.map(angle => unit(angle / F64(profile.track.lobes))))
    samples = sample(profile.track, profile.depth, phases, frames)

    var finer: List<F64> = [0.0]
    for i in 1..angles.size {
      if samples.sag(i - 1, i) > max_sag { finer.push((angles[i - 1] + angles[i]) / 2.0) }
      finer.push(angles[i])
    }

    if finer.size == angles.size { return List.filled_by(angles.size, i => samples.point(i)) }
    angles = finer
  }
}

data Samples { places: Vectors, normals: Vectors, curvatures: List<F64> }

fn Samples.point(self, i: Int) -> Point {
  Point { place: @places.at(i), curvature: @curvatures[i] }
}

// A short arc stays inside the triangle that its chord makes with the tangents at its ends, and
// this bounds that triangle's height. Unlike a test of the middle, it isn't fooled by an S-bend.
fn Samples.sag(self, from: Int, to: Int) -> F64 {
  chord = @places.at(to) - @places.at(from)
  max(chord.dot(@normals.at(from)).abs(), chord.dot(@normals.at(to)).abs()) / 2.0
}

simd fn sample(track: Track, depth: F64, phases: Vectors, frames: Vectors) -> Samples {
  require frames.size() == phases.size()

  size = phases.size()
  var places = Vectors.zeros(size)
  var normals = Vectors.zeros(size)
  var curvatures = List.filled(size, 0.0)
  for i in 0..size {
    normal = track.normal(phases.at(i))
    places.set(i, turned(track.place(phases.at(i)) - normal.scale(depth), frames.at(i)))
    normals.set(i, turned(normal, frames.at(i)))

    curvature = track.curvature(track.speed(phases.at(i)))
    curvatures[i] = curvature / (1.0 - depth * curvature)
  }

  Samples { places, normals, curvatures }
}
