// Traces a profile as a closed polygon.
import math { pi, tau }
import vectors { vec2 }
import ./plane { Vector, Vectors, mirrored, turned, unit }
import ./profile { Profile }
import ./track { Track }

// No side of the polygon strays further than this from the true curve, in millimeters.
pub const max_sag = 0.000_05

// The curvature is per millimeter, and is positive where the disc bulges.
data Point { place: Vector, curvature: F64 }

// Half of a lobe, without its last point, which is where the next half begins.
pub data Flank { places: Vectors, curvatures: List<F64> }

// The first `size` points of one of the outline's flanks, turned about the disc's center.
pub data Arc { flank: Int, turn: Vector, size: Int }

// The arcs run counterclockwise about the disc's center, from a root on the x axis.
pub type Outline {
  pub readonly profile: Profile,
  pub readonly flanks: [Flank; 2],
  pub readonly arcs: List<Arc>,
}
  claim every arc in @arcs { fits(@flanks, arc) }
  // The outline closes.
  claim @arcs.size > 1 and identical(@arcs[@arcs.size - 1], Arc { ..@arcs[0], size: 1 })
  claim closes(points_of(@flanks, @arcs))
  // It's one flank up and one down for each lobe, and the lobes are evenly spaced round one turn.
  claim @arcs.size == 2 * @profile.track.lobes + 1
  claim every lobe in 0..@profile.track.lobes {
    is_lobe(@flanks, @arcs, lobe, @profile.track.lobes)
  }
  // Its points make that many lobes.
  claim lobes_in(points_of(@flanks, @arcs), @profile) == @profile.track.lobes

pub fn Outline.of(profile: Profile) -> Outline {
  claim identical(result.profile, profile)
  claim result.flanks[0].lies_on(profile, false), result.flanks[1].lies_on(profile, true)

  points = trace_flank(profile)
  size = points.size - 1

  // The way down is the mirror image of the way up from the next root.
  flanks = [
    Flank.of(points[..size]),
    Flank.of(points[1..].reversed().map(point => Point { ..point, place: mirrored(point.place) })),
  ]

  lobes = profile.track.lobes
  var arcs = List<Arc>()
  for lobe in 0..lobes {
    invariant arcs.size == 2 * lobe, every arc in arcs { fits(flanks, arc) }
    invariant every each in 0..lobe { is_lobe(flanks, arcs, each, lobes) }

    arcs.push(Arc { flank: 0, turn: unit(tau * F64(lobe) / F64(lobes)), size })
    arcs.push(Arc { flank: 1, turn: unit(tau * F64(lobe + 1) / F64(lobes)), size })
  }

  arcs.push(Arc { ..arcs[0], size: 1 })
  if count_lobes(flanks, arcs, profile) != lobes { panic("each flank rises or falls just once") }
  proof ends_meet(flanks, arcs)
  Outline { profile, flanks, arcs }
}

simd fn count_lobes(flanks: [Flank; 2], arcs: [Arc], profile: Profile) -> Int {
  proved require every arc in arcs { fits(flanks, arc) }
  claim result == lobes_in(points_of(flanks, arcs), profile)

  middle = profile.middle_radius()
  var lobes = 0, was_low = false
  for done, arc in arcs {
    spec before = points_of(flanks, arcs[..done])

    invariant lobes == lobes_in(before, profile)
    invariant was_low == (before.last() is some(last) and not is_high(last, profile))

    places = flanks[arc.flank].places
    lobes += Int(was_low & reaches(turned(places.at(0), arc.turn), middle))
    prove lobes == lobes_in(before + arc_points(flanks, arc)[..1], profile)
    for i in 1..arc.size {
      invariant lobes == lobes_in(before + arc_points(flanks, arc)[..i], profile)

      (from, to) = (turned(places.at(i - 1), arc.turn), turned(places.at(i), arc.turn))
      lobes += Int(reaches(to, middle) & (not reaches(from, middle)))
    }

    was_low = not reaches(turned(places.at(arc.size - 1), arc.turn), middle)
  }

  lobes
}

pub inline fn reaches(place: Vector, radius: F64) -> Bool { place.dot(place) >= radius * radius }

fn Flank.of(points: [Point]) -> Flank {
  Flank {
    places: Vectors.of(points.map(point => point.place)),
    curvatures: points.map(point => point.curvature),
  }
}

pub inline fn Outline.place(self, arc: Arc, i: Int) -> Vector {
  turned(@flanks[arc.flank].places.at(i), arc.turn)
}

pub fn Outline.places(self) -> List<Vector> {
  claim identical(result[..], @points())

  @arcs.flat_map(arc => List.filled_by(arc.size, i => @place(arc, i)))
}

// Returns the points from the first root to the first tip. It halves each side until it's close
// enough to the curve, so the points crowd into the sharp bends.
fn trace_flank(profile: Profile) -> List<Point> {
  claim result.size > 1
  claim every point in result { is_on(point.place, profile) }

  var angles = List.filled_by(33, i => pi * F64(i) / 32.0)
  loop {
    phases = Vectors.of(angles.map(unit))
    frames = Vectors.of(angles.map(angle => unit(angle / F64(profile.track.lobes))))
    samples = sample(profile.track, profile.depth, phases, frames)

    var finer: List<F64> = [0.0]
    for i in 1..angles.size {
      if samples.sag(i - 1, i) > max_sag { finer.push((angles[i - 1] + angles[i]) / 2.0) }
      finer.push(angles[i])
    }

    if finer.size == angles.size { return List.filled_by(angles.size, i => samples.point(i)) }
    angles = finer
  }
}

data Samples { places: Vectors, normals: Vectors, curvatures: List<F64> }

fn Samples.point(self, i: Int) -> Point {
  Point { place: @places.at(i), curvature: @curvatures[i] }
}

// A short arc stays inside the triangle that its chord makes with the tangents at its ends, and
// this bounds that triangle's height. Unlike a test of the middle, it isn't fooled by an S-bend.
fn Samples.sag(self, from: Int, to: Int) -> F64 {
  chord = @places.at(to) - @places.at(from)
  max(chord.dot(@normals.at(from)).abs(), chord.dot(@normals.at(to)).abs()) / 2.0
}

simd fn sample(track: Track, depth: F64, phases: Vectors, frames: Vectors) -> Samples {
  require frames.size() == phases.size()

  claim result.places.size() == phases.size()
  claim every i in 0..phases.size() {
    identical(result.places.at(i), inside(track, depth, phases.at(i), frames.at(i)))
  }

  size = phases.size()
  var places = Vectors.zeros(size)
  var normals = Vectors.zeros(size)
  var curvatures = List.filled(size, 0.0)
  for i in 0..size {
    normal = track.normal(phases.at(i))
    places.set(i, turned(track.place(phases.at(i)) - normal.scale(depth), frames.at(i)))
    normals.set(i, turned(normal, frames.at(i)))

    curvature = track.curvature(track.speed(phases.at(i)))
    curvatures[i] = curvature / (1.0 - depth * curvature)
  }

  Samples { places, normals, curvatures }
}

// All of the outline's points, in the order that they're written.
pub spec fn Outline.points(self) -> [Vector] { points_of(@flanks, @arcs) }

pub spec fn points_of(flanks: [Flank; 2], arcs: [Arc]) -> [Vector] {
  arcs.flat_map(arc => arc_points(flanks, arc))
}

pub spec fn arc_points(flanks: [Flank; 2], arc: Arc) -> [Vector] {
  claim if fits(flanks, arc) {
    result.size == arc.size and every i in 0..arc.size {
      identical(result[i], turned(flanks[arc.flank].places.at(i), arc.turn))
    }
  }

  if not fits(flanks, arc) { return [] }
  places = flanks[arc.flank].places
  range_list(0, arc.size)
    .map(i => turned(vec2(places.xs.get(i) else 0.0, places.ys.get(i) else 0.0), arc.turn))
}

pub spec fn fits(flanks: [Flank; 2], arc: Arc) -> Bool {
  0 <= arc.flank < 2 and 0 < arc.size <= flanks[arc.flank].places.size()
}

pub spec fn closes(points: [Vector]) -> Bool {
  points.size > 1 and identical(points[0], points[points.size - 1])
}

// A lobe begins wherever the points pass outward through the circle that's halfway between the
// roots and the tips.
pub spec fn lobes_in(points: [Vector], profile: Profile) -> Int {
  if points.size < 2 { return 0 }
  (from, to) = (points[points.size - 2], points[points.size - 1])
  lobes_in(points[..points.size - 1], profile)
    + if is_high(to, profile) and not is_high(from, profile) { 1 } else { 0 }
}

spec fn is_high(place: Vector, profile: Profile) -> Bool {
  middle = profile.track.radius - profile.depth
  place.dot(place) >= middle * middle
}

spec fn is_lobe(flanks: [Flank; 2], arcs: [Arc], lobe: Int, lobes: Int) -> Bool {
  0 <= lobe < lobes <= 999
    and 2 * lobe + 1 < arcs.size
    and identical(arcs[2 * lobe], Arc {
      flank: 0,
      turn: unit(tau * F64(lobe) / F64(lobes)),
      size: flanks[0].places.size(),
    })
    and identical(arcs[2 * lobe + 1], Arc {
      flank: 1,
      turn: unit(tau * F64(lobe + 1) / F64(lobes)),
      size: flanks[1].places.size(),
    })
}

// Every point is on the profile's first flank, or else every one is on its mirror image.
spec fn Flank.lies_on(self, profile: Profile, is_mirrored: Bool) -> Bool {
  every i in 0..@places.size() {
    is_on(if is_mirrored { mirrored(@places.at(i)) } else { @places.at(i) }, profile)
  }
}

spec fn is_on(place: Vector, profile: Profile) -> Bool {
  any phase: F64 {
    frame = unit(phase / F64(profile.track.lobes))
    identical(place, inside(profile.track, profile.depth, unit(phase), frame))
  }
}

spec fn inside(track: Track, depth: F64, phase: Vector, frame: Vector) -> Vector {
  opaque
  turned(track.place(phase) - track.normal(phase).scale(depth), frame)
}

proof fn ends_meet(flanks: [Flank; 2], arcs: [Arc]) {
  require arcs.size > 1, every arc in arcs { fits(flanks, arc) }
  require identical(arcs[arcs.size - 1], Arc { ..arcs[0], size: 1 })

  claim closes(points_of(flanks, arcs))

  last = arcs.size - 1
  prove identical(arcs, [arcs[0]] + arcs[1..last] + [arcs[last]])
}
