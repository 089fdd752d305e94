// The track is the curve that a pin's center follows, as seen from the turning disc. The disc's
// outline runs beside it, about one pin radius further in.
//
// A place on the track is given by its phase, which is 0 at a lobe's root and pi at its tip. With N
// pins, ring radius R and offset e, the place is this complex number:
//
//     exp(i phase / (N - 1)) * (R - e exp(i phase))
//
// The first factor is the "frame". The methods here leave it out and take `phase` as a unit vector,
// so they need no trigonometry, and a loop over them can be vectorized.
import vectors { vec2 }
import ./design { Amount, Design }
import ./plane { Vector }

pub type Track {
  pub readonly lobes: Int,
  pub readonly radius: F64,
  pub readonly offset: F64,
  // This is e N / R, which textbooks call the short-width coefficient. It's below 1.
  pub readonly k: F64,
}
  claim 2 <= @lobes <= 999

// Returns the track of a ring that's smaller than the design's by `shrink`, or none if it has loops
// or cusps.
pub fn Track.shrunk(design: Design, shrink: Amount) -> Track? {
  claim (result is none) == (design.offset * design.pins >= design.ring_radius - shrink)
  claim if result is some(track) { track.is_of(design, shrink) }

  radius = design.ring_radius - shrink
  if design.offset * design.pins >= radius { return none }

  Track {
    lobes: design.lobes(),
    radius: F64(radius),
    offset: F64(design.offset),
    k: F64(design.offset * design.pins) / F64(radius),
  }
}

// It's the track of the design's pins and offset, in a ring that's smaller by `shrink`.
pub spec fn Track.is_of(self, design: Design, shrink: Amount) -> Bool {
  radius = design.ring_radius - shrink
  @lobes == design.pins - 1
    and design.offset * design.pins < radius
    and identical(@radius, F64(radius))
    and identical(@offset, F64(design.offset))
    and identical(@k, F64(design.offset * design.pins) / @radius)
}

pub inline fn Track.place(self, phase: Vector) -> Vector {
  vec2(@radius - @offset * phase.x, -@offset * phase.y)
}

// Points away from the disc, square to the track. Its length runs from 1 - k to 1 + k, and is
// proportional to the speed of a pin along the track.
pub inline fn Track.outward(self, phase: Vector) -> Vector {
  vec2(1.0 - @k * phase.x, -@k * phase.y)
}

pub inline fn Track.speed(self, phase: Vector) -> F64 {
  outward = @outward(phase)
  outward.dot(outward).sqrt()
}

pub inline fn Track.normal(self, phase: Vector) -> Vector {
  @outward(phase).scale(1.0 / @speed(phase))
}

// This is the speed where the normal leans furthest from the frame, and also the cosine of that
// lean.
pub inline fn Track.steepest_speed(self) -> F64 { (1.0 - @k * @k).sqrt() }

// The curvature depends only on the speed. It's positive where the track bulges outward.
pub inline fn Track.curvature(self, speed: F64) -> F64 {
  lobes = F64(@lobes)
  ((lobes + 2.0) * speed * speed - lobes * (1.0 - @k * @k))
    / (2.0 * @radius * speed * speed * speed)
}

// The curvature rises from the root, and peaks at the tip if it hasn't done so sooner.
pub fn Track.greatest_curvature(self) -> F64 {
  lobes = F64(@lobes)
  speed_at_peak = (3.0 * lobes * (1.0 - @k * @k) / (lobes + 2.0)).sqrt()
  @curvature(min(speed_at_peak, 1.0 + @k))
}

// Returns whether the curve that runs `depth` inside the track has a cusp or crosses itself, which
// happens when the depth reaches the radius of a bend. This uses the exact extremes of the
// curvature, since samples could miss a narrow peak.
pub fn Track.folds_at(self, depth: F64) -> Bool {
  claim result == @reaches_a_center(depth)

  // A negative depth is outside the track, where it's the hollow at the root that folds first.
  depth * (if depth < 0.0 { @curvature(1.0 - @k) } else { @greatest_curvature() }) >= 1.0
}

// A cut this deep reaches the center of a bend.
pub spec fn Track.reaches_a_center(self, depth: F64) -> Bool { depth * @bend_ahead(depth) >= 1.0 }

// The curvature of the sharpest bend on that side of the track. These are the textbook's formulas,
// kept apart from the code's so that a slip in those can't change the claims too.
pub spec fn Track.bend_ahead(self, depth: F64) -> F64 {
  lobes = F64(@lobes)
  at_root = 1.0 - @k
  at_sharpest = min((3.0 * lobes * (1.0 - @k * @k) / (lobes + 2.0)).sqrt(), 1.0 + @k)
  speed = if depth < 0.0 { at_root } else { at_sharpest }
  turning = (lobes + 2.0) * speed * speed - lobes * (1.0 - @k * @k)
  turning / (2.0 * @radius * speed * speed * speed)
}

// Tracks that differ only in their shrinks, laid out for a vector loop.
pub type Tracks<n> { first: Track, radii: [F64; n], ks: [F64; n] }

// Spare lanes repeat the first track.
pub inline fn Tracks.of<n>(tracks: [Track]) -> Tracks<n> {
  require 0 < tracks.size <= n

  claim every lane, track in tracks {
    if track.lobes == tracks[0].lobes and identical(track.offset, tracks[0].offset) {
      identical(result.at(lane), track)
    }
  }

  var row = Tracks { first: tracks[0], radii: [tracks[0].radius; n], ks: [tracks[0].k; n] }
  for lane, track in tracks { (row.radii[lane], row.ks[lane]) = (track.radius, track.k) }
  row
}

pub inline fn Tracks.at<n>(self, lane: Int) -> Track {
  Track { ..@first, radius: @radii[lane], k: @ks[lane] }
}
