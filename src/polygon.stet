// Finds where a pin first touches a rounded outline, whose lobes are all a little different.
//
// A twist carries a pin around the disc's center, counterclockwise here. The outline clears the
// pins at every shaft angle, so a pin meets nothing as it crosses a hollow. Where it then touches
// the next lobe depends only on its distance from the center.
import math { tau }
import parallel
import vectors { vec2 }
import ./contact { endless }
import ./design { Millimeters }
import ./mesh { Assembly }
import ./plane { Vector, mirrored, turned, unit }
import ./rounding { Rounded }
import ./side { Side }
import ./slack { Touch }

// A pin's center, as seen from the disc. The bearing is from the nearest root, and roots are
// numbered counterclockwise from the x axis.
pub data Pin { distance: F64, bearing: F64, root: Int }

// The leads that are a pitch apart give all the pins at one shaft angle.
pub fn Pin.of(assembly: Assembly, lead: Int) -> Pin {
  shaft = assembly.shaft
  ahead = lead.floor_mod(shaft.angles())
  from_root = if 2 * ahead > shaft.angles() { ahead - shaft.angles() } else { ahead }
  center = assembly.center(from_root)
  Pin {
    distance: center.length(),
    bearing: center.y.atan2(center.x),
    root: -from_root.floor_div(shaft.pitch),
  }
}

// When the shaft has turned a pitch, the pin's neighbor has its lead, one lobe further on. So a
// pitch for each lobe brings the reducer back to where it began.
pub fn Pin.after(self, pitches: Int) -> Pin { Pin { ..self, root: @root + pitches } }

pub fn Pin.mirrored(self) -> Pin { Pin { ..self, bearing: -@bearing, root: -@root } }

// An outline, as it's met by pins of one size.
pub type Polygon { lobes: List<Lobe> }

// Returns the outline and its mirror image, which stands for a twist the other way. `excess` is the
// metal that a pin and the outline have beyond their drawings, and all of it counts as the pin's.
pub fn Polygon.both_ways(rounded: Rounded, excess: Millimeters) -> [Polygon; 2] {
  corners = rounded.places()
  [
    Polygon.of(corners, rounded, excess),
    Polygon.of(corners.reversed().map(mirrored), rounded, excess),
  ]
}

fn Polygon.of(corners: [Vector], rounded: Rounded, excess: Millimeters) -> Polygon {
  design = rounded.mesh.design
  (count, total) = (design.lobes(), corners.size - 1)
  per_lobe = total / count
  swing = design.offset + design.tolerances.offset + design.tolerances.ring
  (nearest, furthest) = (F64(design.ring_radius - swing), F64(design.ring_radius + swing))
  lobes = parallel.filled_by(count, root => {
    // Rounding can move a corner past the root, so this begins at the tip before it.
    (first, back) = (root * per_lobe - per_lobe / 2, unit(-tau * F64(root) / F64(count)))
    var own = List.filled_by(3 * per_lobe / 2 + 1, i => corners[(first + i).floor_mod(total)])
    own.dedup()
    edges = edges_of(own.map(corner => turned(corner, back)))
    Lobe.of(edges, F64(design.pin_radius + excess), nearest, furthest)
  })

  Polygon { lobes }
}

// The twist is `endless` if the pin passes over the next tip.
pub fn Polygon.touch(self, pin: Pin) -> Touch {
  hit = @lobes[pin.root.floor_mod(@lobes.size)].hit(pin.distance) else return Touch {}
  Touch { twist: 2.0 * hit.rise.atan() - pin.bearing, lever: hit.lever }
}

// A side, with the corner that it starts from. `bend` is positive if that corner sticks out.
data Edge { corner: Vector, along: Vector, length: F64, bend: F64 }

fn edges_of(corners: [Vector]) -> List<Edge> {
  List.filled_by(corners.size - 2, i => {
    (before, side) = (corners[i + 1] - corners[i], corners[i + 2] - corners[i + 1])
    length = side.length()
    along = side.scale(1.0 / length)
    Edge { corner: corners[i + 1], along, length, bend: before.cross(along) }
  })
}

// Sides overlap by this many millimeters, so that no pin falls between two that are in line.
const overlap = 0.000_000_1

// Passes on the pin's center and its lever, for each way that it can run into this edge.
inline fn Edge.meet(self, pin_radius: F64, distance: F64, found: fn(Vector, F64)) {
  outward = vec2(@along.y, -@along.x)
  height = @corner.dot(outward) + pin_radius
  lever = ((distance - height) * (distance + height)).sqrt()
  if -overlap <= lever - @corner.dot(@along) <= @length + overlap {
    found(outward.scale(height) + @along.scale(lever), lever)
  }

  // The center is `drop` nearer than its distance along the corner's ray, and `aside` from that.
  if @bend * pin_radius > 0.0 {
    corner_distance = @corner.length()
    drop =
      (pin_radius * pin_radius - (distance - corner_distance).powi(2)) / (2.0 * corner_distance)
    if 0.0 < drop < 2.0 * distance {
      aside = (drop * (2.0 * distance - drop)).sqrt()
      place = vec2(distance - drop, if pin_radius > 0.0 { -aside } else { aside })
      found(
        turned(place, @corner.scale(1.0 / corner_distance)),
        aside * corner_distance / pin_radius.abs(),
      )
    }
  }
}

fn Edge.side(self) -> Side { Side { from: @corner, to: @corner + @along.scale(@length) } }

// `rise` is the tangent of half the pin's bearing, which is quicker to find and in the same order.
data Hit { edge: Int, rise: F64, lever: F64 }

// One lobe, turned so that the root before it is on the x axis. A pin touches it when the pin's
// center is `pin_radius` outside it, and that includes the excess.
//
// A pin that's further out is never stopped by an earlier edge. So `marks` has the edge that stops
// a pin at each of some evenly spaced distances, and any other pin needs only the few edges between
// two marks.
data Lobe { edges: List<Edge>, pin_radius: F64, nearest: F64, spacing: F64, marks: List<Int> }

// It's for pins from `nearest` to `furthest` from the disc's center.
fn Lobe.of(take edges: List<Edge>, pin_radius: F64, nearest: F64, furthest: F64) -> Lobe {
  last = edges.size - 1
  spacing = (furthest - nearest) / F64(last)
  var lobe = Lobe { edges, pin_radius, nearest, spacing, marks: List.filled(last + 1, last) }
  lobe.mark(0, 0, last)
  lobe.mark_between(0, last)
  lobe
}

// A pin that passes over the tip gets the last edge that it might have met.
fn Lobe.mark(edit self, at: Int, first: Int, last: Int) {
  @marks[at] = @first_hit(@nearest + @spacing * F64(at), first, last)?.edge else last
}

fn Lobe.mark_between(edit self, low: Int, high: Int) {
  if high - low < 2 { return }
  middle = (low + high) / 2
  @mark(middle, @marks[low], @marks[high])
  @mark_between(low, middle)
  @mark_between(middle, high)
}

fn Lobe.hit(self, distance: F64) -> Hit? {
  // A pin at either end of the range can be computed a hair outside it.
  at = ((distance - @nearest) / @spacing).to_int_clamped(0, @marks.size - 2)
  @first_hit(distance, @marks[at], @marks[at + 1])
}

fn Lobe.first_hit(self, distance: F64, first: Int, last: Int) -> Hit? {
  var best = Hit { edge: first, rise: endless, lever: 0.0 }
  for edge in first..=last {
    @edges[edge].meet(@pin_radius, distance, (center, lever) => {
      rise = center.y / (distance + center.x)
      if 0.0 < rise < best.rise and (@pin_radius >= 0.0 or @is_deep_enough(center, edge)) {
        best = Hit { edge, rise, lever }
      }
    })
  }

  if best.rise == endless { none } else { best }
}

// This is far more than the error in a distance on the largest disc.
const float_error = 0.000_000_001

// The radius is negative if the outline's tolerance is more than the pin's drawn radius. A center
// then has to sink that far below every side, and not just below the one that it has come to.
fn Lobe.is_deep_enough(self, center: Vector, edge: Int) -> Bool {
  depth = -@pin_radius
  for step in [-1, 1] {
    var at = edge
    while @edges.get(at) is some(each) {
      apart = each.side().squared_distance_to(center).sqrt()
      if apart < depth - float_error { return false }
      if apart > 2.0 * depth { break }
      at += step
    }
  }

  true
}
