// The straight sides of an outline, and whether they meet each other or the pins.
import math { tau }
import ./mesh { Assembly, Mesh }
import ./plane { Vector }

pub data Side { from: Vector, to: Vector }

// It's positive if the point is to the left of the side's line, and negative if it's to the right.
fn Side.turn_to(self, point: Vector) -> F64 { (@to - @from).cross(point - @from) }

// An outline runs counterclockwise, so this is positive outside the disc.
pub fn Side.height_of(self, point: Vector) -> F64 { -@turn_to(point) / (@to - @from).length() }

pub fn Side.squared_distance_to(self, point: Vector) -> F64 {
  (along, toward) = (@to - @from, point - @from)
  (reached, whole) = (toward.dot(along), along.length_squared())
  if reached <= 0.0 { return toward.length_squared() }
  if reached >= whole { return (point - @to).length_squared() }
  @turn_to(point).powi(2) / whole
}

fn Side.separates(self, other: Side) -> Bool { @turn_to(other.from) * @turn_to(other.to) < 0.0 }

fn Side.distance_to(self, other: Side) -> F64 {
  if @separates(other) and other.separates(self) { return 0.0 }
  min(
    min(@squared_distance_to(other.from), @squared_distance_to(other.to)),
    min(other.squared_distance_to(@from), other.squared_distance_to(@to)),
  ).sqrt()
}

fn Side.low(self) -> Vector { @from.min(@to) }
fn Side.high(self) -> Vector { @from.max(@to) }

// Returns whether two sides of a closed polygon cross or touch, other than where one follows the
// other. There are at least four sides, and the corners are whole numbers.
pub fn meets_itself(corners: [Vector]) -> Bool {
  var sides =
    List.filled_by(corners.size - 1, i => (i, Side { from: corners[i], to: corners[i + 1] }))
  sides.sort_by(((_, side)) => side.low().x)
  for done, (i, side) in sides {
    for (j, other) in sides[done + 1..] {
      if other.low().x > side.high().x { break }
      if other.low().y > side.high().y or other.high().y < side.low().y { continue }
      are_neighbors = (i - j).abs() == 1 or (i - j).abs() == sides.size - 1
      if not are_neighbors and side.distance_to(other) == 0.0 { return true }
    }
  }

  false
}

// A gap that's within twice this of enough may be judged too small.
const precision = 0.000_000_1

// It's true only if every pin stays `gap` from the side, at every shaft angle, with the most metal,
// in every assembly. This uses no profile, so the side may be anywhere on the disc.
pub fn Side.clears_the_pins(self, mesh: Mesh, gap: F64) -> Bool {
  design = mesh.design
  radius = F64(design.pin_radius + design.tolerances.excess()) + gap
  lobes = F64(design.lobes())
  mesh.assemblies.all(assembly => {
    // A center is the sum of two turning arms, and this adds up their accelerations.
    acceleration = (assembly.ring + assembly.offset * (lobes + 1.0).powi(2)) / lobes.powi(2)

    // One pin passes every lobe, and comes back to where it began.
    start = assembly.center_at(0.0)
    Circuit { assembly, acceleration, radius }.misses(
      self,
      Side { from: start, to: start },
      0.0,
      tau * lobes,
    )
  })
}

// One pin's way round the whole disc.
data Circuit { assembly: Assembly, acceleration: F64, radius: F64 }

// Follows the pin through a stretch, in radians of the shaft. The chord joins that stretch's ends.
// The pin can only bow so far from it, and the stretch is halved until that settles the answer.
fn Circuit.misses(self, side: Side, chord: Side, start: F64, length: F64) -> Bool {
  spare = chord.distance_to(side) - @radius
  bow = @acceleration * length * length / 8.0
  if spare >= bow { return true }
  if spare < -bow or bow < precision { return false }

  half = length / 2.0
  middle = @assembly.center_at(start + half)
  @misses(side, Side { from: chord.from, to: middle }, start, half)
    and @misses(side, Side { from: middle, to: chord.to }, start + half, half)
}
