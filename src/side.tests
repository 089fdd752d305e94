import vectors { vec2 }
import ./design { Sizes, Tolerances }
import ./plain { Disc }
import ./plane { turned, unit }
import ./profile { Change, Profile }
import ./samples { Recipe, twelve_pins }

fn side(x1: F64, y1: F64, x2: F64, y2: F64) -> Side {
  Side { from: vec2(x1, y1), to: vec2(x2, y2) }
}

test "the distance between two sides is from an end of one, unless they cross" {
  (other, distance) = each(
    (side(5.0, -1.0, 5.0, 1.0), 0.0),
    (side(5.0, 2.0, 5.0, 9.0), 2.0),
    (side(13.0, 4.0, 20.0, 4.0), 5.0),
    (side(-3.0, -9.0, -3.0, 9.0), 3.0),
    (side(11.0, 0.0, 12.0, 0.0), 1.0),
    (side(2.0, 7.0, 2.0, 7.0), 7.0),
  )

  level = side(0.0, 0.0, 10.0, 0.0)
  expect level.distance_to(other) == distance and other.distance_to(level) == distance
}

fn closed(corners: [(Int, Int)]) -> List<Vector> {
  (corners + [corners[0]]).map(((x, y)) => vec2(F64(x), F64(y)))
}

expect not meets_itself(closed([(0, 0), (1, 0), (2, 0), (2, 1), (1, 1), (1, 2), (0, 2)]))
expect meets_itself(closed([(0, 0), (1, 1), (1, 0), (0, 1)]))

// One touches its own side, and one doubles back where it closes.
expect meets_itself(closed([(0, 0), (4, 0), (4, 4), (2, 0), (0, 4)]))
expect meets_itself(closed([(0, 0), (1, 0), (3, 3), (3, -3), (1, 0)]))

// The textbook's test: their boxes overlap, and each reaches the other's line.
fn plainly_meet(a: Side, b: Side) -> Bool {
  low = a.from.min(a.to).max(b.from.min(b.to))
  high = a.from.max(a.to).min(b.from.max(b.to))
  low.x <= high.x and low.y <= high.y and straddles(a, b) and straddles(b, a)
}

fn straddles(a: Side, b: Side) -> Bool {
  (a.to - a.from).cross(b.from - a.from) * (a.to - a.from).cross(b.to - a.from) <= 0.0
}

test "a polygon meets itself just when trying every pair of sides says so" (picks: [u8; 6]) {
  corners = closed(picks[..].map(pick => (Int(pick % 5), Int(pick / 5 % 5))))
  sides = List.filled_by(6, i => Side { from: corners[i], to: corners[i + 1] })
  var meets = false
  for i in 0..6 {
    for j in i + 2..min(i + 5, 6) {
      if plainly_meet(sides[i], sides[j]) { meets = true }
    }
  }

  expect meets_itself(corners) == meets
}

test "any point of the plain outline has the gap that its trim leaves" (recipe: Recipe, pick: u16) {
  tolerances = Tolerances { ..recipe.design().tolerances, ring: 0, offset: 0 }
  design = Sizes { ..recipe.design(), tolerances }.checked()
  change = Change { shrink: 0, trim: tolerances.excess() + 0.000_1 }
  if Profile.of(design, change) is none { return }

  spot = Disc.of(design, change).at(F64(pick))
  (point, mesh) = (side(spot.x, spot.y, spot.x, spot.y), Mesh.new(design, 64))
  expect point.clears_the_pins(mesh, 0.000_099) and not point.clears_the_pins(mesh, 0.000_101)
}

test "a side's middle counts too, at the tightest tolerances and in every lobe" {
  // A root is 50 - 2.5 - 5 from the center, less all four tolerances. Both ends are in the metal.
  turn = unit(tau * F64(each(0..11)) / 11.0)
  across = Side { from: turned(vec2(42.479, -1.0), turn), to: turned(vec2(42.479, 2.0), turn) }
  mesh = Mesh.new(twelve_pins(), 64)
  expect across.clears_the_pins(mesh, 0.000_999) and not across.clears_the_pins(mesh, 0.001_001)
}

// This side runs straight through the pins' path, and both of its ends are far from that.
expect not side(0.0, 0.0, 100.0, 3.0).clears_the_pins(Mesh.new(twelve_pins(), 64), 0.0)
