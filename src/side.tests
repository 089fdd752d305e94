import vectors { vec2 }
import ./design { Sizes, Tolerances }
import ./plain { Disc }
import ./plane { turned, unit }
import ./profile { Change, Profile }
import ./samples { Recipe, twelve_pins }

fn side(x1: F64, y1: F64, x2: F64, y2: F64) -> Side {
  Side { from: vec2(x1, y1), to: vec2(x2, y2) }
}

test "the distance between two sides is from an end of one, unless they cross" {
  (other, distance) = each(
    (side(5.0, -1.0, 5.0, 1.0), 0.0),
    (side(5.0, 2.0, 5.0, 9.0), 2.0),
    (side(13.0, 4.0, 20.0, 4.0), 5.0),
    (side(-3.0, -9.0, -3.0, 9.0), 3.0),
    (side(11.0, 0.0, 12.0, 0.0), 1.0),
    (side(2.0, 7.0, 2.0, 7.0), 7.0),
  )

  level = side(0.0, 0.0, 10.0, 0.0)
  expect level.distance_to(other) == distance and other.distance_to(level) == distance
}

test "any point of the plain outline has the gap that its trim leaves" (recipe: Recipe, pick: u16) {
  tolerances = Tolerances { ..recipe.design().tolerances, ring: 0, offset: 0 }
  design = Sizes { ..recipe.design(), tolerances }.checked()
  change = Change { shrink: 0, trim: tolerances.excess() + 0.000_1 }
  if Profile.of(design, change) is none { return }

  spot = Disc.of(design, change).at(F64(pick))
  (point, mesh) = (side(spot.x, spot.y, spot.x, spot.y), Mesh.new(design, 64))
  expect point.clears_the_pins(mesh, 0.000_099) and not point.clears_the_pins(mesh, 0.000_101)
}

test "a side's middle counts too, at the tightest tolerances and in every lobe" {
  // A root is 50 - 2.5 - 5 from the center, less all four tolerances. Both ends are in the metal.
  turn = unit(tau * F64(each(0..11)) / 11.0)
  across = Side { from: turned(vec2(42.479, -1.0), turn), to: turned(vec2(42.479, 2.0), turn) }
  mesh = Mesh.new(twelve_pins(), 64)
  expect across.clears_the_pins(mesh, 0.000_999) and not across.clears_the_pins(mesh, 0.001_001)
}

// This side runs straight through the pins' path, and both of its ends are far from that.
expect not side(0.0, 0.0, 100.0, 3.0).clears_the_pins(Mesh.new(twelve_pins(), 64), 0.0)
