import ./design { Design, Sizes, Tolerances }
import ./profile { Change, Profile }
import ./samples { Recipe, all_within, twelve_pins }

// A ring and a shaft without errors leave the least gap that's allowed all the way round.
fn tight_outline(design: Design) -> Outline? {
  change = Change { shrink: 0, trim: design.tolerances.excess() + 0.000_1 }
  Outline.of(try Profile.of(design, change))
}

fn without_errors(sizes: Sizes) -> Design {
  Sizes { ..sizes, tolerances: Tolerances { ..sizes.tolerances, ring: 0, offset: 0 } }.checked()
}

// Checks a rounding without the shortcut for sides that add no metal. It tries one side in
// `stride`.
fn expect_to_run(mesh: Mesh, rounded: Rounded, stride: Int) {
  (exact, unit) = (rounded.outline.places(), (0.1).powi(rounded.decimals))
  places = rounded.nodes.map(node => vec2(F64(node.x), F64(node.y)).scale(unit))
  expect places.size == exact.size and places.first() == places.last()
  for i, place in places {
    expect (place.x - exact[i].x).abs() < unit and (place.y - exact[i].y).abs() < unit
  }

  for i in 1..places.size by stride {
    expect Side { from: places[i - 1], to: places[i] }.clears_the_pins(mesh, 0.0)
  }
}

const small = Sizes {
  pins: 5,
  ring_radius: 4,
  pin_radius: 1,
  offset: 0.5,
  tolerances: all_within(0),
}

test "a tight outline still runs at any number of places" {
  set_time_limit(120s)
  (mesh, outline) =
    (Mesh.new(small.checked(), 64), tight_outline(small.checked()) else panic("it doesn't fold"))
  expect_to_run(mesh, Rounded.of(mesh, outline, each(2..=8)), 1)
}

test "any tight outline that isn't refused still runs, and none is refused at six places" (
  recipe: Recipe,
  decimals: FewerPlaces,
) {
  set_time_limit(120s)
  design = without_errors(recipe.with_pins_up_to(12).design())
  (mesh, outline) = (Mesh.new(design, 64), tight_outline(design) else return)
  rounded = Rounded.of(mesh, outline, decimals) catch _ {
    expect decimals < 6
    return
  }

  expect_to_run(mesh, rounded, rounded.nodes.size / 300 + 1)
}

test "the nearest nodes would bind" {
  (mesh, outline) =
    (Mesh.new(small.checked(), 64), tight_outline(small.checked()) else panic("it doesn't fold"))
  nearest = outline.places().map(place => place.map(length => (length * 1e3).round() / 1e3))
  expect nearest.any(place => not Side { from: place, to: place }.clears_the_pins(mesh, 0.0))
}

test "a root that's a round number stays as it is" {
  outline = Outline.of(
    Profile.of(twelve_pins(), Change { shrink: 0, trim: 0.03 }) else panic("it doesn't fold")
  )
  expect Rounded.of(Mesh.new(twelve_pins(), 64), outline, 2).nodes[0] == Node { x: 4247, y: 0 }
}

test "lobes that are lower than the last place are refused" {
  design = Sizes { ..small, offset: 0.002 }.checked()
  (mesh, outline) = (Mesh.new(design, 64), tight_outline(design) else panic("it doesn't fold"))
  expect Rounded.of(mesh, outline, 2) fails TooFewPlaces { decimals: 2, harm: :misshapen }
  expect_to_run(mesh, Rounded.of(mesh, outline, 6), 1)
}

test "an outline is refused if every rounding of it binds" {
  set_time_limit(120s)
  change = Change { shrink: 0, trim: -0.000_2 }
  outline = Outline.of(Profile.of(small.checked(), change) else panic("it doesn't fold"))
  expect Rounded.of(Mesh.new(small.checked(), 64), outline, 4) fails TooFewPlaces {
    decimals: 4,
    harm: :misshapen,
  }
}

test "a repeated node isn't a fold, but a step back is" {
  square = [(0, 0), (2, 0), (2, 0), (2, 2), (0, 2), (0, 0)][..].map(((x, y)) => Node { x, y })
  expect not folds(square)
  expect folds(square[..2] + [Node { x: 3, y: 0 }] + square[2..])
}
