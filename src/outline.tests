import ./design { Sizes }
import ./plain { Disc, Spot }
import ./samples { Recipe, all_within, twelve_pins, unchanged }

// Checks that the outline goes round its center once without turning back, so that it can't cross
// itself, and returns how many times its radius peaks on the way.
fn count_peaks(outline: Outline) -> Int {
  places = outline.places()
  expect places.first() == places.last()

  var swept = 0.0, peaks = 0, is_rising = false, always_advances = true
  for i in 1..places.size {
    advance = places[i - 1].cross(places[i]).atan2(places[i - 1].dot(places[i]))
    if advance <= 0.0 { always_advances = false }
    swept += advance

    rises = places[i].length_squared() > places[i - 1].length_squared()
    if is_rising and not rises { peaks += 1 }
    is_rising = rises
  }

  expect always_advances and swept.is_near(tau, 1e-9)
  peaks
}

test "the outline closes, with one lobe fewer than there are pins" (recipe: Recipe) {
  set_time_limit(120s)
  design = recipe.design()
  profile = Profile.of(design, recipe.change()) else return
  expect count_peaks(Outline.of(profile)) == design.pins - 1
}

test "an outline that's about to fold still closes, with all of its lobes" {
  design = Sizes { ..twelve_pins(), offset: 4, pin_radius: 5.1424 }.checked()
  expect count_peaks(Outline.of(Profile.of(design, unchanged) else panic("it's just safe"))) == 11
}

test "lobes that are only two nanometers high are counted, even on the largest ring" {
  set_time_limit(120s)
  sizes = Sizes { ..twelve_pins(), pins: each(3, 12), ring_radius: 10_000, offset: 0.000_001 }
  design = Sizes { ..sizes, tolerances: all_within(0) }.checked()
  outline = Outline.of(Profile.of(design, unchanged) else panic("it doesn't fold"))
  expect count_lobes(outline.flanks, outline.arcs, outline.profile) == design.pins - 1
}

test "the outline's points are on the plain one, and its sides are close to it" (
  recipe: Recipe,
  pick: u32,
) {
  set_time_limit(120s)
  profile = Profile.of(recipe.design(), recipe.change()) else return
  points = Outline.of(profile).places()
  disc = Disc.of(recipe.design(), recipe.change())
  for attempt in 0..10 {
    i = (Int(pick) + attempt * 7919) % (points.size - 1)
    (from, to) = (points[i], points[i + 1])
    expect disc.distance_to(Spot { x: from.x, y: from.y }) < 1e-6
    expect disc.distance_to(Spot { x: (from.x + to.x) / 2.0, y: (from.y + to.y) / 2.0 }) < 0.000_05
  }
}

test "the curvature is that of a circle through three close points of the plain outline" {
  profile = Profile.of(twelve_pins(), unchanged) else panic("it doesn't fold")
  disc = Disc.of(twelve_pins(), unchanged)
  angles = List.filled_by(100, i => tau * F64(i) / 100.0)
  frames = Vectors.of(angles.map(angle => unit(angle / 11.0)))
  samples = sample(profile.track, profile.depth, Vectors.of(angles.map(unit)), frames)
  for i, angle in angles {
    expect samples.curvatures[i].is_near(disc.curvature(angle / 11.0, 2e-5), 1e-6)
  }
}
