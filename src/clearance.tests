import ./design { Design, Millimeters, Sizes, Tolerances }
import ./exhaustive
import ./plain { Disc, Reducer, every_error }
import ./profile { Change }
import ./samples { Recipe, all_within, twelve_pins }

fn compare_closest(design: Design, shrink: Millimeters, angles: Int) {
  track = Track.shrunk(design, shrink) else return
  mesh = Mesh.new(design, angles)
  found = closest(mesh, track)
  expect found.standoff == exhaustive.closest_standoff(mesh, track)
  expect contact.standoffs(track, Vectors.of([found.center; contact.lanes]))[0] == found.standoff
}

test "the closest pin is the closest of them all" (recipe: Recipe, pick: u8) {
  compare_closest(recipe.design(), recipe.change().shrink, 64 + 8 * Int(pick))
}

test "the closest pin is found at many angles, as it moves from the root up the flank" {
  set_time_limit(120s)
  compare_closest(twelve_pins(), each(0, 0.01, 0.03, 0.2, 15), 6000)
}

test "the closest pin is found if every pin is as close as any other" {
  compare_closest(Sizes { ..twelve_pins(), tolerances: all_within(0) }, 0, 1000)
}

fn sloppy(
  pins: Int,
  offset: Millimeters,
  ring_tolerance: Millimeters,
  offset_tolerance: Millimeters,
) -> Design {
  tolerances = Tolerances { ..all_within(0), ring: ring_tolerance, offset: offset_tolerance }
  Sizes { ..twelve_pins(), pins, offset, pin_radius: 1, tolerances }.checked()
}

test "the closest pin is found with tolerances as large as the lobes, or near a cusp" {
  design = each(
    sloppy(3, 8, 10, 5),
    sloppy(12, 2, 12, 1),
    sloppy(40, 0.1, 9, 0.09),
    sloppy(3, 16.6, 0.01, 0.01),
    sloppy(12, 4.1, 0.1, 0.05),
  )
  compare_closest(design, each(0, 0.1, 5), 500)
}

test "no standoff dips below its stretch's ends by more than the sag" (recipe: Recipe, pick: u8) {
  track = Track.shrunk(recipe.design(), recipe.change().shrink) else return
  mesh = Mesh.new(recipe.design(), 64 + Int(pick))
  (last, stride) = (mesh.shaft.angles() / 2, 2 + Int(pick) % 15)
  dip = sag(mesh, track, stride)
  for assembly in mesh.tightest {
    exact = exhaustive.standoffs(assembly, track)
    rough = contact.standoffs(track, assembly.rough_centers(leads_by(1, last)))
    for from in 0..=last {
      expect exact[from].is_near(rough[from], rounding * track.radius)
      var lowest = exact[from]
      for to in from..=min(from + stride, last) {
        lowest = min(lowest, exact[to])
        expect min(rough[from], rough[to]) <= lowest + dip
      }
    }
  }
}

// Returns the greatest second derivative of any standoff, as a share of `sharpest_bend`.
fn used_bend(design: Design, shrink: Millimeters) -> F64 {
  track = Track.shrunk(design, shrink) else return 0.0
  mesh = Mesh.new(design, 200)
  step = tau / F64(mesh.shaft.angles())
  var most = 0.0
  for assembly in mesh.assemblies {
    standoffs = exhaustive.standoffs(assembly, track)
    for i in 1..standoffs.size - 1 {
      most = max(most, standoffs[i - 1] - 2.0 * standoffs[i] + standoffs[i + 1])
    }
  }

  most / (step * step) / sharpest_bend(mesh, track)
}

test "no standoff bends more sharply than the limit" (recipe: Recipe) {
  expect used_bend(recipe.design(), recipe.change().shrink) <= 1.0
}

// These are the sharpest that a search of sloppy designs found. So the limit has room to spare, and
// comparing answers can't show that it has been cut in half. The tests below them can.
test "the sharpest bends that are known use under half of the limit" {
  expect 0.45 < used_bend(sloppy(41, 0.558, 0, 0.488), 0) < 0.5
  expect 0.1 < used_bend(sloppy(42, 0.233, 0.01, 0), 11) < 0.5
}

// Returns the dip of a pin that has the worst of everything at once, with each of those measured on
// the plain version. It goes at the greatest speed, as far inside the sharpest bend as the
// tolerances allow, with the greatest acceleration straight outward.
fn worst_dip(design: Design, shrink: Millimeters, width: F64) -> F64 {
  (change, step) = (Change { shrink, trim: 0 }, 0.01)
  var speed = 0.0, acceleration = 0.0, curvature = 0.0
  for errors in every_error(design) {
    reducer = Reducer.of(design, change, errors)
    for eighth in 0..=4 {
      [a, b, c] = [-step, 0.0, step].map(by => reducer.center(F64(eighth) / 8.0 + by / tau, 0))
        else panic("there are three")
      speed = max(speed, a.distance_to(c) / (2.0 * step))
      bend = (a.x - 2.0 * b.x + c.x).hypot(a.y - 2.0 * b.y + c.y)
      acceleration = max(acceleration, bend / (step * step))
    }
  }

  (track, lobe) = (Disc { ..Disc.of(design, change), roller: 0.0 }, tau / F64(design.lobes()))
  for i in 0..=200 {
    curvature = max(curvature, track.curvature(lobe * F64(i) / 400.0, lobe / 1e3))
  }

  // These are its distances from the bend's center, at the lowest and then at either end.
  nearest = 1.0 / curvature - F64(design.tolerances.ring) - F64(design.tolerances.offset)
  time = width / 2.0
  (nearest + acceleration * time * time / 2.0).hypot(speed * time) - nearest
}

// Returns the share of the sag that `worst_dip` would use.
fn needed_sag(design: Design, shrink: Millimeters, stride: Int) -> F64 {
  track = Track.shrunk(design, shrink) else return 0.0
  mesh = Mesh.new(design, 1000)
  width = tau * F64(stride) / F64(mesh.shaft.angles())
  worst_dip(design, shrink, width) / sag(mesh, track, stride)
}

test "the sag allows for a pin that has the worst of everything" (recipe: Recipe, pick: u8) {
  expect needed_sag(recipe.design(), recipe.change().shrink, 4 + Int(pick) % 60) <= 1.001
}

test "the sag allows for no more than the worst pin, with each of the tolerances" {
  design = each(twelve_pins(), sloppy(12, 1, 8, 0), sloppy(12, 1, 0, 0.9), sloppy(3, 4, 10, 3))
  expect needed_sag(design, each(0, 2), 4).is_near(1.0, 0.001)
}

test "nothing is ruled out if a pin could be near the center of a bend" {
  design = sloppy(12, 2, 12, 1)
  track = Track.shrunk(design, 0) else panic("it has no loops")
  expect sag(Mesh.new(design, 1000), track, 4) == F64.infinity()
}

test "the floors cover every lead, and no standoff is below its floor" (recipe: Recipe, pick: u8) {
  track = Track.shrunk(recipe.design(), recipe.change().shrink) else return
  mesh = Mesh.new(recipe.design(), 64 + 8 * Int(pick))
  standoffs = exhaustive.standoffs(mesh.as_drawn(), track)
  var reached = 0
  for floor in floors(mesh, mesh.as_drawn(), track) {
    expect floor.first == reached
    expect standoffs[floor.first..=floor.last].all(standoff => standoff >= floor.standoff)
    reached = floor.last
  }

  expect reached == standoffs.size - 1
}

test "at each lead, one of the tightest assemblies is at least as close as any" (recipe: Recipe) {
  track = Track.shrunk(recipe.design(), recipe.change().shrink) else return
  mesh = Mesh.new(recipe.design(), 64)
  tightest = mesh.tightest.map(assembly => exhaustive.standoffs(assembly, track))
  for assembly in mesh.assemblies {
    for lead, standoff in exhaustive.standoffs(assembly, track) {
      expect tightest.any(standoffs => standoffs[lead] <= standoff)
    }
  }
}
