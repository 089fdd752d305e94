import ./design { Design, Millimeters, Sizes, Tolerances }
import ./exhaustive
import ./samples { Recipe, all_within, twelve_pins }

fn compare_closest(design: Design, shrink: Millimeters, angles: Int) {
  track = Track.shrunk(design, shrink) else return
  mesh = Mesh.new(design, angles)
  found = closest(mesh, track)
  expect found.standoff == exhaustive.closest_standoff(mesh, track)
  expect contact.standoffs(track, Vectors.of([found.center; contact.lanes]))[0] == found.standoff
}

test "the closest pin is the closest of them all" (recipe: Recipe, pick: u8) {
  compare_closest(recipe.design(), recipe.change().shrink, 64 + 8 * Int(pick))
}

test "so it is at many angles, as it moves from the root up the flank" {
  set_time_limit(120s)
  compare_closest(twelve_pins(), each(0, 0.01, 0.03, 0.2, 15), 6000)
}

test "so it is if every pin is as close as any other" {
  compare_closest(Sizes { ..twelve_pins(), tolerances: all_within(0) }, 0, 1000)
}

fn sloppy(
  pins: Int,
  offset: Millimeters,
  ring_tolerance: Millimeters,
  offset_tolerance: Millimeters,
) -> Design {
  tolerances = Tolerances { ..all_within(0), ring: ring_tolerance, offset: offset_tolerance }
  Sizes { ..twelve_pins(), pins, offset, pin_radius: 1, tolerances }.checked()
}

test "so it is with tolerances that are as large as the lobes, or with a track that nearly has cusps" {
  design = each(
    sloppy(3, 8, 10, 5),
    sloppy(12, 2, 12, 1),
    sloppy(40, 0.1, 9, 0.09),
    sloppy(3, 16.6, 0.01, 0.01),
    sloppy(12, 4.1, 0.1, 0.05),
  )
  compare_closest(design, each(0, 0.1, 5), 500)
}
