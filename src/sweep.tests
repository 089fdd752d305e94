import ./design { Design, Millimeters, Sizes }
import ./exhaustive
import ./mesh { Mesh }
import ./samples { Recipe, twelve_pins }

fn compare_sweep(design: Design, shrink: Millimeters, angles: Int, pick: Int) {
  track = Track.shrunk(design, shrink) else return
  assemblies = Mesh.new(design, angles).assemblies
  assembly = assemblies[pick % assemblies.size]
  halved = exhaustive.standoffs(assembly, track)
  var swept = List.filled(halved.size, 0.0)
  standoffs([assembly], track, :least, edit swept)
  for lead, standoff in swept { expect standoff.is_near(halved[lead], 1e-13 * track.radius) }
}

test "a sweep finds the standoffs that halving does" (recipe: Recipe, pick: u8) {
  compare_sweep(recipe.design(), recipe.change().shrink, 64 + 8 * Int(pick), pick)
}

test "a sweep is right at many angles, down into a root that's too narrow for the pin" {
  design = Sizes { ..twelve_pins(), offset: each(2.5, 4, 4.15) }.checked()
  compare_sweep(design, each(0, 0.1, 1.9, 15), 6000, 4)
}

test "in a usual reducer, Newton's method converges from no guess at all" {
  track = Track.shrunk(twelve_pins(), 0.1) else panic("it has no loops")
  var lags = [0.0; lanes]
  expect newton(Mesh.new(twelve_pins(), 1200).as_drawn(), track, each(1, 100, 560), edit lags)
    is not none
}

test "a sweep keeps the least or the greatest of several assemblies' standoffs" {
  track = Track.shrunk(twelve_pins(), 0.1) else panic("it has no loops")
  assemblies = Mesh.new(twelve_pins(), 240).assemblies
  halved = assemblies.map(assembly => exhaustive.standoffs(assembly, track))
  extreme = each(Extreme.all)
  var swept = [0.0; 121]
  standoffs(assemblies, track, extreme, edit swept)
  for lead, standoff in swept {
    in_order = halved.map(list => list[lead]).sorted()
    expect standoff.is_near(in_order[if extreme is :least { 0 } else { 8 }], 1e-12)
  }
}

// The claims accept a step that settles from any lag at all, so that has to be enough.
test "a step that settles is right, however wild the guess was" (
  recipe: Recipe,
  pick: u16,
  lag: i8,
) {
  track = Track.shrunk(recipe.design(), recipe.change().shrink) else return
  assemblies = Mesh.new(recipe.design(), 1000).assemblies
  assembly = assemblies[Int(pick) % assemblies.size]
  first = Int(pick) % (assembly.shaft.angles() / 2 + 2 - lanes)
  var lags = [F64(lag) / 100.0; lanes]
  found = newton(assembly, track, first, edit lags) else return
  centers = assembly.centers(List.filled_by(lanes, lane => first + lane))
  for lane, halved in contact.standoffs(track, centers) {
    expect found[lane].is_near(halved, 1e-13 * track.radius)
  }
}
