import ./choice { Choice }
import ./design { Sizes }
import ./load { Duty, Positive }
import ./samples { Recipe, best_on, default_duty, duty_for, steel, twelve_pins }

// Measures every shrink that runs, in order.
fn measure_all(mesh: Mesh, grid: Grid, rating: Rating) -> List<Contender> {
  List.filled_by(grid.steps + 1, steps => outcome(mesh, grid, steps)).filter_map(found => {
    candidate = try found
    Contender { candidate, peaks: Worst.of(mesh, candidate.profile, rating).peaks }
  })
}

// The sort is stable and `min_by` takes the first of a tie, so a tie goes to the smaller shrink.
fn compare_shortlist(mesh: Mesh, grid: Grid, all: [Contender], rating: Rating) {
  (load, stress) = (rating.max_load else F64.infinity(), rating.max_stress else F64.infinity())
  in_order = all
    .filter(each => each.peaks.load <= load and each.peaks.stress <= stress)
    .sorted_by(each => each.candidate.play)
  if in_order.is_empty() {
    closest = all.min_by(each => max(each.peaks.load / load, each.peaks.stress / stress))
      else panic("one runs")
    _ = Shortlist.of(mesh, grid, rating) catch Exceeded(exceeded) {
      expect exceeded.closest == closest
      return
    }

    panic("none is within the limits")
  }

  // The first is usually found without ranking them, so that's tried by itself too.
  var slots = every_shrink(mesh, grid, rating)
  expect first_in_rank(edit slots, [], mesh, grid, rating) is some((first, _))
    and first == in_order[0]

  var shortlist: Shortlist? = Shortlist.of(mesh, grid, rating)
  for expected in in_order.first_items(3) {
    listed = shortlist else panic("another is within the limits")
    expect Choice.checked(mesh, grid, listed.first).best == expected.candidate
    if rating.has_limits() { expect listed.worst?.peaks == expected.peaks }
    shortlist = listed.rest(mesh, grid, rating)
  }

  expect (shortlist is none) == (in_order.size <= 3)
}

// Each limit is some shrink's very figure, or a hair below that, or far below, or isn't given.
fn limit_from(figures: [F64], pick: u8) -> Positive? {
  figure = figures[Int(pick) / 4 % figures.size]
  limit = match pick % 4 {
    0 => figure
    1 => figure.nextafter(0.0)
    2 => figure * 0.9
    else => return none
  }

  Positive.of(limit)
}

fn compare_limits(mesh: Mesh, grid: Grid, duty: Duty, picks: [(u8, u8)]) {
  _ = best_on(mesh, grid) catch _ { return }
  all = measure_all(mesh, grid, Rating { duty, face: steel })
  for (load_pick, stress_pick) in picks {
    compare_shortlist(mesh, grid, all, Rating {
      duty,
      face: steel,
      max_load: limit_from(all.map(each => each.peaks.load), load_pick),
      max_stress: limit_from(all.map(each => each.peaks.stress), stress_pick),
    })
  }
}

test "the shortlist is that of measuring every shrink" (
  recipe: Recipe,
  softness: u8,
  picks: [(u8, u8); 3],
) {
  set_time_limit(120s)
  few = recipe.with_pins_up_to(14)
  mesh = Mesh.new(few.design(), 64 + Int(softness))
  grid = Grid { step: few.grain() * 4 + 0.000_05, steps: 10 }
  compare_limits(mesh, grid, duty_for(mesh.design, softness), picks)
}

test "the shortlist is right in a fine search, or one that goes on until it folds or slips" {
  set_time_limit(120s)
  (sizes, grid) = each(
    (twelve_pins(), Grid { step: 0.001, steps: 60 }),
    (Sizes { ..twelve_pins(), offset: 4, pin_radius: 5.115 }, Grid { step: 0.002, steps: 40 }),
    (Sizes { ..twelve_pins(), offset: 0.03 }, Grid { step: 0.002, steps: 40 }),
  )

  // One pin bears the lighter load, which then jumps about from one shrink to the next.
  duty = Duty { torque: each(0.01, 200.0), stiffness: 500.0 }
  picks = List.filled_by(12, i => (u8(21 * i), u8(255 - 22 * i)))
  compare_limits(Mesh.new(sizes.checked(), 120), grid, duty, picks)
}

test "a tie goes to the smaller shrink among those that are over the limits" {
  (mesh, grid) = (Mesh.new(twelve_pins(), 64), Grid { step: 0.03, steps: 1 })
  rating = Rating { duty: default_duty, max_load: 100.0 }
  [smaller, larger] = measure_all(mesh, grid, rating) else panic("both run")
  tied = Contender { ..larger, peaks: smaller.peaks }
  expect smaller.beats(tied, rating) and not tied.beats(smaller, rating)
}
