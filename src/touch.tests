import ./design { Design, Sizes }
import ./exhaustive
import ./mesh { Mesh }
import ./profile { Change, Profile }
import ./samples { Recipe, twelve_pins }

// Compares every lead with halving, and returns the share of the touches that are at the very same
// phase. Rounding moves the others, but not by enough to change a gap by the stated tolerance.
fn compare_touches(design: Design, change: Change, angles: Int) -> F64 {
  profile = Profile.of(design, change) else return 1.0
  assembly = Mesh.new(design, angles).as_drawn()
  fit = Fit.of(assembly, profile.track, F64(change.trim))
  halved = exhaustive.twists(assembly, profile.track, F64(change.trim))
  turn = assembly.shaft.angles()
  var same = 0
  for first in 0..turn by lanes {
    count = min(lanes, turn - first)
    touches = fit.touches(first, 1, count)
    for lane in 0..count {
      lead = first + lane
      (twist, opposite) = (halved.twists[lead], halved.twists[(turn - lead) % turn])
      if twist == endless {
        expect touches.forward[lane] == endless and touches.backward[lane] == endless
        same += 1
        continue
      }

      lever = halved.levers[assembly.shaft.folded(lead)]
      expect (touches.forward[lane] - twist).abs() * lever < 1e-6
      expect (touches.backward[lane] - opposite).abs() * lever < 1e-6
      expect touches.levers[lane].is_near(lever, 1e-7 * assembly.ring)
      expect touches.speeds[lane].is_near(halved.speeds[assembly.shaft.folded(lead)], 1e-9)
      same += Int(touches.forward[lane].is_near(twist, 1e-14))
    }
  }

  F64(same) / F64(turn)
}

test "a touch is where halving finds it" (recipe: Recipe) {
  change = recipe.freeing_change()
  _ = compare_touches(recipe.design(), change, 200)
}

test "in a usual reducer, nearly every touch is at the very phase that halving finds" {
  change = each(Change { shrink: 0, trim: 0.02 }, Change { shrink: 0.2, trim: -0.15 })
  expect compare_touches(twelve_pins(), change, 4000) > 0.995
}

test "touches match halving if the profile nearly folds, has a narrow root or is cut far too deep" {
  (design, change) = each(
    (Sizes { ..twelve_pins(), offset: 4, pin_radius: 0.01 }, Change { shrink: 0, trim: 5.13 }),
    (Sizes { ..twelve_pins(), offset: 4, pin_radius: 3 }, Change { shrink: 0.4, trim: -0.06 }),
    (Sizes { ..twelve_pins(), pins: 3, offset: 12 }, Change { shrink: 0, trim: 20 }),
  )

  expect Profile.of(design.checked(), change) is not none
  expect compare_touches(design.checked(), change, 1000) > 0.98
}

test "a lead's touch doesn't depend on the others in its row" {
  profile = Profile.of(twelve_pins(), Change { shrink: 0.2, trim: -0.1 }) else panic("it's sound")
  fit = Fit.of(Mesh.new(twelve_pins(), 240).as_drawn(), profile.track, -0.1)
  spread = fit.touches(-100, 9, 30)
  for lane in 0..lanes {
    expect spread.forward[lane] == fit.touches(-100 + 9 * min(lane, 29), 1, 1).forward[0]
  }
}

test "a pin in a root or on a tip has the same twist both ways" {
  track = Track.shrunk(twelve_pins(), 0) else panic("it has no loops")
  touches = Fit.of(Mesh.new(twelve_pins(), 240).as_drawn(), track, 0.01).touches(0, 120, 2)
  expect touches.forward == touches.backward
}
