import ./design { Sizes }
import ./plain { Disc }
import ./samples { Recipe, all_within, twelve_pins, unchanged }

// The sharpest bend of this track has a radius of 50 sqrt(27 x 11 x (1 - 0.96^2) / 13^3), or
// 5.1474.
fn deep_lobes() -> Design {
  Sizes { ..twelve_pins(), offset: 4, tolerances: all_within(0) }
}

test "a profile folds when the pin is as large as the sharpest bend" {
  expect Profile.of(Sizes { ..deep_lobes(), pin_radius: 5.1474 }, unchanged) is not none
  expect Profile.of(Sizes { ..deep_lobes(), pin_radius: 5.1475 }, unchanged) is none
}

test "a trim, a shrink or a tolerance can make a profile fold" {
  expect Profile.of(deep_lobes(), Change { shrink: 0, trim: 0.14 }) is not none
  expect Profile.of(deep_lobes(), Change { shrink: 0, trim: 0.15 }) is none
  expect Profile.of(deep_lobes(), Change { shrink: 0.2, trim: 0 }) is none
  expect Profile.of(deep_lobes(), Change { shrink: 2, trim: -5 }) is none
  expect Profile.of(Sizes { ..deep_lobes(), tolerances: all_within(0.15) }, unchanged) is none
}

test "an outline outside the track folds at the root" {
  // The root's radius is 50 x 0.04^2 / (12 x 0.96 - 1), or 0.0076.
  expect Profile.of(deep_lobes(), Change { shrink: 0, trim: -5.007 }) is not none
  expect Profile.of(deep_lobes(), Change { shrink: 0, trim: -5.008 }) is none
}

test "a profile folds just when the plain outline runs backward" (recipe: Recipe) {
  design = recipe.design()
  change = recipe.change()
  error = F64(design.tolerances.profile)
  deepest = Disc.of(design, change, -error)
  if Profile.of(design, change) is none {
    // The samples can miss a fold that has only just begun, so cut a little deeper.
    expect Disc { ..deepest, roller: deepest.roller * 1.001 }.runs_backward(2000)
  } else {
    expect not deepest.runs_backward(500)
    expect not Disc.of(design, change, error).runs_backward(500)
  }
}
