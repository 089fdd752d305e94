import ./design { Design, Sizes }
import ./profile { Change, Profile }
import ./samples { Recipe, twelve_pins }

const unchanged = Change { shrink: 0, trim: 0 }

fn csv_of(outline: Outline) -> Text {
  var bytes = List<u8>()
  _ = write_csv(outline, piece => bytes.extend(piece))
  bytes.into_text() else panic("it's ASCII")
}

fn plain_csv(outline: Outline) -> Text {
  var csv = "x_mm,y_mm,curvature_per_mm\n"
  for arc in outline.arcs {
    for i in 0..arc.size {
      (place, curvature) = (outline.place(arc, i), outline.flanks[arc.flank].curvatures[i])
      csv.add("{place.x.to_fixed(9)},{place.y.to_fixed(9)},{curvature.to_fixed(9)}\n")
    }
  }

  csv
}

fn compare_csv(design: Design, change: Change) {
  outline = Outline.of(Profile.of(design, change) else return)
  expect csv_of(outline) == plain_csv(outline)
}

test "the CSV starts and ends at a root" {
  // A root is 50 - 2.5 - 5 from the center. Its radius is 5 + 50 x 0.4^2 / (12 x 0.6 - 1).
  csv = csv_of(Outline.of(Profile.of(twelve_pins(), unchanged) else panic("it doesn't fold")))
  expect csv.starts_with("x_mm,y_mm,curvature_per_mm\n42.500000000,0.000000000,-0.158974359\n")
  expect csv.ends_with("\n42.500000000,0.000000000,-0.158974359\n")
}

test "it's what to_fixed would write" (recipe: Recipe) {
  set_time_limit(120s)
  few_pins = Recipe { ..recipe, pins: 3 + recipe.pins % 10 }
  compare_csv(few_pins.design(), few_pins.change())
}

test "so it is with curvatures of many digits, and with coordinates of five" {
  set_time_limit(120s)
  compare_csv(Sizes { ..twelve_pins(), offset: 4, pin_radius: 5.1424 }, unchanged)
  compare_csv(
    Sizes { ..twelve_pins(), offset: 4, pin_radius: 5 },
    Change { shrink: 0, trim: -5.0026 },
  )
  compare_csv(Sizes { ..twelve_pins(), pins: 3, ring_radius: 10_000, offset: 2000 }, unchanged)
}
