import ./design { Design, Sizes }
import ./mesh { Mesh }
import ./plane
import ./profile { Change, Profile }
import ./samples { Recipe, twelve_pins, unchanged }

fn csv_of(outline: Outline) -> Text {
  var bytes = List<u8>()
  _ = write_csv(outline, piece => bytes.extend(piece))
  bytes.into_text() else panic("it's ASCII")
}

fn plain_csv(outline: Outline) -> Text {
  var csv = "x_mm,y_mm,curvature_per_mm\n"
  for arc in outline.arcs {
    for i in 0..arc.size {
      (place, curvature) = (outline.place(arc, i), outline.flanks[arc.flank].curvatures[i])
      csv.add("{place.x.to_fixed(9)},{place.y.to_fixed(9)},{curvature.to_fixed(9)}\n")
    }
  }

  csv.replace("-0.000000000", "0.000000000")
}

fn compare_csv(design: Design, change: Change) {
  outline = Outline.of(Profile.of(design, change) else return)
  expect csv_of(outline) == plain_csv(outline)
}

test "the CSV starts and ends at a root" {
  // A root is 50 - 2.5 - 5 from the center. Its radius is 5 + 50 x 0.4^2 / (12 x 0.6 - 1).
  csv = csv_of(Outline.of(Profile.of(twelve_pins(), unchanged) else panic("it doesn't fold")))
  expect csv.starts_with("x_mm,y_mm,curvature_per_mm\n42.500000000,0.000000000,-0.158974359\n")
  expect csv.ends_with("\n42.500000000,0.000000000,-0.158974359\n")
}

test "the CSV is what to_fixed would write, but for the sign of a zero" (recipe: Recipe) {
  set_time_limit(120s)
  few_pins = recipe.with_pins_up_to(12)
  compare_csv(few_pins.design(), few_pins.change())
}

test "the CSV is right with curvatures of many digits, and with coordinates of five" {
  set_time_limit(120s)
  compare_csv(Sizes { ..twelve_pins(), offset: 4, pin_radius: 5.1424 }, unchanged)
  compare_csv(
    Sizes { ..twelve_pins(), offset: 4, pin_radius: 5 },
    Change { shrink: 0, trim: -5.0026 },
  )
  compare_csv(Sizes { ..twelve_pins(), pins: 3, ring_radius: 10_000, offset: 2000 }, unchanged)
}

expect coordinate(0, 3) == "0.000" and coordinate(-7, 2) == "-0.07"
expect coordinate(4247, 2) == "42.47" and coordinate(-1_200_000_000_000, 8) == "-12000.00000000"
expect line_of(Node { x: 100, y: 0 }, 2, -1e-12) == "1.00,0.00,0.000000000\n"

// Writes every node by to_fixed, and leaves out the repeats by their text.
fn plain_rounded_csv(rounded: Rounded) -> Text {
  (exact, decimals) = (plain_csv(rounded.outline), rounded.decimals)
  lines = exact.lines()
  var csv = "{lines[0]}\n", last = ""
  for i, node in rounded.nodes {
    place = [node.x, node.y][..]
      .map(units => (F64(units) / (10.0).powi(decimals)).to_fixed(decimals))
      .join(",")
    (_, some(curvature)) = lines[i + 1].cut_last(',') else panic("it has three cells")
    if place != last { csv.add("{place},{curvature}\n") }
    last = place
  }

  csv
}

test "a rounded outline has a line for each move, with its point's curvature" {
  set_time_limit(120s)
  design = Sizes { ..twelve_pins(), pins: 5, ring_radius: 4, pin_radius: 1, offset: 0.5 }.checked()
  profile = Profile.of(design, Change { shrink: 0, trim: 0.021 }) else panic("it doesn't fold")
  rounded = Rounded.of(Mesh.new(design, 64), Outline.of(profile), each(2..=8))
  var bytes = List<u8>()
  _ = write_rounded(rounded, piece => bytes.extend(piece))
  csv = bytes.into_text() else panic("it's ASCII")
  expect csv == plain_rounded_csv(rounded)

  // Only two places are coarse enough to make repeats here.
  expect (csv.lines().size - 1 < rounded.nodes.size) == (rounded.decimals == 2)
}

fn expect_no_minus_zero(lines: Str) {
  for line in lines.lines() {
    for cell in line.split(',') {
      expect cell.starts_with("-") == (cell.to_float() is some(number) and number < 0.0)
    }
  }
}

test "an x or a y has a minus sign only if it reads as below zero" (
  recipe: Recipe,
  decimals: FewerPlaces,
) {
  set_time_limit(120s)
  few_pins = recipe.with_pins_up_to(12)
  outline = Outline.of(Profile.of(few_pins.design(), few_pins.change()) else return)
  expect_no_minus_zero(csv_of(outline))
  expect_no_minus_zero(line_of(Node { x: 0, y: -recipe.amounts.0 }, decimals, 1.0))
}

test "a curvature has a minus sign only if it reads as below zero, however slight it is" (
  digits: i16,
  places: u8,
) {
  curvature = F64(digits) / (10.0).powi(Int(places) % 20)
  endings = Endings.of(Flank { places: plane.Vectors.zeros(1), curvatures: [curvature] })
  expect_no_minus_zero(endings.bytes[..endings.starts[1]].utf8() else panic("it's ASCII"))
  expect_no_minus_zero(line_of(Node { x: 1, y: 1 }, 2, curvature))
}
