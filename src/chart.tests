import ./grid { Grid }
import ./plain { Reducer, every_error }
import ./samples { Recipe, best_on, twelve_pins }

fn chart(choice: Choice, duty: Duty, outline: Outline) -> Text {
  var bytes = List<u8>()
  write_first_panels(choice, duty, outline, piece => bytes.extend(piece))
  bytes.append(last_panel(choice))
  bytes.into_text() else panic("it's text")
}

// Returns the points of an element that begins with this tag, or none if it's another kind.
fn points_in(element: Str, tag: Str) -> List<Vector>? {
  rest = try element.strip_prefix("<{tag} points='")
  rest.cut('\'').0.split(' ').map(pair => {
    (x, some(y)) = pair.cut(',') else panic("a corner has two numbers")
    vec2(x.to_float() else panic("x is a number"), y.to_float() else panic("y is a number"))
  })
}

// Returns the area of the polygon in this element, or 0 if it's another kind.
fn polygon_area(element: Str) -> F64 {
  corners = points_in(element, "polygon") else return 0.0
  var twice = 0.0
  for i, corner in corners { twice += corner.cross(corners[(i + 1) % corners.size]) }
  twice.abs() / 2.0
}

test "the chart names the pins that bear the load, and their shares fill the graph" {
  mesh = Mesh.new(twelve_pins(), 240)
  duty = Duty { torque: 200.0, stiffness: 500.0 }
  choice = best_on(mesh, Grid { step: 0.005, steps: 12 })
  picture = chart(choice, duty, Outline.of(choice.best.profile))
  expect picture.contains("<title>Pins sharing 200 N m: 2-3 of 12</title>")
  expect picture.contains(">pin 4<") and not picture.contains(">pin 9<")
  expect picture.contains("trim only")

  var drawing = Drawing.continued(), bytes = List<u8>(), covered = 0.0
  draw_shares(edit drawing, Loads.of(mesh, choice.best.profile, duty), piece => bytes.extend(piece))
  bytes.append(drawing.into_bytes())
  for element in bytes.utf8_lossy().lines() { covered += polygon_area(element) }

  expect covered.is_near(490.0 * 350.0, 20.0)
}

test "any recommendation can be drawn, with all of its pins" (recipe: Recipe, duty: Duty) {
  set_time_limit(120s)
  mesh = Mesh.new(recipe.design(), 64)
  choice = best_on(mesh, Grid { step: recipe.grain() * 20 + 0.000_1, steps: 3 }) catch _ { return }

  picture = chart(choice, duty, Outline.of(choice.best.profile)).lower_ascii()
  expect not picture.contains("nan") and not picture.contains("inf")
  expect picture.count("<circle") == recipe.pins + 1  // One marks the disc's center.
}

test "the gaps that are drawn are the plain version's, as drawn and at all 81 tolerances" {
  set_time_limit(120s)
  choice = best_on(Mesh.new(twelve_pins(), 64), Grid { step: 0.005, steps: 12 })
  change = choice.best.profile.change
  reducers = every_error(twelve_pins()).map(errors => Reducer.of(twelve_pins(), change, errors))
  by_angle = List.filled_by(73, angle => {
    reducers.map(reducer => 1000.0 * reducer.gap(F64(angle) / 72.0, 0)).sorted()
  })

  plot = panel(1, 1, vec2(360.0, round_limit(1.2 * by_angle[0][80])))
  elements = last_panel(choice).utf8_lossy().lines().map(line => "{line}")
  band = elements.filter_map(element => points_in(element, "polygon"))[0]
  curve = elements
    .filter(element => element.contains(blue))
    .filter_map(element => points_in(element, "polyline"))[0]
  as_drawn = Reducer.of(twelve_pins(), change)
  for angle, gaps in by_angle {
    drawn_gap = 1000.0 * as_drawn.gap(F64(angle) / 72.0, 0)
    for (points, gap) in [(band, gaps[0]), (band, gaps[80]), (curve, drawn_gap)] {
      // That's within a hundredth of a pixel.
      expect points.any(point => (point - plot.at(5.0 * F64(angle), gap)).length() < 0.01)
    }
  }

  expect curve.size == 73 and band.size <= 2 * 73
}
