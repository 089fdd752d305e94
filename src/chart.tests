import ./samples { Recipe, twelve_pins }
import ./search { Grid }

fn chart(search: Search, duty: Duty, outline: Outline) -> Text {
  var bytes = List<u8>()
  write_first_panels(search, duty, outline, piece => bytes.extend(piece))
  bytes.append(last_panel(search))
  bytes.into_text() else panic("it's text")
}

// Returns the area of the polygon in this element, or 0 if it's another kind.
fn polygon_area(element: Str) -> F64 {
  rest = element.strip_prefix("<polygon points='") else return 0.0
  corners = rest.cut('\'').0.split(' ').map(pair => {
    (x, some(y)) = pair.cut(',') else panic("a corner has two numbers")
    vec2(x.to_float() else panic("x is a number"), y.to_float() else panic("y is a number"))
  })

  var twice = 0.0
  for i, corner in corners { twice += corner.cross(corners[(i + 1) % corners.size]) }
  twice.abs() / 2.0
}

test "the chart names the pins that bear the load, and their shares fill the graph" {
  mesh = Mesh.new(twelve_pins(), 240)
  duty = Duty { torque: 200.0, stiffness: 500.0 }
  search = Search.run(mesh, Grid { step: 0.005, steps: 12 })
  picture = chart(search, duty, Outline.of(search.best.profile))
  expect picture.contains("<title>Pins sharing 200 N m: 2-3 of 12</title>")
  expect picture.contains(">pin 4<") and not picture.contains(">pin 9<")
  expect picture.contains("trim only")

  var drawing = Drawing.continued(), bytes = List<u8>(), covered = 0.0
  draw_shares(edit drawing, Loads.of(mesh, search.best.profile, duty), piece => bytes.extend(piece))
  bytes.append(drawing.into_bytes())
  for element in bytes.utf8_lossy().lines() { covered += polygon_area(element) }

  expect covered.is_near(490.0 * 350.0, 20.0)
}

test "any recommendation can be drawn, with all of its pins" (recipe: Recipe, duty: Duty) {
  set_time_limit(120s)
  mesh = Mesh.new(recipe.design(), 64)
  search = Search.run(mesh, Grid { step: recipe.grain() * 20 + 0.000_1, steps: 3 }) catch _ {
    return
  }

  picture = chart(search, duty, Outline.of(search.best.profile)).lower_ascii()
  expect not picture.contains("nan") and not picture.contains("inf")
  expect picture.count("<circle") == recipe.pins + 1  // One marks the disc's center.
}
