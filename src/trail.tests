fn listed(points: [Vector], cut: Int = 0) -> Text {
  var trail = Trail.new(), out = List<u8>()
  trail.extend(edit out, cut, i => points[i])
  trail.extend(edit out, points.size - cut, i => points[cut + i])
  trail.finish(edit out)
  out.into_text() else panic("it's ASCII")
}

fn plainly_listed(points: [Vector]) -> Text {
  var shown = List<Vector>()
  for point in points {
    if shown.last() is some(last) and (point - last).length() < 0.3 { continue }
    shown.push(point)
  }

  shown.map(point => "{point.x.to_fixed(2)},{point.y.to_fixed(2)}").join(" ")
}

expect listed([vec2(0.0, 0.0), vec2(0.1, 0.1), vec2(1.0, 2.5)]) == "0.00,0.00 1.00,2.50"
expect listed([vec2(-1.0, 0.0), vec2(1.0, 12_345.678)]) == "-1.00,0.00 1.00,12345.68"
expect listed([]) == ""

test "a trail lists the points that the plain version does" (
  steps: List<(u8, u8)>,
  start: u16,
  cut: u16,
) {
  // Steps of a tenth often come to just 0.3, and there are enough of them to fill several batches.
  var points: List<Vector> = [vec2(F64(start) / 40.0, 0.0)]
  for _ in 0..30 {
    for (x, y) in steps {
      points.push(points[points.size - 1] + vec2(F64(x % 5) / 10.0, F64(y / 200) / 8.0))
    }
  }

  expect listed(points, Int(cut) % points.size) == plainly_listed(points)
}
