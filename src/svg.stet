// The few pieces of SVG that the chart is made of. Places are in pixels, with y running down.
import markup
import vectors { vec2 }
import ./plane { Vector, turned }

pub const ink = "#22303c"
pub const faint = "#dde2e7"

pub type Anchor = start | middle | end

pub fn document(width: Int, height: Int, title: Str, parts: [Html]) -> Text {
  page: Html = """
    <svg xmlns="http://www.w3.org/2000/svg" viewBox="0 0 {width} {height}" font-family="sans-serif" fill="{ink}">
    <title>{title}</title>
    <rect width="{width}" height="{height}" fill="#ffffff"/>
    {Html.join(parts)}</svg>

    """
  page.xml()
}

pub fn label(at: Vector, text: Str, anchor: Anchor = :start, size: Int = 13) -> Html {
  (x, y, align) = (pixels(at.x), pixels(at.y), anchor.name)
  "<text x='{x}' y='{y}' text-anchor='{align}' font-size='{size}'>{text}</text>\n"
}

pub fn circle(center: Vector, radius: F64, fill: Str) -> Html {
  "<circle cx='{pixels(center.x)}' cy='{pixels(center.y)}' r='{pixels(radius)}' fill='{fill}'/>\n"
}

pub fn line(points: [Vector], color: Str, width: F64 = 1.0) -> Html {
  "<polyline points='{listed(points)}' fill='none' stroke='{color}' stroke-width='{width}'/>\n"
}

pub fn area(points: [Vector], fill: Str, edge: Str = "none") -> Html {
  "<polygon points='{listed(points)}' fill='{fill}' stroke='{edge}'/>\n"
}

pub fn arrow(from: Vector, way: Vector, color: Str) -> Html {
  // Each corner is so far along the arrow, and so far to its side.
  corners = [
    (0.0, 0.025),
    (0.8, 0.025),
    (0.8, 0.08),
    (1.0, 0.0),
    (0.8, -0.08),
    (0.8, -0.025),
    (0.0, -0.025),
  ]
  area(corners.map(((along, aside)) => from + turned(vec2(along, aside), way)), color, ink)
}

fn pixels(length: F64) -> Text { length.to_fixed(2) }

// Leaves out each point that's too close to the last one to be seen.
fn listed(points: [Vector]) -> Text {
  var shown = List<Vector>()
  for point in points {
    if shown.last() is some(last) and (point - last).length() < 0.3 { continue }
    shown.push(point)
  }

  shown.map(point => "{pixels(point.x)},{pixels(point.y)}").join(" ")
}

// A graph whose axes run from 0 to `limit`.
pub data Plot { corner: Vector, size: Vector, limit: Vector }

pub fn Plot.at(self, x: F64, y: F64) -> Vector {
  @corner + vec2(@size.x * x / @limit.x, @size.y * (1.0 - y / @limit.y))
}

pub fn Plot.axes(self, title: Str, x_title: Str) -> List<Html> {
  var parts: List<Html> = [
    label(@corner + vec2(0.0, -16.0), title, size: 16),
    label(@at(@limit.x / 2.0, 0.0) + vec2(0.0, 40.0), x_title, :middle),
  ]

  for i in 0..=4 {
    (x, y) = (@limit.x * F64(i) / 4.0, @limit.y * F64(i) / 4.0)
    parts.push(line([@at(x, 0.0), @at(x, @limit.y)], faint))
    parts.push(line([@at(0.0, y), @at(@limit.x, y)], faint))
    parts.push(label(@at(x, 0.0) + vec2(0.0, 20.0), tick(x), :middle))
    parts.push(label(@at(0.0, y) + vec2(-8.0, 4.0), tick(y), :end))
  }

  parts
}

// Says what a color stands for, on one row of the key.
pub fn Plot.key(self, row: Int, color: Str, meaning: Str) -> List<Html> {
  start = @corner + vec2(12.0, 18.0 + 20.0 * F64(row))
  [line([start, start + vec2(24.0, 0.0)], color, 6.0), label(start + vec2(32.0, 4.0), meaning)]
}

// Rounds to four significant digits.
fn tick(value: F64) -> Text {
  if value == 0.0 { return "0" }
  value.to_fixed((3.0 - value.log10().floor()).to_int_clamped(0, 20)).without_trailing_zeros()
}

// Returns a limit above `value` whose quarters are round numbers.
pub fn round_limit(value: F64) -> F64 {
  require value > 0.0

  power = F64(10).pow((value / 4.0).log10().floor())
  quarter = [1.0, 1.5, 2.0, 2.5, 3.0, 4.0, 5.0, 6.0, 8.0].first_where(n => 4.0 * n * power > value)
  4.0 * (quarter else 10.0) * power
}

expect round_limit(743.8) == 800.0 and round_limit(800.0) == 1000.0 and round_limit(39.0) == 40.0
expect tick(1500.0) == "1500" and tick(0.1 + 0.2) == "0.3" and tick(270.0 / 7.0) == "38.57"
expect listed([vec2(0.0, 0.0), vec2(0.1, 0.1), vec2(1.0, 2.5)]) == "0.00,0.00 1.00,2.50"
