// The few pieces of SVG that the chart is made of. Places are in pixels, with y running down.
import markup
import vectors { vec2 }
import ./plane { Vector, turned }
import ./trail { Trail }

pub const ink = "#22303c"
pub const faint = "#dde2e7"

pub type Anchor = start | middle | end

// The part of a document that hasn't been passed on yet.
pub type Drawing { bytes: List<u8> }

pub fn Drawing.new(width: Int, height: Int, title: Str) -> Drawing {
  var drawing = Drawing.continued()
  drawing.bytes.extend(`<svg xmlns="http://www.w3.org/2000/svg" `)
  drawing.bytes.extend(
    "viewBox=\"0 0 {width} {height}\" font-family=\"sans-serif\" fill=\"{ink}\">\n"
  )
  drawing.add("""
    <title>{title}</title>
    <rect width="{width}" height="{height}" fill="#ffffff"/>

    """)
  drawing
}

// Begins a later part of a document.
pub fn Drawing.continued() -> Drawing {
  // Room that isn't used takes no memory, but a list that grows leaves its old copies behind.
  var bytes = List<u8>()
  bytes.reserve(192 * 1024)
  Drawing { bytes }
}

pub fn Drawing.add(edit self, element: Html) { @bytes.extend(element.xml()) }

// Passes on what has been drawn, if there's enough of it to be worth a write.
pub fn Drawing.spill<E>(edit self, write: fn([u8]) fails E) {
  if @bytes.size < 32 * 1024 { return }
  write(@bytes)
  @bytes.clear()
}

pub fn Drawing.close(edit self) { @bytes.extend("</svg>\n") }

pub fn Drawing.into_bytes(take self) -> List<u8> { @bytes }

pub fn label(at: Vector, text: Str, anchor: Anchor = :start, size: Int = 13) -> Html {
  (x, y, align) = (pixels(at.x), pixels(at.y), anchor.name)
  "<text x='{x}' y='{y}' text-anchor='{align}' font-size='{size}'>{text}</text>\n"
}

pub fn circle(center: Vector, radius: F64, fill: Str) -> Html {
  "<circle cx='{pixels(center.x)}' cy='{pixels(center.y)}' r='{pixels(radius)}' fill='{fill}'/>\n"
}

// Its points come from `trace`. A color has to be one of the program's own, since it isn't escaped.
pub fn Drawing.curve<E>(
  edit self,
  color: Str,
  width: F64,
  trace: fn(edit Drawing, edit Trail) fails E,
) {
  @bytes.extend("<polyline points='")
  var trail = Trail.new()
  trace(edit self, edit trail)
  trail.finish(edit @bytes)
  @bytes.extend("' fill='none' stroke='{color}' stroke-width='{width}'/>\n")
}

pub fn Drawing.region<E>(
  edit self,
  fill: Str,
  edge: Str,
  trace: fn(edit Drawing, edit Trail) fails E,
) {
  @bytes.extend("<polygon points='")
  var trail = Trail.new()
  trace(edit self, edit trail)
  trail.finish(edit @bytes)
  @bytes.extend("' fill='{fill}' stroke='{edge}'/>\n")
}

// Adds `count` points to the curve or the region that's being drawn.
pub inline fn Drawing.trace(edit self, edit trail: Trail, count: Int, point: fn(Int) -> Vector) {
  trail.extend(edit @bytes, count, point)
}

pub fn Drawing.line(edit self, from: Vector, to: Vector, color: Str, width: F64 = 1.0) {
  @curve(color, width, (edit drawing, edit trail) => {
    drawing.trace(edit trail, 2, i => if i == 0 { from } else { to })
  })
}

pub fn Drawing.arrow(edit self, from: Vector, way: Vector, color: Str) {
  // Each corner is so far along the arrow, and so far to its side.
  corners = [
    (0.0, 0.025),
    (0.8, 0.025),
    (0.8, 0.08),
    (1.0, 0.0),
    (0.8, -0.08),
    (0.8, -0.025),
    (0.0, -0.025),
  ]
  @region(color, ink, (edit drawing, edit trail) => {
    drawing.trace(
      edit trail,
      corners.size,
      i => from + turned(vec2(corners[i].0, corners[i].1), way),
    )
  })
}

fn pixels(length: F64) -> Text { length.to_fixed(2) }

// A graph whose axes run from 0 to `limit`.
pub data Plot { corner: Vector, size: Vector, limit: Vector }

pub inline fn Plot.across(self, x: F64) -> F64 { @corner.x + @size.x * x / @limit.x }
pub inline fn Plot.down(self, y: F64) -> F64 { @corner.y + @size.y * (1.0 - y / @limit.y) }
pub inline fn Plot.at(self, x: F64, y: F64) -> Vector { vec2(@across(x), @down(y)) }

pub fn Drawing.axes(edit self, plot: Plot, title: Str, x_title: Str) {
  @add(label(plot.corner + vec2(0.0, -16.0), title, size: 16))
  @add(label(plot.at(plot.limit.x / 2.0, 0.0) + vec2(0.0, 40.0), x_title, :middle))
  for i in 0..=4 {
    (x, y) = (plot.limit.x * F64(i) / 4.0, plot.limit.y * F64(i) / 4.0)
    @line(plot.at(x, 0.0), plot.at(x, plot.limit.y), faint)
    @line(plot.at(0.0, y), plot.at(plot.limit.x, y), faint)
    @add(label(plot.at(x, 0.0) + vec2(0.0, 20.0), tick(x), :middle))
    @add(label(plot.at(0.0, y) + vec2(-8.0, 4.0), tick(y), :end))
  }
}

// Says what a color stands for, on one row of the key.
pub fn Drawing.key(edit self, plot: Plot, row: Int, color: Str, meaning: Str) {
  start = plot.corner + vec2(12.0, 18.0 + 20.0 * F64(row))
  @line(start, start + vec2(24.0, 0.0), color, 6.0)
  @add(label(start + vec2(32.0, 4.0), meaning))
}

// Rounds to four significant digits.
fn tick(value: F64) -> Text {
  if value == 0.0 { return "0" }
  value.to_fixed((3.0 - value.log10().floor()).to_int_clamped(0, 20)).without_trailing_zeros()
}

// Returns a limit above `value` whose quarters are round numbers.
pub fn round_limit(value: F64) -> F64 {
  require value > 0.0

  power = F64(10).pow((value / 4.0).log10().floor())
  quarter = [1.0, 1.5, 2.0, 2.5, 3.0, 4.0, 5.0, 6.0, 8.0].first_where(n => 4.0 * n * power > value)
  4.0 * (quarter else 10.0) * power
}

expect round_limit(743.8) == 800.0 and round_limit(800.0) == 1000.0 and round_limit(39.0) == 40.0
expect tick(1500.0) == "1500" and tick(0.1 + 0.2) == "0.3" and tick(270.0 / 7.0) == "38.57"
