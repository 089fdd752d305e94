// The chart of the recommended profile: which pins share the load, how hard, and with what gaps.
import markup
import math { tau }
import vectors { vec2 }
import ./choice { Choice }
import ./design { Millimeters }
import ./load { Duty, Loads }
import ./mesh { Assembly, Mesh, Shaft, gap }
import ./outline { Outline }
import ./plane { Vector, mirrored, turned, unit }
import ./profile { Profile }
import ./report { describe }
import ./svg { Drawing, Plot, circle, ink, label, round_limit }
import ./sweep
import ./trail { Trail }

const blue = "#2b6cb0"
const orange = "#dd7a1f"
const gray = "#b4bdc6"
const pale_blue = "#cfe0f2"

// A pin has the same color in the drawing and among the shares.
const pin_colors = ["#f2b566", "#7fc4a8", "#8db4e2", "#ec9a9a", "#b9a3dc", "#c6d377", "#7fd0dc"]
fn pin_color(pin: Int) -> Str { pin_colors[pin % pin_colors.size] }

// Passes the SVG to `write`, a piece at a time, up to where `last_panel` follows.
pub fn write_first_panels<E>(
  choice: Choice,
  duty: Duty,
  outline: Outline,
  write: fn([u8]) fails E,
) {
  mesh = choice.mesh
  trim_only = trim_only_loads(choice, duty)
  var loads = Loads.of(mesh, choice.best.profile, duty)
  loads.settle_lone_pins(mesh, choice.best.profile, duty)

  title = "Pins sharing {duty.torque} N m: {loads.pins_text()} of {mesh.design.pins}"
  var drawing = Drawing.new(1200, 1010, title)
  drawing.add(label(vec2(70.0, 44.0), title, size: 24))
  advice = describe(choice.best.profile.change, choice.best.play)
  drawing.add(label(vec2(70.0, 70.0), "Recommended: {advice}.", size: 15))
  draw_reducer(edit drawing, mesh, outline, loads, write)
  draw_shares(edit drawing, loads, write)
  draw_forces(edit drawing, loads, trim_only, write)
  write(drawing.into_bytes())
}

// Returns the rest of the SVG. It needs none of the loads, so it can be drawn at the same time.
pub fn last_panel(choice: Choice) -> List<u8> {
  var drawing = Drawing.continued()
  draw_gaps(edit drawing, choice.mesh, choice.best.profile)
  drawing.close()
  drawing.into_bytes()
}

// A profile with no shrink is the usual one to compare with.
fn trim_only_loads(choice: Choice, duty: Duty) -> Loads? {
  if choice.best.profile.change.shrink == 0 { return none }
  :runs(candidate) = choice.trial(0) else return none
  Loads.of(choice.mesh, candidate.profile, duty)
}

// Draws the disc in its ring, at the first shaft angle where a pin bears the peak force.
fn draw_reducer<E>(
  edit drawing: Drawing,
  mesh: Mesh,
  outline: Outline,
  loads: Loads,
  write: fn([u8]) fails E,
) {
  design = mesh.design
  angle = (-loads.peak_lead).floor_mod(mesh.shaft.pitch)
  shaft = tau * F64(angle) / F64(mesh.shaft.angles())
  overhang = max(design.pin_radius, design.offset * 2 - design.pin_radius)  // of a pin, or a tip
  view = View { radius: F64(design.ring_radius + overhang) }
  center = unit(shaft).scale(F64(design.offset))
  spin = unit(-shaft / F64(design.lobes()))

  peak = loads.peak_force()
  title = "Peak force: {peak.to_fixed(1)} N, at {shaft.to_degrees().to_fixed(1)} degrees"
  drawing.add(label(vec2(70.0, 114.0), title, size: 16))
  drawing.region("#eef1f4", ink, (edit disc, edit trail) => {
    for arc in outline.arcs {
      places = outline.flanks[arc.flank].places
      disc.trace(
        edit trail,
        arc.size,
        i => view.at(center + turned(turned(places.at(i), arc.turn), spin)),
      )
      disc.spill(write)
    }
  })

  drawing.line(view.at(Vector.zero()), view.at(center), ink, 2.0)
  drawing.add(circle(view.at(center), 3.0, ink))

  // Every contact's force points at the spot that the disc is rolling about.
  pivot = center.scale(F64(design.pins))
  for pin in 0..design.pins {
    outward = unit(tau * F64(pin) / F64(design.pins))
    seat = outward.scale(F64(design.ring_radius))
    force = loads.at(angle, pin).force
    color = if force > 0.0 { pin_color(pin) } else { gray }
    drawing.add(circle(view.at(seat), F64(design.pin_radius) * view.scale(), color))
    if force > 0.0 {
      push = (pivot - seat).scale(1.0 / (pivot - seat).length())
      contact = seat + push.scale(F64(design.pin_radius))
      drawing.arrow(view.at(contact), mirrored(push).scale(70.0 * force / peak), color)
    }

    // A crowded ring only has room for some of its pins' numbers.
    if pin % design.pins.ceil_div(40) == 0 {
      drawing.add(
        label(view.at(outward.scale(1.07 * view.radius)) + vec2(0.0, 4.0), "{pin + 1}", :middle, 11)
      )
    }
  }
}

// Fits a circle of this many millimeters into the drawing.
data View { radius: F64 }

fn View.scale(self) -> F64 { 175.0 / @radius }
fn View.at(self, place: Vector) -> Vector { vec2(305.0, 325.0) + mirrored(place).scale(@scale()) }

// Stacks the pins' shares of the torque. The pattern repeats at every pin, so three are enough.
fn draw_shares<E>(edit drawing: Drawing, loads: Loads, write: fn([u8]) fails E) {
  shaft = loads.shaft
  last_angle = 3 * shaft.pitch
  plot = panel(1, 0, vec2(degrees(shaft, last_angle), 100.0))
  drawing.axes(plot, "Each pin's share of the torque, in percent", shaft_title)
  xs = List.filled_by(last_angle + 1, angle => plot.across(degrees(shaft, angle)))
  var floor = List.filled(xs.size, plot.down(0.0))
  var numbers = List<Html>()
  for pin in 0..shaft.pins {
    var heights = loads.shares(pin, last_angle) else continue
    for edit height in heights { height *= plot.size.y }
    if heights.all(height => height == 0.0) { continue }
    drawing.region(pin_color(pin), "none", (edit band, edit trail) => {
      band.trace(edit trail, xs.size, angle => vec2(xs[angle], floor[angle] - heights[angle]))
      band.trace(edit trail, xs.size, i => vec2(xs[last_angle - i], floor[last_angle - i]))
    })

    drawing.spill(write)

    // The pin's number goes where its band is thickest, away from the edges, if it fits there.
    margin = last_angle / 20
    inner = heights[margin..last_angle - margin]
    if inner.find_max_by(height => height) is some(i) and inner[i] > 14.0 {
      at = vec2(xs[margin + i], floor[margin + i] + (4.0 - inner[i] / 2.0))
      numbers.push(label(at, "pin {pin + 1}", :middle))
    }

    for angle, height in heights { floor[angle] -= height }
  }

  for number in numbers { drawing.add(number) }
}

fn draw_forces<E>(edit drawing: Drawing, loads: Loads, trim_only: Loads?, write: fn([u8]) fails E) {
  peak = max(loads.peak_force(), trim_only?.peak_force() else 0.0)
  plot = panel(0, 1, vec2(360.0, round_limit(peak)))
  drawing.axes(plot, "Force on pin 1, in N", shaft_title)
  if trim_only is some(other) {
    draw_force(edit drawing, plot, other, orange)
    drawing.key(plot, 1, orange, "trim only, with no shrink")
    drawing.spill(write)
  }

  draw_force(edit drawing, plot, loads, blue)
  drawing.key(plot, 0, blue, "recommended")
  drawing.spill(write)
}

// Follows the first pin through a turn of the shaft.
fn draw_force(edit drawing: Drawing, plot: Plot, loads: Loads, color: Str) {
  shaft = loads.shaft
  drawing.curve(color, 2.0, (edit curve, edit trail) => {
    curve.trace(edit trail, 1, _ => plot.at(0.0, loads.at_lead(0).force))

    // The pin's lead falls as the shaft turns.
    for pin, burdens in reverse loads.by_pitch {
      (start, last) = (shaft.angles() - (pin + 1) * shaft.pitch + 1, shaft.pitch - 1)
      if burdens.is_empty() {
        curve.trace(edit trail, shaft.pitch, i => plot.at(degrees(shaft, start + i), 0.0))
      } else {
        curve.trace(
          edit trail,
          shaft.pitch,
          i => plot.at(degrees(shaft, start + i), burdens[last - i].force),
        )
      }
    }
  })
}

fn draw_gaps(edit drawing: Drawing, mesh: Mesh, profile: Profile) {
  shaft = mesh.shaft
  excess = mesh.design.tolerances.excess()
  var gaps = List.filled(shaft.angles() / 2 + 1, 0.0)
  measure_gaps(mesh.loosest, profile, -excess, :greatest, edit gaps)

  // The room above the band is for the key.
  plot = panel(1, 1, vec2(360.0, round_limit(1.2 * (gaps.max() else panic("a shaft has angles")))))
  drawing.axes(plot, "Gap at pin 1 with no load, in um", shaft_title)
  drawing.region(pale_blue, "none", (edit band, edit trail) => {
    trace_gaps(edit band, edit trail, plot, shaft, gaps, :forward)
    measure_gaps(mesh.tightest, profile, excess, :least, edit gaps)
    trace_gaps(edit band, edit trail, plot, shaft, gaps, :backward)
  })

  measure_gaps([mesh.as_drawn()], profile, 0, :least, edit gaps)
  drawing.curve(blue, 2.0, (edit curve, edit trail) => {
    trace_gaps(edit curve, edit trail, plot, shaft, gaps, :forward)
  })

  drawing.key(plot, 0, blue, "as drawn")
  drawing.key(plot, 1, pale_blue, "at the tested tolerances")
}

type Direction = forward | backward

// Follows the first pin through a turn, in which its folded lead rises and then falls again.
fn trace_gaps(
  edit drawing: Drawing,
  edit trail: Trail,
  plot: Plot,
  shaft: Shaft,
  by_lead: [F64],
  direction: Direction,
) {
  half = by_lead.size - 1
  (start, step) = if direction is :forward { (0, 1) } else { (2 * half, -1) }
  drawing.trace(edit trail, half, i => plot.at(degrees(shaft, start + step * i), by_lead[i]))
  drawing.trace(
    edit trail,
    half + 1,
    i => plot.at(degrees(shaft, half + step * i), by_lead[half - i]),
  )
}

// Sets a gap in micrometers for each folded lead.
fn measure_gaps(
  assemblies: [Assembly],
  profile: Profile,
  excess: Millimeters,
  extreme: sweep.Extreme,
  edit gaps: [F64],
) {
  sweep.standoffs(assemblies, profile.track, extreme, edit gaps)
  added = gap(0.0, profile.change.trim, excess)
  for edit each in gaps { each = 1000.0 * (each + added) }
}

const shaft_title = "input shaft angle, in degrees"

fn panel(column: Int, row: Int, limit: Vector) -> Plot {
  Plot {
    corner: vec2(70.0 + 590.0 * F64(column), 130.0 + 460.0 * F64(row)),
    size: vec2(490.0, 350.0),
    limit,
  }
}

fn degrees(shaft: Shaft, angle: Int) -> F64 { 360.0 * F64(angle) / F64(shaft.angles()) }
