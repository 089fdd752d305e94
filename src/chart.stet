// The chart of the recommended profile: which pins share the load, how hard, and with what gaps.
import markup
import math { tau }
import vectors { vec2 }
import ./design { Millimeters }
import ./load { Duty, Loads }
import ./mesh { Assembly, Mesh, Shaft, gap }
import ./outline { Outline }
import ./plane { Vector, mirrored, turned, unit }
import ./profile { Profile }
import ./report { describe }
import ./search { Search }
import ./svg { Plot, area, arrow, circle, ink, label, line, round_limit }
import ./sweep

const blue = "#2b6cb0"
const orange = "#dd7a1f"
const gray = "#b4bdc6"
const pale_blue = "#cfe0f2"

// A pin has the same color in the drawing and among the shares.
const pin_colors = ["#f2b566", "#7fc4a8", "#8db4e2", "#ec9a9a", "#b9a3dc", "#c6d377", "#7fd0dc"]
fn pin_color(pin: Int) -> Str { pin_colors[pin % pin_colors.size] }

pub fn chart(search: Search, duty: Duty, outline: Outline) -> Text {
  mesh = search.mesh
  var loads = Loads.of(mesh, search.best.profile, duty)
  loads.settle_lone_pins(mesh, search.best.profile, duty)
  title = "Pins sharing {duty.torque} N m: {loads.pins_text()} of {mesh.design.pins}"
  var parts: List<Html> = [
    label(vec2(70.0, 44.0), title, size: 24),
    label(vec2(70.0, 70.0), "Recommended: {describe(search.best)}.", size: 15),
  ]

  parts.append(draw_reducer(mesh, outline, loads))
  parts.append(draw_shares(loads))
  parts.append(draw_forces(loads, trim_only_loads(search, duty)))
  parts.append(draw_gaps(mesh, search.best.profile))
  svg.document(1200, 1010, title, parts)
}

// A profile with no shrink is the usual one to compare with.
fn trim_only_loads(search: Search, duty: Duty) -> Loads? {
  if search.best.profile.change.shrink == 0 { return none }
  :runs(candidate) = search.trial(0) else return none
  Loads.of(search.mesh, candidate.profile, duty)
}

// Draws the disc in its ring, at the first shaft angle where a pin bears the peak force.
fn draw_reducer(mesh: Mesh, outline: Outline, loads: Loads) -> List<Html> {
  design = mesh.design
  angle = (-loads.peak_lead).floor_mod(mesh.shaft.pitch)
  shaft = tau * F64(angle) / F64(mesh.shaft.angles())
  overhang = max(design.pin_radius, design.offset * 2 - design.pin_radius)  // of a pin, or a tip
  view = View { radius: F64(design.ring_radius + overhang) }
  center = unit(shaft).scale(F64(design.offset))
  spin = unit(-shaft / F64(design.lobes()))

  peak = loads.peak_force()
  title = "Peak force: {peak.to_fixed(1)} N, at {shaft.to_degrees().to_fixed(1)} degrees"
  var parts: List<Html> = [
    label(vec2(70.0, 114.0), title, size: 16),
    area(
      outline.arcs.flat_map(
        arc => List.filled_by(arc.size, i => view.at(center + turned(outline.place(arc, i), spin)))
      ),
      "#eef1f4",
      ink,
    ),
    line([view.at(Vector.zero()), view.at(center)], ink, 2.0),
    circle(view.at(center), 3.0, ink),
  ]

  // Every contact's force points at the spot that the disc is rolling about.
  pivot = center.scale(F64(design.pins))
  for pin in 0..design.pins {
    outward = unit(tau * F64(pin) / F64(design.pins))
    seat = outward.scale(F64(design.ring_radius))
    force = loads.at(angle, pin).force
    color = if force > 0.0 { pin_color(pin) } else { gray }
    parts.push(circle(view.at(seat), F64(design.pin_radius) * view.scale(), color))
    if force > 0.0 {
      push = (pivot - seat).scale(1.0 / (pivot - seat).length())
      contact = seat + push.scale(F64(design.pin_radius))
      parts.push(arrow(view.at(contact), mirrored(push).scale(70.0 * force / peak), color))
    }

    // A crowded ring only has room for some of its pins' numbers.
    if pin % design.pins.ceil_div(40) == 0 {
      parts.push(
        label(view.at(outward.scale(1.07 * view.radius)) + vec2(0.0, 4.0), "{pin + 1}", :middle, 11)
      )
    }
  }

  parts
}

// Fits a circle of this many millimeters into the drawing.
data View { radius: F64 }

fn View.scale(self) -> F64 { 175.0 / @radius }
fn View.at(self, place: Vector) -> Vector { vec2(305.0, 325.0) + mirrored(place).scale(@scale()) }

// Stacks the pins' shares of the torque. The pattern repeats at every pin, so three are enough.
fn draw_shares(loads: Loads) -> List<Html> {
  shaft = loads.shaft
  last_angle = 3 * shaft.pitch
  plot = panel(1, 0, vec2(degrees(shaft, last_angle), 100.0))
  var parts = plot.axes("Each pin's share of the torque, in percent", shaft_title)
  var floor = List.filled_by(last_angle + 1, angle => plot.at(degrees(shaft, angle), 0.0))
  var numbers = List<Html>()
  for pin in 0..shaft.pins {
    heights = List.filled_by(floor.size, angle => loads.at(angle, pin).share * plot.size.y)
    if heights.all(height => height == 0.0) { continue }
    ceiling = List.filled_by(floor.size, angle => floor[angle] - vec2(0.0, heights[angle]))
    parts.push(area(ceiling + floor.reversed(), pin_color(pin)))

    // The pin's number goes where its band is thickest, away from the edges, if it fits there.
    margin = last_angle / 20
    inner = heights[margin..last_angle - margin]
    if inner.find_max_by(height => height) is some(i) and inner[i] > 14.0 {
      numbers.push(
        label(floor[margin + i] + vec2(0.0, 4.0 - inner[i] / 2.0), "pin {pin + 1}", :middle)
      )
    }

    floor = ceiling
  }

  parts + numbers
}

fn draw_forces(loads: Loads, trim_only: Loads?) -> List<Html> {
  peak = max(loads.peak_force(), trim_only?.peak_force() else 0.0)
  plot = panel(0, 1, vec2(360.0, round_limit(peak)))
  var parts = plot.axes("Force on pin 1, in N", shaft_title)
  if trim_only is some(other) {
    parts.push(line(history(plot, other.shaft, lead => other.at_lead(lead).force), orange, 2.0))
    parts.append(plot.key(1, orange, "trim only, with no shrink"))
  }

  parts.push(line(history(plot, loads.shaft, lead => loads.at_lead(lead).force), blue, 2.0))
  parts + plot.key(0, blue, "recommended")
}

fn draw_gaps(mesh: Mesh, profile: Profile) -> List<Html> {
  shaft = mesh.shaft
  excess = mesh.design.tolerances.excess()
  drawn = gaps([mesh.as_drawn()], profile, 0, min)
  least = gaps(mesh.tightest, profile, excess, min)
  most = gaps(mesh.loosest, profile, -excess, max)

  // The room above the band is for the key.
  plot = panel(1, 1, vec2(360.0, round_limit(1.2 * (most.max() else panic("a shaft has angles")))))
  top = history(plot, shaft, lead => most[shaft.folded(lead)])
  bottom = history(plot, shaft, lead => least[shaft.folded(lead)])
  var parts = plot.axes("Gap at pin 1 with no load, in um", shaft_title)
  parts.push(area(top + bottom.reversed(), pale_blue))
  parts.push(line(history(plot, shaft, lead => drawn[shaft.folded(lead)]), blue, 2.0))
  parts + plot.key(0, blue, "as drawn") + plot.key(1, pale_blue, "at the tested tolerances")
}

// Returns a gap in micrometers for each folded lead, from the assembly that `choose` prefers there.
fn gaps(
  assemblies: [Assembly],
  profile: Profile,
  excess: Millimeters,
  choose: fn(F64, F64) -> F64,
) -> List<F64> {
  var chosen = sweep.standoffs(assemblies[0], profile.track)
  for assembly in assemblies[1..] {
    for lead, standoff in sweep.standoffs(assembly, profile.track) {
      chosen[lead] = choose(chosen[lead], standoff)
    }
  }

  for edit standoff in chosen {
    standoff = 1000.0 * gap(standoff, profile.change.trim, excess)
  }

  chosen
}

const shaft_title = "input shaft angle, in degrees"

fn panel(column: Int, row: Int, limit: Vector) -> Plot {
  Plot {
    corner: vec2(70.0 + 590.0 * F64(column), 130.0 + 460.0 * F64(row)),
    size: vec2(490.0, 350.0),
    limit,
  }
}

fn degrees(shaft: Shaft, angle: Int) -> F64 { 360.0 * F64(angle) / F64(shaft.angles()) }

// Follows the first pin through a turn of the shaft. `value` takes that pin's lead.
fn history(plot: Plot, shaft: Shaft, value: fn(Int) -> F64) -> List<Vector> {
  List.filled_by(
    shaft.angles() + 1,
    angle => plot.at(degrees(shaft, angle), value(shaft.lead(angle, 0))),
  )
}
