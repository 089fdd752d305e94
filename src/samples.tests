// Designs for the tests of every module.
import math { pi }
import ./between
import ./choice { Choice }
import ./decimals { FewerPlaces }
import ./design { Design, Millimeters, PinCount, Sizes, Tolerance, Tolerances }
import ./grid { Grid }
import ./load { Duty }
import ./mesh { Mesh }
import ./outline { Outline }
import ./plain { Contact, Cut, Errors, Spot }
import ./profile { Change }
import ./rating { Face, Peaks, Rating }
import ./rounding { Rounded }
import ./search { least_play }
import ./trial { outcome }

pub fn all_within(tolerance: Tolerance) -> Tolerances {
  Tolerances { ring: tolerance, pin: tolerance, offset: tolerance, profile: tolerance }
}

// The design in README.md.
pub fn twelve_pins() -> Design {
  Sizes { pins: 12, ring_radius: 50, pin_radius: 5, offset: 2.5, tolerances: all_within(0.005) }
}

pub const unchanged = Change { shrink: 0, trim: 0 }

// The command's, if it's given no options.
pub const default_duty = Duty { torque: 20.0, stiffness: 500.0 }
pub const unlimited = Rating { duty: default_duty }

pub table Scale | ring_radius: F64 {
  usual         | 50.0
  watch         | 2.0
  largest       | 10_000.0
}

type Percent = Int where 1 <= it <= 99
type Share = Int where 0 <= it <= 10

// Generated sizes would seldom make a design, so tests generate these proportions instead.
pub data Recipe {
  pins: PinCount,
  scale: Scale,
  offset: Percent,                           // of the offset at which the track loops
  pin_radius: Percent,                       // of the radius at which the pins touch
  tolerances: (Share, Share, Share, Share),  // in grains
  amounts: (Share, Share),                   // of shrink and trim, in threes of grains
}

pub fn millimeters(length: F64) -> Millimeters {
  Millimeters.from_float(length, :half_even) else panic("the length is in range")
}

// It's for a test that would be too slow with many pins.
pub fn Recipe.with_pins_up_to(self, most: PinCount) -> Recipe {
  Recipe { ..self, pins: 3 + @pins % (most - 2) }
}

fn Recipe.offset_size(self) -> F64 { @scale.ring_radius / F64(@pins) * F64(@offset) / 100.0 }

fn Recipe.pin_size(self) -> F64 {
  @scale.ring_radius * (pi / F64(@pins)).sin() * F64(@pin_radius) / 100.0
}

// A length that's small enough for any of the recipe's tolerances to leave a design.
pub fn Recipe.grain(self) -> Millimeters {
  room = F64(100 - max(@offset, @pin_radius)) / 100.0
  millimeters(min(@offset_size(), @pin_size()) * room / 50.0)
}

pub fn Recipe.design(self) -> Design {
  Sizes {
    pins: @pins,
    ring_radius: millimeters(@scale.ring_radius),
    pin_radius: millimeters(@pin_size()),
    offset: millimeters(@offset_size()),
    tolerances: Tolerances {
      ring: @grain() * @tolerances.0,
      pin: @grain() * @tolerances.1,
      offset: @grain() * @tolerances.2,
      profile: @grain() * @tolerances.3,
    },
  }
}

pub fn Recipe.change(self) -> Change {
  Change { shrink: @grain() * 3 * @amounts.0, trim: @grain() * 3 * (@amounts.1 - 3) }
}

// Its trim frees the disc as drawn, by at least this gap.
pub fn Recipe.freeing_change(self, gap: Millimeters = 0.000_001) -> Change {
  Change { ..@change(), trim: @change().trim.abs() + gap }
}

// The least play of all, at just the mesh's angles.
pub fn best_on(mesh: Mesh, grid: Grid) -> Choice {
  Choice.checked(mesh, grid, least_play(mesh, grid))
}

pub const steel = Face { width: 10, modulus: 115.0 }

// Expects the peaks, on that steel, to be the greatest of the plain version's contacts.
pub fn expect_peaks_of(contacts: [Contact], peaks: Peaks) {
  var load = 0.0, stress = 0.0
  for contact in contacts {
    load = max(load, contact.force)
    if contact.force > 0.0 { stress = max(stress, contact.stress(10.0, 115.0)) }
  }

  expect (peaks.load / load).is_near(1.0, 1e-6)
  expect (peaks.stress / stress).is_near(1.0, 1e-4)
}

// The duties run from one that a lone pin bears to one that every pin in reach shares. With up to
// 22 pins, the torque is in range for any recipe.
pub fn duty_for(design: Design, pick: u8) -> Duty {
  (stiffness, give) = (5.0, F64(design.offset) * (10.0).powi(-Int(pick % 5)))
  Duty { torque: stiffness * give * F64(design.offset * design.lobes()), stiffness }
}

// Discs whose outlines have few enough corners for the plain version.
pub table Miniature | pins: PinCount | pin_radius: F64 | offset: F64 | tolerance: F64 {
  ordinary          | 5              | 1.0             | 0.5         | 0.005
  two_lobes         | 3              | 2.0             | 0.6         | 0.01
  steep             | 6              | 0.4             | 0.62        | 0.002
  shallow           | 7              | 0.8             | 0.1         | 0.01

  // The outline's tolerance is as much as a pin's radius, or more.
  thin_pins         | 4              | 0.05            | 0.5         | 0.025
  thinner_pins      | 4              | 0.03            | 0.5         | 0.025
}

pub fn Miniature.rounded(self, decimals: FewerPlaces) -> Rounded {
  (ring_radius, tolerance) = (millimeters(4.0), millimeters(@tolerance))
  (pin_radius, offset) = (millimeters(@pin_radius), millimeters(@offset))
  design = Sizes { pins: @pins, ring_radius, pin_radius, offset, tolerances: all_within(tolerance) }
  rounded_on(Mesh.new(design.checked(), 64), Grid { step: 0.001, steps: 200 }, 10, decimals)
    else panic("it runs")
}

// It's none if the shrink doesn't run, or the places are too few.
pub fn rounded_on(mesh: Mesh, grid: Grid, shrink: Int, decimals: FewerPlaces) -> Rounded? {
  profile = (try outcome(mesh, grid, shrink)).profile
  if not between.stays_clear(mesh, profile) { return none }
  Rounded.of(mesh, Outline.of(profile), decimals) catch _ { return none }
}

pub fn Recipe.rounded(self, decimals: FewerPlaces) -> Rounded? {
  grid = Grid { step: @grain() * 6 + 0.000_05, steps: 10 }
  rounded_on(Mesh.new(@design(), 64), grid, @amounts.0, decimals)
}

pub fn plain_cut(rounded: Rounded, errors: Errors) -> Cut {
  unit = (0.1).powi(rounded.decimals)
  var corners = rounded.nodes.map(node => Spot { x: F64(node.x) * unit, y: F64(node.y) * unit })
  corners.dedup()
  Cut { corners, reach: F64(rounded.mesh.design.pin_radius) + errors.pin + errors.profile }
}
