// The command line. This is the only module that prints, and only `output` uses files.
import cli
import io
import system
import ./between { stays_clear }
import ./binding { never_binds }
import ./csv
import ./decimals { Decimals, FewerPlaces, TooFewPlaces }
import ./design { Design, Length, PinCount, Sizes, Tolerance, Tolerances }
import ./grid { Grid }
import ./load { Duty, Positive }
import ./outline { closes, lobes_in }
import ./output { save }
import ./rating { Face, Rating }
import ./recommendation { Recommendation }
import ./report { describe_closest, report }
import ./shortlist { Exceeded }
import ./trial { Fault }
import ./worst { never_exceeds }
import ./written { has_play_within, keeps_the_limits }

type Angles = Int where 1000 <= it <= 100_000, "has to be from 1000 to 100000"

// Shapes the disc of a cycloidal reducer. All lengths are in millimeters.
data Options {
  pins: PinCount,                 // how many pins the ring has
  ring_radius: Length,            // radius of the circle through the pins' centers
  pin_radius: Length,             // radius of a pin
  offset: Length,                 // eccentricity of the input shaft
  tolerance: Tolerance,           // how far off each size may be, either way
  ring_tolerance: Tolerance?,     // replaces --tolerance for the ring radius
  pin_tolerance: Tolerance?,      // replaces --tolerance for the pin radius
  offset_tolerance: Tolerance?,   // replaces --tolerance for the offset
  profile_tolerance: Tolerance?,  // replaces --tolerance for the disc's outline
  torque: Positive = 20.0,        // output torque on this disc, in N m
  stiffness: Positive = 500.0,    // stiffness of one pin's contact, in N/um
  width: Length?,                 // thickness of the disc, to report its contact stress
  modulus: Positive?,             // contact modulus of pin and disc, in GPa; 115 if left out
  max_load: Positive?,            // most force that any pin may bear, in N
  max_stress: Positive?,          // most contact stress that any pin may have, in MPa
  step: Length = 0.001,           // difference between the changes that are tried
  max_change: Tolerance = 0.1,    // largest shrink or trim to try
  angles: Angles = 4096,          // how many shaft angles to test, at least
  decimals: Decimals?,            // decimal places of x and y in outline.csv; 9 if left out
  out: cli.File,                  // folder to write outline.csv and load.svg in
}
  where width is not none or (max_stress is none and modulus is none),
    "--max-stress and --modulus need --width"

Options is cli.Cli { out as "-o --out FOLDER" }

fn Options.sizes(self) -> Sizes {
  Sizes {
    pins: @pins,
    ring_radius: @ring_radius,
    pin_radius: @pin_radius,
    offset: @offset,
    tolerances: Tolerances {
      ring: @ring_tolerance else @tolerance,
      pin: @pin_tolerance else @tolerance,
      offset: @offset_tolerance else @tolerance,
      profile: @profile_tolerance else @tolerance,
    },
  }
}

fn Options.fewer_places(self) -> FewerPlaces? { FewerPlaces.of(try @decimals) }

const steel_on_steel = 115.0

fn Options.rating(self) -> Rating {
  Rating {
    duty: Duty { torque: @torque, stiffness: @stiffness },
    face: @width.map(width => Face { width, modulus: @modulus else steel_on_steel }),
    max_load: @max_load,
    max_stress: @max_stress,
  }
}

// A deeper trim than the least can bear much less load.
const try_deeper: LogLine =
  "only each shrink's least trim was tried, so a larger --max-change or --step may do better"

fn main() -> u8 {
  // The one recommendation is for the sizes, angles, grid, limits and places that were asked for.
  claim Recommendation.of.calls.size <= 1
  claim before Recommendation.of(design, angles, grid, rating, decimals) {
    any cli.read<Options>(_, _, _, _, _) returned options {
      options.ask_for(design, angles, grid)
        and options.ask_to_bear(rating)
        and options.ask_to_round_to(decimals)
    }
  }

  // Nothing is written unless a profile runs.
  claim before save(_, recommendation, _) { was_found(recommendation) }
  claim never uses files except [save]

  // The outline that's written is the recommended profile's, and keeps the rules for that design.
  claim before report(recommendation, _, _, _) { was_found(recommendation) and save returned _ }
  claim before csv.write_csv(outline, _) {
    any Recommendation.of returned found {
      (choice, design) = (found.choice, found.choice.mesh.design)
      identical(outline.profile, choice.best.profile)
        and outline.profile.never_folds(design)
        and never_binds(design, choice.mesh.shaft, outline.profile)
        and stays_clear(choice.mesh, outline.profile)
        and closes(outline.points())
        and lobes_in(outline.points(), outline.profile) == design.pins - 1
    }
  }

  // So is a rounded one. Its types say that it's that profile's, and have the rules for closing,
  // lobes, folds and binding.
  claim before csv.write_rounded(rounded, _) {
    any Recommendation.of returned found {
      found.written is some(file) and identical(file.rounded, rounded)
    }
  }

  // The disc that's cut from it doesn't slip, or exceed a limit or the play that's promised.
  claim before save(_, recommendation, rating) {
    if recommendation.written is some(file) {
      has_play_within(file.rounded, file.play) and keeps_the_limits(file.rounded, rating)
    }
  }

  // It has the places that were asked for.
  claim before csv.write_csv(_, _) { asked_for_places(none) }
  claim before csv.write_rounded(rounded, _) { asked_for_places(rounded.decimals) }

  // The profile is within the limits that were asked for.
  claim before save(_, recommendation, rating) {
    any Recommendation.of(_, _, _, asked, _) returned found {
      identical(found, recommendation) and identical(asked, rating)
    } and never_exceeds(recommendation.choice.mesh, recommendation.choice.best.profile, rating)
  }

  options = cli.read<Options>("disc") catch e { return cli.report(e) }
  design = options.sizes().checked() catch flaw {
    return cli.report(cli.invalid("disc", flaw.message))
  }

  grid = Grid.up_to(options.max_change, options.step)
    else return cli.report(cli.invalid("disc", "--max-change can be at most 10000 steps"))

  rating = options.rating()
  decimals = options.fewer_places()
  recommendation = Recommendation.of(design, options.angles, grid, rating, decimals) catch e {
    return match e {
      Fault(fault) => io.report(1, "disc: {fault.advice}")
      Exceeded(exceeded) => {
        closest = system.unquoted_line(describe_closest(exceeded.closest, rating))
        io.report(
          1,
          "disc: no profile is within the limits; the closest is {closest}; {try_deeper}",
        )
      }
      TooFewPlaces(refusal) => io.report(1, "disc: {refusal}")
    }
  }

  rows = save(options.out.path(), recommendation, rating) catch e {
    return io.report(3, "disc: {e}")
  }

  text = report(recommendation, rating, options.decimals, rows)
  io.write_stdout(text) catch e { return io.report(3, "disc: {e}") }
  0
}

spec fn was_found(recommendation: Recommendation) -> Bool {
  any Recommendation.of returned found { identical(found, recommendation) }
}

spec fn asked_for_places(decimals: FewerPlaces?) -> Bool {
  any cli.read<Options>(_, _, _, _, _) returned options { options.ask_to_round_to(decimals) }
}

spec fn Options.ask_to_round_to(self, decimals: FewerPlaces?) -> Bool {
  if decimals is some(fewer) { @decimals == fewer } else { @decimals is none or @decimals == 9 }
}

spec fn Options.ask_for(self, design: Design, angles: Int, grid: Grid) -> Bool {
  tolerances = design.tolerances
  (design.pins, design.ring_radius) == (@pins, @ring_radius)
    and (design.pin_radius, design.offset) == (@pin_radius, @offset)
    and tolerances.ring == (@ring_tolerance else @tolerance)
    and tolerances.pin == (@pin_tolerance else @tolerance)
    and tolerances.offset == (@offset_tolerance else @tolerance)
    and tolerances.profile == (@profile_tolerance else @tolerance)
    and angles == @angles
    and grid.step == @step
    and grid.step * grid.steps <= @max_change < grid.step * (grid.steps + 1)
}

spec fn Options.ask_to_bear(self, rating: Rating) -> Bool {
  (rating.duty.torque, rating.duty.stiffness) == (@torque, @stiffness)
    and (rating.max_load, rating.max_stress) == (@max_load, @max_stress)
    and rating.face?.width == @width
    and if rating.face is some(face) { face.modulus == (@modulus else 115.0) }
}
