// The text that compares the profiles.
import ./choice { Choice }
import ./decimals { Decimals }
import ./design { Millimeters }
import ./load { Loads }
import ./profile { Change }
import ./rating { Peaks, Rating }
import ./recommendation { Recommendation }
import ./shortlist { Contender }
import ./trial { Trial }
import ./worst { Worst }

// Returns the shrinks that the table lists, in steps. About ten evenly spaced ones are enough to
// show the trend.
pub fn listed_shrinks(choice: Choice) -> List<Int> {
  var shrinks = List<Int>()
  for steps in 0..=choice.grid.steps by max(choice.grid.steps.ceil_div(10), 1) {
    shrinks.push(steps)
  }

  shrinks.push_unique(choice.best.profile.change.shrink.units / choice.grid.step.units)
  shrinks.sorted()
}

// There has to be a row for each listed shrink, in order. The heading repeats `--decimals` if it
// was given, even as 9.
pub fn report(
  recommendation: Recommendation,
  rating: Rating,
  given_decimals: Decimals?,
  rows: [Row],
) -> Text {
  (choice, written) = (recommendation.choice, recommendation.written)
  (mesh, grid, best) = (choice.mesh, choice.grid, choice.best)
  (design, duty) = (mesh.design, rating.duty)
  shrinks = (grid.steps + 1).with_noun("shrink", "shrinks")
  var text = """
    {design.pins} pins, {design.lobes()} lobes, ratio {design.lobes()}:1
    Tried {shrinks}, each with the least trim that runs, at {mesh.shaft.angles()} shaft angles.
    Loads are for {duty.torque} N m, on contacts of {duty.stiffness} N/um.

    """

  if rating.face is some(face) {
    width = face.width.text().without_trailing_zeros()
    text.add("Stress is for a width of {width} mm and a modulus of {face.modulus} GPa.\n")
  }

  if rating.has_limits() { text.add("Limits: {limits_text(rating)}.\n") }
  if given_decimals is some(places) {
    text.add("The outline is written to {places} decimal places.\n")
  }

  text.add("\n{headings(rating)}")
  for row in rows {
    text.add("{row.cells}{row.mark(recommendation.passed_over)}\n")
  }

  text.add("\nRecommended: {describe(best.profile.change, written?.play else best.play)}.\n")
  if written is some(file) and file.peaks is some(peaks) {
    text.add("As written, it bears at most {peaks_text(peaks, rating)}.\n")
  }

  if best.profile.change.shrink == grid.max_change() {
    text.add("That's the largest shrink tried, so a larger --max-change may do better.\n")
  }

  if rows.any(row => row.is_best and row.is_overloaded) {
    text.add("A contact gives by over a tenth of the offset, so don't rely on the loads.\n")
  }

  text
}

fn limits_text(rating: Rating) -> Text {
  var limits = List<Text>()
  if rating.max_load is some(load) { limits.push("{load} N") }
  if rating.max_stress is some(stress) { limits.push("{stress} MPa") }
  limits.join(" and ")
}

fn headings(rating: Rating) -> Text {
  var names: List<Text> = [
    "shrink", "trim", "least gap", "drawn play", "worst play", "loaded", "peak force",
  ]
  var units: List<Text> = ["um", "um", "um", "arcmin", "arcmin", "pins", "N"]
  if rating.needs_peaks() {
    names.push("worst load")
    units.push("N")
  }

  if rating.face is not none {
    names.push("stress")
    units.push("MPa")
  }

  "{columns(names)}\n{columns(units)}\n"
}

pub fn describe(change: Change, play: F64) -> Text {
  "shrink {micrometers(change.shrink)} um and trim {micrometers(change.trim)} um, "
    + "for at most {arcminutes(play)} arcmin of free play"
}

pub fn describe_closest(closest: Contender, rating: Rating) -> Text {
  shrink = closest.candidate.profile.change.shrink
  "shrink {micrometers(shrink)} um, at {peaks_text(closest.peaks, rating)}"
}

fn peaks_text(peaks: Peaks, rating: Rating) -> Text {
  stress = if rating.face is none { "" } else { " and {megapascals(peaks.stress)} MPa" }
  "{newtons(peaks.load)} N{stress}"
}

// One line of the table. It's over if it exceeds a limit, and overloaded if the spring model fails.
pub type Row {
  shrink: Millimeters,
  cells: Text,
  is_best: Bool,
  is_over: Bool = false,
  is_overloaded: Bool = false,
}

fn Row.mark(self, passed_over: [Millimeters]) -> Str {
  if @is_best { return "  <- best" }
  if @is_over { return "  over" }
  if passed_over.has(@shrink) { "  over when rounded" } else { "" }
}

// The shrink is in steps.
pub fn Row.of(choice: Choice, rating: Rating, steps: Int) -> Row {
  shrink = choice.grid.step * steps
  is_best = shrink == choice.best.profile.change.shrink
  trial: Trial = if is_best { :runs(choice.best) } else { choice.trial(steps) }
  match trial {
    :rejected(fault) => Row { shrink, cells: columns([micrometers(shrink), fault.name]), is_best }
    :runs(candidate) => {
      loads = Loads.of(choice.mesh, candidate.profile, rating.duty)
      var cells: List<Text> = [
        micrometers(shrink),
        micrometers(candidate.profile.change.trim),
        gap_text(candidate.least_gap),
        arcminutes(loads.play),
        arcminutes(candidate.play),
        loads.pins_text(),
        loads.peak_force().to_fixed(1),
      ]

      var force = loads.peak_force(), is_over = false
      if rating.needs_peaks() {
        peaks = Worst.of(choice.mesh, candidate.profile, rating).peaks
        (force, is_over) = (peaks.load, not rating.allows(peaks))
        cells.push(newtons(peaks.load))
        if rating.face is not none { cells.push(megapascals(peaks.stress)) }
      }

      // The springs that stand for the contacts only hold while they give much less than a lobe's
      // height.
      give = force / rating.duty.stiffness / 1000.0
      is_overloaded = give > F64(choice.mesh.design.offset) / 10.0
      Row { shrink, cells: columns(cells), is_best, is_over, is_overloaded }
    }
  }
}

fn columns(cells: [Text]) -> Text { cells.map(cell => cell.pad_start(10)).join(" ") }

fn micrometers(length: Millimeters) -> Text { (length * 1000).text().without_trailing_zeros() }

// A play is an upper limit, so it's rounded up.
fn arcminutes(radians: F64) -> Text { ((radians.to_degrees() * 6000.0).ceil() / 100.0).to_fixed(2) }

// So are the worst load and the stress.
fn newtons(load: F64) -> Text { ((load * 10.0).ceil() / 10.0).to_fixed(1) }
fn megapascals(stress: F64) -> Text { stress.ceil().to_fixed(0) }

// A gap is a lower limit, so it's rounded down, in micrometers. One that's round on paper may be
// computed a hair short, and still prints as round.
fn gap_text(gap: F64) -> Text { (((gap + 1e-9) * 1e5).floor() / 100.0).to_fixed(2) }
