// The text that compares the profiles.
import ./design { Millimeters }
import ./load { Duty, Loads }
import ./mesh { Mesh }
import ./search { Candidate, Search, Trial }

pub fn report(search: Search, duty: Duty) -> Text {
  (mesh, grid, best) = (search.mesh, search.grid, search.best)
  design = mesh.design
  shrinks = (grid.steps + 1).with_noun("shrink", "shrinks")
  var text = """
    {design.pins} pins, {design.lobes()} lobes, ratio {design.lobes()}:1
    Tried {shrinks}, each with the least trim that runs, at {mesh.shaft.angles()} shaft angles.
    Loads are for {duty.torque} N m, on contacts of {duty.stiffness} N/um.

    {columns(["shrink", "trim", "least gap", "drawn play", "worst play", "loaded", "peak force"])}
    {columns(["um", "um", "um", "arcmin", "arcmin", "pins", "N"])}

    """

  // About ten evenly spaced trials are enough to show the trend.
  spacing = max(grid.steps.ceil_div(10), 1)
  for steps in 0..=grid.steps {
    shrink = grid.step * steps
    is_best = shrink == best.profile.change.shrink
    if is_best or steps % spacing == 0 {
      trial: Trial = if is_best { :runs(best) } else { search.trial(steps) }
      text.add("{row(mesh, duty, shrink, trial)}{if is_best { "  <- best" } else { "" }}\n")
    }
  }

  text.add("\nRecommended: {describe(best)}.\n")
  if best.profile.change.shrink == grid.max_change() {
    text.add("That's the largest shrink tried, so a larger --max-change may do better.\n")
  }

  if is_overloaded(mesh, duty, best) {
    text.add("A contact gives by over a tenth of the offset, so don't rely on the loads.\n")
  }

  text
}

// The springs that stand for the contacts only hold while they give much less than a lobe's height.
fn is_overloaded(mesh: Mesh, duty: Duty, candidate: Candidate) -> Bool {
  give = Loads.of(mesh, candidate.profile, duty).peak_force() / duty.stiffness / 1000.0
  give > F64(mesh.design.offset) / 10.0
}

pub fn describe(candidate: Candidate) -> Text {
  change = candidate.profile.change
  "shrink {micrometers(change.shrink)} um and trim {micrometers(change.trim)} um, "
    + "for at most {arcminutes(candidate.play)} arcmin of free play"
}

fn row(mesh: Mesh, duty: Duty, shrink: Millimeters, trial: Trial) -> Text {
  match trial {
    :rejected(fault) => columns([micrometers(shrink), fault.name])
    :runs(candidate) => {
      loads = Loads.of(mesh, candidate.profile, duty)
      columns([
        micrometers(shrink),
        micrometers(candidate.profile.change.trim),
        (candidate.least_gap * 1000.0).to_fixed(2),
        arcminutes(loads.play),
        arcminutes(candidate.play),
        loads.pins_text(),
        loads.peak_force().to_fixed(1),
      ])
    }
  }
}

fn columns(cells: [Text]) -> Text { cells.map(cell => cell.pad_start(10)).join(" ") }

fn micrometers(length: Millimeters) -> Text { (length * 1000).text().without_trailing_zeros() }
fn arcminutes(radians: F64) -> Text { (radians.to_degrees() * 60.0).to_fixed(2) }
