import ./design { Sizes }
import ./plain { Reducer }
import ./profile { Change }
import ./samples { Recipe, all_within, twelve_pins }

fn unless_endless(twist: F64) -> F64? {
  if twist == endless { none } else { twist }
}

fn Slack.index(self, lead: Int) -> Int {
  (lead - @first_pin * @shaft.pitch).floor_mod(@shaft.angles())
}

// It's none if the disc never meets that pin.
fn Slack.twist(self, lead: Int) -> F64? { unless_endless(try @twists.get(@index(lead))) }

fn Slack.lever(self, lead: Int) -> F64 { @levers[@index(lead)] }

// It's none if the disc can slip past all of its pins at some angle.
fn Slack.play(self) -> F64? { unless_endless(@widest().0) }

fn drawn_slack(mesh: Mesh, change: Change) -> Slack {
  profile = Profile.of(mesh.design, change) else panic("it doesn't fold")
  Slack.of(mesh.as_drawn(), profile, 0)
}

fn check_twists(recipe: Recipe, pick: u32) {
  design = recipe.design()
  change = recipe.freeing_change()
  if Profile.of(design, change) is none { return }
  mesh = Mesh.new(design, 200)
  slack = drawn_slack(mesh, change)
  reducer = Reducer.of(design, change)
  for attempt in 0..6 {
    angle = (Int(pick) + attempt * 7919) % mesh.shaft.angles()
    turns = F64(angle) / F64(mesh.shaft.angles())
    pin = (Int(pick) / 7 + attempt) % design.pins
    twist = slack.twist(mesh.shaft.lead(angle, pin))
    if twist is some(touching) { expect reducer.gap(turns, pin, touching).abs() < 1e-6 }

    // It meets nothing sooner, or in a whole lobe if it's said to pass over the tips.
    clear = twist else (tau / F64(design.lobes()))
    for i in 0..8 { expect reducer.gap(turns, pin, clear * F64(i) / 8.0) > 0.0 }
  }
}

test "a twist brings the plain disc just to its pin" (recipe: Recipe, pick: u32) {
  check_twists(recipe, pick)
}

test "a twist is right across a nanometer's gap in the largest ring" {
  recipe = Recipe {
    pins: each(3, 9),
    scale: :largest,
    offset: 70,
    pin_radius: 1,
    tolerances: (0, 0, 0, 0),
    amounts: (0, 3),
  }

  check_twists(recipe, u32(each(0..20)))
}

test "a lever is how fast the plain gap closes at the touch" {
  change = Change { shrink: 0.04, trim: -0.02 }
  slack = drawn_slack(Mesh.new(twelve_pins(), 64), change)
  reducer = Reducer.of(twelve_pins(), change)
  for lead in 0..72 {
    twist = slack.twist(lead) else continue
    turns = -F64(lead) / 72.0
    rate = (reducer.gap(turns, 0, twist - 1e-5) - reducer.gap(turns, 0, twist + 1e-5)) / 2e-5
    expect slack.lever(lead).is_near(rate, 1e-4)
  }
}

test "the play is the plain version's, at the worst shaft angle" {
  change = Change { shrink: 0.3, trim: -0.2 }
  reducer = Reducer.of(twelve_pins(), change)
  plays = List.filled_by(6, angle => reducer.play(F64(angle) / 72.0))
  expect drawn_slack(Mesh.new(twelve_pins(), 64), change).play() is some(play)
    and plays.max() is some(most)
    and play.is_near(most, 1e-8)
}

test "a disc whose tips clear the pins slips" {
  // The lobes are 0.1 high.
  mesh =
    Mesh.new(Sizes { ..twelve_pins(), offset: 0.05, tolerances: all_within(0) }.checked(), 1000)
  expect drawn_slack(mesh, Change { shrink: 0, trim: 0.098 }).play() is not none

  // Halfway between two pins, the disc reaches 0.05 x (1 - cos 15 degrees) less far toward them.
  expect drawn_slack(mesh, Change { shrink: 0, trim: 0.099 }).play() is none
}

test "a slack within a limit has every twist that's within it" (recipe: Recipe, pick: u8) {
  change = recipe.freeing_change(0.000_1)
  profile = Profile.of(recipe.design(), change) else return
  mesh = Mesh.new(recipe.design(), 64 + 8 * Int(pick))
  whole = Slack.of(mesh.as_drawn(), profile, 0)
  limit = (whole.twists.min() else panic("there are pins")) * (1.0 + F64(pick % 16).powi(3) / 100.0)
  part = Slack.within(mesh, profile, limit)
  for lead, twist in whole.twists {
    if twist <= limit and twist != endless { expect part.twist(lead) == twist }
  }
}
