import ./design { Sizes }
import ./plain { Reducer }
import ./profile { Change }
import ./samples { Recipe, all_within, default_duty, twelve_pins }
import ./slack { Stretch }

fn twelve_pin_loads(change: Change, duty: Duty = default_duty) -> Loads {
  profile = Profile.of(twelve_pins(), change) else panic("it doesn't fold")
  Loads.of(Mesh.new(twelve_pins(), 240), profile, duty)
}

test "the pins carry the whole torque, and none pulls" (recipe: Recipe, duty: Duty) {
  design = recipe.design()
  change = recipe.freeing_change()
  profile = Profile.of(design, change) else return
  mesh = Mesh.new(design, 200)
  slack = Slack.of(mesh.as_drawn(), profile, 0)
  if slack.widest().0 == endless { return }

  loads = Loads.of(mesh, profile, duty)
  expect loads.by_pitch.flatten().all(burden => burden.force >= 0.0 and burden.share >= 0.0)
  for angle in 0..mesh.shaft.pitch {
    var torque = 0.0, shares = 0.0, loaded = 0
    for pin in 0..design.pins {
      burden = loads.at(angle, pin)
      torque += burden.force * slack.levers[mesh.shaft.lead(angle, pin)] / 1000.0
      shares += burden.share
      if burden.force > 0.0 { loaded += 1 }
    }

    expect (torque / duty.torque).is_near(1.0, 1e-9) and shares.is_near(1.0, 1e-9)
    expect 1 <= loads.fewest_pins <= loaded <= loads.most_pins
  }
}

test "with no gaps, the peak force is the textbook's" {
  // That's 4 T / (e (N - 1) N), borne by the half of the pins that are ahead of the shaft.
  design = Sizes {
    pins: 40,
    ring_radius: 64,
    pin_radius: 3,
    offset: 1,
    tolerances: all_within(0),
  }.checked()

  profile = Profile.of(design, Change { shrink: 0, trim: 0.000_001 }) else panic("it doesn't fold")
  loads = Loads.of(Mesh.new(design, 1000), profile, Duty { torque: 390.0, stiffness: 100.0 })
  expect loads.peak_force().is_near(1000.0, 1.0)
  expect loads.at(0, 6).force > 900.0 and loads.at(0, 34).force == 0.0

  // The twist can also carry one more pin across its root, to touch lightly on the far side.
  expect loads.most_pins == 21
}

test "each force matches how far the plain disc presses into that pin" {
  change = Change { shrink: 0.04, trim: -0.02 }
  loads = twelve_pin_loads(change, Duty { torque: 100.0, stiffness: 500.0 })
  reducer = Reducer.of(twelve_pins(), change)
  angle = each(0, 7, 133)
  turns = F64(angle) / 240.0

  // Find the twist from the pin with the most force, and then try it on the others.
  forces = List.filled_by(12, pin => loads.at(angle, pin).force)
  busiest = forces.find_max_by(force => force) else panic("there are pins")
  var twist = 0.0
  for _ in 0..40 {
    twist += (reducer.gap(turns, busiest, twist) + forces[busiest] / 500_000.0) / 30.0
  }

  expect forces.count(force => force > 0.0) >= 2
  for pin, force in forces {
    expect force.is_near(
      max(-reducer.gap(turns, pin, twist), 0.0) * 500_000.0,
      0.01 * forces[busiest],
    )
  }
}

test "more torque brings in more pins, and more shrink leaves fewer" {
  trimmed = Change { shrink: 0, trim: 0.02 }
  heavy = Duty { ..default_duty, torque: 500.0 }
  expect twelve_pin_loads(trimmed, Duty { ..default_duty, torque: 1e-6 }).pins_text() == "1"

  // The disc gives about 0.016, which closes the gaps over 114 degrees of the ring.
  even = twelve_pin_loads(trimmed, heavy)
  expect even.pins_text() == "3-4"

  shrunk = twelve_pin_loads(Change { shrink: 0.4, trim: -0.3 }, heavy)
  expect shrunk.most_pins < even.most_pins and shrunk.peak_force() > even.peak_force()
}

// A pin that the disc can reach.
data PlainStop { lead: Int, twist: F64, lever: F64 }

// Takes the stops in the order that the disc meets them, and returns a burden for each that it
// does.
fn share_out(stops: [PlainStop], duty: Duty) -> List<Burden> {
  torque = duty.torque * 1000.0  // Work in newtons and millimeters.
  stiffness = duty.stiffness * 1000.0

  // Twist the disc from one stop to the next, until the next would take more than the torque.
  var met = 0, rigidity = 0.0, spare_torque = torque
  for i, stop in stops {
    if i > 0 {
      needed = rigidity * (stop.twist - stops[i - 1].twist)
      if needed >= spare_torque { break }
      spare_torque -= needed
    }

    met += 1
    rigidity += stiffness * stop.lever * stop.lever
  }

  stops[..met].map(stop => {
    twist = stops[met - 1].twist - stop.twist + spare_torque / rigidity
    force = stiffness * stop.lever * twist
    Burden { force, share: force * stop.lever / torque }
  })
}

test "the loads are those of twisting the disc from one stop to the next" (
  recipe: Recipe,
  duty: Duty,
  is_usual: Bool,
) {
  change = recipe.freeing_change()
  profile = Profile.of(recipe.design(), change) else return
  mesh = Mesh.new(recipe.design(), 200 + 100 * (recipe.pins % 7))
  slack = Slack.of(mesh.as_drawn(), profile, 0)
  if slack.widest().0 == endless { return }

  chosen = if is_usual { default_duty } else { duty }
  loads = Loads.of(mesh, profile, chosen)
  var counts = List<Int>(), peak = 0.0
  for angle in 0..mesh.shaft.pitch {
    var stops = List<PlainStop>()
    for pin in 0..recipe.pins {
      lead = mesh.shaft.lead(angle, pin)
      (twist, lever) = (slack.twists[lead], slack.levers[lead])
      if twist != endless { stops.push(PlainStop { lead, twist, lever }) }
    }

    stops.sort_by(stop => stop.twist)
    burdens = share_out(stops, chosen)
    counts.push(burdens.size)
    for i, stop in stops {
      expected = burdens.get(i) else Burden {}
      expect loads.at_lead(stop.lead).share.is_near(expected.share, 1e-12)
      peak = max(peak, expected.force)
    }
  }

  expect loads.play == slack.widest().0
  expect loads.fewest_pins == counts.min() and loads.most_pins == counts.max()
  expect (loads.peak_force() / peak).is_near(1.0, 1e-12)
}

test "a pin's shares are what it bears at each angle" {
  loads = twelve_pin_loads(Change { shrink: 0.04, trim: -0.02 })
  last = each(0, 7, 60, 240)
  for pin in 0..12 {
    shares = loads.shares(pin, last) else List.filled(last + 1, 0.0)
    expect shares == List.filled_by(last + 1, angle => loads.at(angle, pin).share)
  }
}

test "a stretch of the angles has the same forces as the whole pitch" (
  recipe: Recipe,
  duty: Duty,
  pick: u16,
) {
  change = recipe.freeing_change()
  profile = Profile.of(recipe.design(), change) else return
  mesh = Mesh.new(recipe.design(), 600)
  if Slack.of(mesh.as_drawn(), profile, 0).widest().0 == endless { return }

  pitch = mesh.shaft.pitch
  first = Int(pick) % pitch
  width = 1 + Int(pick) / 7 % (pitch - first)
  loads = Loads.of(mesh, profile, duty)
  forces = Strain.of(Stretch.of(mesh.as_drawn(), profile, 0, first, width).slack, duty).forces
  expect forces.size == recipe.pins * width
  for at, force in forces {
    expected = loads.at_lead(at / width * pitch + first + at % width).force
    expect force.is_near(expected, 1e-12 * loads.peak_force())
  }
}
