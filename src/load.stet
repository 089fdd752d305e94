// Shares the output torque among the pins. `Loads` has every size as drawn.
//
// The shaft turns counterclockwise, so the disc turns clockwise, and the torque twists it back. A
// pin takes no load until that twist has closed its gap, and from there on it acts as a linear
// spring.
import math { tau }
import ./contact { endless, lanes }
import ./mesh { Mesh, Shaft }
import ./profile { Profile }
import ./slack { Slack, widest_play }

// The limits are far outside any real reducer's, and keep the arithmetic finite.
pub type Positive = F64 where 1e-9 <= it <= 1e9, "has to be from 1e-9 to 1e9"

pub data Duty {
  torque: Positive,     // This is in newton meters.
  stiffness: Positive,  // This is in newtons for each micrometer that a pin's contact gives.
}

// What one pin bears. The force is in newtons, and the share is its fraction of the torque.
pub data Burden { force: F64 = 0.0, share: F64 = 0.0 }

// The arithmetic is in newtons and millimeters.
inline fn Duty.newton_millimeters(self) -> F64 { @torque * 1000.0 }

// Returns the torque for each radian that a pin gives.
inline fn Duty.rigidity(self, lever: F64) -> F64 { @stiffness * 1000.0 * lever * lever }

inline fn Duty.burden(self, lever: F64, give: F64) -> Burden {
  force = @stiffness * 1000.0 * lever * give
  Burden { force, share: force * lever / @newton_millimeters() }
}

pub type Loads {
  pub readonly shaft: Shaft,
  pub readonly play: F64,  // This is the free play that the load takes up, at the worst angle.
  pub readonly fewest_pins: Int,  // These count the pins that bear a load at one time.
  pub readonly most_pins: Int,
  pub readonly peak_lead: Int,  // This is the lead at which a pin's force is greatest.

  // There's a list for each pitch of leads, which is empty if none of them bears a load.
  pub readonly by_pitch: List<List<Burden>>,
}

// The disc can turn further between a few angles than at them. With less to spare than this, more
// guesses would need a second pass, and with more, each would measure more pins. It only affects
// the speed.
const guess_margin = 1.08

// Returns the limit for another pass, after one in which the disc twisted this far. More pins could
// only stop it sooner, so that pass is the last. The millionth to spare is for rounding, which can
// put the same twist a hair further.
pub fn limit_after(furthest: F64) -> F64 { furthest * 1.000_001 }

// The profile has to run, without binding or slipping.
pub fn Loads.of(mesh: Mesh, profile: Profile, duty: Duty) -> Loads {
  // A few angles give a guess at how far the disc turns, which says what pins it can reach.
  sparse = Slack.of(mesh.as_drawn().with_pitch(4), profile, 0)
  var limit = guess_margin * Met.under(sparse, duty).furthest()
  loop {
    slack = Slack.within(mesh, profile, limit)
    met = Met.under(slack, duty)
    if met.furthest() <= limit { return Loads.from(slack, met, duty) }
    limit = limit_after(met.furthest())
  }
}

// After one pitch, each pin takes the place of its neighbor. So this solves the shaft angles of one
// pitch side by side, and each of its lists has an item for each of those.
simd fn Loads.from(slack: Slack, met: Met, duty: Duty) -> Loads {
  pitch = slack.shaft.pitch
  balance = Balance.of(slack, met, duty)
  var by_pitch = List.filled(slack.shaft.pins, List<Burden>()), peak = 0.0, peak_lead = 0
  for pin in met.pins {
    var burdens = List.filled(pitch, Burden {})
    balance.visit_pin(slack, met, duty, pin, (i, burden) => { burdens[i] = burden })

    at = (slack.first_pin + pin).floor_mod(slack.shaft.pins)
    for i, burden in burdens {
      if burden.force > peak { (peak, peak_lead) = (burden.force, at * pitch + i) }
    }

    by_pitch[at] = burdens
  }

  Loads {
    shaft: slack.shaft,
    play: widest_play(met.firsts, 0).0,
    fewest_pins: balance.counts.min()?.to_int() else panic("a pitch has angles"),
    most_pins: balance.counts.max()?.to_int() else panic("a pitch has angles"),
    peak_lead,
    by_pitch,
  }
}

// There's a force, in newtons, for each of a slack's twists. No pin with a twist over `furthest`
// bears any.
pub data Strain { forces: List<F64>, furthest: F64 }

pub simd fn Strain.of(slack: Slack, duty: Duty) -> Strain {
  met = Met.under(slack, duty)
  balance = Balance.of(slack, met, duty)
  var forces = List.filled(slack.twists.size, 0.0)
  for pin in met.pins {
    edit row = forces[pin * slack.width..][..slack.width]
    balance.visit_pin(slack, met, duty, pin, (i, burden) => { row[i] = burden.force })
  }

  Strain { forces, furthest: met.furthest() }
}

// Where the disc comes to rest. At each angle it meets `counts` stops, and turns `rests` past the
// last of them.
data Balance { counts: List<F64>, lasts: List<F64>, rests: List<F64> }

inline fn Balance.of(slack: Slack, met: Met, duty: Duty) -> Balance {
  width = slack.width

  // Measure from the last stop that's met, so that the torque isn't lost in a subtraction.
  var lasts = List.filled(width, 0.0), counts = List.filled(width, 0.0)
  var rigidities = List.filled(width, 0.0), spares = List.filled(width, duty.newton_millimeters())
  met.visit(slack, (i, stop) => {
    lasts[i] = if stop.twist > lasts[i] { stop.twist } else { lasts[i] }
    counts[i] += stop.count
  })

  met.visit(slack, (i, stop) => {
    rigidities[i] += duty.rigidity(stop.lever)
    spares[i] -= duty.rigidity(stop.lever) * (lasts[i] - stop.twist)
  })

  // Rounding can leave a hair less than nothing for a pin that has only just been met.
  rests = List.filled_by(width, i => max(spares[i], 0.0) / rigidities[i])
  Balance { counts, lasts, rests }
}

inline fn Balance.visit_pin(
  self,
  slack: Slack,
  met: Met,
  duty: Duty,
  pin: Int,
  visit: fn(Int, Burden),
) {
  (lasts, rests) = (@lasts[..slack.width], @rests[..slack.width])
  met.visit_pin(slack, pin, (i, stop) => {
    visit(i, duty.burden(stop.lever, lasts[i] - stop.twist + rests[i]))
  })
}

// The stops that the disc meets. At each angle it turns to the first, which then gives by a further
// twist.
data Met {
  pins: List<Int>,  // These count the slack's pitches. No other is met at any of the angles.
  firsts: List<F64>,
  gives: List<F64>,
}

// Returns the greatest twist at any angle.
fn Met.furthest(self) -> F64 {
  var most = 0.0
  for i, first in @firsts {
    if first + @gives[i] > most { most = first + @gives[i] }
  }

  most
}

// The twist is from the first stop. All three are 0 for a stop that isn't met.
data Stop { count: F64, twist: F64, lever: F64 }

inline fn Met.visit(self, slack: Slack, visit: fn(Int, Stop)) {
  for pin in @pins { @visit_pin(slack, pin, visit) }
}

inline fn Met.visit_pin(self, slack: Slack, pin: Int, visit: fn(Int, Stop)) {
  width = slack.width
  (twists, levers) = (slack.twists[pin * width..][..width], slack.levers[pin * width..][..width])
  (firsts, gives) = (@firsts[..width], @gives[..width])
  for i in 0..width {
    (twist, lever) = (twists[i] - firsts[i], levers[i])
    is_met = twist <= gives[i]
    visit(i, Stop {
      count: if is_met { 1.0 } else { 0.0 },
      twist: if is_met { twist } else { 0.0 },
      lever: if is_met { lever } else { 0.0 },
    })
  }
}

// Starts from how far the first stop would give by itself, which is too far if there are others.
// Then finds how far the stops within that twist would give together, until none drops out.
simd fn Met.under(slack: Slack, duty: Duty) -> Met {
  (width, torque) = (slack.width, duty.newton_millimeters())
  var firsts = List.filled(width, endless), first_levers = List.filled(width, 0.0)
  for pin in 0..slack.pitches() {
    (twists, levers) = (slack.twists[pin * width..][..width], slack.levers[pin * width..][..width])
    for i in 0..width {
      (twist, lever, first, first_lever) = (twists[i], levers[i], firsts[i], first_levers[i])
      (firsts[i], first_levers[i]) = if twist < first {
        (twist, lever)
      } else {
        (first, first_lever)
      }
    }
  }

  // No twist that meets a pin is as much as a turn.
  gives = first_levers.map(lever => min(torque / duty.rigidity(lever), tau))
  var met = Met { pins: List.filled_by(slack.pitches(), pin => pin), firsts, gives }
  var rigidities = List.filled(width, 0.0), moments = List.filled(width, 0.0), last_count = 0
  loop {
    rigidities.fill(0.0)
    moments.fill(torque)
    var still_met = List<Int>(), count = 0
    for pin in met.pins {
      var angles = 0
      met.visit_pin(slack, pin, (i, stop) => {
        rigidities[i] += duty.rigidity(stop.lever)
        moments[i] += duty.rigidity(stop.lever) * stop.twist
        angles += Int(stop.count > 0.0)
      })

      if angles > 0 { still_met.push(pin) }
      count += angles
    }

    met.pins = still_met
    if count == last_count { return met }
    last_count = count
    for i in 0..width { met.gives[i] = min(met.gives[i], moments[i] / rigidities[i]) }
  }
}

// A pin that's alone has a share of 1 but for rounding, and the chart numbers it where that's
// greatest. Halving gives its lever to the last bit, so the number's place doesn't depend on how
// the touch was found.
pub fn Loads.settle_lone_pins(edit self, mesh: Mesh, profile: Profile, duty: Duty) {
  if @fewest_pins > 1 { return }
  pitch = @shaft.pitch
  for pin, edit burdens in @by_pitch {
    var lone = List.filled_by(burdens.size, i => i).filter(i => burdens[i].share > 1.0 - 1e-14)
    if lone.is_empty() { continue }
    lone.grow_to(lanes, lone[0])
    centers = mesh.as_drawn().centers(lone.map(i => mesh.shaft.folded(pin * pitch + i)))
    for at, lever in contact.landings(profile.track, F64(profile.change.trim), centers).levers {
      burdens[lone[at]] = duty.burden(lever, duty.newton_millimeters() / duty.rigidity(lever))
    }
  }
}

pub fn Loads.at_lead(self, lead: Int) -> Burden {
  burdens = @by_pitch[lead / @shaft.pitch]
  if burdens.is_empty() { Burden {} } else { burdens[lead % @shaft.pitch] }
}

pub fn Loads.at(self, angle: Int, pin: Int) -> Burden { @at_lead(@shaft.lead(angle, pin)) }

// Returns this pin's share at each shaft angle up to `last`. It may be none if they're all 0.
pub fn Loads.shares(self, pin: Int, last: Int) -> List<F64>? {
  // The pin's lead falls by one at each angle, so it enters another pitch at angle 1.
  pitch = @shaft.pitch
  passed = List.filled_by(last.ceil_div(pitch), done => (pin - 1 - done).floor_mod(@shaft.pins))
  if @by_pitch[pin].is_empty() and passed.all(each => @by_pitch[each].is_empty()) { return none }

  var shares = List.filled(passed.size * pitch + 1, 0.0)
  shares[0] = @at(0, pin).share
  for done, each in passed {
    for i, burden in @by_pitch[each] { shares[(done + 1) * pitch - i] = burden.share }
  }

  shares.truncate(last + 1)
  shares
}

pub fn Loads.peak_force(self) -> F64 { @at_lead(@peak_lead).force }

// As in "3" or "3-4".
pub fn Loads.pins_text(self) -> Text {
  if @fewest_pins == @most_pins { "{@most_pins}" } else { "{@fewest_pins}-{@most_pins}" }
}
