// Shares the output torque among the pins, with every size as drawn.
//
// The shaft turns counterclockwise, so the disc turns clockwise, and the torque twists it back. A
// pin takes no load until that twist has closed its gap, and from there on it acts as a linear
// spring.
import ./mesh { Mesh, Shaft }
import ./play { Slack }
import ./profile { Profile }

// The limits are far outside any real reducer's, and keep the arithmetic finite.
pub type Positive = F64 where 1e-9 <= it <= 1e9, "has to be from 1e-9 to 1e9"

pub data Duty {
  torque: Positive,     // This is in newton meters.
  stiffness: Positive,  // This is in newtons for each micrometer that a pin's contact gives.
}

// What one pin bears. The force is in newtons, and the share is its fraction of the torque.
pub data Burden { force: F64 = 0.0, share: F64 = 0.0 }

pub type Loads {
  pub readonly shaft: Shaft,
  pub readonly by_lead: List<Burden>,
  pub readonly fewest_pins: Int,  // These count the pins that bear a load at one time.
  pub readonly most_pins: Int,
}

// A pin that the disc can reach.
data Stop { lead: Int, twist: F64, lever: F64 }

// The profile has to run, without binding or slipping.
pub fn Loads.of(mesh: Mesh, profile: Profile, duty: Duty) -> Loads {
  shaft = mesh.shaft
  slack = Slack.of(mesh.as_drawn(), profile, 0)
  var by_lead = List.filled(shaft.angles(), Burden {}), fewest_pins = shaft.pins, most_pins = 0

  // After one pitch, each pin takes the place of its neighbor.
  for angle in 0..shaft.pitch {
    var stops = List<Stop>()
    for pin in 0..shaft.pins {
      lead = shaft.lead(angle, pin)
      if slack.twist(lead) is some(twist) {
        stops.push(Stop { lead, twist, lever: slack.lever(lead) })
      }
    }

    stops.sort_by(stop => stop.twist)
    burdens = share_out(stops, duty)
    for i, burden in burdens { by_lead[stops[i].lead] = burden }
    fewest_pins = min(fewest_pins, burdens.size)
    most_pins = max(most_pins, burdens.size)
  }

  Loads { shaft, by_lead, fewest_pins, most_pins }
}

// Takes the stops in the order that the disc meets them, and returns a burden for each that it
// does.
fn share_out(stops: [Stop], duty: Duty) -> List<Burden> {
  torque = duty.torque * 1000.0  // Work in newtons and millimeters.
  stiffness = duty.stiffness * 1000.0

  // Twist the disc from one stop to the next, until the next would take more than the torque.
  var met = 0, rigidity = 0.0, spare_torque = torque
  for i, stop in stops {
    if i > 0 {
      needed = rigidity * (stop.twist - stops[i - 1].twist)
      if needed >= spare_torque { break }
      spare_torque -= needed
    }

    met += 1
    rigidity += stiffness * stop.lever * stop.lever
  }

  stops[..met].map(stop => {
    twist = stops[met - 1].twist - stop.twist + spare_torque / rigidity
    force = stiffness * stop.lever * twist
    Burden { force, share: force * stop.lever / torque }
  })
}

pub fn Loads.at(self, angle: Int, pin: Int) -> Burden { @by_lead[@shaft.lead(angle, pin)] }

// Returns the lead at which a pin's force is greatest.
pub fn Loads.peak_lead(self) -> Int {
  @by_lead.find_max_by(burden => burden.force) else panic("a shaft has angles")
}

pub fn Loads.peak_force(self) -> F64 { @by_lead[@peak_lead()].force }

// As in "3" or "3-4".
pub fn Loads.pins_text(self) -> Text {
  if @fewest_pins == @most_pins { "{@most_pins}" } else { "{@fewest_pins}-{@most_pins}" }
}
