// Shares the torque among the pins on a rounded outline. Its lobes are all a little different, so
// each has loads of its own.
import ./load { Duty, Strain, limit_after }
import ./mesh { Shaft }
import ./polygon { Pin, Polygon }
import ./rounding { Rounded }
import ./slack { Slack, Stretch, Touch }
import ./worst { Site }

// Returns the greatest force at each of the site's leads, on any lobe and either way. It measures
// only the pins that the disc could reach, and `guess` is a first guess at how far it twists.
pub fn forces_at(
  site: Site,
  rounded: Rounded,
  polygons: [Polygon; 2],
  duty: Duty,
  guess: F64,
) -> List<F64> {
  var near = NearPins.of(site, rounded, guess)
  var forces = List.filled(near.pins.size, 0.0)
  for polygon in polygons {
    for pitches in 0..rounded.mesh.design.lobes() {
      strain = near.settle(polygon, pitches, duty)
      near.keep_greater(edit forces, strain)
    }
  }

  forces
}

// Every pin at each of a site's angles, in a row for each pin, and which of them a twist of up to
// `limit` could meet.
data NearPins {
  shaft: Shaft,
  width: Int,
  pins: List<Pin>,
  floors: List<F64>,  // No pin touches the outline at less of a twist than this.
  limit: F64 = 0.0,
  rows: List<Int> = [],  // These have some floor that's within the limit.
}

fn NearPins.of(site: Site, rounded: Rounded, limit: F64) -> NearPins {
  (assembly, shaft, width) = (site.assembly, site.assembly.shaft, site.width)
  pins = List.filled_by(shaft.pins * width, at => {
    Pin.of(assembly, at / width * shaft.pitch + site.first + at % width)
  })

  // No pin touches the outline before it would touch a profile with this much more metal.
  excess = site.excess() + rounded.greatest_stray()
  floors = Stretch.of(assembly, rounded.outline.profile, excess, site.first, width).slack.twists
  var near = NearPins { shaft, width, pins, floors }
  near.set_limit(limit)
  near
}

fn NearPins.set_limit(edit self, limit: F64) {
  @limit = limit
  @rows = List
    .filled_by(@shaft.pins, row => row)
    .filter(row => @floors[row * @width..][..@width].any(floor => floor <= limit))
}

// Returns the forces in the near rows, once the shaft has turned this many pitches. If the disc
// twists past the limit, that's raised, and stays so for the later lobes.
fn NearPins.settle(edit self, polygon: Polygon, pitches: Int, duty: Duty) -> Strain {
  loop {
    strain = Strain.of(@slack(polygon, pitches), duty)
    if strain.furthest <= @limit { return strain }
    @set_limit(limit_after(strain.furthest))
  }
}

fn NearPins.slack(self, polygon: Polygon, pitches: Int) -> Slack {
  (width, limit, floors, pins) = (@width, @limit, @floors[..], @pins[..])
  Slack.by(@shaft, @rows, width, (row, i) => {
    at = row * width + i
    if floors[at] > limit { Touch {} } else { polygon.touch(pins[at].after(pitches)) }
  })
}

// `forces` has every row, and the strain has just the near ones.
fn NearPins.keep_greater(self, edit forces: [F64], strain: Strain) {
  for done, row in @rows {
    found = strain.forces[done * @width..][..@width]
    for i, edit force in forces[row * @width..][..@width] { force = max(force, found[i]) }
  }
}
