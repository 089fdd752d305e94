// Follows a pin between the tested shaft angles, where a gap can dip lower than it is at any of
// them.
//
// A gap can only bend so sharply, so a stretch of the turn is clear if its ends have enough to
// spare. Any other stretch is sampled more finely.
import math { pi }
import ./clearance { sharpest_bend_within }
import ./contact { lanes }
import ./mesh { Assembly, Mesh }
import ./outline { max_sag }
import ./plane { Vectors }
import ./profile { Profile }
import ./track { Track }

// No gap falls below this. It covers the metal that the written outline's straight sides add in a
// hollow, and the error in a gap.
const least_gap = max_sag + 0.000_001

// A sample has to be this far above that, so that the stretches needn't get endlessly short.
const headroom = 0.000_009

// It's true only if there's a gap of `least_gap` at every angle, with the most metal, in every
// assembly. It's false only if some gap is less than `headroom` above that.
pub fn stays_clear(mesh: Mesh, profile: Profile) -> Bool {
  // A pin may go this far inside the track. The profile doesn't fold, so that's short of the center
  // of any bend.
  depth = F64(profile.change.trim - mesh.design.tolerances.excess()) - least_gap
  bend = sharpest_bend_within(mesh.design, profile.track, depth)
  mesh.assemblies.all(assembly => {
    Passage { assembly, track: profile.track, depth, bend }.is_clear(0.0, pi, few_pieces)
  })
}

// One pin's way past a flank.
data Passage { assembly: Assembly, track: Track, depth: F64, bend: F64 }

// Their ends fill one row.
const few_pieces = lanes - 1

// Samples a stretch in this many pieces. It's in radians of the shaft.
fn Passage.is_clear(self, start: F64, length: F64, pieces: Int) -> Bool {
  width = length / F64(pieces)
  angles = List.filled_by(pieces + 1, i => start + F64(i) * width)
  centers = Vectors.of(angles.map(angle => @assembly.center_at(angle)))
  spares = contact.standoffs(@track, centers).map(standoff => standoff + @depth)
  if not spares.all(spare => spare >= headroom) { return false }

  dip = @bend * width * width / 8.0
  for i in 0..pieces {
    spare = min(spares[i], spares[i + 1])
    if spare < dip and not @is_clear(angles[i], width, pieces_for(dip / spare)) { return false }
  }

  true
}

// Returns enough pieces to make a dip this many times smaller. If that's a great many, it takes a
// few first, which may rule most of them out.
fn pieces_for(ratio: F64) -> Int {
  enough = ratio.sqrt().ceil().to_int(0, few_pieces * few_pieces) else return few_pieces
  max(enough, few_pieces)
}
