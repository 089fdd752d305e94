// The best that an untried shrink could do, going by what went worst for a shrink that was tried.
// The search passes over a shrink whose best isn't good enough.
import ./contact
import ./mesh { Mesh }
import ./plane { Vector }
import ./play { Play, stops_at }
import ./search { Grid }
import ./touch { Fit }
import ./track { Track, Tracks }

// The shrink and the trim are in steps. If this shrink runs, it takes at least that trim, and has
// at least that play.
pub data Prospect { shrink: Int, trim: Int, play: F64 = 0.0 }

// There's one for each shrink whose track has no loops.
pub fn prospects(mesh: Mesh, grid: Grid) -> List<Prospect> {
  var all = List.filled_by(grid.steps + 1, shrink => Prospect { shrink, trim: -grid.steps })
  all.truncate(
    all.partition_point(each => Track.shrunk(mesh.design, grid.step * each.shrink) is not none)
  )
  all
}

fn Prospect.track(self, mesh: Mesh, grid: Grid) -> Track {
  Track.shrunk(mesh.design, grid.step * @shrink) else panic("a prospect's track has no loops")
}

// Every profile has to clear the tested pin that has this center.
pub fn clear_pin(edit prospects: [Prospect], mesh: Mesh, grid: Grid, center: Vector) {
  excess = mesh.design.tolerances.excess()
  moves = contact.moves_along(mesh.design.lobes())
  for first in 0..prospects.size by contact.lanes {
    edit row = prospects[first..min(first + contact.lanes, prospects.size)]
    tracks: Tracks<contact.lanes> = Tracks.of(row.map(each => each.track(mesh, grid)))
    standoffs = contact.standoffs_from(moves, tracks, center)
    for lane in 0..row.size {
      row[lane].trim = max(row[lane].trim, grid.least_trim(standoffs[lane], excess))
    }
  }
}

// More groups give closer limits, and each costs a measurement of every pin.
const max_groups = 16

// Every profile has at least the play that it has in this assembly at this shaft angle. The
// prospects have to be in order.
pub fn measure_play(edit prospects: [Prospect], mesh: Mesh, grid: Grid, where_worst: Play) {
  group_size = max(prospects.size.ceil_div(max_groups), 1)
  for first in 0..prospects.size by group_size {
    measure_group(
      edit prospects[first..min(first + group_size, prospects.size)],
      mesh,
      grid,
      where_worst,
    )
  }
}

// Measures one disc that contains all of the group's, and so has less play than any of them.
fn measure_group(edit group: [Prospect], mesh: Mesh, grid: Grid, where_worst: Play) {
  track = group[0].track(mesh, grid)
  (step, excess) = (F64(grid.step), F64(mesh.design.tolerances.excess()))

  // A shrink moves the outline in by at least this share of itself, so each of the discs is within
  // the first one's track, cut to some depth.
  share = group[group.size - 1].track(mesh, grid).steepest_speed()
  first = group[0].shrink
  var depth = F64.infinity()
  for each in group { depth = min(depth, each.depth(first, share, step) + excess) }
  if depth > 0.0 and track.folds_at(depth) { return }

  stops = stops_at(Fit.of(where_worst.assembly, track, depth), where_worst.lead)
  if stops.forward <= 0.0 or stops.backward <= 0.0 { return }  // It binds, so it says nothing.

  // No lever is longer than offset x lobes, so a deeper cut adds at least this much twist each way.
  per_depth = 1.0 / (track.offset * F64(track.lobes))
  for edit each in group {
    deeper = each.depth(first, share, step) + excess - depth
    each.play =
      max(each.play, without_error(stops.forward + stops.backward + 2.0 * deeper * per_depth))
  }
}

inline fn Prospect.depth(self, first_shrink: Int, share: F64, step: F64) -> F64 {
  (F64(@trim) + F64(@shrink - first_shrink) * share) * step
}

// Takes off far more than the error in two computed plays.
inline fn without_error(play: F64) -> F64 { play * (1.0 - 1e-6) - 1e-9 }
