// The best that an untried shrink could do, going by what went worst for a shrink that was tried.
// The search passes over a shrink whose best isn't good enough.
part proofs/prospect

import ./binding { min_gap }
import ./clearance { is_a_pin, limits_hold }
import ./contact
import ./grid { Grid, StepCount }
import ./mesh { Mesh, gap }
import ./plane { Vector }
import ./play { Play, stops_at }
import ./touch { Fit }
import ./track { Track, Tracks }
import ./trial { outcome }

// The shrink and the trim are in steps. If this shrink runs, it takes at least that trim, and has
// at least that play.
pub data Prospect { shrink: StepCount, trim: Int, play: F64 = 0.0 }

// The floors are true of the profile that this shrink's trial finds, if it runs.
pub spec fn Prospect.holds(self, mesh: Mesh, grid: Grid) -> Bool {
  @trim_holds(mesh, grid) and if outcome(mesh, grid, @shrink) is some(found) { @play <= found.play }
}

spec fn Prospect.trim_holds(self, mesh: Mesh, grid: Grid) -> Bool {
  @shrink <= grid.steps
    and -grid.steps <= @trim <= grid.steps + 1
    and if outcome(mesh, grid, @shrink) is some(found) {
      grid.step * @trim <= found.profile.change.trim
    }
}

pub spec fn in_order(prospects: [Prospect]) -> Bool {
  every j in 0..prospects.size {
    every i in 0..j { prospects[i].shrink < prospects[j].shrink }
  }
}

pub spec fn all_hold(prospects: [Prospect], mesh: Mesh, grid: Grid) -> Bool {
  every each in prospects { each.holds(mesh, grid) }
}

pub spec fn same_shrinks(prospects: [Prospect], others: [Prospect]) -> Bool {
  prospects.size == others.size and every i, each in prospects { each.shrink == others[i].shrink }
}

// What the search takes from geometry. Both parts are only tested.
pub spec fn shortcuts_hold(mesh: Mesh, grid: Grid) -> Bool {
  opaque
  closest_pins_are_found(mesh, grid) and baselines_hold(mesh, grid)
}

spec fn closest_pins_are_found(mesh: Mesh, grid: Grid) -> Bool {
  every shrink in 0..=grid.steps {
    if outcome(mesh, grid, shrink) is some(found) { limits_hold(mesh, found.profile.track) }
  }
}

// No shrink has less play than the baseline of any group that it's in.
spec fn baselines_hold(mesh: Mesh, grid: Grid) -> Bool {
  every group: List<Prospect> {
    every where_worst: Play {
      if is_group(group, mesh, grid) and mesh.has(where_worst.assembly) {
        if Baseline.of(group, mesh, grid, where_worst) is some(baseline) {
          every each in group {
            if outcome(mesh, grid, each.shrink) is some(found) {
              baseline.play_of(each) <= found.play
            }
          }
        }
      }
    }
  }
}

spec fn is_group(group: [Prospect], mesh: Mesh, grid: Grid) -> Bool {
  group.size > 0 and in_order(group) and every each in group { each.trim_holds(mesh, grid) }
}

// There's one for each shrink whose track has no loops.
pub fn prospects(mesh: Mesh, grid: Grid) -> List<Prospect> {
  claim in_order(result), all_hold(result, mesh, grid)
  claim every i, each in result { each.shrink == i }
  claim every shrink in result.size..=grid.steps { outcome(mesh, grid, shrink) is none }

  design = mesh.design
  room = design.ring_radius - design.offset * design.pins
  count = min(room.units.ceil_div(grid.step.units), grid.steps + 1)

  List.filled_by(count, shrink => Prospect { shrink, trim: -grid.steps })
}

fn Prospect.track(self, mesh: Mesh, grid: Grid) -> Track {
  Track.shrunk(mesh.design, grid.step * @shrink) else panic("a prospect's track has no loops")
}

// Every profile has to clear the tested pin that has this center.
pub fn clear_pin(edit prospects: [Prospect], mesh: Mesh, grid: Grid, center: Vector) {
  claim same_shrinks(prospects, old prospects)
  claim if shortcuts_hold(mesh, grid)
      and is_a_pin(mesh, center)
      and all_hold(old prospects, mesh, grid) {
    all_hold(prospects, mesh, grid)
  }

  moves = contact.moves_along(mesh.design.lobes())
  for first in 0..prospects.size by contact.lanes {
    clear_row(
      edit prospects[first..min(first + contact.lanes, prospects.size)],
      mesh,
      grid,
      moves,
      center,
    )
  }
}

fn clear_row(edit row: [Prospect], mesh: Mesh, grid: Grid, moves: [contact.Move], center: Vector) {
  proved require identical(moves, contact.moves_along(mesh.design.lobes())[..])
  claim same_shrinks(row, old row)
  claim if shortcuts_hold(mesh, grid) and is_a_pin(mesh, center) and all_hold(old row, mesh, grid) {
    all_hold(row, mesh, grid)
  }

  proof unfold shortcuts_hold(mesh, grid)
  excess = mesh.design.tolerances.excess()
  tracks = row.map(each => each.track(mesh, grid))
  standoffs = contact.standoffs_from(moves, Tracks.of(tracks), center)
  prove every lane, track in tracks { track.is_of(mesh.design, grid.step * row[lane].shrink) }
  prove every lane, track in tracks { identical(standoffs[lane], contact.standoff(track, center)) }
  for lane in 0..row.size {
    trim = grid.least_trim(standoffs[lane], excess)
    proof if shortcuts_hold(mesh, grid) and is_a_pin(mesh, center) and row[lane].holds(mesh, grid) {
      needs_this_trim(mesh, grid, row[lane].shrink, tracks[lane], center, trim)
    }

    row[lane].trim = max(row[lane].trim, trim)
  }
}

// More groups give closer limits, and each costs a measurement of every pin.
const max_groups = 16

// Every profile has at least the play that it has in this assembly at this shaft angle.
pub fn measure_play(edit prospects: [Prospect], mesh: Mesh, grid: Grid, where_worst: Play) {
  proved require in_order(prospects), mesh.has(where_worst.assembly)
  claim same_shrinks(prospects, old prospects)
  claim if shortcuts_hold(mesh, grid) and all_hold(old prospects, mesh, grid) {
    all_hold(prospects, mesh, grid)
  }

  group_size = max(prospects.size.ceil_div(max_groups), 1)
  for first in 0..prospects.size by group_size {
    measure_group(
      edit prospects[first..min(first + group_size, prospects.size)],
      mesh,
      grid,
      where_worst,
    )
  }
}

fn measure_group(edit group: [Prospect], mesh: Mesh, grid: Grid, where_worst: Play) {
  proved require group.size > 0, in_order(group), mesh.has(where_worst.assembly)
  claim same_shrinks(group, old group)
  claim if shortcuts_hold(mesh, grid) and all_hold(old group, mesh, grid) {
    all_hold(group, mesh, grid)
  }

  baseline = Baseline.of(group, mesh, grid, where_worst) else return
  proof unfold shortcuts_hold(mesh, grid)
  prove if shortcuts_hold(mesh, grid) and all_hold(group, mesh, grid) {
    is_group(group, mesh, grid) and every each in group {
      if outcome(mesh, grid, each.shrink) is some(found) { baseline.play_of(each) <= found.play }
    }
  }

  for edit each in group { each.play = max(each.play, baseline.play_of(each)) }
}

// One disc that contains all of a group's, and so has less play than any of them. It's the first
// one's track, cut to `depth`.
data Baseline { depths: Depths, depth: F64, play: F64, per_depth: F64 }

// Returns none if that disc folds or binds, since it then says nothing.
fn Baseline.of(group: [Prospect], mesh: Mesh, grid: Grid, where_worst: Play) -> Baseline? {
  track = group[0].track(mesh, grid)
  depths = Depths {
    first_shrink: group[0].shrink,
    share: group[group.size - 1].track(mesh, grid).steepest_speed(),
    step: F64(grid.step),
    excess: F64(mesh.design.tolerances.excess()),
  }

  var depth = F64.infinity()
  for each in group { depth = min(depth, depths.of(each)) }
  if depth > 0.0 and track.folds_at(depth) { return none }

  stops = stops_at(Fit.of(where_worst.assembly, track, depth), where_worst.lead)
  if stops.forward <= 0.0 or stops.backward <= 0.0 { return none }

  // No lever is longer than offset x lobes, so a deeper cut adds at least this much twist each way.
  per_depth = 1.0 / (track.offset * F64(track.lobes))
  Baseline { depths, depth, play: stops.forward + stops.backward, per_depth }
}

inline fn Baseline.play_of(self, prospect: Prospect) -> F64 {
  without_error(@play + 2.0 * (@depths.of(prospect) - @depth) * @per_depth)
}

// A shrink moves the outline in by at least `share` of itself, so each of a group's discs is within
// the first one's track, cut to some depth.
data Depths { first_shrink: StepCount, share: F64, step: F64, excess: F64 }

inline fn Depths.of(self, prospect: Prospect) -> F64 {
  (F64(prospect.trim) + F64(prospect.shrink - @first_shrink) * @share) * @step + @excess
}

// Takes off far more than the error in two computed plays.
inline fn without_error(play: F64) -> F64 { play * (1.0 - 1e-6) - 1e-9 }
