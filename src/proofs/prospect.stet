part of prospect

// A trial's profile clears every pin, so it has at least the trim that any one of them needs.
proof fn needs_this_trim(
  mesh: Mesh,
  grid: Grid,
  shrink: Int,
  track: Track,
  center: Vector,
  trim: Int,
) {
  require closest_pins_are_found(mesh, grid), is_a_pin(mesh, center)
  require 0 <= shrink <= grid.steps, track.is_of(mesh.design, grid.step * shrink)
  require trim == grid.least_trim(contact.standoff(track, center), mesh.design.tolerances.excess())

  claim if outcome(mesh, grid, shrink) is some(found) {
    grid.step * trim <= found.profile.change.trim
  }

  if outcome(mesh, grid, shrink) is some(found) {
    prove identical(found.profile.track, track)
    prove gap(
      contact.standoff(track, center),
      found.profile.change.trim,
      mesh.design.tolerances.excess(),
    ) >= min_gap
  }
}
