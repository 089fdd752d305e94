part of trial

proof fn closest_clears(mesh: Mesh, candidate: Candidate, closest: F64) {
  require clearance.none_is_below(mesh, candidate.profile.track, closest)
  require min_gap <= candidate.least_gap
  require candidate.least_gap
    == gap(closest, candidate.profile.change.trim, mesh.design.tolerances.excess())

  claim has_least_gap(mesh, candidate), never_binds(mesh.design, mesh.shaft, candidate.profile)

  (profile, excess) = (candidate.profile, mesh.design.tolerances.excess())
  prove every assembly in mesh.assemblies {
    every lead in 0..=mesh.shaft.angles() / 2 {
      standoff = clearance.exact(assembly, profile.track, lead)
      gap(standoff, profile.change.trim, excess) >= candidate.least_gap
    }
  } by {
    added = profile.change.trim - excess
    binding.gap_grows(closest, clearance.exact(assembly, profile.track, lead), added, added)
  }

  prove every assembly in mesh.assemblies {
    every lead in 0..=mesh.shaft.angles() / 2 {
      standoff = clearance.exact(assembly, profile.track, lead)
      sweep.is_standoff(standoff, assembly, profile.track, lead)
        and binding.leaves_a_gap(mesh.design, profile, standoff)
    }
  } by {
    binding.most_metal_is_enough(
      mesh.design,
      profile,
      clearance.exact(assembly, profile.track, lead),
    )
  }

  prove every assembly in mesh.assemblies { binding.clears(mesh.design, assembly, profile) }
}
