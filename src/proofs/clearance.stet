// Why `closest` finds the lowest pin: in every round, it lies between two neighboring samples.
part of clearance

spec fn are_within(leads: [Int], last: Int) -> Bool {
  every lead in leads { 0 <= lead <= last }
}

spec fn is_between(leads: [Int], i: Int, lead: Int, stride: Int) -> Bool {
  0 < i < leads.size and leads[i - 1] <= lead <= leads[i] <= leads[i - 1] + stride
}

spec fn surround(leads: [Int], lead: Int, stride: Int) -> Bool {
  any i in 1..leads.size { is_between(leads, i, lead, stride) }
}

// The lead is in the stretch that ends at sample `i`, and that has an end within the limit.
spec fn keeps(leads: [Int], standoffs: [F64], limit: F64, stride: Int, i: Int, lead: Int) -> Bool {
  is_between(leads, i, lead, stride)
    and i < standoffs.size
    and not (standoffs[i - 1] > limit and standoffs[i] > limit)
}

spec fn is_kept(leads: [Int], standoffs: [F64], limit: F64, stride: Int, lead: Int) -> Bool {
  any i in 1..leads.size { keeps(leads, standoffs, limit, stride, i, lead) }
}

spec fn refines(finer: [Int], leads: [Int], standoffs: [F64], limit: F64, stride: Int) -> Bool {
  (every last: Int {
    if are_within(leads, last) { are_within(finer, last) }
  })
    and every lead: Int {
      if is_kept(leads, standoffs, limit, stride, lead) {
        surround(finer, lead, stride / refinement)
      }
    }
}

// The standoffs of one assembly's samples.
spec fn share_of(standoffs: [F64], samples: [List<Int>], i: Int) -> [F64] {
  require 0 <= i < samples.size

  start = start_of(samples, i)
  if 0 <= start <= standoffs.size - samples[i].size {
    standoffs[start..start + samples[i].size]
  } else {
    []
  }
}

spec fn start_of(samples: [List<Int>], i: Int) -> Int {
  require 0 <= i <= samples.size

  samples[..i].sum(leads => leads.size)
}

spec fn holds_centers(
  centers: Vectors,
  start: Int,
  assembly: Assembly,
  leads: [Int],
  is_exact: Bool,
) -> Bool {
  0 <= start <= centers.size() - leads.size and every i, lead in leads {
    identical(centers.at(start + i), center_at(assembly, lead, is_exact))
  }
}

spec fn is_center(center: Vector, assemblies: [Assembly], last: Int, is_exact: Bool) -> Bool {
  any assembly in assemblies {
    any lead in 0..=last { identical(center, center_at(assembly, lead, is_exact)) }
  }
}

// The lowest pin in the first `count` assemblies, as an assembly's place and a lead.
spec fn lowest_pin(assemblies: [Assembly], track: Track, last: Int, count: Int) -> (Int, Int) {
  require 0 <= count <= assemblies.size, 0 <= last <= 1_000_000_000

  claim count == 0 or (0 <= result.0 < count and 0 <= result.1 <= last)
  claim every assembly in assemblies[..count] {
    every lead in 0..=last {
      not (exact(assembly, track, lead) < exact(assemblies[result.0], track, result.1))
    }
  }

  if count == 0 { return (0, 0) }
  lead = lowest_lead(assemblies[count - 1], track, last)
  if count == 1 { return (0, lead) }
  (which, earlier) = lowest_pin(assemblies, track, last, count - 1)
  is_lower = exact(assemblies[count - 1], track, lead) < exact(assemblies[which], track, earlier)
  if is_lower or exact(assemblies[count - 1], track, lead).is_nan() {
    (count - 1, lead)
  } else {
    (which, earlier)
  }
}

spec fn lowest_lead(assembly: Assembly, track: Track, last: Int) -> Int {
  require 0 <= last <= 1_000_000_000

  claim 0 <= result <= last
  claim every lead in 0..=last {
    not (exact(assembly, track, lead) < exact(assembly, track, result))
  }

  if last == 0 { return 0 }
  earlier = lowest_lead(assembly, track, last - 1)
  if exact(assembly, track, last) < exact(assembly, track, earlier) { last } else { earlier }
}

// What's known in a round, once its samples have been measured.
spec data Round {
  samples: List<List<Int>>,
  stride: Int,
  centers: Vectors,
  standoffs: List<F64>,
  least: F64,
}

// The lowest pin is in assembly `which` of the tightest, at lead `lowest`.
spec fn Round.is_sound(self, mesh: Mesh, track: Track, which: Int, lowest: Int) -> Bool {
  last = mesh.shaft.angles() / 2
  @samples.size == mesh.tightest.size
    and 0 <= which < @samples.size
    and 0 <= lowest <= last
    and are_within(@samples[which], last)
    and surround(@samples[which], lowest, @stride)
    and holds_centers(
      @centers,
      start_of(@samples, which),
      mesh.tightest[which],
      @samples[which],
      @stride == 1,
    )
    and @standoffs.size == @centers.size()
    and (every at in 0..@standoffs.size {
      is_center(@centers.at(at), mesh.tightest, last, @stride == 1)
        and identical(@standoffs[at], contact.standoff(track, @centers.at(at)))
    })
    and (any standoff in @standoffs { identical(standoff, @least) })
    and (@least.is_nan() or every standoff in @standoffs { not standoff < @least })
    and every assembly in mesh.tightest {
      every lead in 0..=last {
        not (exact(assembly, track, lead) < exact(mesh.tightest[which], track, lowest))
      }
    }
}

proof fn lowest_is_kept(round: Round, mesh: Mesh, track: Track, which: Int, lowest: Int) {
  require limits_hold(mesh, track), 2 <= round.stride <= mesh.shaft.angles() / 2
  require round.is_sound(mesh, track, which, lowest)

  claim is_kept(
    round.samples[which],
    share_of(round.standoffs, round.samples, which),
    round.least + rounding * track.radius + sag(mesh, track, round.stride),
    round.stride,
    lowest,
  )

  (assembly, leads, stride) = (mesh.tightest[which], round.samples[which], round.stride)
  share = share_of(round.standoffs, round.samples, which)
  (low, high) = (exact(assembly, track, lowest), round.least + rounding * track.radius)
  dip = sag(mesh, track, stride)
  prove every i, lead in leads { identical(share[i], rough(assembly, track, lead)) }
  prove any other in mesh.tightest {
    any lead in 0..=mesh.shaft.angles() / 2 { identical(round.least, rough(other, track, lead)) }
  }

  prove not low.is_nan()
  sums_keep_order(low, high, dip)
  prove every i in 1..leads.size {
    if is_between(leads, i, lowest, stride) { keeps(leads, share, high + dip, stride, i, lowest) }
  } by {
    one_dip(mesh, assembly, track, stride, leads[i - 1], leads[i], lowest)
  }
}

proof fn least_is_lowest(round: Round, mesh: Mesh, track: Track, which: Int, lowest: Int) {
  require limits_hold(mesh, track), round.stride == 1, round.is_sound(mesh, track, which, lowest)

  claim none_is_below(mesh, track, round.least)

  (assembly, leads) = (mesh.tightest[which], round.samples[which])
  low = exact(assembly, track, lowest)
  prove every i, lead in leads {
    identical(round.standoffs[start_of(round.samples, which) + i], exact(assembly, track, lead))
  }

  prove leads.has(lowest)
  prove any at in 0..round.centers.size() {
    identical(round.least, contact.standoff(track, round.centers.at(at)))
      and is_center(round.centers.at(at), mesh.tightest, mesh.shaft.angles() / 2, true)
  }

  prove any other in mesh.tightest {
    any lead in 0..=mesh.shaft.angles() / 2 { identical(round.least, exact(other, track, lead)) }
  }

  prove not round.least.is_nan(), not low.is_nan()
  prove round.least <= low
}

proof fn sums_keep_order(low: F64, high: F64, added: F64) {
  require low <= high

  claim not (low + added > high + added)
}

proof fn one_dip(
  mesh: Mesh,
  assembly: Assembly,
  track: Track,
  stride: Int,
  from: Int,
  to: Int,
  lead: Int,
) {
  require dips_are_within_sag(mesh, track), any each in mesh.tightest { identical(each, assembly) }
  require 2 <= stride <= mesh.shaft.angles() / 2
  require 0 <= from <= lead <= to <= mesh.shaft.angles() / 2, to <= from + stride

  claim dips_within(mesh, assembly, track, stride, from, to, lead)
}
