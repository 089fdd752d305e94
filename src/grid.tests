test "a grid stops at or below the largest change" {
  expect Grid.up_to(0.1, 0.03) == Grid { step: 0.03, steps: 3 }
  expect Grid.up_to(0.1, 0.000_01) == Grid { step: 0.000_01, steps: 10_000 }
  expect Grid.up_to(0.100_01, 0.000_01) is none
}

test "the least trim is the first that leaves a gap, even right at the limit" (
  pick: u8,
  nudge: i8,
) {
  grid = Grid { step: 0.000_3, steps: 100 }
  standoff = min_gap - F64(Int(pick) - 128) * 0.000_3 + F64(nudge % 3) * 1e-18
  clear = List.filled_by(201, i => gap(standoff, grid.step * (i - 100), 0.003) >= min_gap)
  expect grid.least_trim(standoff, 0.003) == (clear.find(true) else 201) - 100
}
