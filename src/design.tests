import ./samples { all_within, twelve_pins }

expect twelve_pins().lobes() == 11

test "a size has to be above its tolerance" {
  expect Sizes { ..twelve_pins(), pin_radius: 0.005 }.flaw() == :pin_vanishes
  expect Sizes { ..twelve_pins(), pin_radius: 0.005001 }.flaw() is none
  expect Sizes { ..twelve_pins(), offset: 0.005 }.flaw() == :offset_vanishes
  expect Sizes { ..twelve_pins(), offset: 0.005001 }.flaw() is none
}

test "the largest offset has to suit the smallest ring" {
  // 12 x (4.16125 + 0.005) is exactly 50 - 0.005.
  expect Sizes { ..twelve_pins(), offset: 4.16125 }.flaw() == :path_loops
  expect Sizes { ..twelve_pins(), offset: 4.161249 }.flaw() is none
  expect Sizes { ..twelve_pins(), tolerances: Tolerances { ..all_within(0), ring: 60 } }.flaw()
    == :path_loops
}

test "the largest pins have to fit on the smallest ring" {
  // Six pins touch when their radius is half of the ring's.
  expect Sizes { ..twelve_pins(), pins: 6, pin_radius: 24.993 }.checked() fails :pins_overlap
  expect Sizes { ..twelve_pins(), pins: 6, pin_radius: 24.992 }.flaw() is none

  exact = Sizes { ..twelve_pins(), pins: 6, tolerances: all_within(0) }
  expect Sizes { ..exact, pin_radius: 25 }.flaw() == :pins_overlap
  expect Sizes { ..exact, pin_radius: 24.999_999 }.flaw() is none
}
