import ./decimals { FewerPlaces }
import ./plain { Errors, Reducer, every_error }
import ./samples { Miniature, Recipe, millimeters, plain_cut }

// Compares each pin's touch with the plain version's, both ways, at one tested angle in `stride`.
fn compare_touches(rounded: Rounded, errors: Errors, stride: Int) {
  (design, shaft) = (rounded.mesh.design, rounded.mesh.shaft)
  assembly = rounded.mesh.assemblies.first_where(each => {
    F64(each.ring_error) == errors.ring and F64(each.offset_error) == errors.offset
  }) else panic("it's tested")

  [polygon, mirror] = Polygon.both_ways(rounded, millimeters(errors.pin + errors.profile))
  reducer = Reducer.of(design, rounded.outline.profile.change, errors)
  (cut, nearly_a_lobe) = (plain_cut(rounded, errors), 0.99 * tau / F64(design.lobes()))
  for angle in 0..shaft.pitch * design.lobes() by stride {
    for number in 0..shaft.pins {
      pin = Pin.of(assembly, angle - number * shaft.pitch).after(angle / shaft.pitch)
      center = reducer.center(F64(angle) / F64(shaft.angles()), number)
      for (found, direction) in [(polygon.touch(pin), 1.0), (mirror.touch(pin.mirrored()), -1.0)] {
        if cut.touch(center, direction) is some(plain) and plain.twist < nearly_a_lobe {
          expect found.twist.is_near(plain.twist, 1e-8)
          expect found.lever.is_near(plain.lever, 1e-5 * assembly.ring)
        } else {
          expect found.twist >= nearly_a_lobe
        }
      }
    }
  }
}

test "a pin touches a side or a corner where the plain version's does" {
  set_time_limit(120s)
  rounded = each(Miniature.all).rounded(each(2, 3, 6))
  for errors in every_error(rounded.mesh.design).chunks(10) {
    compare_touches(rounded, errors[0], 3)
  }
}

test "a pin touches any rounded disc where the plain version's does" (
  recipe: Recipe,
  decimals: FewerPlaces,
  combination: u8,
) {
  set_time_limit(120s)
  rounded = recipe.with_pins_up_to(10).rounded(decimals) else return
  compare_touches(rounded, every_error(rounded.mesh.design)[Int(combination) % 81], 17)
}
