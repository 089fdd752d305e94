import ./decimals { FewerPlaces }
import ./design { Sizes }
import ./grid { Grid }
import ./load { Duty }
import ./mesh { Mesh }
import ./plain { Contact, Errors, Reducer, every_error }
import ./samples {
  Miniature, Recipe, all_within, best_on, duty_for, expect_peaks_of, plain_cut, rounded_on, steel,
}

// The reducer looks as it began once the shaft has turned a pitch for each lobe.
fn every_position(mesh: Mesh) -> List<F64> {
  List.filled_by(mesh.shaft.pitch * mesh.design.lobes(), i => F64(i) / F64(mesh.shaft.angles()))
}

fn pins_at(assembly: Assembly, angle: Int) -> List<Pin> {
  pitch = assembly.shaft.pitch
  List.filled_by(assembly.shaft.pins, i => Pin.of(assembly, angle + i * pitch).after(angle / pitch))
}

fn compare_play(rounded: Rounded, combinations: [Errors]) {
  design = rounded.mesh.design
  var most = 0.0
  for errors in combinations {
    (reducer, cut) =
      (Reducer.of(design, rounded.outline.profile.change, errors), plain_cut(rounded, errors))
    for turns in every_position(rounded.mesh) { most = max(most, reducer.play_of(cut, turns)) }
  }

  if play_of(rounded) is some(play) {
    expect play.is_near(most, 1e-8)
  } else {
    expect most >= tau / F64(design.lobes())
  }
}

test "a file's play is the plain version's, over all 81 combinations" {
  set_time_limit(120s)
  rounded = Miniature.two_lobes.rounded(2)
  compare_play(rounded, every_error(rounded.mesh.design))
}

test "a file's play is the plain version's for other shapes, with the least metal" {
  set_time_limit(120s)
  rounded = each(Miniature.all).rounded(2)
  least = every_error(rounded.mesh.design).filter(each => each.pin < 0.0 and each.profile < 0.0)
  compare_play(rounded, least)
}

test "a file's play is that of measuring every pin at every angle" (
  recipe: Recipe,
  decimals: FewerPlaces,
) {
  set_time_limit(120s)
  rounded = recipe.with_pins_up_to(22).rounded(decimals) else return
  (mesh, lobes) = (rounded.mesh, rounded.mesh.design.lobes())
  [polygon, mirror] = Polygon.both_ways(rounded, -mesh.design.tolerances.excess())
  var most = 0.0
  for assembly in mesh.assemblies {
    for angle in 0..mesh.shaft.pitch * lobes {
      pins = pins_at(assembly, angle)
      forward = pins.map(pin => polygon.touch(pin).twist).min() else panic("there are pins")
      backward =
        pins.map(pin => mirror.touch(pin.mirrored()).twist).min() else panic("so there are")
      most = max(most, forward + backward)
    }
  }

  expect play_of(rounded) == if most < tau / F64(lobes) { some(most) } else { none }
}

test "a disc that nearly slips does so once it's rounded, as in the plain version" {
  set_time_limit(120s)
  (decimals, slips) = each((2, true), (3, true), (4, false))
  tolerances = all_within(0.0174)
  design = Sizes { pins: 30, ring_radius: 10, pin_radius: 0.5, offset: 0.07, tolerances }.checked()
  (mesh, grid) = (Mesh.new(design, 64), Grid { step: 0.001, steps: 100 })
  shrink = best_on(mesh, grid).best.profile.change.shrink.units / grid.step.units
  rounded = rounded_on(mesh, grid, shrink, decimals) else panic("it runs")
  expect (play_of(rounded) is none) == slips
  compare_play(rounded, [Errors { ring: 0.0174, pin: -0.0174, offset: -0.0174, profile: -0.0174 }])
}

fn compare_lobes(rounded: Rounded, duty: Duty, combinations: [Errors]) {
  var contacts = List<Contact>()
  for errors in combinations {
    reducer = Reducer.of(rounded.mesh.design, rounded.outline.profile.change, errors)
    cut = plain_cut(rounded, errors)
    for turns in every_position(rounded.mesh) {
      for direction in [1.0, -1.0] {
        contacts.append(reducer.contacts_of(cut, turns, direction, duty.torque, duty.stiffness))
      }
    }
  }

  sites = sites_of(rounded.mesh).filter(site => {
    (ring, offset) = (F64(site.assembly.ring_error), F64(site.assembly.offset_error))
    combinations.has(Errors {
      ring,
      pin: F64(site.pin_error),
      offset,
      profile: F64(site.profile_error),
    })
  })

  expect_peaks_of(contacts, greatest_peaks(sites, rounded, Rating { duty, face: steel }))
}

test "a file's load and stress are the plain version's, over all 81 combinations" {
  set_time_limit(120s)
  rounded = Miniature.two_lobes.rounded(2)
  compare_lobes(rounded, duty_for(rounded.mesh.design, 2), every_error(rounded.mesh.design))
}

test "a file's load and stress are the plain version's for other shapes, places and torques" {
  set_time_limit(120s)
  rounded = each(Miniature.all).rounded(each(2, 4))
  some_errors = every_error(rounded.mesh.design).chunks(27).map(errors => errors[0])
  compare_lobes(rounded, duty_for(rounded.mesh.design, each(1, 3)), some_errors)
}
