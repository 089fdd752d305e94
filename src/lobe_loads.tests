import ./contact { endless }
import ./decimals { FewerPlaces }
import ./samples { Recipe, duty_for }
import ./worst { sites_of }
import ./written { play_of }

test "the forces are those of measuring every pin, on any disc" (
  recipe: Recipe,
  decimals: FewerPlaces,
  softness: u8,
  pick: u16,
) {
  set_time_limit(120s)
  rounded = recipe.with_pins_up_to(22).rounded(decimals) else return
  if play_of(rounded) is none { return }
  (sites, duty) = (sites_of(rounded.mesh), duty_for(rounded.mesh.design, softness))
  site = sites[Int(pick) % sites.size]
  polygons = Polygon.both_ways(rounded, site.excess())
  all = forces_at(site, rounded, polygons, duty, endless)
  most = all.max() else panic("there are pins")
  for at, force in forces_at(site, rounded, polygons, duty, 0.0) {
    expect force.is_near(all[at], 1e-9 * most)
  }
}
