// Rounds an outline to fewer decimal places, so that the disc that's cut from it still runs.
//
// The last place can be a hundred times the gap, so rounding to the nearest would bind. Each point
// goes to a corner of the square that it's in, and to one in the metal wherever that will do.
import vectors { vec2 }
import ./decimals { FewerPlaces, TooFewPlaces }
import ./design { Millimeters }
import ./mesh { Mesh }
import ./outline { Outline, lobes_in, max_sag, reaches }
import ./plane { Vector }
import ./side { Side, meets_itself }

// A point that can be written. Its coordinates count units of the last place.
pub data Node { x: Int, y: Int }

// There's a node for each of the outline's points, so neighbors can be the same.
pub type Rounded {
  pub readonly mesh: Mesh,
  pub readonly outline: Outline,
  pub readonly decimals: FewerPlaces,
  pub readonly nodes: List<Node>,
}
  claim @nodes.size == @outline.points().size
  claim every at, node in @nodes { node.is_near(@outline.points()[at], @decimals) }
  // It closes, has the profile's lobes, and doesn't meet itself.
  claim @nodes.size > 1 and @nodes[0] == @nodes[@nodes.size - 1]
  claim lobes_in(places_of(@nodes, @decimals), @outline.profile) == @outline.profile.track.lobes
  claim not folds(@nodes)
  // Every move has passed the check against the pins.
  claim Course.of(@mesh, @outline, @decimals).is_cleared_by(@nodes)

// It's less than a unit from the point's nine places, in x and in y.
spec fn Node.is_near(self, point: Vector, decimals: FewerPlaces) -> Bool {
  unit = 10.pow(9 - decimals)
  (@x * unit - billionths(point.x)).abs() < unit and (@y * unit - billionths(point.y)).abs() < unit
}

spec fn places_of(nodes: [Node], decimals: FewerPlaces) -> [Vector] {
  nodes.map(node => node.place(decimals))
}

// Fails if no rounding is found that closes, keeps the lobes, and meets neither itself nor a pin.
pub fn Rounded.of(mesh: Mesh, outline: Outline, decimals: FewerPlaces) -> Rounded {
  claim if succeeds {
    identical(result.mesh, mesh) and identical(result.outline, outline)
  }

  claim if succeeds { result.decimals == decimals }

  course = Course.of(mesh, outline, decimals)
  nodes = course.follow() else fail TooFewPlaces { decimals, harm: :misshapen }
  if not course.is_cleared_by(nodes) { panic("no move is taken that binds") }
  if count_lobes(nodes, outline, decimals) != outline.profile.track.lobes or folds(nodes) {
    fail TooFewPlaces { decimals, harm: :misshapen }
  }

  Rounded { mesh, outline, decimals, nodes }
}

pub fn Rounded.places(self) -> List<Vector> { @nodes.map(node => node.place(@decimals)) }

// A point moves by less than a unit of the last place in x and in y, and so by less than the square
// root of 2 in all. This is a round figure above that, for a unit of one millimeter.
const most_moved: Millimeters = 1.5

// No part of it is further than this from the true curve. The points move, and the exact sides
// stray by `max_sag`.
pub fn Rounded.greatest_stray(self) -> Millimeters {
  most_moved.div(10.pow(@decimals), :ceiling)
    + (Millimeters.from_float(max_sag, :ceiling) else panic("it's small"))
}

fn count_lobes(nodes: [Node], outline: Outline, decimals: FewerPlaces) -> Int {
  claim result == lobes_in(places_of(nodes, decimals), outline.profile)

  middle = outline.profile.middle_radius()
  var lobes = 0
  for i in 1..nodes.size {
    (from, to) = (nodes[i - 1].place(decimals), nodes[i].place(decimals))
    if reaches(to, middle) and not reaches(from, middle) { lobes += 1 }
  }

  lobes
}

fn folds(nodes: [Node]) -> Bool {
  var corners = nodes.map(node => vec2(F64(node.x), F64(node.y)))
  corners.dedup()
  meets_itself(corners)
}

fn Node.place(self, decimals: FewerPlaces) -> Vector {
  units = F64(10.pow(decimals))
  vec2(F64(@x) / units, F64(@y) / units)
}

// Returns the units below and above a length. Going by its nine places leaves a round one as it is.
fn units_around(length: F64, decimals: FewerPlaces) -> (Int, Int) {
  (digits, unit) = (billionths(length), 10.pow(9 - decimals))
  (digits.floor_div(unit), digits.ceil_div(unit))
}

fn billionths(length: F64) -> Int {
  (length * 1e9).round().to_int() else panic("the limits on sizes keep an outline within 40 m")
}

// A node that's no further than this outside the exact outline adds no metal to speak of. That lets
// six places and more go to the nearest.
const leeway = 0.000_001

// A move keeps within 70 degrees of the exact side, so that the outline doesn't double back.
const least_cosine = 0.34

// The exact outline, which the nodes have to follow. Its side `at` ends at point `at`.
data Course {
  mesh: Mesh,
  decimals: FewerPlaces,
  places: List<Vector>,
  middle: F64,  // This is the radius that's halfway between the roots and the tips.

  // It's true for each side of a lobe that can be rounded in any way that adds no metal.
  has_room: List<Bool>,
}

fn Course.of(mesh: Mesh, outline: Outline, decimals: FewerPlaces) -> Course {
  claim identical(result.places[..], outline.points()), result.decimals == decimals

  places = outline.places()
  move = F64(most_moved) / F64(10.pow(decimals))
  has_room = List.filled_by((places.size - 1) / outline.profile.track.lobes, i => {
    leaves_room(mesh, Side { from: places[i], to: places[i + 1] }, move)
  })

  Course { mesh, decimals, places, middle: outline.profile.middle_radius(), has_room }
}

// Checks a thick side that covers all that's within one `move` of this one, and adds no metal to
// it.
fn leaves_room(mesh: Mesh, side: Side, move: F64) -> Bool {
  along = (side.to - side.from).normalize()?.scale(move) else return false
  inward = vec2(-along.y, along.x)
  core = Side { from: side.from - along + inward, to: side.to + along + inward }
  core.clears_the_pins(mesh, move + 2.0 * leeway)
}

// Takes the best node that each point allows, and backs out of any that leads nowhere.
fn Course.follow(self) -> List<Node>? {
  claim if result is some(nodes) {
    nodes.size == @places.size
      and nodes[0] == nodes[nodes.size - 1]
      and every at, node in nodes { node.is_near(@places[at], @decimals) }
  }

  start = @choices(0)[0]
  var nodes: List<Node> = [start], dead_ends = Set<(Int, Node)>()
  while nodes.size < @places.size {
    invariant nodes.size <= @places.size
    invariant every at, node in nodes { node.is_near(@places[at], @decimals) }
    invariant if nodes.size > 0 { nodes[0] == start }
    invariant if nodes.size == @places.size { nodes.last() == start }

    (at, from) = (nodes.size, try nodes.last())
    choices = @choices(at)
    next = choices.first_where(
      to => not dead_ends.has((at, to))
        and (at < @places.size - 1 or to == start)
        and (to == from or @keeps_the_shape(at, from, to))
        and @is_clear(at, from, to)
    )
    if next is some(to) {
      nodes.push(to)
    } else {
      dead_ends.add((at - 1, from))
      _ = nodes.pop()
    }
  }

  nodes
}

// Returns the corners of a point's square: those that add no metal first, and then the nearest.
fn Course.choices(self, at: Int) -> List<Node> {
  claim every node in result { node.is_near(@places[at], @decimals) }

  exact = @places[at]
  ((left, right), (bottom, top)) =
    (units_around(exact.x, @decimals), units_around(exact.y, @decimals))
  var corners = List<Node>()
  for (x, y) in [(left, bottom), (left, top), (right, bottom), (right, top)] {
    corners.push_unique(Node { x, y })
  }

  (before, after) = (@side(max(at, 1)), @side(min(at + 1, @places.size - 1)))
  corners.sorted_by(node => {
    place = node.place(@decimals)
    (adds_metal(before, place) or adds_metal(after, place), (place - exact).length_squared())
  })
}

fn Course.side(self, at: Int) -> Side { Side { from: @places[at - 1], to: @places[at] } }

fn adds_metal(exact: Side, place: Vector) -> Bool { not (exact.height_of(place) <= leeway) }

fn Course.keeps_the_shape(self, at: Int, from: Node, to: Node) -> Bool {
  (exact, side) = (@side(at), Side { from: from.place(@decimals), to: to.place(@decimals) })
  goes_along(side, exact) and @adds_no_lobe(side, exact)
}

fn goes_along(side: Side, exact: Side) -> Bool {
  (move, along) = (side.to - side.from, exact.to - exact.from)
  move.dot(along) > least_cosine * move.length() * along.length()
}

// It crosses the middle circle only in the direction that the flank does.
fn Course.adds_no_lobe(self, side: Side, exact: Side) -> Bool {
  (was_high, is_high) = (reaches(side.from, @middle), reaches(side.to, @middle))
  is_high == was_high or is_high == (exact.to.length_squared() > exact.from.length_squared())
}

fn Course.is_cleared_by(self, nodes: [Node]) -> Bool {
  for at in 1..nodes.size {
    if not @is_clear(at, nodes[at - 1], nodes[at]) { return false }
  }

  true
}

// Every lobe has the same room, so few sides need a check of their own. One that does has to leave
// the gap that the profile itself always has.
fn Course.is_clear(self, at: Int, from: Node, to: Node) -> Bool {
  if to == from { return true }
  side = Side { from: from.place(@decimals), to: to.place(@decimals) }
  stays_inside = not adds_metal(@side(at), side.from) and not adds_metal(@side(at), side.to)
  (stays_inside and @has_room[(at - 1) % @has_room.size]) or side.clears_the_pins(@mesh, max_sag)
}
