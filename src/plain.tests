// The plain version: the textbook's formulas, with trigonometry at every point and no use of
// symmetry. It shares no arithmetic with the program.
import ./design { Design }
import ./profile { Change }

pub data Spot { x: F64, y: F64 }

pub fn Spot.distance_to(self, other: Spot) -> F64 { (@x - other.x).hypot(@y - other.y) }

// The disc that rolls exactly inside `pins` pins of radius `roller`.
pub data Disc { pins: F64, ring: F64, roller: F64, offset: F64 }

// `error` is how far the cut outline stands outside the drawn one.
pub fn Disc.of(design: Design, change: Change, error: F64 = 0.0) -> Disc {
  Disc {
    pins: F64(design.pins),
    ring: F64(design.ring_radius) - F64(change.shrink),
    roller: F64(design.pin_radius) + F64(change.trim) - error,
    offset: F64(design.offset),
  }
}

// The outline goes round once as `t` runs from 0 to 2 pi.
pub fn Disc.at(self, t: F64) -> Spot {
  lag = (1.0 - @pins) * t
  contact = (lag.sin() / (@ring / (@offset * @pins) - lag.cos())).atan()
  Spot {
    x: @ring * t.cos() - @roller * (t + contact).cos() - @offset * (@pins * t).cos(),
    y: @ring * t.sin() - @roller * (t + contact).sin() - @offset * (@pins * t).sin(),
  }
}

// Returns whether the outline runs backward anywhere, compared with the path of the pins' centers.
pub fn Disc.runs_backward(self, samples: Int) -> Bool {
  path = Disc { ..self, roller: 0.0 }
  step = 6.283185307179586 / (@pins - 1.0) / F64(samples)
  for sample in 0..samples {
    t = F64(sample) * step
    (from, to) = (@at(t - 1e-7), @at(t + 1e-7))
    (path_from, path_to) = (path.at(t - 1e-7), path.at(t + 1e-7))
    along =
      (to.x - from.x) * (path_to.x - path_from.x) + (to.y - from.y) * (path_to.y - path_from.y)
    if along <= 0.0 { return true }
  }

  false
}

// Returns the curvature of a circle through three close points of the outline.
pub fn Disc.curvature(self, t: F64, step: F64) -> F64 {
  (a, b, c) = (@at(t - step), @at(t), @at(t + step))
  twice_area = (b.x - a.x) * (c.y - b.y) - (b.y - a.y) * (c.x - b.x)
  2.0 * twice_area / (a.distance_to(b) * b.distance_to(c) * a.distance_to(c))
}

// Returns the least value of `f` between `low` and `high`. It scans for dips, and narrows each.
fn least(low: F64, high: F64, f: fn(F64) -> F64) -> F64 {
  step = (high - low) / 120.0
  scan = List.filled_by(121, i => f(low + step * F64(i)))
  var best = F64.infinity()
  for i in 1..120 {
    if scan[i] > scan[i - 1] or scan[i] > scan[i + 1] { continue }
    var left = low + step * F64(i - 1), right = low + step * F64(i + 1)
    for _ in 0..60 {
      third = (right - left) / 3.0
      if f(left + third) < f(right - third) { right -= third } else { left += third }
    }

    best = min(best, f(left))
  }

  best
}

// Returns the distance from a spot to the nearest part of the outline.
pub fn Disc.distance_to(self, spot: Spot) -> F64 {
  bearing = spot.y.atan2(spot.x)
  pitch = 6.283185307179586 / (@pins - 1.0)
  least(bearing - pitch, bearing + pitch, t => @at(t).distance_to(spot))
}

// A disc in its ring of pins.
pub data Reducer { disc: Disc, ring: F64, pin_radius: F64, offset: F64 }

pub data Errors { ring: F64 = 0.0, pin: F64 = 0.0, offset: F64 = 0.0, profile: F64 = 0.0 }

pub fn Reducer.of(design: Design, change: Change, errors: Errors = Errors {}) -> Reducer {
  Reducer {
    disc: Disc.of(design, change, errors.profile),
    ring: F64(design.ring_radius) + errors.ring,
    pin_radius: F64(design.pin_radius) + errors.pin,
    offset: F64(design.offset) + errors.offset,
  }
}

// Every combination of each size as drawn, too small and too large.
pub fn every_error(design: Design) -> List<Errors> {
  List.filled_by(81, i => Errors {
    ring: F64(i % 3 - 1) * F64(design.tolerances.ring),
    pin: F64(i / 3 % 3 - 1) * F64(design.tolerances.pin),
    offset: F64(i / 9 % 3 - 1) * F64(design.tolerances.offset),
    profile: F64(i / 27 - 1) * F64(design.tolerances.profile),
  })
}

// `turns` is how far the shaft has gone counterclockwise, and `twist` is how many radians the disc
// is counterclockwise of where it ideally would be.
pub fn Reducer.gap(self, turns: F64, pin: Int, twist: F64 = 0.0) -> F64 {
  @disc.distance_to(@center(turns, pin, twist)) - @pin_radius
}

// Returns a pin's center, as seen from the disc.
pub fn Reducer.center(self, turns: F64, pin: Int, twist: F64 = 0.0) -> Spot {
  shaft = 6.283185307179586 * turns
  seat = 6.283185307179586 * F64(pin) / @disc.pins
  x = @ring * seat.cos() - @offset * shaft.cos()
  y = @ring * seat.sin() - @offset * shaft.sin()
  spin = twist - shaft / (@disc.pins - 1.0)
  Spot { x: x * spin.cos() + y * spin.sin(), y: y * spin.cos() - x * spin.sin() }
}

pub fn Reducer.least_gap(self, turns: F64, twist: F64 = 0.0) -> F64 {
  var gap = F64.infinity(), pin = 0
  while F64(pin) < @disc.pins {
    gap = min(gap, @gap(turns, pin, twist))
    pin += 1
  }

  gap
}

// Returns the first pin's least gap at any shaft angle at all. The gap changes fastest near the
// root, so the scan crowds there.
pub fn Reducer.least_gap_in_a_turn(self) -> F64 {
  least(-1.05, 1.05, u => @gap(u * u * u / 2.0, 0))
}

// Twists the disc each way until it meets a pin. No pin is further from the disc's center than the
// ring radius plus the offset, so a step of the gap over that can't pass through one.
pub fn Reducer.play(self, turns: F64) -> F64 {
  var play = 0.0
  for direction in [1.0, -1.0] {
    var twist = 0.0, gap = @least_gap(turns)
    while gap > 1e-8 {
      twist += gap / (@ring + @offset)
      gap = @least_gap(turns, direction * twist)
    }

    play += twist
  }

  play
}

// Where a pin first touches the disc, as the disc twists counterclockwise.
pub data Touch { twist: F64, lever: F64, curvature: F64 }

// Returns none if the pin passes over the tips.
fn Reducer.touch(self, turns: F64, pin: Int) -> Touch? {
  // A pin touches when its center is on this path. A twist takes it clockwise around the disc's
  // center, so it meets the flank that falls from the tip behind it to the root.
  path = Disc { ..@disc, roller: @disc.roller - @pin_radius }
  center = @center(turns, pin)
  (reach, bearing) = (center.x.hypot(center.y), center.y.atan2(center.x))
  lobe = 6.283185307179586 / (@disc.pins - 1.0)
  root = (bearing / lobe + 0.5).floor() * lobe
  if reach >= path.at(lobe / 2.0).distance_to(Spot { x: 0.0, y: 0.0 }) { return none }

  var high = root - lobe / 2.0, low = root
  for _ in 0..50 {
    middle = path.at((high + low) / 2.0)
    if middle.x.hypot(middle.y) > reach {
      high = (high + low) / 2.0
    } else {
      low = (high + low) / 2.0
    }
  }

  (met, spot) = (path.at(low), @disc.at(low))
  Touch {
    twist: (met.x * center.y - met.y * center.x).atan2(met.x * center.x + met.y * center.y),
    lever: (spot.x * met.y - spot.y * met.x).abs() / @pin_radius,
    curvature: @disc.curvature(low, lobe * 1e-4),
  }
}

// The force is in newtons, and the curvatures are the pin's and the outline's together.
pub data Contact { force: F64, curvatures: F64 }

// Twists the disc until its springs hold the torque. That's in N m, and the stiffness in N/um.
pub fn Reducer.contacts(self, turns: F64, torque: F64, stiffness: F64) -> List<Contact> {
  pins = @disc.pins.to_int() else panic("it's a whole number")
  touches = List.filled_by(pins, pin => @touch(turns, pin)).filter_map(touch => touch)
  @contacts_at(touches, torque, stiffness)
}

fn Reducer.contacts_at(self, touches: [Touch], torque: F64, stiffness: F64) -> List<Contact> {
  var short = 0.0, far = 1.0
  while torque_at(far, touches, stiffness) < torque { far *= 2.0 }
  for _ in 0..80 {
    middle = (short + far) / 2.0
    if torque_at(middle, touches, stiffness) < torque { short = middle } else { far = middle }
  }

  touches.map(touch => Contact {
    force: touch.force(far, stiffness),
    curvatures: 1.0 / @pin_radius + touch.curvature,
  })
}

fn Touch.force(self, twist: F64, stiffness: F64) -> F64 {
  stiffness * 1000.0 * @lever * max(twist - @twist, 0.0)
}

fn torque_at(twist: F64, touches: [Touch], stiffness: F64) -> F64 {
  touches.sum(touch => touch.force(twist, stiffness) * touch.lever / 1000.0)
}

// In megapascals, for a width in millimeters and a modulus in gigapascals.
pub fn Contact.stress(self, width: F64, modulus: F64) -> F64 {
  pascals = @force * (modulus * 1e9) * (@curvatures * 1e3) / (3.141592653589793 * width * 1e-3)
  pascals.sqrt() / 1e6
}

// A disc that's cut from a file, whose last corner is its first. A pin touches it when the pin's
// center is `reach` outside it.
pub data Cut { corners: List<Spot>, reach: F64 }

// Returns how far a spot is outside the polygon. It's negative inside.
fn Cut.height_of(self, spot: Spot) -> F64 {
  var nearest = F64.infinity(), is_inside = false
  for i in 1..@corners.size {
    (a, b) = (@corners[i - 1], @corners[i])
    (x, y) = (b.x - a.x, b.y - a.y)
    share = (((spot.x - a.x) * x + (spot.y - a.y) * y) / (x * x + y * y)).clamp(0.0, 1.0)
    nearest = min(nearest, (a.x + share * x - spot.x).powi(2) + (a.y + share * y - spot.y).powi(2))
    if (a.y > spot.y) != (b.y > spot.y) and spot.x < a.x + (spot.y - a.y) / y * x {
      is_inside = not is_inside
    }
  }

  if is_inside { -nearest.sqrt() } else { nearest.sqrt() }
}

// Returns each bearing at which a center that's this far out is `reach` from a corner, or from a
// side's face, with the lever there.
fn Cut.crossings(self, radius: F64) -> List<(F64, F64)> {
  var crossings = List<(F64, F64)>()
  for i in 1..@corners.size {
    (a, b) = (@corners[i - 1], @corners[i])
    (far, length) = (a.x.hypot(a.y), a.distance_to(b))
    if (far - radius).abs() > @reach.abs() + length { continue }

    (corner, facing) = (a.y.atan2(a.x), (a.x - b.x).atan2(b.y - a.y))
    around = ((radius * radius + far * far - @reach * @reach) / (2.0 * radius * far)).acos()
    across = ((far * (corner - facing).cos() + @reach) / radius).acos()
    for sign in [1.0, -1.0] {
      if not around.is_nan() {
        crossings.push((corner + sign * around, radius * far * around.sin() / @reach.abs()))
      }

      if 0.0 <= radius * (sign * across).sin() - far * (corner - facing).sin() <= length {
        crossings.push((facing + sign * across, radius * across.sin()))
      }
    }
  }

  crossings
}

// Carries a pin's center all the way round the disc, counterclockwise if `direction` is 1.
pub fn Cut.touch(self, center: Spot, direction: F64) -> Touch? {
  (radius, start) = (center.x.hypot(center.y), center.y.atan2(center.x))
  touches = @crossings(radius).map(((bearing, lever)) => {
    turns = direction * (bearing - start) / 6.283185307179586
    Touch { twist: 6.283185307179586 * (turns - turns.floor()), lever, curvature: 0.0 }
  })

  touches.sorted_by(touch => touch.twist).first_where(touch => {
    bearing = start + direction * touch.twist
    spot = Spot { x: radius * bearing.cos(), y: radius * bearing.sin() }
    @height_of(spot) < @reach + 1e-11 * radius
  })
}

// Returns the touch of each pin that meets the cut disc within a lobe.
pub fn Reducer.touches_of(self, cut: Cut, turns: F64, direction: F64) -> List<(Int, Touch)> {
  pins = @disc.pins.to_int() else panic("it's a whole number")
  List.filled_by(pins, pin => pin).filter_map(pin => {
    touch = try cut.touch(@center(turns, pin), direction)
    if touch.twist < @lobe() { (pin, touch) } else { none }
  })
}

pub fn Reducer.lobe(self) -> F64 { 6.283185307179586 / (@disc.pins - 1.0) }

pub fn Reducer.play_of(self, cut: Cut, turns: F64) -> F64 {
  [1.0, -1.0][..].sum(direction => {
    @touches_of(cut, turns, direction).map(((_, touch)) => touch.twist).min() else F64.infinity()
  })
}

// The curvature is that of the pin's touch on the exact disc, or the tip's if it has none.
pub fn Reducer.contacts_of(
  self,
  cut: Cut,
  turns: F64,
  direction: F64,
  torque: F64,
  stiffness: F64,
) -> List<Contact> {
  at_tip = @disc.curvature(@lobe() / 2.0, @lobe() * 1e-4)
  touches = @touches_of(cut, turns, direction).map(((pin, touch)) => {
    // The exact disc's touch is the same either way.
    Touch { ..touch, curvature: @touch(turns, pin)?.curvature else at_tip }
  })

  @contacts_at(touches, torque, stiffness)
}
