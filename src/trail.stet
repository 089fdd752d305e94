// Lists the points of an SVG polyline or polygon, and leaves out each that's too close to the last
// one to be seen.
import vectors { vec2 }
import ./digits { Numbers, batch, two_places }
import ./plane { Vector }

// A step is too short if its square is below this, which is when its length is below 0.3 pixels.
const least_square = least_square_of(0.3)

fn least_square_of(length: F64) -> F64 {
  var square = length * length
  while square.sqrt() >= length { square = square.nextafter(0.0) }
  while square.sqrt() < length { square = square.nextafter(1.0) }
  square
}

pub type Trail {
  last: Vector = vec2(F64.infinity(), 0.0),  // This is the last point that wasn't left out.

  // These points are waiting to be written.
  xs: Numbers = [0.0; batch],
  ys: Numbers = [0.0; batch],
  waiting: Int = 0,
} where 0 <= waiting <= batch

pub fn Trail.new() -> Trail { Trail {} }

// The points are worked out this many at a time, by a loop that can be vectorized.
const stretch = 128

pub inline fn Trail.extend(edit self, edit out: List<u8>, count: Int, point: fn(Int) -> Vector) {
  var xs = [0.0; stretch], ys = [0.0; stretch]
  for first in 0..count by stretch {
    size = min(stretch, count - first)
    for i in 0..size {
      place = point(first + i)
      (xs[i], ys[i]) = (place.x, place.y)
    }

    @add(edit out, xs[..size], ys[..size])
  }
}

fn Trail.add(edit self, edit out: List<u8>, xs: [F64], ys: [F64]) {
  require ys.size == xs.size

  var last = @last, waiting = @waiting
  for i, x in xs {
    if (vec2(x, ys[i]) - last).length_squared() < least_square { continue }
    if waiting == batch {
      write_pairs(edit out, @xs, @ys, batch)
      waiting = 0
    }

    last = vec2(x, ys[i])
    (@xs[waiting], @ys[waiting]) = (last.x, last.y)
    waiting += 1
  }

  (@last, @waiting) = (last, waiting)
}

// Writes the points that are waiting, of which there are some unless the trail is empty.
pub fn Trail.finish(self, edit out: List<u8>) {
  if @waiting == 0 { return }
  write_pairs(edit out, @xs, @ys, @waiting)
  out.truncate(out.size - 1)
}

// As in "1.00,2.50 3.00,4.00 ".
simd fn write_pairs(edit out: List<u8>, xs: Numbers, ys: Numbers, count: Int) {
  require 0 <= count <= batch

  (some(lefts), some(rights)) = (two_places(xs, ','), two_places(ys, ' ')) else {
    for i in 0..count { out.extend("{xs[i].to_fixed(2)},{ys[i].to_fixed(2)} ") }
    return
  }

  var end = out.size
  out.grow_by(16 * count, 0)
  edit room = out[..]
  for i in 0..count {
    end = rights.write(i, edit room, lefts.write(i, edit room, end))
  }

  out.truncate(end)
}
