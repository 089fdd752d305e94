// Lists the points of an SVG polyline or polygon, and leaves out each that's too close to the last
// one to be seen.
import vectors { vec2 }
import ./digits { two_places, two_places_limit }
import ./plane { Vector }

// A step is too short if its square is below this, which is when its length is below 0.3 pixels.
const least_square = least_square_of(0.3)

fn least_square_of(length: F64) -> F64 {
  var square = length * length
  while square.sqrt() >= length { square = square.nextafter(0.0) }
  while square.sqrt() < length { square = square.nextafter(1.0) }
  square
}

// This many points are handled at a time.
const batch = 256

// `last` is the last point that was listed.
pub type Trail { last: Vector? }

pub fn Trail.new() -> Trail { Trail { last: none } }

pub inline fn Trail.extend(edit self, edit out: List<u8>, count: Int, point: fn(Int) -> Vector) {
  var xs = [0.0; batch], ys = [0.0; batch]
  for first in 0..count by batch {
    size = min(batch, count - first)
    for i in 0..size {
      place = point(first + i)
      (xs[i], ys[i]) = (place.x, place.y)
    }

    @add(edit out, xs[..size], ys[..size])
  }
}

simd fn Trail.add(edit self, edit out: List<u8>, xs: [F64], ys: [F64]) {
  require xs.size <= batch, ys.size == xs.size

  var numbers = [0.0; 2 * batch], count = 0
  var last = @last else vec2(F64.infinity(), 0.0)
  for i, x in xs {
    if (vec2(x, ys[i]) - last).length_squared() < least_square { continue }
    last = vec2(x, ys[i])
    (numbers[count], numbers[count + 1]) = (last.x, last.y)
    count += 2
  }

  if count == 0 { return }
  if @last is not none { out.push(' ') }
  @last = last
  write_pairs(edit out, numbers[..count])
}

// As in "1.00,2.50 3.00,4.00".
inline fn write_pairs(edit out: List<u8>, numbers: [F64]) {
  require numbers.size <= 2 * batch

  var texts = [u64(0); 2 * batch], sizes = [u64(0); 2 * batch], off_page = 0
  for i, number in numbers {
    word = two_places(number, if i % 2 == 0 { ',' } else { ' ' })
    (texts[i], sizes[i]) = (word.text, word.size)
    off_page += Int(not (0.0 <= number <= two_places_limit))
  }

  if off_page > 0 {
    out.extend(
      numbers.chunks(2).map(pair => "{pair[0].to_fixed(2)},{pair[1].to_fixed(2)}").join(" ")
    )
    return
  }

  var end = out.size
  out.grow_by(8 * numbers.size, 0)
  for i in 0..numbers.size {
    out.store_le64(end, texts[i])
    end += Int(sizes[i] & 15)
  }

  out.truncate(end - 1)
}
