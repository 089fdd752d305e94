// Writes an outline as CSV, with nine decimal places.
import ./digits { nine_places, nine_places_limit }
import ./outline { Arc, Flank, Outline }

// The text is passed on in pieces of about this many bytes, so that it stays in the cache.
const piece_size = 64 * 1024

pub fn write_csv<E>(outline: Outline, add: fn([u8]) fails E) {
  endings = outline.flanks.map(Endings.of)
  var piece = copy "x_mm,y_mm,curvature_per_mm\n".bytes
  for arc in outline.arcs {
    for first in 0..arc.size by batch {
      add_lines(edit piece, outline, arc, endings[arc.flank], first, min(batch, arc.size - first))
      if piece.size >= piece_size {
        add(piece)
        piece.clear()
      }
    }
  }

  add(piece)
}

// Every lobe has the same curvatures, so the end of each line is written just once. They're `width`
// bytes apart, which is a multiple of 16.
data Endings { bytes: List<u8>, sizes: List<Int>, width: Int }

fn Endings.of(flank: Flank) -> Endings {
  texts = flank.curvatures.map(curvature => ",{curvature.to_fixed(9)}\n")
  sizes = texts.map(text => text.size)
  width = (sizes.max() else panic("a flank has points")).round_up(16)
  Endings { bytes: texts.map(text => text.pad_end(width)).join("").into_bytes(), sizes, width }
}

// This many lines are written at a time.
const batch = 64

// A coordinate of each of those lines, as `nine_places` gives it.
data Column { heads: [u64; batch], sizes: [u64; batch], tails: [u64; batch] }

inline fn Column.of(numbers: [F64; batch]) -> Column {
  var heads = [u64(0); batch], sizes = [u64(0); batch], tails = [u64(0); batch], too_long = 0
  for i in 0..batch {
    (head, tail) = nine_places(numbers[i])
    (heads[i], sizes[i], tails[i]) = (head.text, head.size, tail)
    too_long += Int(not (numbers[i].abs() <= nine_places_limit))
  }

  if too_long > 0 { panic("the limits on sizes keep an outline within 40 m") }
  Column { heads, sizes, tails }
}

// Writes at `at`, and returns where the number ends.
inline fn Column.write(self, i: Int, edit line: [u8], at: Int) -> Int {
  size = Int(@sizes[i] & 15)
  line.store_le64(at, @heads[i])
  line.store_le64(at + size, @tails[i])
  at + size + 8
}

// Two coordinates and a comma take less than this.
const places_width = 48

simd fn add_lines(
  edit out: List<u8>,
  outline: Outline,
  arc: Arc,
  endings: Endings,
  first: Int,
  count: Int,
) {
  require 0 <= count <= batch

  var xs = [0.0; batch], ys = [0.0; batch]
  for i in 0..count {
    place = outline.place(arc, first + i)
    (xs[i], ys[i]) = (place.x, place.y)
  }

  (x_column, y_column) = (Column.of(xs), Column.of(ys))
  var end = out.size
  out.grow_by(count * (places_width + endings.width), 0)
  for i in 0..count {
    edit line = out[end..end + places_width]
    comma = x_column.write(i, edit line, 0)
    line[comma] = ','
    end += y_column.write(i, edit line, comma + 1)

    ending = (first + i) * endings.width
    for at in 0..endings.width by 16 {
      out[end + at..][..16].copy_from(endings.bytes[ending + at..][..16])
    }

    end += endings.sizes[first + i]
  }

  out.truncate(end)
}
