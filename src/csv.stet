// Writes an outline as CSV, with nine decimal places or as it was rounded.
import vectors { vec2 }
import ./decimals { FewerPlaces }
import ./digits { batch, nine_places }
import ./outline { Arc, Flank, Outline, arc_points, fits, points_of }
import ./plane { Vector }
import ./rounding { Node, Rounded }

const header = "x_mm,y_mm,curvature_per_mm\n"

// The text is passed on in pieces of about this many bytes, so that it stays in the cache.
const piece_size = 64 * 1024

// The result is only for the claim. It's the point on each line, in order.
pub fn write_csv<E>(outline: Outline, add: fn([u8]) fails E) -> ProofOnly<List<Vector>> {
  claim if succeeds { identical(result[..], outline.points()) }

  endings = outline.flanks.map(Endings.of)
  var piece = copy header.bytes
  piece.reserve(piece_size + batch * (places_width + ending_width) + ending_width)
  spec var written = List<Vector>()
  for done, arc in outline.arcs {
    spec before = points_of(outline.flanks, outline.arcs[..done])

    invariant identical(written[..], before)

    spec points = arc_points(outline.flanks, arc)
    for first in 0..arc.size by batch {
      invariant identical(written[..], before + points[..min(first, arc.size)])

      count = min(batch, arc.size - first)
      _lines = add_lines(edit piece, outline, arc, endings[arc.flank], first, count)
      spec written += _lines
      if piece.size >= piece_size {
        add(piece)
        piece.clear()
      }
    }
  }

  add(piece)
  proof_only(written)
}

// A line is copied in blocks of these sizes, whose spare bytes the next line writes over. A
// curvature is below 1e36, since the smallest length is a nanometer and the floats have 16 digits.
const places_width = 48
const ending_width = 64

// Every lobe has the same curvatures, so the end of each line is written just once.
data Endings { bytes: List<u8>, starts: List<Int> }

fn Endings.of(flank: Flank) -> Endings {
  var text = "", starts: List<Int> = [0]
  for curvature in flank.curvatures {
    text.add(",{curvature_text(curvature)}\n")
    if text.size - starts[starts.size - 1] > ending_width { panic("a curvature fits its block") }
    starts.push(text.size)
  }

  var bytes = text.into_bytes()
  bytes.grow_by(ending_width, 0)
  Endings { bytes, starts }
}

simd fn add_lines(
  edit out: List<u8>,
  outline: Outline,
  arc: Arc,
  endings: Endings,
  first: Int,
  count: Int,
) -> ProofOnly<List<Vector>> {
  require 0 <= count <= batch
  proved require fits(outline.flanks, arc), 0 <= first <= arc.size - count
  claim identical(result[..], arc_points(outline.flanks, arc)[first..first + count])

  var xs = [0.0; batch], ys = [0.0; batch]
  for i in 0..count {
    invariant every each in 0..i {
      identical(vec2(xs[each], ys[each]), outline.place(arc, first + each))
    }

    place = outline.place(arc, first + i)
    (xs[i], ys[i]) = (place.x, place.y)
  }

  (x_heads, x_tails) = nine_places(xs) else panic("the limits on sizes keep an outline within 40 m")
  (y_heads, y_tails) = nine_places(ys) else panic("the limits on sizes keep an outline within 40 m")
  starts = endings.starts[first..=first + count]
  var end = out.size
  out.grow_by(count * places_width + starts[count] - starts[0] + ending_width, 0)
  edit room = out[..]
  for i in 0..count {
    edit line = room[end..end + places_width + ending_width]
    x_tail = x_heads.write(i, edit line, 0)
    line.store_le64(x_tail, x_tails[i])
    line[x_tail + 8] = ','
    y_tail = y_heads.write(i, edit line, x_tail + 9)
    line.store_le64(y_tail, y_tails[i])
    line[y_tail + 8..][..ending_width].copy_from(endings.bytes[starts[i]..starts[i] + ending_width])
    end += y_tail + 8 + (starts[i + 1] - starts[i])
  }

  out.truncate(end)
  proof_only(range_list(0, count).map(i => vec2(xs.get(i) else 0.0, ys.get(i) else 0.0)))
}

// Leaves out a line that wouldn't move from the one before it. The result is only for the claims.
// It's the node on each line, in order.
pub fn write_rounded<E>(rounded: Rounded, add: fn([u8]) fails E) -> ProofOnly<List<Node>> {
  claim if succeeds { result[..] == rounded.nodes.deduped() }
  claim if succeeds {
    every at in 1..result.size { result[at] != result[at - 1] }
  }

  (outline, nodes) = (rounded.outline, rounded.nodes)
  curvatures = outline.arcs.flat_map(arc => copy outline.flanks[arc.flank].curvatures[..arc.size])
  var piece: Text = header
  spec var written = List<Node>()
  for at, node in nodes {
    if at > 0 and node == nodes[at - 1] { continue }
    piece.add(line_of(node, rounded.decimals, curvatures[at]))
    spec written += [node]
    if piece.size >= piece_size {
      add(piece)
      piece.clear()
    }
  }

  add(piece)
  proof_only(written)
}

fn line_of(node: Node, decimals: FewerPlaces, curvature: F64) -> Text {
  "{coordinate(node.x, decimals)},{coordinate(node.y, decimals)},{curvature_text(curvature)}\n"
}

fn curvature_text(curvature: F64) -> Text {
  digits = curvature.to_fixed(9)
  if digits == "-0.000000000" { "0.000000000" } else { digits }
}

fn coordinate(units: Int, decimals: FewerPlaces) -> Text {
  claim result.size > decimals + 1 and result[result.size - decimals - 1] == '.'
  claim every at in result.size - decimals..result.size { '0' <= result[at] <= '9' }
  claim (result[0] == '-') == (units < 0)

  (size, one) = (units.abs(), 10.pow(decimals))
  "{if units < 0 { "-" } else { "" }}{size / one}.{(size % one).zero_pad(decimals)}"
}
