// Points and turns in the plane.
import vectors { Vec2, vec2 }

pub type Vector = Vec2<F64>

pub fn unit(angle: F64) -> Vector { vec2(angle.cos(), angle.sin()) }

// Turns `point` counterclockwise through the angle of the unit vector `turn`.
pub inline fn turned(point: Vector, turn: Vector) -> Vector {
  vec2(point.x.mul_add(turn.x, -point.y * turn.y), point.x.mul_add(turn.y, point.y * turn.x))
}

pub inline fn mirrored(point: Vector) -> Vector { vec2(point.x, -point.y) }

// A list of vectors, with a list for each coordinate so that loops over it can be vectorized.
pub data Vectors { xs: List<F64>, ys: List<F64> } where xs.size == ys.size

pub fn Vectors.of(items: [Vector]) -> Vectors {
  Vectors { xs: items.map(item => item.x), ys: items.map(item => item.y) }
}

pub inline fn Vectors.zeros(size: Size) -> Vectors {
  Vectors { xs: List.filled(size, 0.0), ys: List.filled(size, 0.0) }
}

pub fn Vectors.joined(parts: [Vectors]) -> Vectors {
  var xs = List<F64>(), ys = List<F64>()
  for part in parts {
    xs.extend(part.xs)
    ys.extend(part.ys)
  }

  Vectors { xs, ys }
}

pub inline fn Vectors.size(self) -> Size { @xs.size }
pub inline fn Vectors.at(self, i: Int) -> Vector { vec2(@xs[i], @ys[i]) }

pub inline fn Vectors.set(edit self, i: Int, item: Vector) {
  @xs[i] = item.x
  @ys[i] = item.y
}
