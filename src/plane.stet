// Points and turns in the plane.
import vectors { Vec2, vec2 }

pub type Vector = Vec2<F64>

pub fn unit(angle: F64) -> Vector { vec2(angle.cos(), angle.sin()) }

// Turns `point` counterclockwise through the angle of the unit vector `turn`.
pub inline fn turned(point: Vector, turn: Vector) -> Vector {
  vec2(point.x.mul_add(turn.x, -point.y * turn.y), point.x.mul_add(turn.y, point.y * turn.x))
}

pub inline fn mirrored(point: Vector) -> Vector { vec2(point.x, -point.y) }

// A list of vectors, with a list for each coordinate so that loops over it can be vectorized.
pub data Vectors { xs: List<F64>, ys: List<F64> } where xs.size == ys.size

pub fn Vectors.of(items: [Vector]) -> Vectors {
  Vectors { xs: items.map(item => item.x), ys: items.map(item => item.y) }
}

pub inline fn Vectors.zeros(size: Size) -> Vectors {
  Vectors { xs: List.filled(size, 0.0), ys: List.filled(size, 0.0) }
}

pub fn Vectors.extend(edit self, more: Vectors) {
  claim @xs.size == old @xs.size + more.xs.size
  claim every i in 0..old @xs.size { identical(@at(i), (old self).at(i)) }
  claim every i in old @xs.size..@xs.size { identical(@at(i), more.at(i - old @xs.size)) }

  Vectors { xs, ys } = replace(edit self, Vectors.zeros(0))
  self = Vectors { xs: xs + more.xs, ys: ys + more.ys }
}

pub inline fn Vectors.size(self) -> Size { @xs.size }
pub inline fn Vectors.at(self, i: Int) -> Vector { vec2(@xs[i], @ys[i]) }

pub inline fn Vectors.set(edit self, i: Int, item: Vector) {
  @xs[i] = item.x
  @ys[i] = item.y
}
