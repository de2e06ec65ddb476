// Plain matrix algebra: splitting a matrix into a transform's parts, and undoing one.

import vectors { Vec3, vec3 }
import extra/space { Affine, Mat3, Quat }
import ./in_place/check { tolerance }
import ./transform { Rotation, Shear, Transform }

// Each axis's largest part, which unlike its true length can't overflow.
pub fn lengths_of(axes: Mat3<F64>) -> Vec3<F64> {
  vec3(axes.x.max_abs_component(), axes.y.max_abs_component(), axes.z.max_abs_component())
}

// The direction nearest to `guess` that's at right angles to two others, either of which may be
// zero.
pub fn nearest_perpendicular(first: Vec3<F64>, second: Vec3<F64>, guess: Vec3<F64>) -> Vec3<F64> {
  (a, b, wanted) = (direction(first), direction(second), direction(guess))
  normal = a.cross(b)
  if normal != Vec3.zero() {
    return if normal.dot(wanted) < 0.0 { -normal } else { normal }
  }

  line = if a == Vec3.zero() { b } else { a }
  if line == Vec3.zero() { wanted } else { line.cross(wanted).cross(line) }
}

// Resizes a vector so that products with it can't overflow or vanish. Zero stays zero.
fn direction(vector: Vec3<F64>) -> Vec3<F64> {
  if vector == Vec3.zero() { vector } else { vector / vector.max_abs_component() }
}

// The rotation that aims the x axis, and then rolls about it to bring y as near as it can. An axis
// whose scale is negative is aimed the opposite way. One with no length gives an arbitrary angle.
pub fn aim(axes: Mat3<F64>, scale: Vec3<F64>) -> Quat<F64> {
  x_axis = if scale.x < 0.0 { -axes.x } else { axes.x }
  y_axis = if scale.y < 0.0 { -axes.y } else { axes.y }
  yaw = x_axis.y.atan2(x_axis.x)
  pitch = (-x_axis.z).atan2(x_axis.x.hypot(x_axis.y))
  aimed_y = Quat.from_euler(:zyx, yaw, pitch, 0.0).inverse().rotate(y_axis)
  Quat.from_euler(:zyx, yaw, pitch, aimed_y.z.atan2(aimed_y.y))
}

// Splits any matrix into a rotation, a scale and a shear (a QR decomposition), given a rotation
// that's aimed along its axes.
pub fn decompose(matrix: Affine<F64>, turn: Quat<F64>) -> Transform {
  rest = Mat3.from_quat(turn).transpose().times(matrix.linear)
  [x, y, z, w] = turn.parts

  Transform {
    position: matrix.at,
    rotation: Rotation { x, y, z, w },
    scale: vec3(rest.x.x, rest.y.y, rest.z.z),
    shear: Shear { xy: rest.y.x, xz: rest.z.x, yz: rest.z.y },
  }
}

// True if the matrix can be undone in every direction, to within the tolerance.
pub fn is_invertible(matrix: Mat3<F64>) -> Bool {
  // Most matrices have axes that are far from lying in a plane, and that's much quicker to test.
  directions = Mat3 {
    x: matrix.x / matrix.x.max_abs_component(),
    y: matrix.y / matrix.y.max_abs_component(),
    z: matrix.z / matrix.z.max_abs_component(),
  }

  directions.determinant().abs() > 1e-3 or Inverse.of(matrix) is not none
}

// Undoes a matrix one part at a time. Mat3.inverse goes by the determinant, which underflows for a
// tiny scale, and loses twice as many digits when two directions are squeezed.
pub type Inverse { turn_back: Mat3<F64>, scale: Vec3<F64>, shear: Shear }

// Returns none unless the matrix can be undone in every direction.
pub fn Inverse.of(matrix: Mat3<F64>) -> Inverse? {
  parts = decompose(Affine { linear: matrix, at: Vec3.zero() }, aim(matrix, vec3(1.0, 1.0, 1.0)))
  turn_back = Mat3.from_quat(try parts.rotation.normalized()).transpose()
  inverse = Inverse { turn_back, scale: parts.scale, shear: parts.shear }

  // Reaching a unit vector takes some multiple of each of the matrix's axes. If those have to be
  // huge and cancel out, the matrix is flat, even if their rounding happens to cancel out too.
  lengths = lengths_of(matrix)
  multiples = inverse.times(Mat3.identity())
  for column in [multiples.x, multiples.y, multiples.z] {
    if not (column.abs().dot(lengths) * F64.epsilon() <= tolerance) { return none }
  }

  inverse
}

pub fn Inverse.apply(self, vector: Vec3<F64>) -> Vec3<F64> {
  turned = @turn_back.apply(vector)
  z = turned.z / @scale.z
  y = (turned.y - @shear.yz * z) / @scale.y
  x = (turned.x - @shear.xy * y - @shear.xz * z) / @scale.x
  vec3(x, y, z)
}

pub fn Inverse.times(self, matrix: Mat3<F64>) -> Mat3<F64> {
  Mat3 { x: @apply(matrix.x), y: @apply(matrix.y), z: @apply(matrix.z) }
}
