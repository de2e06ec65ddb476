// Finds the transform that keeps a node where it is in the world, under another parent.

import vectors { Vec3, vec3 }
import extra/space { Affine, Mat3, Quat }
import ./flat_axes { FlatAxes }
import ./transform { Rotation, Shear, Transform }

// How far rounding may move a node, as a fraction of the lengths that are involved.
const tolerance = 1e-9

// A shear up to this fraction of its axis is taken for rounding error. It's far below the
// tolerance, since a descendant may magnify what's dropped.
const least_shear = 1e-12

// What NOTES.md means by "within rounding". An axis that's no longer than its part of `noise` may
// become zero instead. It shares nothing with the code's own check, so that a slip there can't
// change it too.
pub spec fn stays_still(
  before: Affine<F64>,
  after: Affine<F64>,
  parent: Affine<F64>,
  noise: Vec3<F64>,
) -> Bool {
  opaque
  distance = max(before.at.max_abs_component(), parent.at.max_abs_component())
  (from, to) = (before.linear, after.linear)
  moves_a_billionth(before.at, after.at, distance)
    and axis_stays(from.x, to.x, noise.x)
    and axis_stays(from.y, to.y, noise.y)
    and axis_stays(from.z, to.z, noise.z)
}

spec fn axis_stays(from: Vec3<F64>, to: Vec3<F64>, noise: F64) -> Bool {
  length = from.max_abs_component()
  moves_a_billionth(from, to, length) or (length <= noise and to == Vec3.zero())
}

spec fn moves_a_billionth(from: Vec3<F64>, to: Vec3<F64>, length: F64) -> Bool {
  most = 1e-9 * length + F64.smallest_normal()
  (to.x - from.x).abs() <= most and (to.y - from.y).abs() <= most and (to.z - from.z).abs() <= most
}

// What a node's matrix in the world doesn't say about how it lies there.
pub data Stance {
  // Its own scale. A mirror image can be written in several ways, so x and y keep their signs.
  scale: Vec3<F64>,
  // Its axes in the world with 1 for each zero in its own scale, which its rotation goes by. One
  // that an ancestor has flattened is exactly zero, and goes by `solid` instead.
  directions: Mat3<F64>,
  // The same if its ancestors weren't flat either.
  solid: Mat3<F64> = Mat3.identity(),
  // The axes that become zero, if they're no longer than `noise`.
  flat: FlatAxes = FlatAxes {},
  noise: Vec3<F64> = Vec3.zero(),
}

// Returns the transform that puts a node at `world` when it's under `parent`, or none if the parent
// can't be inverted accurately enough for that.
pub fn transform_under(parent: Affine<F64>, world: Affine<F64>, stance: Stance) -> Transform? {
  claim if result is some(local) {
    local.is_valid() and stays_still(world, parent.times(local.matrix()), parent, stance.noise)
  }

  Stance { scale, flat, noise, .. } = stance
  inverse = try Inverse.of(parent.linear)
  at = inverse.apply(world.at - parent.at)
  cleared = Affine { linear: inverse.times(flat.cleared(world.linear, noise)), at }
  directions = filled(inverse.times(stance.directions), inverse.times(stance.solid))
  tidy = tidied(decompose(cleared, aim(directions, scale)), scale)
  if if_still(tidy, parent, world, noise) is some(local) { return local }

  // Extreme scales can spoil the tidy answer, and that's no reason to refuse the parent.
  linear = inverse.times(world.linear)
  if_still(decompose(Affine { linear, at }, aim(linear, scale)), parent, world, noise)
}

// Gives a direction to an x or a y axis that's zero. It's square to the other axes, so that they
// need no shear for it, and otherwise as near as can be to the one in `solid`.
fn filled(axes: Mat3<F64>, solid: Mat3<F64>) -> Mat3<F64> {
  x = if axes.x == Vec3.zero() { square_to(axes.y, axes.z, solid.x) } else { axes.x }
  y = if axes.y == Vec3.zero() { square_to(x, axes.z, solid.y) } else { axes.y }
  Mat3 { ..axes, x, y }
}

// The direction nearest to `guess` that's square to two others, either of which may be zero.
fn square_to(first: Vec3<F64>, second: Vec3<F64>, guess: Vec3<F64>) -> Vec3<F64> {
  (a, b, wanted) = (direction(first), direction(second), direction(guess))
  normal = a.cross(b)
  if normal != Vec3.zero() {
    return if normal.dot(wanted) < 0.0 { -normal } else { normal }
  }

  line = if a == Vec3.zero() { b } else { a }
  if line == Vec3.zero() { wanted } else { line.cross(wanted).cross(line) }
}

// Resizes a vector so that products with it can't overflow or vanish. Zero stays zero.
fn direction(vector: Vec3<F64>) -> Vec3<F64> {
  if vector == Vec3.zero() { vector } else { vector / vector.max_abs_component() }
}

// Takes out the rounding error from a scale that was zero, and a shear that's nothing else.
fn tidied(local: Transform, old_scale: Vec3<F64>) -> Transform {
  scale = vec3(
    if old_scale.x == 0.0 { 0.0 } else { local.scale.x },
    if old_scale.y == 0.0 { 0.0 } else { local.scale.y },
    if old_scale.z == 0.0 { 0.0 } else { local.scale.z },
  )

  Shear { xy, xz, yz } = local.shear
  least = scale.abs() * least_shear
  is_square = xy.abs() <= least.y and xz.abs() <= least.z and yz.abs() <= least.z
  Transform { ..local, scale, shear: if is_square { Shear {} } else { local.shear } }
}

// Returns `local` if it puts a node at `world`. It may have overflowed, or lost its digits to a
// parent that's nearly flat.
fn if_still(
  local: Transform,
  parent: Affine<F64>,
  world: Affine<F64>,
  noise: Vec3<F64>,
) -> Transform? {
  claim if result is some(kept) {
    kept.is_valid() and stays_still(world, parent.times(kept.matrix()), parent, noise)
  }

  if not local.is_valid() { return none }
  found = parent.times(local.matrix())
  proof check_is_strict_enough(found, world, parent, noise)
  if is_within_rounding(found, world, parent.at, noise) { local } else { none }
}

proof fn check_is_strict_enough(
  found: Affine<F64>,
  wanted: Affine<F64>,
  parent: Affine<F64>,
  noise: Vec3<F64>,
) {
  claim if is_within_rounding(found, wanted, parent.at, noise) {
    stays_still(wanted, found, parent, noise)
  }
}

// True if the matrix can be undone in every direction, to within the tolerance.
pub fn is_invertible(matrix: Mat3<F64>) -> Bool {
  // Most matrices have axes that are far from lying in a plane, and that's much quicker to test.
  directions = Mat3 {
    x: matrix.x / matrix.x.max_abs_component(),
    y: matrix.y / matrix.y.max_abs_component(),
    z: matrix.z / matrix.z.max_abs_component(),
  }

  directions.determinant().abs() > 1e-3 or Inverse.of(matrix) is not none
}

fn is_within_rounding(
  found: Affine<F64>,
  wanted: Affine<F64>,
  parent_at: Vec3<F64>,
  noise: Vec3<F64>,
) -> Bool {
  distance = max(wanted.at.max_abs_component(), parent_at.max_abs_component())
  is_near(found.at, wanted.at, distance)
    and is_same_axis(found.linear.x, wanted.linear.x, noise.x)
    and is_same_axis(found.linear.y, wanted.linear.y, noise.y)
    and is_same_axis(found.linear.z, wanted.linear.z, noise.z)
}

fn is_same_axis(found: Vec3<F64>, wanted: Vec3<F64>, noise: F64) -> Bool {
  length = wanted.max_abs_component()
  is_near(found, wanted, length) or (found == Vec3.zero() and length <= noise)
}

// This is false for a NaN. Subnormal numbers have too few digits for a relative tolerance alone.
fn is_near(found: Vec3<F64>, wanted: Vec3<F64>, length: F64) -> Bool {
  limit = tolerance * length + F64.smallest_normal()
  error = (found - wanted).abs()
  error.x <= limit and error.y <= limit and error.z <= limit
}

// The rotation that aims the x axis, and then rolls about it to bring y as near as it can. An axis
// whose scale is negative is aimed the opposite way. One with no length gives an arbitrary angle.
fn aim(axes: Mat3<F64>, scale: Vec3<F64>) -> Quat<F64> {
  x_axis = if scale.x < 0.0 { -axes.x } else { axes.x }
  y_axis = if scale.y < 0.0 { -axes.y } else { axes.y }
  yaw = x_axis.y.atan2(x_axis.x)
  pitch = (-x_axis.z).atan2(x_axis.x.hypot(x_axis.y))
  aimed_y = Quat.from_euler(:zyx, yaw, pitch, 0.0).inverse().rotate(y_axis)
  Quat.from_euler(:zyx, yaw, pitch, aimed_y.z.atan2(aimed_y.y))
}

// Splits any matrix into a rotation, a scale and a shear (a QR decomposition), given a rotation
// that's aimed along its axes.
fn decompose(matrix: Affine<F64>, turn: Quat<F64>) -> Transform {
  rest = Mat3.from_quat(turn).transpose().times(matrix.linear)
  [x, y, z, w] = turn.parts

  Transform {
    position: matrix.at,
    rotation: Rotation { x, y, z, w },
    scale: vec3(rest.x.x, rest.y.y, rest.z.z),
    shear: Shear { xy: rest.y.x, xz: rest.z.x, yz: rest.z.y },
  }
}

// Undoes a matrix one part at a time. Mat3.inverse goes by the determinant, which underflows for a
// tiny scale, and loses twice as many digits when two directions are squeezed.
type Inverse { turn_back: Mat3<F64>, scale: Vec3<F64>, shear: Shear }

// Returns none unless the matrix can be undone in every direction.
fn Inverse.of(matrix: Mat3<F64>) -> Inverse? {
  parts = decompose(Affine { linear: matrix, at: Vec3.zero() }, aim(matrix, vec3(1.0, 1.0, 1.0)))
  turn_back = Mat3.from_quat(try parts.rotation.normalized()).transpose()
  inverse = Inverse { turn_back, scale: parts.scale, shear: parts.shear }

  // Reaching a unit vector takes some multiple of each of the matrix's axes. If those have to be
  // huge and cancel out, the matrix is flat, even if their rounding happens to cancel out too.
  lengths =
    vec3(matrix.x.max_abs_component(), matrix.y.max_abs_component(), matrix.z.max_abs_component())

  multiples = inverse.times(Mat3.identity())
  for column in [multiples.x, multiples.y, multiples.z] {
    if not (column.abs().dot(lengths) * F64.epsilon() <= tolerance) { return none }
  }

  inverse
}

fn Inverse.apply(self, vector: Vec3<F64>) -> Vec3<F64> {
  turned = @turn_back.apply(vector)
  z = turned.z / @scale.z
  y = (turned.y - @shear.yz * z) / @scale.y
  x = (turned.x - @shear.xy * y - @shear.xz * z) / @scale.x
  vec3(x, y, z)
}

fn Inverse.times(self, matrix: Mat3<F64>) -> Mat3<F64> {
  Mat3 { x: @apply(matrix.x), y: @apply(matrix.y), z: @apply(matrix.z) }
}
