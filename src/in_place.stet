// Finds the transform that keeps a node where it is in the world, under another parent.

import vectors { Vec3, vec3 }
import extra/space { Affine, Mat3, Quat }
import ./flat_axes { FlatAxes, lengths_of }
import ./transform { Rotation, Shear, Transform }

// How far rounding may move a node, as a fraction of the lengths that are involved.
const tolerance = 1e-9

// A shear up to this fraction of its axis is taken for rounding error. It covers a move between two
// parents that are each 500 times uneven. It's no larger, since a descendant may magnify what's
// dropped.
const least_shear = 3e-10

// What NOTES.md means by "within rounding". An axis that's no longer than its part of `noise` may
// become zero instead. It shares nothing with the code's own check, so that a slip there can't
// change it too.
pub spec fn stays_still(
  before: Affine<F64>,
  after: Affine<F64>,
  parent: Affine<F64>,
  noise: Vec3<F64>,
) -> Bool {
  opaque
  distance = max(before.at.max_abs_component(), parent.at.max_abs_component())
  (from, to) = (before.linear, after.linear)
  moves_a_billionth(before.at, after.at, distance)
    and axis_stays(from.x, to.x, noise.x)
    and axis_stays(from.y, to.y, noise.y)
    and axis_stays(from.z, to.z, noise.z)
}

spec fn axis_stays(from: Vec3<F64>, to: Vec3<F64>, noise: F64) -> Bool {
  length = from.max_abs_component()
  moves_a_billionth(from, to, length) or (length <= noise and to == Vec3.zero())
}

spec fn moves_a_billionth(from: Vec3<F64>, to: Vec3<F64>, length: F64) -> Bool {
  most = 1e-9 * length + F64.smallest_normal()
  (to.x - from.x).abs() <= most and (to.y - from.y).abs() <= most and (to.z - from.z).abs() <= most
}

// What a node's matrix in the world doesn't say about how it lies there.
pub data Stance {
  // Its old transform. A mirror image can be written in several ways, so the x and y scales keep
  // their signs.
  local: Transform,
  // Its axes in the world with 1 for each zero in its own scale, which its rotation goes by. One
  // that an ancestor has flattened is exactly zero, and goes by `solid` instead.
  directions: Mat3<F64>,
  // The same if its ancestors weren't flat either.
  solid: Mat3<F64> = Mat3.identity(),
  // The axes that become zero, if they're no longer than `noise`.
  flat: FlatAxes = FlatAxes {},
  noise: Vec3<F64> = Vec3.zero(),
}

// Returns the transform that puts a node at `world` when it's under `parent`, or none if the parent
// can't be inverted accurately enough for that.
pub fn transform_under(parent: Affine<F64>, world: Affine<F64>, stance: Stance) -> Transform? {
  claim if result is some(local) {
    local.is_valid() and stays_still(world, parent.times(local.matrix()), parent, stance.noise)
  }

  (scale, flat, noise) = (stance.local.scale, stance.flat, stance.noise)
  inverse = try Inverse.of(parent.linear)
  at = inverse.apply(world.at - parent.at)
  matrix = Affine { linear: inverse.times(flat.cleared(world.linear, noise)), at }
  directions = filled(inverse.times(stance.directions), inverse, stance.solid)
  turn = aim(directions, scale)
  tidy = unsheared(with_zeros(decompose(matrix, squared(turn, directions, stance)), scale))
  if if_still(tidy, parent, world, noise) is some(local) { return local }

  // The parent may magnify even a tiny shear.
  sheared = with_zeros(decompose(matrix, turn), scale)
  if if_still(sheared, parent, world, noise) is some(local) { return local }

  // Extreme scales can spoil both answers, and that's no reason to refuse the parent.
  linear = inverse.times(world.linear)
  if_still(decompose(Affine { linear, at }, aim(linear, scale)), parent, world, noise)
}

// Gives a direction to an x or a y axis that's zero. It's square to the other axes, so that they
// need no shear for it, and otherwise as near as can be to the one in `solid`, which is in the
// world.
fn filled(axes: Mat3<F64>, inverse: Inverse, solid: Mat3<F64>) -> Mat3<F64> {
  x = if axes.x == Vec3.zero() { square_to(axes.y, axes.z, inverse.apply(solid.x)) } else { axes.x }
  y = if axes.y == Vec3.zero() { square_to(x, axes.z, inverse.apply(solid.y)) } else { axes.y }
  Mat3 { ..axes, x, y }
}

// The direction nearest to `guess` that's square to two others, either of which may be zero.
fn square_to(first: Vec3<F64>, second: Vec3<F64>, guess: Vec3<F64>) -> Vec3<F64> {
  (a, b, wanted) = (direction(first), direction(second), direction(guess))
  normal = a.cross(b)
  if normal != Vec3.zero() {
    return if normal.dot(wanted) < 0.0 { -normal } else { normal }
  }

  line = if a == Vec3.zero() { b } else { a }
  if line == Vec3.zero() { wanted } else { line.cross(wanted).cross(line) }
}

// Resizes a vector so that products with it can't overflow or vanish. Zero stays zero.
fn direction(vector: Vec3<F64>) -> Vec3<F64> {
  if vector == Vec3.zero() { vector } else { vector / vector.max_abs_component() }
}

// Dropping a shear between two axes moves the later one. If `axes` are square but for rounding,
// this turns the rotation slightly wherever it's better to move the earlier one.
fn squared(turn: Quat<F64>, axes: Mat3<F64>, stance: Stance) -> Quat<F64> {
  parts = decompose(Affine { linear: axes, at: Vec3.zero() }, turn)
  if not is_square(parts) { return turn }

  Transform { scale, shear, .. } = parts
  old_size = stance.local.unflattened().spans().over(scale.abs())
  world_size = lengths_of(stance.directions).over(scale.abs())
  xy = turn_for(shear.xy / scale.y, old_size.x / old_size.y, world_size.x / world_size.y)
  xz = turn_for(shear.xz / scale.z, old_size.x / old_size.z, world_size.x / world_size.z)
  yz = turn_for(shear.yz / scale.z, old_size.y / old_size.z, world_size.y / world_size.z)
  turn.times(Quat { parts: [-yz / 2.0, xz / 2.0, -xy / 2.0, 1.0] })
}

// Returns `lean` to move the earlier of two axes, or zero to move the later. Moving the later looks
// `at_home` times as large under the old parent, and `in_world` times in the world. Moving the
// earlier looks that many times smaller.
//
// The smaller move at home is best, since it would come back as a shear if the node returned. The
// other is for when the world would magnify that one, and home won't make too much of the other.
fn turn_for(lean: F64, at_home: F64, in_world: F64) -> F64 {
  if not lean.is_finite() { return 0.0 }  // The later axis is flat.
  most = least_shear / lean.abs()
  moves_earlier = if at_home > 1.0 {
    not (1.0 / in_world > most and at_home <= most)
  } else {
    in_world > most and 1.0 / at_home <= most
  }

  if moves_earlier { lean } else { 0.0 }
}

// True if its shear is only rounding error.
fn is_square(local: Transform) -> Bool {
  Shear { xy, xz, yz } = local.shear
  least = local.scale.abs() * least_shear
  xy.abs() <= least.y and xz.abs() <= least.z and yz.abs() <= least.z
}

// Takes out a shear that's only rounding error.
fn unsheared(local: Transform) -> Transform {
  if is_square(local) { Transform { ..local, shear: Shear {} } } else { local }
}

// Takes out the rounding error from a scale that was zero.
fn with_zeros(local: Transform, old_scale: Vec3<F64>) -> Transform {
  scale = vec3(
    if old_scale.x == 0.0 { 0.0 } else { local.scale.x },
    if old_scale.y == 0.0 { 0.0 } else { local.scale.y },
    if old_scale.z == 0.0 { 0.0 } else { local.scale.z },
  )

  Transform { ..local, scale }
}

// Returns `local` if it puts a node at `world`. It may have overflowed, or lost its digits to a
// parent that's nearly flat.
fn if_still(
  local: Transform,
  parent: Affine<F64>,
  world: Affine<F64>,
  noise: Vec3<F64>,
) -> Transform? {
  claim if result is some(kept) {
    kept.is_valid() and stays_still(world, parent.times(kept.matrix()), parent, noise)
  }

  if not local.is_valid() { return none }
  found = parent.times(local.matrix())
  proof check_is_strict_enough(found, world, parent, noise)
  if is_within_rounding(found, world, parent.at, noise) { local } else { none }
}

proof fn check_is_strict_enough(
  found: Affine<F64>,
  wanted: Affine<F64>,
  parent: Affine<F64>,
  noise: Vec3<F64>,
) {
  claim if is_within_rounding(found, wanted, parent.at, noise) {
    stays_still(wanted, found, parent, noise)
  }
}

// True if the matrix can be undone in every direction, to within the tolerance.
pub fn is_invertible(matrix: Mat3<F64>) -> Bool {
  // Most matrices have axes that are far from lying in a plane, and that's much quicker to test.
  directions = Mat3 {
    x: matrix.x / matrix.x.max_abs_component(),
    y: matrix.y / matrix.y.max_abs_component(),
    z: matrix.z / matrix.z.max_abs_component(),
  }

  directions.determinant().abs() > 1e-3 or Inverse.of(matrix) is not none
}

fn is_within_rounding(
  found: Affine<F64>,
  wanted: Affine<F64>,
  parent_at: Vec3<F64>,
  noise: Vec3<F64>,
) -> Bool {
  distance = max(wanted.at.max_abs_component(), parent_at.max_abs_component())
  is_near(found.at, wanted.at, distance)
    and is_same_axis(found.linear.x, wanted.linear.x, noise.x)
    and is_same_axis(found.linear.y, wanted.linear.y, noise.y)
    and is_same_axis(found.linear.z, wanted.linear.z, noise.z)
}

fn is_same_axis(found: Vec3<F64>, wanted: Vec3<F64>, noise: F64) -> Bool {
  length = wanted.max_abs_component()
  is_near(found, wanted, length) or (found == Vec3.zero() and length <= noise)
}

// This is false for a NaN. Subnormal numbers have too few digits for a relative tolerance alone.
fn is_near(found: Vec3<F64>, wanted: Vec3<F64>, length: F64) -> Bool {
  limit = tolerance * length + F64.smallest_normal()
  error = (found - wanted).abs()
  error.x <= limit and error.y <= limit and error.z <= limit
}

// The rotation that aims the x axis, and then rolls about it to bring y as near as it can. An axis
// whose scale is negative is aimed the opposite way. One with no length gives an arbitrary angle.
fn aim(axes: Mat3<F64>, scale: Vec3<F64>) -> Quat<F64> {
  x_axis = if scale.x < 0.0 { -axes.x } else { axes.x }
  y_axis = if scale.y < 0.0 { -axes.y } else { axes.y }
  yaw = x_axis.y.atan2(x_axis.x)
  pitch = (-x_axis.z).atan2(x_axis.x.hypot(x_axis.y))
  aimed_y = Quat.from_euler(:zyx, yaw, pitch, 0.0).inverse().rotate(y_axis)
  Quat.from_euler(:zyx, yaw, pitch, aimed_y.z.atan2(aimed_y.y))
}

// Splits any matrix into a rotation, a scale and a shear (a QR decomposition), given a rotation
// that's aimed along its axes.
fn decompose(matrix: Affine<F64>, turn: Quat<F64>) -> Transform {
  rest = Mat3.from_quat(turn).transpose().times(matrix.linear)
  [x, y, z, w] = turn.parts

  Transform {
    position: matrix.at,
    rotation: Rotation { x, y, z, w },
    scale: vec3(rest.x.x, rest.y.y, rest.z.z),
    shear: Shear { xy: rest.y.x, xz: rest.z.x, yz: rest.z.y },
  }
}

// Undoes a matrix one part at a time. Mat3.inverse goes by the determinant, which underflows for a
// tiny scale, and loses twice as many digits when two directions are squeezed.
type Inverse { turn_back: Mat3<F64>, scale: Vec3<F64>, shear: Shear }

// Returns none unless the matrix can be undone in every direction.
fn Inverse.of(matrix: Mat3<F64>) -> Inverse? {
  parts = decompose(Affine { linear: matrix, at: Vec3.zero() }, aim(matrix, vec3(1.0, 1.0, 1.0)))
  turn_back = Mat3.from_quat(try parts.rotation.normalized()).transpose()
  inverse = Inverse { turn_back, scale: parts.scale, shear: parts.shear }

  // Reaching a unit vector takes some multiple of each of the matrix's axes. If those have to be
  // huge and cancel out, the matrix is flat, even if their rounding happens to cancel out too.
  lengths = lengths_of(matrix)
  multiples = inverse.times(Mat3.identity())
  for column in [multiples.x, multiples.y, multiples.z] {
    if not (column.abs().dot(lengths) * F64.epsilon() <= tolerance) { return none }
  }

  inverse
}

fn Inverse.apply(self, vector: Vec3<F64>) -> Vec3<F64> {
  turned = @turn_back.apply(vector)
  z = turned.z / @scale.z
  y = (turned.y - @shear.yz * z) / @scale.y
  x = (turned.x - @shear.xy * y - @shear.xz * z) / @scale.x
  vec3(x, y, z)
}

fn Inverse.times(self, matrix: Mat3<F64>) -> Mat3<F64> {
  Mat3 { x: @apply(matrix.x), y: @apply(matrix.y), z: @apply(matrix.z) }
}
