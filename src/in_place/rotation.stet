// Chooses the rotation that a node gets when it's kept in place. It's aimed along the node's axes,
// with more to decide where an axis is zero, and where a tiny shear is to be dropped.

import vectors { Vec3 }
import extra/space { Affine, Mat3, Quat }
import ./stance { Stance }
import /src/matrices { Inverse, decompose, lengths_of, square_to }
import /src/transform { Shear, Transform }

// A shear up to this fraction of its axis is taken for rounding error. It covers a move between two
// parents that are each 500 times uneven. It's no larger, since a descendant may magnify what's
// dropped.
const least_shear = 3e-10

// Gives a direction to an x or a y axis that's zero. It's square to the other axes, so that they
// need no shear for it, and otherwise as near as can be to the one in `solid`, which is in the
// world.
pub fn filled(axes: Mat3<F64>, inverse: Inverse, solid: Mat3<F64>) -> Mat3<F64> {
  x = if axes.x == Vec3.zero() { square_to(axes.y, axes.z, inverse.apply(solid.x)) } else { axes.x }
  y = if axes.y == Vec3.zero() { square_to(x, axes.z, inverse.apply(solid.y)) } else { axes.y }
  Mat3 { ..axes, x, y }
}

// Dropping a shear between two axes moves the later one. If `axes` are square but for rounding,
// this turns the rotation slightly wherever it's better to move the earlier one.
pub fn squared(turn: Quat<F64>, axes: Mat3<F64>, stance: Stance) -> Quat<F64> {
  parts = decompose(Affine { linear: axes, at: Vec3.zero() }, turn)
  if not is_square(parts) { return turn }

  Transform { scale, shear, .. } = parts
  old_size = stance.local.unflattened().spans().over(scale.abs())
  world_size = lengths_of(stance.directions).over(scale.abs())
  xy = turn_for(shear.xy / scale.y, old_size.x / old_size.y, world_size.x / world_size.y)
  xz = turn_for(shear.xz / scale.z, old_size.x / old_size.z, world_size.x / world_size.z)
  yz = turn_for(shear.yz / scale.z, old_size.y / old_size.z, world_size.y / world_size.z)
  turn.times(Quat { parts: [-yz / 2.0, xz / 2.0, -xy / 2.0, 1.0] })
}

// Returns `lean` to move the earlier of two axes, or zero to move the later. Moving the later looks
// `at_home` times as large under the old parent, and `in_world` times in the world. Moving the
// earlier looks that many times smaller.
//
// The smaller move at home is best, since it would come back as a shear if the node returned. The
// other is for when the world would magnify that one, and home won't make too much of the other.
fn turn_for(lean: F64, at_home: F64, in_world: F64) -> F64 {
  if not lean.is_finite() { return 0.0 }  // The later axis is flat.
  most = least_shear / lean.abs()
  moves_earlier = if at_home > 1.0 {
    not (1.0 / in_world > most and at_home <= most)
  } else {
    in_world > most and 1.0 / at_home <= most
  }

  if moves_earlier { lean } else { 0.0 }
}

// True if its shear is only rounding error.
fn is_square(local: Transform) -> Bool {
  Shear { xy, xz, yz } = local.shear
  least = local.scale.abs() * least_shear
  xy.abs() <= least.y and xz.abs() <= least.z and yz.abs() <= least.z
}

// Takes out a shear that's only rounding error.
pub fn unsheared(local: Transform) -> Transform {
  if is_square(local) { Transform { ..local, shear: Shear {} } } else { local }
}
