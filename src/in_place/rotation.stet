// Chooses the rotation that a node gets when it's kept in place. It's aimed along the node's axes,
// with more to decide where an axis is zero, and where a tiny shear is to be dropped.

import vectors { Vec3 }
import extra/space { Affine, Mat3, Quat }
import ./stance { Stance }
import /src/matrices { Inverse, decompose, lengths_of, nearest_perpendicular }
import /src/transform { Shear, Transform }

// A shear is tiny, and is taken for rounding error, up to this fraction of its axis. That covers a
// move between two parents that are each 500 times uneven. It's no larger, since a descendant may
// magnify what's dropped.
const most_dropped_shear = 3e-10

// The axes that the node's rotation goes by, under the parent that `inverse` undoes.
//
// An x or a y axis that's zero gives nothing to aim along, so another stands in for it. That's at
// right angles to the rest, so that they need no shear for it, and otherwise as near as can be to
// where the axis would point if no ancestor were flat.
pub fn axes_to_aim_along(stance: Stance, inverse: Inverse) -> Mat3<F64> {
  var axes = inverse.times(stance.directions)
  if axes.x == Vec3.zero() {
    axes.x = nearest_perpendicular(axes.y, axes.z, inverse.apply(stance.solid.x))
  }

  if axes.y == Vec3.zero() {
    axes.y = nearest_perpendicular(axes.x, axes.z, inverse.apply(stance.solid.y))
  }

  axes
}

// Adjusts a rotation that's aimed along `axes`, so that dropping a tiny shear does the least harm.
// If the shear isn't tiny, it won't be dropped, and the rotation stays as it is.
//
// A shear of xy means that x and y are slightly off a right angle, so dropping it has to move one
// of them. With `turn` as it is, x stays and y moves. Turned about z by the angle that y leans, y
// stays and x moves. There's the same choice for x and z, and for y and z.
pub fn adjust_for_dropped_shear(turn: Quat<F64>, axes: Mat3<F64>, stance: Stance) -> Quat<F64> {
  parts = decompose(Affine { linear: axes, at: Vec3.zero() }, turn)
  if not is_shear_tiny(parts) { return turn }

  // How many times as long each axis is under the old parent, and in the world, as under the new.
  Transform { scale, shear, .. } = parts
  home = stance.local.unflattened().spans().over(scale.abs())
  world = lengths_of(stance.directions).over(scale.abs())

  x_and_y = Magnification { at_home: home.x / home.y, in_world: world.x / world.y }
  x_and_z = Magnification { at_home: home.x / home.z, in_world: world.x / world.z }
  y_and_z = Magnification { at_home: home.y / home.z, in_world: world.y / world.z }
  xy = angle_to_turn(shear.xy / scale.y, x_and_y)
  xz = angle_to_turn(shear.xz / scale.z, x_and_z)
  yz = angle_to_turn(shear.yz / scale.z, y_and_z)

  // For angles this small, a quaternion's x, y and z are half of the angle about each axis.
  turn.times(Quat { parts: [-yz / 2.0, xz / 2.0, -xy / 2.0, 1.0] })
}

// How many times as large a slight move of an axis looks at home, which is under the old parent,
// and in the world. A space that stretches x ten times as much as y makes a move of y toward x look
// ten times as large, and a move of x toward y a tenth as large.
data Magnification { at_home: F64, in_world: F64 }

// For two axes that are `lean` radians off a right angle, returns `lean` to move the earlier one,
// or zero to move the later one. `later` is the magnification of moving the later one.
//
// The move that's smaller at home is preferred, since it would come back as a shear if the node
// returned there.
fn angle_to_turn(lean: F64, later: Magnification) -> F64 {
  if not lean.is_finite() { return 0.0 }  // The later axis is flat.

  earlier = Magnification { at_home: 1.0 / later.at_home, in_world: 1.0 / later.in_world }
  moves_earlier = if later.at_home > 1.0 {
    not gives_way(earlier, later, lean)
  } else {
    gives_way(later, earlier, lean)
  }

  if moves_earlier { lean } else { 0.0 }
}

// True if the preferred move wouldn't be tiny in the world, and the other would be tiny at home.
fn gives_way(preferred: Magnification, other: Magnification, lean: F64) -> Bool {
  most = most_dropped_shear / lean.abs()
  preferred.in_world > most and other.at_home <= most
}

pub fn without_tiny_shear(local: Transform) -> Transform {
  if is_shear_tiny(local) { Transform { ..local, shear: Shear {} } } else { local }
}

fn is_shear_tiny(local: Transform) -> Bool {
  Shear { xy, xz, yz } = local.shear
  most = local.scale.abs() * most_dropped_shear
  xy.abs() <= most.y and xz.abs() <= most.z and yz.abs() <= most.z
}
