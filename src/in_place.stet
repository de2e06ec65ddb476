// Finds the transform that keeps a node where it is in the world, under another parent.

import vectors { Vec3, vec3 }
import extra/space { Affine }
import ./in_place/check { if_still }
import ./in_place/rotation { filled, squared, unsheared }
import ./in_place/stance { Stance }
import ./in_place/stillness { stays_still }
import ./matrices { Inverse, aim, decompose }
import ./transform { Transform }

// Returns the transform that puts a node at `world` when it's under `parent`, or none if the parent
// can't be inverted accurately enough for that.
pub fn transform_under(parent: Affine<F64>, world: Affine<F64>, stance: Stance) -> Transform? {
  claim if result is some(local) {
    local.is_valid() and stays_still(world, parent.times(local.matrix()), parent, stance.noise)
  }

  (scale, flat, noise) = (stance.local.scale, stance.flat, stance.noise)
  inverse = try Inverse.of(parent.linear)
  at = inverse.apply(world.at - parent.at)
  matrix = Affine { linear: inverse.times(flat.cleared(world.linear, noise)), at }
  directions = filled(inverse.times(stance.directions), inverse, stance.solid)
  turn = aim(directions, scale)
  tidy = unsheared(with_zeros(decompose(matrix, squared(turn, directions, stance)), scale))
  if if_still(tidy, parent, world, noise) is some(local) { return local }

  // The parent may magnify even a tiny shear.
  sheared = with_zeros(decompose(matrix, turn), scale)
  if if_still(sheared, parent, world, noise) is some(local) { return local }

  // Extreme scales can spoil both answers, and that's no reason to refuse the parent.
  linear = inverse.times(world.linear)
  if_still(decompose(Affine { linear, at }, aim(linear, scale)), parent, world, noise)
}

// Takes out the rounding error from a scale that was zero.
fn with_zeros(local: Transform, old_scale: Vec3<F64>) -> Transform {
  scale = vec3(
    if old_scale.x == 0.0 { 0.0 } else { local.scale.x },
    if old_scale.y == 0.0 { 0.0 } else { local.scale.y },
    if old_scale.z == 0.0 { 0.0 } else { local.scale.z },
  )

  Transform { ..local, scale }
}
