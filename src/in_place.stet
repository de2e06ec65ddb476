// Finds the transform that keeps a node where it is in the world, under another parent.

import vectors { Vec3, vec3 }
import extra/space { Affine }
import ./in_place/check { if_still }
import ./in_place/rotation { adjust_for_dropped_shear, axes_to_aim_along, without_tiny_shear }
import ./in_place/stance { Stance }
import ./in_place/stillness { stays_still }
import ./matrices { Inverse, aim, decompose, is_invertible }
import ./placements { Placements }
import ./transform { Transform }
import ./tree { Slot, Tree, root }

// True unless the node or an ancestor is flat, or is too thin to invert. Its world transform has to
// be up to date.
//
// The node's own matrix doesn't always show this. If it turns an axis into the direction that an
// ancestor flattened, what's left is rounding error, which looks just like a short axis.
pub fn can_be_inverted(placements: Placements, tree: Tree, slot: Slot) -> Bool {
  proved require placements.locals.size == tree.size(), tree.is_live(slot)
  claim if placements.has_flat_ancestor(tree, slot) { not result }

  var at = slot
  loop {
    invariant if placements.has_flat_ancestor(tree, slot) { placements.has_flat_ancestor(tree, at) }

    if placements.locals[at].is_flat() { return false }
    if not is_invertible(placements.worlds[at].linear) { return false }
    if at == root { return true }
    at = tree.parent(at)
  }
}

// Returns the transform that puts a node at `world` when it's under `parent`, or none if the parent
// can't be inverted accurately enough for that.
//
// Not jumping comes before NOTES.md's other rules. So this tries three answers, each of which gives
// up more of those than the last, and takes the first that keeps the node still.
pub fn transform_under(parent: Affine<F64>, world: Affine<F64>, stance: Stance) -> Transform? {
  claim if result is some(local) {
    local.is_valid()
      and stays_still(world, parent.times(local.matrix()), parent, stance.error_limits)
  }

  (scale, flat, limits) = (stance.local.scale, stance.flat, stance.error_limits)
  inverse = try Inverse.of(parent.linear)
  at = inverse.apply(world.at - parent.at)
  matrix = Affine { linear: inverse.times(flat.cleared(world.linear, limits)), at }
  axes = axes_to_aim_along(stance, inverse)
  turn = aim(axes, scale)

  // The first gives up nothing.
  adjusted = adjust_for_dropped_shear(turn, axes, stance)
  best = without_tiny_shear(with_zeros(decompose(matrix, adjusted), scale))
  if if_still(best, parent, world, limits) is some(local) { return local }

  // The second gives up dropping a tiny shear, since the parent may magnify that into a jump.
  sheared = with_zeros(decompose(matrix, turn), scale)
  if if_still(sheared, parent, world, limits) is some(local) { return local }

  // The third also gives up the rules about zeros, which extreme scales can make into a jump. It
  // goes by the world transform alone, so a flat or flattened node may get another rotation, and a
  // trace in place of a zero.
  linear = inverse.times(world.linear)
  plain = decompose(Affine { linear, at }, aim(linear, scale))
  if_still(plain, parent, world, limits)
}

// Takes out the rounding error from a scale that was zero.
fn with_zeros(local: Transform, old_scale: Vec3<F64>) -> Transform {
  scale = vec3(
    if old_scale.x == 0.0 { 0.0 } else { local.scale.x },
    if old_scale.y == 0.0 { 0.0 } else { local.scale.y },
    if old_scale.z == 0.0 { 0.0 } else { local.scale.z },
  )

  Transform { ..local, scale }
}
