// What it means for a node to stay still, which NOTES.md calls "within rounding". None of this is
// in a build. It shares nothing with check.stet, so that a slip there can't change it too.

import vectors { Vec3 }
import extra/space { Affine }
import /src/transform { Transform }
import /src/tree { Slot, Tree, root }

// True if the position and each axis have moved by no more than a billionth. An axis that's no
// longer than its part of `error_limits` may become zero instead.
pub spec fn stays_still(
  before: Affine<F64>,
  after: Affine<F64>,
  parent: Affine<F64>,
  error_limits: Vec3<F64>,
) -> Bool {
  opaque
  distance = max(before.at.max_abs_component(), parent.at.max_abs_component())
  (from, to) = (before.linear, after.linear)
  moves_a_billionth(before.at, after.at, distance)
    and axis_stays(from.x, to.x, error_limits.x)
    and axis_stays(from.y, to.y, error_limits.y)
    and axis_stays(from.z, to.z, error_limits.z)
}

spec fn axis_stays(from: Vec3<F64>, to: Vec3<F64>, error_limit: F64) -> Bool {
  length = from.max_abs_component()
  moves_a_billionth(from, to, length) or (length <= error_limit and to == Vec3.zero())
}

spec fn moves_a_billionth(from: Vec3<F64>, to: Vec3<F64>, length: F64) -> Bool {
  most = 1e-9 * length + F64.smallest_normal()
  (to.x - from.x).abs() <= most and (to.y - from.y).abs() <= most and (to.z - from.z).abs() <= most
}

// How long each of a node's axes may be in the world, and still pass for rounding error under a
// flat ancestor. It's 1e-12 of the axis's own scale, times the largest scale of each ancestor.
pub spec fn error_limits_of(tree: Tree, locals: [Transform], slot: Slot) -> Vec3<F64> {
  require locals.size == tree.size(), tree.is_live(slot)

  locals[slot].spans() * stretched(tree, locals, tree.parent_of(slot), 1e-12)
}

// A length times the largest scale of the node, and of each of its ancestors.
pub spec fn stretched(tree: Tree, locals: [Transform], slot: Int, length: F64) -> F64 {
  require locals.size == tree.size(), tree.is_live(slot)
  decreases tree.level(slot)

  longer = length * locals[slot].spans().max_abs_component()
  if slot == root { longer } else { stretched(tree, locals, tree.parent_of(slot), longer) }
}
