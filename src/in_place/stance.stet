// How a node lies in the world before it's moved in place.

import vectors { Vec3 }
import extra/space { Mat3 }
import ./stillness { error_limits_of, stretched }
import /src/flat_axes { FlatAxes }
import /src/placements { Placements }
import /src/transform { Transform }
import /src/tree { Slot, Tree, root }

// An axis may be taken for rounding error up to this fraction of what the scales could make it.
const most_error = 1e-12

// What a node's matrix in the world doesn't say about how it lies there.
pub data Stance {
  // Its old transform. A mirror image can be written in several ways, so the x and y scales keep
  // their signs.
  local: Transform,
  // Its axes in the world with 1 for each zero in its own scale, which its rotation goes by. One
  // that an ancestor has flattened is exactly zero, and goes by `solid` instead.
  directions: Mat3<F64>,
  // The same if its ancestors weren't flat either.
  solid: Mat3<F64> = Mat3.identity(),
  // The axes that are only rounding error. Each becomes zero, if it's no longer than its limit.
  flat: FlatAxes = FlatAxes {},
  error_limits: Vec3<F64> = Vec3.zero(),
}

// The node's world transform has to be up to date. If this needs the ancestry of the node's parent,
// it keeps that in `known`, for the node's siblings.
pub fn Stance.of(placements: Placements, tree: Tree, slot: Slot, edit known: Ancestry?) -> Stance {
  spec parent_slot = tree.parent_of(slot)

  proved require placements.is_sound(tree), tree.is_live(slot), not placements.stale[slot]
  proved require is_ancestry(known, placements, tree, parent_slot)
  claim is_ancestry(known, placements, tree, parent_slot)
  claim identical(result.error_limits, Vec3.zero())
    or (placements.has_flat_ancestor(tree, parent_slot)
      and identical(result.error_limits, error_limits_of(tree, placements.locals, slot)))

  (local, parent) = (placements.locals[slot], tree.parent(slot))
  axes = placements.worlds[slot].linear

  // Most nodes aren't flat, and nor are their ancestors, so their axes say it all.
  flat = placements.flat_axes[slot] else return Stance { local, directions: axes }

  // Any other goes by a twin that has 1 for each zero in its scale.
  twin = local.unflattened()
  (above, twin_axes) = (placements.worlds[parent].linear, twin.matrix().linear)
  directions = above.times(twin_axes)
  flattened = placements.flat_axes[parent].map(flat_above => flat_above.of_child(above, twin_axes))

  // The walk to the root is only for a flattened axis that needs a direction, or that has rounding
  // error to lose.
  if flattened is some(twin_flat)
      and (twin_flat.x or twin_flat.y or flat.has_error(axes) or twin_flat.has_error(directions)) {
    proof placements.flat_axes_have_a_cause(tree, parent)
    ancestry = known else Ancestry.of(placements, tree, parent)
    known = ancestry
    Stance {
      local,
      directions: twin_flat.cleared(directions, twin.spans() * ancestry.error_per_unit),
      solid: ancestry.solid.times(twin_axes),
      flat,
      error_limits: local.spans() * ancestry.error_per_unit,
    }
  } else {
    Stance { local, directions }
  }
}

// What it takes a walk to the root to find out about a parent. Its children can share one.
pub type Ancestry {
  // Its axes in the world, if no zero scale had flattened them.
  solid: Mat3<F64>,
  // The error limit of a child's axis whose own length is 1.
  error_per_unit: F64,
}

fn Ancestry.of(placements: Placements, tree: Tree, parent: Slot) -> Ancestry {
  proved require placements.locals.size == tree.size(), tree.is_live(parent)
  claim is_ancestry(result, placements, tree, parent)

  var at = parent, solid = Mat3<F64>.identity(), error_per_unit = most_error
  loop {
    invariant tree.is_live(at)
      and identical(
        stretched(tree, placements.locals, at, error_per_unit),
        stretched(tree, placements.locals, parent, 1e-12),
      )

    local = placements.locals[at]
    size = local.spans().max_abs_component()
    error_per_unit *= size

    // A thickness of 1 would be lost in the rounding of a much larger node's other axes.
    solid = local.unflattened(if size == 0.0 { 1.0 } else { size }).matrix().linear.times(solid)
    if at == root { return Ancestry { solid, error_per_unit } }
    at = tree.parent(at)
  }
}

// True if what's known of the parent allows no more rounding error than it should.
pub spec fn is_ancestry(known: Ancestry?, placements: Placements, tree: Tree, parent: Int) -> Bool {
  require placements.locals.size == tree.size(), tree.is_live(parent)

  ancestry = known else return true
  identical(ancestry.error_per_unit, stretched(tree, placements.locals, parent, 1e-12))
}
