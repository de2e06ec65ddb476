// Each node's own transform, and its world transform, which is only worked out when it's needed.

part placement_proofs

import vectors { Vec3 }
import extra/space { Affine, Mat3 }
import ./flat_axes { FlatAxes }
import ./in_place/stance { Stance }
import ./matrices { is_invertible }
import ./transform { Transform }
import ./tree { Slot, Tree, root }

// An axis may be taken for rounding error up to this fraction of what the scales could make it.
const most_noise = 1e-12

// The descendants of a stale node are stale too, so the caller has to mark whole branches.
pub type Placements {
  pub readonly locals: List<Transform>,
  pub readonly worlds: List<Affine<F64>>,
  pub readonly stale: List<Bool>,
  // These are worked out with `worlds`. It's none unless the node or an ancestor is flat.
  flat_axes: List<FlatAxes?>,
  // Scratch space, which is kept so that a query doesn't allocate.
  path: List<Slot> = [],
  pub readonly refresh_count: Int = 0,
}
  claim @worlds.size == @locals.size and @stale.size == @locals.size and @path.is_empty()
  claim @flat_axes.size == @locals.size
  claim every local in @locals { local.is_valid() and local == local }

// A node's world transform, worked out from the root with no cache.
pub spec fn true_world(tree: Tree, locals: [Transform], slot: Int) -> Affine<F64> {
  require locals.size == tree.size(), tree.is_live(slot)
  decreases tree.level(slot)

  if slot == root { return matrix_of(locals[slot]) }
  product(true_world(tree, locals, tree.parent_of(slot)), matrix_of(locals[slot]))
}

// True if each world transform that isn't stale follows from its parent's, which isn't either.
pub spec fn Placements.is_sound(self, tree: Tree) -> Bool {
  worlds_are_sound(tree, @locals, @worlds, @stale)
}

// It starts with the root.
pub fn Placements.new() -> Placements {
  Placements {
    locals: [Transform {}],
    worlds: [Affine.identity()],
    stale: [true],
    flat_axes: [none],
  }
}

pub fn Placements.add(edit self, slot: Slot, local: Transform) {
  proved require local.is_valid()

  count = Int(slot) + 1
  @locals.grow_to(count, local)
  @worlds.grow_to(count, Affine.identity())
  @stale.grow_to(count, true)
  @flat_axes.grow_to(count, none)
  @locals[slot] = local
  @stale[slot] = true
}

pub fn Placements.local(self, slot: Slot) -> Transform { @locals[slot] }

pub spec fn Placements.has_same_locals(self, other: Placements) -> Bool {
  identical(@locals, other.locals)
}

// Mark the node's branch stale first.
pub fn Placements.set_local(edit self, slot: Slot, local: Transform) {
  proved require local.is_valid()
  claim identical(@locals, (old @locals).with_item_at(slot, local)) and local == local

  @locals[slot] = local
}

pub fn Placements.is_stale(self, slot: Slot) -> Bool { @stale[slot] }

pub fn Placements.mark_stale(edit self, slot: Slot) { @stale[slot] = true }

// Refreshes the node and its ancestors if they're stale, and no other node.
pub fn Placements.world(edit self, tree: Tree, slot: Slot) -> Affine<F64> {
  proved require @is_sound(tree), tree.is_live(slot)
  claim @is_sound(tree) and identical(@locals, old @locals)
  claim identical(result, true_world(tree, @locals, slot)) and identical(result, @worlds[slot])
  claim every other in 0..tree.size() {
    @stale[other] == (old @stale[other] and not tree.descends(slot, other))
  }

  claim every other in 0..tree.size() {
    old @stale[other] or identical(@worlds[other], old @worlds[other])
  }

  claim @has_counted_since(old self)

  var at = slot
  while @stale[at] {
    // The path has the stale ancestors that are below `at`.
    invariant tree.descends(slot, at) and is_stale_path(tree, @path, slot, @stale)
    invariant at == if @path.last() is some(last) { tree.parent_of(last) } else { slot }
    invariant every step in @path { tree.level(at) < tree.level(step) }

    proof tree.parent_is_ancestor(slot, at)
    @path.push(at)
    if at == root { break }
    at = tree.parent(at)
  }

  while @path.pop() is some(next) {
    invariant worlds_are_sound(tree, @locals, @worlds, @stale)
    invariant is_stale_path(tree, @path, slot, @stale)
    invariant if @path.last() is some(last) {
      last == root or not @stale[tree.parent_of(last)]
    } else {
      not @stale[slot]
    }

    local = @locals[next].matrix()
    parent = tree.parent(next)
    @worlds[next] = if next == root { local } else { @worlds[parent].times(local) }
    @flat_axes[next] = if next != root and @flat_axes[parent] is some(above) {
      above.of_child(@worlds[parent].linear, local.linear)
    } else if @locals[next].is_flat() {
      FlatAxes {}  // The topmost flat node's zeros are exact.
    } else {
      none
    }

    @stale[next] = false
    @refresh_count += 1
  }

  proof fresh_world_is_true(self, tree, slot)
  proof tree.flag_runs_down(@stale)
  @worlds[slot]
}

// True if the node or an ancestor can't be inverted. Its world transform has to be up to date.
//
// The node's own matrix doesn't always show this. If it turns an axis into the direction that an
// ancestor flattened, what's left is rounding error, which looks just like a short axis.
pub fn Placements.is_flattened(self, tree: Tree, slot: Slot) -> Bool {
  proved require @locals.size == tree.size(), tree.is_live(slot)
  claim every ancestor in 0..tree.size() {
    if tree.descends(slot, ancestor) and @locals[ancestor].is_flat() { result }
  }

  var at = slot
  loop {
    invariant every ancestor in 0..tree.size() {
      if tree.descends(slot, ancestor) and @locals[ancestor].is_flat() {
        tree.descends(at, ancestor)
      }
    }

    if @locals[at].is_flat() or not is_invertible(@worlds[at].linear) { return true }
    if at == root { return false }
    at = tree.parent(at)
  }
}

// What it takes a walk to the root to find out about a parent. Its children can share one.
pub type Ancestry {
  // Its axes in the world, if no zero scale had flattened them.
  solid: Mat3<F64>,
  // The longest that a child's axis of length 1 may be in the world, and still become zero. It's
  // none unless the parent or an ancestor is flat.
  noise: F64?,
}

fn Placements.ancestry(self, tree: Tree, parent: Slot) -> Ancestry {
  proved require @locals.size == tree.size(), tree.is_live(parent)
  claim @is_ancestry(tree, parent, result)

  var at = parent, solid = Mat3<F64>.identity(), noise = most_noise, has_flat = false
  loop {
    invariant tree.descends(parent, at) and (not has_flat or @has_flat_above(tree, parent))
    invariant identical(
      stretched(tree, @locals, at, noise),
      stretched(tree, @locals, parent, 1e-12),
    )

    proof tree.parent_is_ancestor(parent, at)
    local = @locals[at]
    size = local.spans().max_abs_component()
    noise *= size

    // A thickness of 1 would be lost in the rounding of a much larger node's other axes.
    solid = local.unflattened(if size == 0.0 { 1.0 } else { size }).matrix().linear.times(solid)
    has_flat = has_flat or local.is_flat()
    if at == root {
      return Ancestry { solid, noise: if has_flat { noise } else { none } }
    }

    at = tree.parent(at)
  }
}

// How a node lies in the world. Its world transform has to be up to date. If this needs the
// ancestry of the node's parent, it keeps that in `known`, for the node's siblings.
pub fn Placements.stance(self, tree: Tree, slot: Slot, edit known: Ancestry?) -> Stance {
  proved require @locals.size == tree.size(), tree.is_live(slot)
  proved require @is_ancestry(tree, tree.parent_of(slot), known)
  claim @is_ancestry(tree, tree.parent_of(slot), known)
  claim identical(result.noise, Vec3.zero())
    or (@has_flat_above(tree, tree.parent_of(slot))
      and identical(result.noise, @noise_limits(tree, slot)))

  (local, parent) = (@locals[slot], tree.parent(slot))
  axes = @worlds[slot].linear
  flat = @flat_axes[slot] else return Stance { local, directions: axes }

  twin = local.unflattened()
  (above, twin_axes) = (@worlds[parent].linear, twin.matrix().linear)
  directions = above.times(twin_axes)
  plain = Stance { local, directions }
  flat_above = @flat_axes[parent] else return plain

  // The walk is only for an axis that needs a direction, or that has rounding error to lose.
  twin_flat = flat_above.of_child(above, twin_axes)
  has_noise = flat.cleared(axes) != axes or twin_flat.cleared(directions) != directions
  if not (twin_flat.x or twin_flat.y or has_noise) { return plain }

  ancestry = known else @ancestry(tree, parent)
  known = ancestry
  noise = ancestry.noise else panic("only a flat ancestor gives a node flat axes")
  Stance {
    local,
    directions: twin_flat.cleared(directions, twin.spans() * noise),
    solid: ancestry.solid.times(twin_axes),
    flat,
    noise: local.spans() * noise,
  }
}
