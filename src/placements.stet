// Each node's own transform, and its world transform, which is only worked out when it's needed.

part placement_proofs

import extra/space { Affine }
import ./flat_axes { FlatAxes }
import ./transform { Transform }
import ./tree { Slot, Tree, root }

// The descendants of a stale node are stale too, so the caller has to mark whole branches.
pub type Placements {
  pub readonly locals: List<Transform>,
  pub readonly worlds: List<Affine<F64>>,
  pub readonly stale: List<Bool>,
  // Which axes of each world transform are only rounding error, which the matrix alone can't show.
  // It's none unless the node or an ancestor is flat, and is stale when the world transform is.
  pub readonly flat_axes: List<FlatAxes?>,
  // Scratch space, which is kept so that a query doesn't allocate.
  path: List<Slot> = [],
  pub readonly refresh_count: Int = 0,
}
  claim @worlds.size == @locals.size and @stale.size == @locals.size and @path.is_empty()
  claim @flat_axes.size == @locals.size
  claim every local in @locals { local.is_valid() and local.has_no_nan() }

// A node's world transform, worked out from the root with no cache.
pub spec fn true_world(tree: Tree, locals: [Transform], slot: Int) -> Affine<F64> {
  require locals.size == tree.size(), tree.is_live(slot)
  decreases tree.level(slot)

  if slot == root { return matrix_of(locals[slot]) }
  product(true_world(tree, locals, tree.parent_of(slot)), matrix_of(locals[slot]))
}

// True if the node or one of its ancestors has a scale of zero.
pub spec fn Placements.has_flat_ancestor(self, tree: Tree, slot: Int) -> Bool {
  require @locals.size == tree.size()

  any ancestor in 0..tree.size() {
    tree.descends(slot, ancestor) and has_zero_scale(@locals[ancestor])
  }
}

spec fn has_zero_scale(local: Transform) -> Bool {
  local.scale.x == 0.0 or local.scale.y == 0.0 or local.scale.z == 0.0
}

// True if each world transform that isn't stale follows from its parent's, which isn't either.
pub spec fn Placements.is_sound(self, tree: Tree) -> Bool {
  worlds_are_sound(tree, @locals, @worlds, @flat_axes, @stale)
}

// It starts with the root.
pub fn Placements.new() -> Placements {
  Placements {
    locals: [Transform {}],
    worlds: [Affine.identity()],
    stale: [true],
    flat_axes: [none],
  }
}

pub fn Placements.add(edit self, slot: Slot, local: Transform) {
  proved require local.is_valid()

  count = Int(slot) + 1
  @locals.grow_to(count, local)
  @worlds.grow_to(count, Affine.identity())
  @stale.grow_to(count, true)
  @flat_axes.grow_to(count, none)
  @locals[slot] = local
  @stale[slot] = true
}

pub fn Placements.local(self, slot: Slot) -> Transform { @locals[slot] }

pub spec fn Placements.has_same_locals(self, other: Placements) -> Bool {
  identical(@locals, other.locals)
}

// Mark the node's branch stale first.
pub fn Placements.set_local(edit self, slot: Slot, local: Transform) {
  proved require local.is_valid()
  claim identical(@locals, (old @locals).with_item_at(slot, local)) and local.has_no_nan()

  @locals[slot] = local
}

pub fn Placements.is_stale(self, slot: Slot) -> Bool { @stale[slot] }

pub fn Placements.mark_stale(edit self, slot: Slot) { @stale[slot] = true }

// Refreshes the node and its ancestors if they're stale, and no other node.
pub fn Placements.world(edit self, tree: Tree, slot: Slot) -> Affine<F64> {
  proved require @is_sound(tree), tree.is_live(slot)
  claim @is_sound(tree) and identical(@locals, old @locals)
  claim identical(result, true_world(tree, @locals, slot)) and identical(result, @worlds[slot])
  claim every other in 0..tree.size() {
    @stale[other] == (old @stale[other] and not tree.descends(slot, other))
  }

  claim every other in 0..tree.size() {
    old @stale[other] or identical(@worlds[other], old @worlds[other])
  }

  claim @has_counted_since(old self)

  var at = slot
  while @stale[at] {
    // The path has the stale ancestors that are below `at`.
    invariant tree.descends(slot, at) and is_stale_path(tree, @path, slot, @stale)
    invariant at == if @path.last() is some(last) { tree.parent_of(last) } else { slot }
    invariant every step in @path { tree.level(at) < tree.level(step) }

    proof tree.parent_is_ancestor(slot, at)
    @path.push(at)
    if at == root { break }
    at = tree.parent(at)
  }

  while @path.pop() is some(next) {
    invariant worlds_are_sound(tree, @locals, @worlds, @flat_axes, @stale)
    invariant is_stale_path(tree, @path, slot, @stale)
    invariant if @path.last() is some(last) {
      last == root or not @stale[tree.parent_of(last)]
    } else {
      not @stale[slot]
    }

    local = @locals[next].matrix()
    parent = tree.parent(next)
    @worlds[next] = if next == root { local } else { @worlds[parent].times(local) }
    @flat_axes[next] = if next != root and @flat_axes[parent] is some(above) {
      above.of_child(@worlds[parent].linear, local.linear)
    } else if @locals[next].is_flat() {
      FlatAxes {}  // The topmost flat node's zeros are exact.
    } else {
      none
    }

    @stale[next] = false
    @refresh_count += 1
  }

  proof fresh_world_is_true(self, tree, slot)
  proof tree.flag_runs_down(@stale)
  @worlds[slot]
}
