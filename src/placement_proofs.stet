// Why a cached world transform is right. None of this is in a build.

part of placements

// These two keep the arithmetic out of the prover's way. A stored transform is always valid, but a
// spec function needs an answer for the others too.
pub spec fn matrix_of(local: Transform) -> Affine<F64> {
  opaque
  if local.is_valid() { local.matrix() } else { Affine.identity() }
}

pub spec fn product(parent: Affine<F64>, local: Affine<F64>) -> Affine<F64> {
  opaque
  parent.times(local)
}

spec fn worlds_are_sound(
  tree: Tree,
  locals: [Transform],
  worlds: [Affine<F64>],
  flat_axes: [FlatAxes?],
  stale: [Bool],
) -> Bool {
  if locals.size != tree.size() or worlds.size != tree.size() or stale.size != tree.size() {
    return false
  }

  flat_axes.size == tree.size() and every slot in 0..tree.size() {
    if tree.is_live(slot) and not stale[slot] {
      parent = tree.parent_of(slot)
      local = matrix_of(locals[slot])
      not stale[parent]
        and identical(
          worlds[slot],
          if slot == root { local } else { product(worlds[parent], local) },
        )
        and (flat_axes[slot] is none
          or has_zero_scale(locals[slot])
          or (slot != root and flat_axes[parent] is not none))
    }
  }
}

// True if the path leads up from `slot`, through stale nodes.
spec fn is_stale_path(tree: Tree, path: [Slot], slot: Slot, stale: [Bool]) -> Bool {
  stale.size == tree.size()
    and (path.is_empty() or path[0] == slot)
    and (every step in path { tree.descends(slot, step) and stale[step] })
    and (every i in 1..path.size { path[i] == tree.parent_of(path[i - 1]) })
    and every i in 0..path.size {
      every j in 0..i { tree.level(path[i]) < tree.level(path[j]) }
    }
}

pub proof fn fresh_world_is_true(placements: Placements, tree: Tree, slot: Int) {
  require placements.is_sound(tree), tree.is_live(slot), not placements.stale[slot]
  decreases tree.level(slot)
  claim identical(placements.worlds[slot], true_world(tree, placements.locals, slot))

  if slot != root { fresh_world_is_true(placements, tree, tree.parent_of(slot)) }
}

pub proof fn Placements.flat_axes_have_a_cause(self, tree: Tree, slot: Int) {
  require @is_sound(tree), tree.is_live(slot), not @stale[slot], @flat_axes[slot] is not none
  decreases tree.level(slot)
  claim @has_flat_ancestor(tree, slot)

  if not has_zero_scale(@locals[slot]) { @flat_axes_have_a_cause(tree, tree.parent_of(slot)) }
}

// One step of `true_world`, in the terms that the code uses.
pub proof fn child_follows(
  tree: Tree,
  locals: [Transform],
  slot: Int,
  parent: Affine<F64>,
  local: Transform,
) {
  require locals.size == tree.size(), tree.is_live(slot), slot != root, local.is_valid()
  require identical(locals[slot], local)
  require identical(true_world(tree, locals, tree.parent_of(slot)), parent)
  claim identical(true_world(tree, locals, slot), parent.times(local.matrix()))
}

// A node's place depends only on its own and its ancestors' parents and local transforms.
pub proof fn world_is_unchanged(
  tree: Tree,
  locals: [Transform],
  new_tree: Tree,
  new_locals: [Transform],
  slot: Int,
) {
  require locals.size == tree.size(), new_locals.size == new_tree.size()
  require tree.is_live(slot), new_tree.is_live(slot)
  require every ancestor in 0..tree.size() {
    if tree.descends(slot, ancestor) and ancestor < new_tree.size() {
      new_tree.parent_of(ancestor) == tree.parent_of(ancestor)
        and identical(new_locals[ancestor], locals[ancestor])
    }
  }

  decreases tree.level(slot)
  claim identical(true_world(new_tree, new_locals, slot), true_world(tree, locals, slot))

  if slot != root {
    world_is_unchanged(tree, locals, new_tree, new_locals, tree.parent_of(slot))
  }
}

// True if all that has changed is that some stale world transforms were worked out.
pub spec fn Placements.was_refreshed_from(self, before: Placements) -> Bool {
  identical(@locals, before.locals) and every slot in 0..@locals.size {
    before.stale[slot] or (not @stale[slot] and identical(@worlds[slot], before.worlds[slot]))
  }
}

// True if the count has gone up by one for each node that's no longer stale.
pub spec fn Placements.has_counted_since(self, before: Placements) -> Bool {
  @refresh_count - before.refresh_count == before.stale.count_of(true) - @stale.count_of(true)
}

// True if only the flags of the ancestors and descendants of `top` have changed.
pub spec fn Placements.differs_only_in_line(
  self,
  before: Placements,
  tree: Tree,
  top: Slot,
) -> Bool {
  @stale.size == before.stale.size and every slot in 0..@stale.size {
    @stale[slot] == before.stale[slot] or tree.are_in_line(slot, top)
  }
}
