// Each node's own transform, and its world transform, which is only worked out when it's needed.

part placement_proofs

import vectors { Vec3 }
import extra/space { Affine, Mat3 }
import ./in_place { is_invertible }
import ./transform { Transform }
import ./tree { Slot, Tree, root }

// The descendants of a stale node are stale too, so the caller has to mark whole branches.
pub type Placements {
  pub readonly locals: List<Transform>,
  pub readonly worlds: List<Affine<F64>>,
  pub readonly stale: List<Bool>,
  // Scratch space, which is kept so that a query doesn't allocate.
  path: List<Slot> = [],
  pub readonly refresh_count: Int = 0,
}
  claim @worlds.size == @locals.size and @stale.size == @locals.size and @path.is_empty()
  claim every local in @locals { local.is_valid() and local == local }

// A node's world transform, worked out from the root with no cache.
pub spec fn true_world(tree: Tree, locals: [Transform], slot: Int) -> Affine<F64> {
  require locals.size == tree.size(), tree.is_live(slot)
  decreases tree.level(slot)

  if slot == root { return matrix_of(locals[slot]) }
  product(true_world(tree, locals, tree.parent_of(slot)), matrix_of(locals[slot]))
}

// True if each world transform that isn't stale follows from its parent's, which isn't either.
pub spec fn Placements.is_sound(self, tree: Tree) -> Bool {
  worlds_are_sound(tree, @locals, @worlds, @stale)
}

// It starts with the root.
pub fn Placements.new() -> Placements {
  Placements { locals: [Transform {}], worlds: [Affine.identity()], stale: [true] }
}

pub fn Placements.add(edit self, slot: Slot, local: Transform) {
  proved require local.is_valid()

  count = Int(slot) + 1
  @locals.grow_to(count, local)
  @worlds.grow_to(count, Affine.identity())
  @stale.grow_to(count, true)
  @locals[slot] = local
  @stale[slot] = true
}

pub fn Placements.local(self, slot: Slot) -> Transform { @locals[slot] }

pub spec fn Placements.has_same_locals(self, other: Placements) -> Bool {
  identical(@locals, other.locals)
}

// Mark the node's branch stale first.
pub fn Placements.set_local(edit self, slot: Slot, local: Transform) {
  proved require local.is_valid()
  claim identical(@locals, (old @locals).with_item_at(slot, local)) and local == local

  @locals[slot] = local
}

pub fn Placements.is_stale(self, slot: Slot) -> Bool { @stale[slot] }

pub fn Placements.mark_stale(edit self, slot: Slot) { @stale[slot] = true }

// Refreshes the node and its ancestors if they're stale, and no other node.
pub fn Placements.world(edit self, tree: Tree, slot: Slot) -> Affine<F64> {
  proved require @is_sound(tree), tree.is_live(slot)
  claim @is_sound(tree) and identical(@locals, old @locals)
  claim identical(result, true_world(tree, @locals, slot)) and identical(result, @worlds[slot])
  claim every other in 0..tree.size() {
    @stale[other] == (old @stale[other] and not tree.descends(slot, other))
  }

  claim every other in 0..tree.size() {
    old @stale[other] or identical(@worlds[other], old @worlds[other])
  }

  claim @has_counted_since(old self)

  var at = slot
  while @stale[at] {
    // The path has the stale ancestors that are below `at`.
    invariant tree.descends(slot, at) and is_stale_path(tree, @path, slot, @stale)
    invariant at == if @path.last() is some(last) { tree.parent_of(last) } else { slot }
    invariant every step in @path { tree.level(at) < tree.level(step) }

    proof tree.parent_is_ancestor(slot, at)
    @path.push(at)
    if at == root { break }
    at = tree.parent(at)
  }

  while @path.pop() is some(next) {
    invariant worlds_are_sound(tree, @locals, @worlds, @stale)
    invariant is_stale_path(tree, @path, slot, @stale)
    invariant if @path.last() is some(last) {
      last == root or not @stale[tree.parent_of(last)]
    } else {
      not @stale[slot]
    }

    local = @locals[next].matrix()
    @worlds[next] = if next == root { local } else { @worlds[tree.parent(next)].times(local) }
    @stale[next] = false
    @refresh_count += 1
  }

  proof fresh_world_is_true(self, tree, slot)
  proof tree.flag_runs_down(@stale)
  @worlds[slot]
}

// True if the node or an ancestor can't be inverted. Its world transform has to be up to date.
//
// The node's own matrix doesn't always show this. If it turns an axis into the direction that an
// ancestor flattened, what's left is rounding error, which looks just like a short axis.
pub fn Placements.is_flattened(self, tree: Tree, slot: Slot) -> Bool {
  proved require @locals.size == tree.size(), tree.is_live(slot)
  claim every ancestor in 0..tree.size() {
    if tree.descends(slot, ancestor) and @locals[ancestor].is_flat() { result }
  }

  var at = slot
  loop {
    invariant every ancestor in 0..tree.size() {
      if tree.descends(slot, ancestor) and @locals[ancestor].is_flat() {
        tree.descends(at, ancestor)
      }
    }

    if @locals[at].is_flat() or not is_invertible(@worlds[at].linear) { return true }
    if at == root { return false }
    at = tree.parent(at)
  }
}

// What it takes a walk to the root to find out about a node's ancestors. Siblings can share one.
pub type Ancestry {
  // The parent's axes in the world, with 1 in place of each zero scale.
  solid: Mat3<F64>,
}

fn Placements.ancestry(self, tree: Tree, slot: Slot) -> Ancestry {
  var at = slot, solid = Mat3<F64>.identity()
  while at != root {
    at = tree.parent(at)
    solid = @locals[at].unflattened().matrix().linear.times(solid)
  }

  Ancestry { solid }
}

// The axes in the world that a node's rotation goes by. They're those that it would have with 1 for
// each zero in its own scale. Its world transform has to be up to date.
//
// A rotation goes by the x and y axes. If an ancestor has left one of those with no direction of
// its own, it gets the one that it would have if nothing were flat. That takes its ancestry, which
// is kept in `known` for the node's siblings.
pub fn Placements.directions(self, tree: Tree, slot: Slot, edit known: Ancestry?) -> Mat3<F64> {
  own = @locals[slot].unflattened().matrix().linear
  axes = @worlds[tree.parent(slot)].linear.times(own)
  (has_x, has_y) = (axes.x != Vec3.zero(), axes.y != Vec3.zero())
  if has_x and has_y { return axes }

  ancestry = known else @ancestry(tree, slot)
  known = ancestry
  solid = ancestry.solid.times(own)
  Mat3 { ..axes, x: if has_x { axes.x } else { solid.x }, y: if has_y { axes.y } else { solid.y } }
}
