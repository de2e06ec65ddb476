// Each node's own transform, and its world transform, which is only worked out when it's needed.

import extra/space { Affine }
import ./in_place { is_invertible }
import ./transform { Transform }
import ./tree { Slot, Tree, root }

// The descendants of a stale node are stale too, so the caller has to mark whole branches.
pub type Placements {
  locals: List<Transform> = [],
  worlds: List<Affine<F64>> = [],
  stale: List<Bool> = [],
  // Scratch space, which is kept so that a query doesn't allocate.
  path: List<Slot> = [],
  pub readonly refresh_count: Int = 0,
}

pub fn Placements.new() -> Placements { Placements {} }

pub fn Placements.add(edit self, slot: Slot, local: Transform) {
  count = Int(slot) + 1
  @locals.grow_to(count, local)
  @worlds.grow_to(count, Affine.identity())
  @stale.grow_to(count, true)
  @locals[slot] = local
  @stale[slot] = true
}

pub fn Placements.local(self, slot: Slot) -> Transform { @locals[slot] }

pub spec fn Placements.has_same_locals(self, other: Placements) -> Bool {
  identical(@locals, other.locals)
}

pub fn Placements.set_local(edit self, slot: Slot, local: Transform) { @locals[slot] = local }

pub fn Placements.is_stale(self, slot: Slot) -> Bool { @stale[slot] }

pub fn Placements.mark_stale(edit self, slot: Slot) { @stale[slot] = true }

// Refreshes the node and its ancestors if they're stale, and no other node.
pub fn Placements.world(edit self, tree: Tree, slot: Slot) -> Affine<F64> {
  var at = slot
  while @stale[at] {
    @path.push(at)
    if at == root { break }
    at = tree.parent(at)
  }

  while @path.pop() is some(next) {
    local = @locals[next].matrix()
    @worlds[next] = if next == root { local } else { @worlds[tree.parent(next)].times(local) }
    @stale[next] = false
    @refresh_count += 1
  }

  @worlds[slot]
}

// True if the node or an ancestor can't be inverted. Its world transform has to be up to date.
//
// The node's own matrix doesn't always show this. If it turns an axis into the direction that an
// ancestor flattened, what's left is rounding error, which looks just like a short axis.
pub fn Placements.is_flattened(self, tree: Tree, slot: Slot) -> Bool {
  var at = slot
  loop {
    if @locals[at].is_flat() or not is_invertible(@worlds[at].linear) { return true }
    if at == root { return false }
    at = tree.parent(at)
  }
}
