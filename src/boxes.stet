// Each node's own box, and the boxes around its branch, which are only worked out when needed.

import vectors { vec3 }
import extra/space { Affine, Bounds }
import ./placements { Placements }
import ./tree { Slot, Tree, Walk }
import ./visibility { Visibility }

// The boxes around a node and its descendants, in the world. `shown` leaves out the hidden branches
// below the node. It doesn't depend on the node's own setting, so hiding a branch doesn't make it
// stale.
pub data Extent { all: Bounds<F64>, shown: Bounds<F64> }

// The ancestors of a stale node are stale too. A node with no box of its own has the empty one.
pub type Boxes {
  own: List<Bounds<F64>> = [],
  extents: List<Extent> = [],
  stale: List<Bool> = [],
  // Scratch space, which is kept so that a query doesn't allocate.
  visited: List<Slot> = [],
  pub readonly refresh_count: Int = 0,
}

pub fn is_valid_box(box: Bounds<F64>) -> Bool { is_finite(box) and not box.is_empty() }

pub fn is_finite(box: Bounds<F64>) -> Bool { box.low.is_finite() and box.high.is_finite() }

pub fn Boxes.new() -> Boxes { Boxes {} }

pub fn Boxes.add(edit self, tree: Tree, slot: Slot, box: Bounds<F64>?) {
  count = Int(slot) + 1
  @own.grow_to(count, Bounds.empty())
  @extents.grow_to(count, Extent { all: Bounds.empty(), shown: Bounds.empty() })
  @stale.grow_to(count, true)
  @set_box(tree, slot, box)
}

pub fn Boxes.box(self, slot: Slot) -> Bounds<F64>? {
  if @own[slot].is_empty() { none } else { @own[slot] }
}

pub fn Boxes.set_box(edit self, tree: Tree, slot: Slot, box: Bounds<F64>?) {
  @own[slot] = box else Bounds.empty()
  @mark_stale(tree, slot)
}

// Marks a node and its ancestors.
pub fn Boxes.mark_stale(edit self, tree: Tree, slot: Slot) {
  @stale[slot] = true
  @mark_ancestors_stale(tree, slot)
}

pub fn Boxes.mark_ancestors_stale(edit self, tree: Tree, slot: Slot) {
  var at = tree.parent(slot)
  while not @stale[at] {
    @stale[at] = true
    at = tree.parent(at)
  }
}

// Refreshes the stale nodes of the branch. It refreshes their world transforms too, even where
// there's no box, so that a node whose world transform is stale always has a stale extent.
pub fn Boxes.extent(
  edit self,
  tree: Tree,
  edit placements: Placements,
  visibility: Visibility,
  top: Slot,
) -> Extent {
  proved require tree.is_live(top), placements.is_sound(tree)
  claim placements.is_sound(tree) and identical(placements.locals, old placements.locals)

  @visited.clear()
  var walk = Walk(top)
  while walk.at is some(slot) {
    invariant walk.is_in(tree, top)
    invariant placements.is_sound(tree) and identical(placements.locals, old placements.locals)

    if slot != top { @visited.push(slot) }
    if not @stale[slot] {
      walk.advance(tree, :past_branch)
      continue
    }

    box = in_world(@own[slot], placements.world(tree, slot))
    @extents[slot] = Extent { all: box, shown: box }
    @stale[slot] = false
    @refresh_count += 1
    walk.advance(tree, :into_branch)
  }

  // In reverse, each node's extent is complete before it's added to its parent's.
  for slot in reverse @visited {
    child = @extents[slot]
    edit parent = @extents[tree.parent(slot)]
    parent.all = parent.all.union(child.all)
    if not visibility.is_hidden(slot) { parent.shown = parent.shown.union(child.shown) }
  }

  @extents[top]
}

// A box that overflows becomes all of space, since a union might silently drop a NaN.
fn in_world(box: Bounds<F64>, world: Affine<F64>) -> Bounds<F64> {
  if box.is_empty() { return box }
  placed = world.transform_bounds(box)
  far = vec3(F64.infinity(), F64.infinity(), F64.infinity())
  if is_finite(placed) { placed } else { Bounds { low: -far, high: far } }
}
