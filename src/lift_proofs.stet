// What becomes of a Tree as a group's children are lifted out of it. None of this is in a build.

part of tree

// True if the trees have the same nodes, with the same parents, except that some of the group's
// children may now have the group's parent.
pub spec fn Tree.was_lifted_from(self, before: Tree, group: Slot) -> Bool {
  group != root
    and before.is_live(group)
    and @scene_id == before.scene_id
    and @size() == before.size()
    and every slot in 0..@size() {
      @is_live(slot) == before.is_live(slot)
        and @entries[slot].generation == before.entries[slot].generation
        and (@parent_of(slot) == before.parent_of(slot)
          or (before.is_child(slot, group) and @parent_of(slot) == before.parent_of(group)))
    }
}

// True if siblings are in the order that they had, and children that have left the group stand just
// ahead of where it was.
pub spec fn Tree.keeps_order_around(self, before: Tree, group: Slot) -> Bool {
  opaque
  every a in 0..@size() {
    every b in 0..@size() {
      if @are_siblings(a, b) {
        @is_before(a, b)
          == if before.are_siblings(a, b) {
            before.is_before(a, b)
          } else if before.is_child(a, group) {
            not before.is_before(b, group)
          } else {
            before.is_before(a, group)
          }
      }
    }
  }
}

pub proof fn Tree.lifting_keeps_descent(self, before: Tree, group: Slot) {
  require @was_lifted_from(before, group)
  claim every slot in 0..@size() {
    every top in 0..@size() {
      top == group or @descends(slot, top) == before.descends(slot, top)
    }
  } by {
    lifted_node_descends(self, before, group, slot, top)
  }
}

proof fn lifted_node_descends(after: Tree, before: Tree, group: Slot, slot: Int, top: Int) {
  require after.was_lifted_from(before, group)
  decreases before.level(slot)
  claim top == group or after.descends(slot, top) == before.descends(slot, top)

  if slot != root and before.is_live(slot) {
    lifted_node_descends(after, before, group, after.parent_of(slot), top)
  }
}

// Lifting the group's first child keeps the order, if those that have left came before it.
pub proof fn Tree.lifting_keeps_order(self, middle: Tree, before: Tree, group: Slot, child: Slot) {
  require middle.was_lifted_from(before, group), middle.keeps_order_around(before, group)
  require middle.is_child(child, group), @was_moved_from(middle, child, middle.parent(group))
  require @was_reordered_from(middle, child, middle.place_of(group))
  require every other in 0..before.size() {
    if before.is_child(other, group) {
      middle.is_child(other, group) != before.is_before(other, child)
    }
  }

  claim @keeps_order_around(before, group)

  prove every other in 0..@size() {
    if middle.are_siblings(other, group) {
      @is_before(other, child) == middle.is_before(other, group)
        and @is_before(child, other) != middle.is_before(other, group)
    }
  } by {
    if middle.are_siblings(other, group) { turns_order_siblings(middle, other, group) }
  }

  prove every a in 0..@size() {
    every b in 0..@size() {
      a == child or b == child or @is_before(a, b) == middle.is_before(a, b)
    }
  }
}
