// Why a walk visits each node of a branch once. None of this is in a build.

part of tree

// The turn of the parent's child whose branch has the slot, or -1 if there's no such child.
spec fn Tree.turn_under(self, slot: Int, parent: Int) -> Int {
  decreases @level(slot)
  claim (result >= 0) == (slot != parent and @descends(slot, parent))

  if slot == root or not @is_live(slot) { return -1 }
  if @parent_of(slot) == parent {
    @ranks.turns[slot]
  } else {
    @turn_under(@parent_of(slot), parent)
  }
}

// True if a walk of the branch at `top` comes to `slot` after it has left the branch at `at`.
spec fn Tree.follows_branch(self, slot: Int, at: Int, top: Int) -> Bool {
  decreases @level(at)

  if at == top or at == root or not @is_live(at) { return false }
  @turn_under(slot, @parent_of(at)) > @ranks.turns[at] or @follows_branch(slot, @parent_of(at), top)
}

spec fn Tree.are_siblings(self, a: Int, b: Int) -> Bool {
  a != root and b != root and @is_live(a) and @is_live(b) and @parent_of(a) == @parent_of(b)
}

// True of the children that come before `at` in the parent's list, or of all if that's its end.
spec fn Tree.is_child_before(self, slot: Int, parent: Int, at: Int) -> Bool {
  @is_child(slot, parent)
    and (at == no_link or (@is_live(at) and @ranks.turns[slot] < @ranks.turns[at]))
}

// A parent's list has its children in the order of their turns.
proof fn turns_order_siblings(tree: Tree, a: Int, b: Int) {
  require tree.are_siblings(a, b)
  decreases tree.ranks.turns[a] + tree.ranks.turns[b]
  claim if tree.ranks.turns[a] == tree.ranks.turns[b] { a == b }
  claim if tree.ranks.turns[a] < tree.ranks.turns[b] {
    tree.entries[b].previous != no_link
      and tree.ranks.turns[a] <= tree.ranks.turns[tree.entries[b].previous]
      and tree.entries[a].next != no_link
      and tree.ranks.turns[tree.entries[a].next] <= tree.ranks.turns[b]
  }

  before_a = tree.entries[a].previous
  before_b = tree.entries[b].previous
  if before_a != no_link { turns_order_siblings(tree, before_a, b) }
  if before_b != no_link {
    turns_order_siblings(tree, a, before_b)
    turns_order_siblings(tree, before_b, a)
  }

  if before_a != no_link and before_b != no_link { turns_order_siblings(tree, before_a, before_b) }
}

// The parent's child whose branch has the slot.
pub spec fn Tree.child_toward(self, slot: Int, parent: Int) -> Int {
  require slot != parent, @descends(slot, parent)
  decreases @level(slot)
  claim result != root and @is_live(result) and @parent_of(result) == parent
  claim @descends(slot, result) and @turn_under(slot, parent) == @ranks.turns[result]

  if @parent_of(slot) == parent { slot } else { @child_toward(@parent_of(slot), parent) }
}

proof fn turn_tells_branch(tree: Tree, slot: Int, child: Int) {
  require child != root, tree.is_live(child)
  decreases tree.level(slot)
  claim tree.descends(slot, child)
    == (tree.turn_under(slot, tree.parent_of(child)) == tree.ranks.turns[child])

  if tree.are_siblings(slot, child) {
    turns_order_siblings(tree, slot, child)
  } else if slot != root and tree.is_live(slot) {
    turn_tells_branch(tree, tree.parent_of(slot), child)
  }
}

proof fn branch_does_not_follow_itself(tree: Tree, slot: Int, at: Int, top: Int) {
  decreases tree.level(at)
  claim if tree.descends(slot, at) { not tree.follows_branch(slot, at, top) }

  if at != root and tree.is_live(at) {
    turn_tells_branch(tree, slot, at)
    branch_does_not_follow_itself(tree, slot, tree.parent_of(at), top)
  }
}

// Apart from a node itself, its branch and what follows are its first child's and what follows
// that.
spec fn steps_down(tree: Tree, slot: Int, at: Int, top: Int) -> Bool {
  require tree.is_live(at)

  first = tree.entries[at].first_child
  is_below = slot != at and tree.descends(slot, at)
  if first == no_link { return not is_below }
  (is_below or tree.follows_branch(slot, at, top))
    == (tree.descends(slot, first) or tree.follows_branch(slot, first, top))
}

proof fn step_down(tree: Tree, slot: Int, at: Int, top: Int) {
  require tree.descends(at, top)
  claim steps_down(tree, slot, at, top)

  first = tree.entries[at].first_child
  if first != no_link { turn_tells_branch(tree, slot, first) }
  if slot != at and tree.descends(slot, at) {
    child = tree.child_toward(slot, at)
    parent_has_first_child(tree.entries, tree.ranks.turns, child)
    turns_order_siblings(tree, child, first)
  }
}

// A branch is followed by the next sibling's, or if there's none, by what follows the parent's.
spec fn steps_across(tree: Tree, slot: Int, at: Int, top: Int) -> Bool {
  require tree.is_live(at)

  next = tree.entries[at].next
  tree.follows_branch(slot, at, top)
    == if next == no_link {
      tree.follows_branch(slot, tree.parent_of(at), top)
    } else {
      tree.descends(slot, next) or tree.follows_branch(slot, next, top)
    }
}

proof fn step_across(tree: Tree, slot: Int, at: Int, top: Int) {
  require at != top, tree.descends(at, top)
  claim steps_across(tree, slot, at, top)

  parent = tree.parent_of(at)
  next = tree.entries[at].next
  if next != no_link { turn_tells_branch(tree, slot, next) }
  if slot != parent and tree.descends(slot, parent) {
    turns_order_siblings(tree, at, tree.child_toward(slot, parent))
  }
}
