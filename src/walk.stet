// Visits the nodes of a branch, each before its children.

part of tree

// `at` is the node to visit, or none once the walk is over. The tree mustn't change meanwhile.
pub type Walk { pub readonly top: Slot, pub readonly at: Slot? }

pub type Way = into_branch | past_branch

pub fn Walk.new(top: Slot) -> Walk { Walk { top, at: top } }

// A walk that has passed the whole branch.
pub spec fn Walk.over(top: Slot) -> Walk { Walk { top, at: none } }

// True if this is a walk of the tree's branch at `top`.
pub spec fn Walk.is_in(self, tree: Tree, top: Slot) -> Bool {
  @top == top and if @at is some(at) { tree.descends(at, top) } else { true }
}

// True of the node that the walk is at, and of those that it has still to come to.
pub spec fn Walk.awaits(self, tree: Tree, slot: Int) -> Bool {
  @at is some(at) and (tree.descends(slot, at) or tree.follows_branch(slot, at, @top))
}

// True of the nodes that have been visited or skipped.
pub spec fn Walk.has_passed(self, tree: Tree, slot: Int) -> Bool {
  tree.descends(slot, @top) and not @awaits(tree, slot)
}

// Leaves the current node, and either goes on to its descendants or skips them.
pub fn Walk.advance(edit self, tree: Tree, way: Way) {
  spec from = old @at else root

  proved require @at is not none, @is_in(tree, @top)
  claim @is_in(tree, old @top)
  claim if @at is some(at) { at != @top and @has_passed(tree, tree.parent_of(at)) }

  // Nothing else is passed over, and nothing comes up again.
  claim every slot in 0..tree.size() {
    is_left = if way == :into_branch { slot == from } else { tree.descends(slot, from) }
    @awaits(tree, slot) == ((old self).awaits(tree, slot) and not is_left)
  }

  at = @at else panic("the walk is over")
  prove every slot in 0..tree.size() {
    not (tree.descends(slot, at) and tree.follows_branch(slot, at, @top))
  } by {
    branch_does_not_follow_itself(tree, slot, at, @top)
  }

  prove every slot in 0..tree.size() { steps_down(tree, slot, at, @top) } by {
    step_down(tree, slot, at, @top)
  }

  first = tree.entries[at].first_child
  @at = if way == :into_branch and first != no_link { first } else { tree.after_branch(at, @top) }
}

// Returns the first node that follows the branch at `from`, within the one at `top`.
fn Tree.after_branch(self, from: Slot, top: Slot) -> Slot? {
  proved require @descends(from, top)
  claim if result is some(next) {
    next != top and @descends(next, top) and not @follows_branch(@parent_of(next), next, top)
  }

  claim every slot in 0..@size() {
    @follows_branch(slot, from, top)
      == (result is some(next) and (@descends(slot, next) or @follows_branch(slot, next, top)))
  }

  var at = from
  while at != top and @entries[at].next == no_link {
    invariant every slot in 0..@size() {
      @follows_branch(slot, at, top) == @follows_branch(slot, from, top)
    }

    prove every slot in 0..@size() { steps_across(self, slot, at, top) } by {
      step_across(self, slot, at, top)
    }

    at = @entries[at].parent
  }

  if at == top { return none }
  prove every slot in 0..@size() { steps_across(self, slot, at, top) }

  proof branch_does_not_follow_itself(self, @parent_of(at), @parent_of(at), top)
  @entries[at].next
}
