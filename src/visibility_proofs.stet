// Why a node's visibility is right, and is reported. None of this is in a build.

part of visibility

// True if the journal has gained just the nodes that have appeared or disappeared.
pub spec fn Visibility.has_recorded(
  self,
  before: Visibility,
  tree: Tree,
  journal: Journal,
  earlier: Journal,
) -> Bool {
  require @hidden.size == tree.size(), before.hidden.size == tree.size()

  journal.is_sound(tree)
    and journal.frame.deleted == earlier.frame.deleted
    and (every slot in 0..tree.size() { journal.lists_move(slot) == earlier.lists_move(slot) })
    and every node: Node {
      if tree.has(node) {
        shown_or_hidden = @visible[node.slot] != before.visible[node.slot]
        journal.news(node) == earlier.news(node).merged(Change { node, shown_or_hidden })
      }
    }
}

pub proof fn Visibility.goes_by_ancestors(self, tree: Tree, slot: Int) {
  require @is_sound(tree), tree.is_live(slot)
  decreases tree.level(slot)
  claim @visible[slot] == every ancestor in 0..tree.size() {
    not (tree.descends(slot, ancestor) and @hidden[ancestor])
  }

  if slot != root { @goes_by_ancestors(tree, tree.parent_of(slot)) }
}

pub proof fn Visibility.hides_branch(self, tree: Tree, top: Int) {
  require @is_sound(tree), tree.is_live(top)
  claim every slot in 0..tree.size() {
    if tree.descends(slot, top) and @visible[slot] { @visible[top] }
  } by {
    tree.flag_rises(@visible, slot, top)
  }
}
