// What a walk does to a Journal, for its proofs. None of this is in a build.

part of journal

pub spec fn Journal.lists_move(self, slot: Int) -> Bool {
  0 <= slot < @positions.size
    and @positions[slot] is some(position)
    and @frame.changed[position].moved
}

pub proof fn Journal.move_runs_down(self, tree: Tree, slot: Int, top: Int) {
  require @moves_whole_branches(tree)
  decreases tree.level(slot)
  claim if tree.descends(slot, top) and @lists_move(top) { @lists_move(slot) }

  if slot != root and tree.is_live(slot) { @move_runs_down(tree, tree.parent_of(slot), top) }
}

// True if all that has changed is that the nodes that the walk has passed are listed as moved.
pub spec fn Journal.has_marked(self, before: Journal, tree: Tree, walk: Walk) -> Bool {
  @is_sound(tree)
    and @frame.deleted == before.frame.deleted
    and (every slot in 0..tree.size() {
      @lists_move(slot) == (before.lists_move(slot) or walk.has_passed(tree, slot))
    })
    and every node: Node {
      if tree.has(node) {
        @news(node)
          == before.news(node).merged(Change { node, moved: walk.has_passed(tree, node.slot) })
      }
    }
}

// True if all that has changed is that the nodes that the walk has passed were removed.
pub spec fn Journal.has_removed(self, before: Journal, tree: Tree, walk: Walk) -> Bool {
  @positions.size == before.positions.size
    and has_no_repeats(@frame.deleted)
    and (every change in @frame.changed {
      before.frame.changed.has(change) and not walk.has_passed(tree, change.node.slot)
    })
    and (every slot in 0..@positions.size {
      walk.has_passed(tree, slot) or @lists_move(slot) == before.lists_move(slot)
    })
    and (every node: Node {
      walk.has_passed(tree, node.slot) or @news(node) == before.news(node)
    })
    and every node: Node {
      is_removed = tree.has(node) and walk.has_passed(tree, node.slot)
      @frame.deleted.has(node)
        == (before.frame.deleted.has(node) or (is_removed and not before.news(node).created))
    }
}
