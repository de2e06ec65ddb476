// What has changed in the current frame.

part journal_proofs

import ./tree { Node, Slot, Tree, Walk, root }

// What happened to a node during a frame. For a new node, all of these are true.
pub data Change {
  node: Node,
  created: Bool = false,
  // It or an ancestor was moved or reparented, so its local or world transform may be different.
  moved: Bool = false,
  reparented: Bool = false,
  // Its own hidden setting changed, or else whether it's visible did.
  shown_or_hidden: Bool = false,
  // Its own box changed. This says nothing about the bounds of its branch.
  resized: Bool = false,
}

// The lists are in no particular order, and no node is listed twice.
pub data Frame {
  // These existed when the frame began. Handle them first, since a new node may have their slots.
  deleted: List<Node> = [],
  // These exist now.
  changed: List<Change> = [],
}

// For each slot, `positions` says where its node is in the frame's list of changes. A node that
// comes and goes leaves nothing behind, so the journal stays small even if the frame never ends.
pub type Journal { pub readonly frame: Frame, positions: List<u32?> }
  claim every slot in 0..@positions.size {
    if @positions[slot] is some(position) {
      position < @frame.changed.size and @frame.changed[position].node.slot == slot
    }
  }
  claim every position, change in @frame.changed {
    change.node.slot < @positions.size
      and @positions[change.node.slot] is some(at)
      and at == position
  }

// What the frame says about the node so far, which is nothing if it isn't listed.
pub spec fn Journal.news(self, node: Node) -> Change {
  if @positions.get(node.slot) is some(some(position)) {
    @frame.changed[position]
  } else {
    Change { node }
  }
}

// True if the frame lists just the tree's nodes as changed, each for some reason, and lists just
// deleted nodes as deleted, once each.
pub spec fn Journal.is_sound(self, tree: Tree) -> Bool {
  @positions.size == tree.size()
    and (every change in @frame.changed { tree.has(change.node) and not change.is_blank() })
    and (every node in @frame.deleted { tree.has_expired(node) })
    and has_no_repeats(@frame.deleted)
}

// True if each node that's listed as moved has only such children.
pub spec fn Journal.moves_whole_branches(self, tree: Tree) -> Bool {
  every slot in 0..tree.size() {
    if tree.is_live(slot) and @lists_move(tree.parent_of(slot)) { @lists_move(slot) }
  }
}

pub spec fn has_no_repeats(nodes: [Node]) -> Bool {
  every later in 0..nodes.size {
    every earlier in 0..later { nodes[earlier] != nodes[later] }
  }
}

pub spec fn Change.is_blank(self) -> Bool { self == Change { node: @node } }

// The entry for a new node.
pub fn Change.creation(node: Node) -> Change {
  Change {
    node,
    created: true,
    moved: true,
    reparented: true,
    shown_or_hidden: true,
    resized: true,
  }
}

pub fn Change.merged(self, later: Change) -> Change {
  Change {
    node: @node,
    created: @created or later.created,
    moved: @moved or later.moved,
    reparented: @reparented or later.reparented,
    shown_or_hidden: @shown_or_hidden or later.shown_or_hidden,
    resized: @resized or later.resized,
  }
}

// It starts with the root, as a new node.
pub fn Journal.new(tree: Tree) -> Journal {
  Journal { frame: Frame { changed: [Change.creation(tree.handle(root))] }, positions: [0] }
}

pub fn Journal.add(edit self, node: Node) {
  @positions.grow_to(Int(node.slot) + 1, none)
  @record(Change.creation(node))
}

// Adds to what the frame says about a node.
pub fn Journal.record(edit self, change: Change) {
  spec node = change.node
  claim @positions.size == old @positions.size and @frame.deleted == old @frame.deleted
  claim every other: Node {
    @news(other)
      == if other.slot == node.slot {
        (old self).news(node).merged(change)
      } else {
        (old self).news(other)
      }
  }

  claim every slot in 0..@positions.size {
    @lists_move(slot) == ((old self).lists_move(slot) or (slot == node.slot and change.moved))
  }

  claim every listed in @frame.changed { listed == @news(node) or (old @frame.changed).has(listed) }

  if @positions[change.node.slot] is some(position) {
    @frame.changed[position] = @frame.changed[position].merged(change)
  } else {
    @positions[change.node.slot] = u32(@frame.changed.size)
    @frame.changed.push(change)
  }
}

pub fn Journal.has_moved(self, slot: Slot) -> Bool {
  @positions[slot] is some(position) and @frame.changed[position].moved
}

// Records that a node and its descendants are about to be deleted.
pub fn Journal.remove_branch(edit self, tree: Tree, top: Slot) {
  proved require tree.is_live(top), @is_sound(tree)
  claim @has_removed(old self, tree, Walk.over(top))

  var walk = Walk(top)
  while walk.at is some(slot) {
    invariant walk.is_in(tree, top) and @has_removed(old self, tree, walk)

    @remove(tree.handle(slot))
    walk.advance(tree, :into_branch)
  }
}

pub fn Journal.remove(edit self, node: Node) {
  claim @positions.size == old @positions.size
  claim every change in @frame.changed {
    (old @frame.changed).has(change) and change.node.slot != node.slot
  }

  claim every slot in 0..@positions.size {
    slot == node.slot or @lists_move(slot) == (old self).lists_move(slot)
  }

  claim every other: Node {
    other.slot == node.slot or @news(other) == (old self).news(other)
  }

  claim @frame.deleted
    == old @frame.deleted + if (old self).news(node).created { [] } else { [node] }

  var is_new = false
  if @positions[node.slot].take() is some(position) {
    is_new = @frame.changed.swap_remove(position).created
    if @frame.changed.get(position) is some(swapped) { @positions[swapped.node.slot] = position }
  }

  if not is_new { @frame.deleted.push(node) }
}

pub fn Journal.end_frame(edit self) -> Frame {
  claim result == old @frame and @frame == Frame {} and @positions.size == old @positions.size

  for change in @frame.changed { @positions[change.node.slot] = none }

  replace(edit @frame, Frame {})
}
