// What has changed in the current frame.

import ./tree { Node, Slot, Tree, Walk }

// What happened to a node during a frame. For a new node, all of these are true.
pub data Change {
  node: Node,
  created: Bool = false,
  // It or an ancestor was moved or reparented, so its local or world transform may be different.
  moved: Bool = false,
  reparented: Bool = false,
  // Its own hidden setting changed, or else whether it's visible did.
  shown_or_hidden: Bool = false,
  // Its own box changed. This says nothing about the bounds of its branch.
  resized: Bool = false,
}

// The lists are in no particular order, and no node is listed twice.
pub data Frame {
  // These existed when the frame began. Handle them first, since a new node may have their slots.
  deleted: List<Node> = [],
  // These exist now.
  changed: List<Change> = [],
}

// For each slot, `positions` says where its node is in the frame's list of changes. A node that
// comes and goes leaves nothing behind, so the journal stays small even if the frame never ends.
pub type Journal { frame: Frame, positions: List<u32?> }

pub fn Journal.new() -> Journal { Journal { frame: Frame {}, positions: [] } }

pub fn Journal.add(edit self, node: Node) {
  @positions.grow_to(Int(node.slot) + 1, none)
  @change(node) = Change {
    node,
    created: true,
    moved: true,
    reparented: true,
    shown_or_hidden: true,
    resized: true,
  }
}

// Returns the node's entry for this frame, and adds one if it has none.
pub fn Journal.change(edit self, node: Node) -> edit Change {
  position = @positions[node.slot] else {
    @frame.changed.push(Change { node })
    u32(@frame.changed.size - 1)
  }

  @positions[node.slot] = position
  @frame.changed[position]
}

pub fn Journal.has_moved(self, slot: Slot) -> Bool {
  @positions[slot] is some(position) and @frame.changed[position].moved
}

// Records that a node and its descendants are about to be deleted.
pub fn Journal.remove_branch(edit self, tree: Tree, top: Slot) {
  proved require tree.is_live(top)

  var walk = Walk(top)
  while walk.at is some(slot) {
    invariant walk.is_in(tree, top)

    @remove(tree.handle(slot))
    walk.advance(tree, :into_branch)
  }
}

pub fn Journal.remove(edit self, node: Node) {
  var is_new = false
  if @positions[node.slot].take() is some(position) {
    is_new = @frame.changed.swap_remove(position).created
    if @frame.changed.get(position) is some(swapped) { @positions[swapped.node.slot] = position }
  }

  if not is_new { @frame.deleted.push(node) }
}

pub fn Journal.end_frame(edit self) -> Frame {
  for change in @frame.changed { @positions[change.node.slot] = none }
  replace(edit @frame, Frame {})
}
