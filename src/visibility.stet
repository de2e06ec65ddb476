// Which nodes are hidden, and so which can be seen.

import ./tree { Slot, Tree, Walk, root }

// A node is visible if neither it nor any of its ancestors is hidden.
pub type Visibility { hidden: List<Bool>, visible: List<Bool> }

pub fn Visibility.new() -> Visibility { Visibility { hidden: [], visible: [] } }

pub fn Visibility.add(edit self, tree: Tree, slot: Slot, is_hidden: Bool) {
  count = Int(slot) + 1
  @hidden.grow_to(count, false)
  @visible.grow_to(count, false)
  @hidden[slot] = is_hidden
  @visible[slot] = @should_be_visible(tree, slot)
}

pub fn Visibility.is_hidden(self, slot: Slot) -> Bool { @hidden[slot] }

pub fn Visibility.is_visible(self, slot: Slot) -> Bool { @visible[slot] }

// Call `update` on the node afterward.
pub fn Visibility.set_hidden(edit self, slot: Slot, is_hidden: Bool) { @hidden[slot] = is_hidden }

// Brings a branch up to date after its top was hidden, shown or reparented, and reports
// each node that appeared or disappeared.
pub fn Visibility.update(edit self, tree: Tree, top: Slot, on_change: fn(Slot)) {
  proved require tree.is_live(top)

  var walk = Walk(top)
  while walk.at is some(slot) {
    invariant walk.is_in(tree, top)

    is_visible = @should_be_visible(tree, slot)
    if is_visible == @visible[slot] {
      walk.advance(tree, :past_branch)
      continue
    }

    @visible[slot] = is_visible
    on_change(slot)
    walk.advance(tree, :into_branch)
  }
}

fn Visibility.should_be_visible(self, tree: Tree, slot: Slot) -> Bool {
  not @hidden[slot] and (slot == root or @visible[tree.parent(slot)])
}
