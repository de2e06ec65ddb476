// Which nodes are hidden, and so which can be seen.

part visibility_proofs

import ./journal { Change, Journal }
import ./tree { Node, Slot, Tree, Walk, root }

// A node is visible if neither it nor any of its ancestors is hidden.
pub type Visibility { pub readonly hidden: List<Bool>, pub readonly visible: List<Bool> }
  claim @visible.size == @hidden.size

pub spec fn Visibility.is_sound(self, tree: Tree) -> Bool {
  @hidden.size == tree.size() and every slot in 0..tree.size() { @follows_parent(tree, slot) }
}

spec fn Visibility.follows_parent(self, tree: Tree, slot: Int) -> Bool {
  require @hidden.size == tree.size()

  not tree.is_live(slot)
    or @visible[slot] == (not @hidden[slot] and (slot == root or @visible[tree.parent_of(slot)]))
}

// It starts with the root.
pub fn Visibility.new() -> Visibility { Visibility { hidden: [false], visible: [true] } }

pub fn Visibility.add(edit self, tree: Tree, slot: Slot, is_hidden: Bool) {
  count = Int(slot) + 1
  @hidden.grow_to(count, false)
  @visible.grow_to(count, false)
  @hidden[slot] = is_hidden
  @visible[slot] = @should_be_visible(tree, slot)
}

pub fn Visibility.is_hidden(self, slot: Slot) -> Bool { @hidden[slot] }

pub fn Visibility.is_visible(self, slot: Slot) -> Bool { @visible[slot] }

// Call `update` on the node afterward.
pub fn Visibility.set_hidden(edit self, slot: Slot, is_hidden: Bool) { @hidden[slot] = is_hidden }

// Brings a branch up to date after its top was hidden, shown or reparented, and records each node
// that appeared or disappeared.
pub fn Visibility.update(edit self, tree: Tree, top: Slot, edit journal: Journal) {
  proved require tree.is_live(top), @hidden.size == tree.size()
  proved require every slot in 0..tree.size() { slot == top or @follows_parent(tree, slot) }
  proved require journal.is_sound(tree)
  claim @is_sound(tree) and @hidden == old @hidden
  claim @has_recorded(old self, tree, journal, old journal)

  var walk = Walk(top)
  while walk.at is some(slot) {
    invariant every other in 0..tree.size() {
      walk.has_passed(tree, other) or @visible[other] == old @visible[other]
    }

    // Only the top of a branch that's still to come can be wrong.
    invariant every other in 0..tree.size() {
      @follows_parent(tree, other)
        or (walk.awaits(tree, other)
          and (other == top or not walk.awaits(tree, tree.parent_of(other))))
    }

    is_visible = @should_be_visible(tree, slot)
    if is_visible == @visible[slot] {
      walk.advance(tree, :past_branch)
      continue
    }

    @visible[slot] = is_visible
    journal.record(Change { node: tree.handle(slot), shown_or_hidden: true })
    walk.advance(tree, :into_branch)
  }
}

fn Visibility.should_be_visible(self, tree: Tree, slot: Slot) -> Bool {
  not @hidden[slot] and (slot == root or @visible[tree.parent(slot)])
}
