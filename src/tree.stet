// What is attached to what, and which handles are still good.
//
// Each node has a slot, and other modules keep their data about it at the same index. A node's
// children form a doubly linked list, so that one can come or go anywhere in constant time. Nothing
// here recurses, since a branch may be deeper than the C caller's stack allows.

part lift_proofs, tree_proofs, walk, walk_proofs

// Refers to a node of the scene that made it, and any other scene refuses it. Once the node is
// deleted, the handle is refused for good. A handle that's all zeros never refers to anything.
pub data Node { slot: u32, generation: u32, scene_id: u64 }

pub type Slot = u32

pub const root: Slot = 0

// The root is nobody's child or sibling, so its slot also marks the end of a list.
const no_link: Slot = 0

// A slot that reaches this generation is never used again, as starting over would revive handles.
const last_generation: u32 = 0xffff_ffff

type Entry {
  generation: u32 = 1,
  is_live: Bool = false,
  parent: Slot = root,
  first_child: Slot = no_link,
  last_child: Slot = no_link,
  previous: Slot = no_link,
  next: Slot = no_link,
}

// A place among a parent's children, which is just after `previous`, or first if that's none.
pub data Place { parent: Slot, previous: Slot? }

pub type Tree {
  pub readonly scene_id: u64,
  entries: List<Entry>,
  vacant: List<Slot>,
  ranks: ProofOnly<Ranks>,
}
  claim parents_are_sound(@entries, @ranks.levels)
  claim lists_are_sound(@entries, @ranks.turns, root)
  claim vacancies_are_sound(@entries, @vacant)
  claim every entry in @entries { entry.generation > 0 }
  claim every method { @scene_id == old @scene_id }
  claim every method {
    every node: Node {
      if (old self).has_expired(node) { @has_expired(node) }
    }
  }
  claim every pub method except [remove] {
    every node: Node {
      if (old self).has(node) { @has(node) }
    }
  }

pub fn Tree.new(scene_id: u64) -> Tree {
  Tree {
    scene_id,
    entries: [Entry { is_live: true }],
    vacant: [],
    ranks: proof_only(Ranks { levels: [0], turns: [0] }),
  }
}

pub fn Tree.has(self, node: Node) -> Bool {
  node.scene_id == @scene_id
    and @entries.get(node.slot) is some(entry)
    and entry.is_live
    and entry.generation == node.generation
}

// True of a deleted node's handle. Generations only grow, so it stays true.
pub spec fn Tree.has_expired(self, node: Node) -> Bool {
  node.scene_id == @scene_id
    and node.slot < @entries.size
    and node.generation < @entries[node.slot].generation
}

pub spec fn Tree.is_live(self, slot: Int) -> Bool { is_live(@entries, slot) }

// True if `slot` is `top` or one of its descendants.
pub spec fn Tree.descends(self, slot: Int, top: Int) -> Bool {
  reaches(@entries, @ranks.levels, slot, top)
}

// How many slots have ever been used.
pub spec fn Tree.size(self) -> Int { @entries.size }

pub spec fn Tree.parent_of(self, slot: Int) -> Int {
  if @is_live(slot) { @entries[slot].parent } else { root }
}

// True if one of the nodes descends from the other.
pub spec fn Tree.are_in_line(self, a: Int, b: Int) -> Bool { @descends(a, b) or @descends(b, a) }

// True if all that has changed is that there's a node in that slot.
pub spec fn Tree.was_added_to(self, before: Tree, slot: Slot) -> Bool {
  @is_live(slot)
    and not before.is_live(slot)
    and slot <= before.size()
    and @size() == max(before.size(), slot + 1)
    and (every other in 0..@size() { other == slot or @agrees_on(before, other) })
    and every node: Node {
      @has(node) == (before.has(node) or node == @handle(slot))
        and (@has_expired(node) or not before.has_expired(node))
    }
}

// True if all that has changed is that the node has that parent.
pub spec fn Tree.was_moved_from(self, before: Tree, slot: Slot, parent: Slot) -> Bool {
  only_links_changed(before.entries, @entries, slot) and @parent_of(slot) == parent
}

// True if the node has gone to that place in the order of siblings, and the others have made way.
pub spec fn Tree.was_reordered_from(self, before: Tree, slot: Slot, place: Place) -> Bool {
  opaque
  before.has_place(place)
    and @ranks.turns == with_turn_after(before.ranks.turns, slot, place.previous else no_link)
}

// True if all that has changed is that the branch is gone.
pub spec fn Tree.was_removed_from(self, before: Tree, top: Slot) -> Bool {
  @size() == before.size() and @ranks.turns == before.ranks.turns and every slot in 0..@size() {
    if before.descends(slot, top) { not @is_live(slot) } else { @agrees_on(before, slot) }
  }
}

// True if the two are siblings, and `a` comes first.
pub spec fn Tree.is_before(self, a: Int, b: Int) -> Bool {
  @are_siblings(a, b) and @ranks.turns[a] < @ranks.turns[b]
}

pub spec fn Tree.are_in_order(self, slots: [Slot]) -> Bool {
  every later in 0..slots.size {
    every earlier in 0..later { @is_before(slots[earlier], slots[later]) }
  }
}

pub spec fn Tree.is_child(self, slot: Int, parent: Int) -> Bool {
  slot != root and @is_live(slot) and @parent_of(slot) == parent
}

// True if the slot is empty in both trees, or has the same node with the same parent.
pub spec fn Tree.agrees_on(self, other: Tree, slot: Int) -> Bool {
  if not @is_live(slot) { return not other.is_live(slot) }
  other.is_live(slot) and is_same_node(other.entries[slot], @entries[slot])
}

// A number that's greater for a node than for its parent.
pub spec fn Tree.level(self, slot: Int) -> Int {
  if @is_live(slot) { @ranks.levels[slot] } else { 0 }
}

// A number that's less for a node than for its parent, and is never negative.
pub spec fn Tree.height(self, slot: Int) -> Int {
  claim result >= 0

  greatest(@ranks.levels) - @level(slot)
}

pub fn Tree.handle(self, slot: Slot) -> Node {
  Node { slot, generation: @entries[slot].generation, scene_id: @scene_id }
}

// The root counts as its own parent here.
pub fn Tree.parent(self, slot: Slot) -> Slot { @entries[slot].parent }

pub fn Tree.place_of(self, slot: Slot) -> Place {
  Place { parent: @entries[slot].parent, previous: linked(@entries[slot].previous) }
}

// The place after the parent's last child.
pub fn Tree.last_place(self, parent: Slot) -> Place {
  claim result.parent == parent and if @is_live(parent) { @has_place(result) }

  Place { parent, previous: linked(@entries[parent].last_child) }
}

pub spec fn Tree.has_place(self, place: Place) -> Bool {
  @is_live(place.parent)
    and if place.previous is some(previous) { @is_child(previous, place.parent) }
}

// How many more nodes there are slots for.
pub fn Tree.room(self) -> Int { (1 << 32) - @entries.size + @vacant.size }

// Adds a node. Its slot is a vacant one, or else the next new one.
pub fn Tree.add(edit self, place: Place) -> Slot {
  require @room() > 0
  proved require @has_place(place)
  claim @was_added_to(old self, result) and @place_of(result) == place

  if @vacant.is_empty() {
    @vacant.push(u32(@entries.size))
    @entries.push(Entry {})
    @ranks = proof_only(Ranks { levels: @ranks.levels + [0], turns: @ranks.turns + [0] })
  }

  slot = @vacant.remove(@vacant.size - 1)
  @entries[slot] = Entry { generation: @entries[slot].generation, is_live: true }
  link(edit @entries, edit @ranks, slot, place)
  @ranks = proof_only(
    Ranks { ..@ranks, levels: @ranks.levels.with_item_at(slot, @ranks.levels[place.parent] + 1) }
  )
  slot
}

pub fn Tree.move(edit self, slot: Slot, place: Place) {
  spec parent = place.parent

  proved require @is_live(slot), @has_place(place), not @descends(parent, slot)
  proved require place.previous != slot
  claim @place_of(slot) == place and only_links_changed(old @entries, @entries, slot)
  claim @was_reordered_from(old self, slot, place)

  proof everything_reaches_root(@entries, @ranks.levels, parent)
  @ranks = proof_only(Ranks { ..@ranks, levels: lowered(@entries, @ranks.levels, slot, parent) })
  unlink(edit @entries, @ranks, slot)
  link(edit @entries, edit @ranks, slot, place)
}

pub fn Tree.is_within(self, slot: Slot, top: Slot) -> Bool {
  claim if @is_live(slot) { result == @descends(slot, top) }

  var at = slot
  while at != top and at != root {
    invariant if @is_live(slot) { @is_live(at) and @descends(at, top) == @descends(slot, top) }

    at = @entries[at].parent
  }

  at == top
}

// Like `is_within`, but it also walks the branch, and stops as soon as either search is over. So a
// small branch is quick however deep the node is.
pub fn Tree.branch_has(self, top: Slot, slot: Slot) -> Bool {
  proved require @is_live(top), @is_live(slot)
  claim result == @descends(slot, top)

  var above = slot, walk = Walk(top)
  while walk.at is some(below) {
    invariant @is_live(above) and @descends(above, top) == @descends(slot, top)
    invariant walk.is_in(self, top) and not walk.has_passed(self, slot)

    if below == slot or above == top { return true }
    if above == root { return false }
    above = @entries[above].parent
    walk.advance(self, :into_branch)
  }

  false
}

// Removes a node and all its descendants, leaves first.
pub fn Tree.remove(edit self, top: Slot) {
  proved require top != root, @is_live(top)
  claim every node: Node {
    @has(node) == ((old self).has(node) and not (old self).descends(node.slot, top))
  }

  claim every node: Node {
    if (old self).has(node) { @has(node) or @has_expired(node) }
  }

  claim @was_removed_from(old self, top)

  spec before = self
  var at = top
  loop {
    invariant @is_live(at) and before.descends(at, top) and @is_pruned_from(before, top)

    while @entries[at].first_child != no_link { at = @entries[at].first_child }
    parent = @entries[at].parent
    @remove_leaf(at)
    if at == top { break }
    at = parent
  }

  prove every slot in 0..@entries.size {
    if before.descends(slot, top) { not @is_live(slot) }
  } by {
    if before.is_live(slot) { no_orphan_is_left(self, before, top, slot) }
  }
}

fn Tree.remove_leaf(edit self, slot: Slot) {
  proved require slot != root, @is_live(slot), @entries[slot].first_child == no_link
  claim not @is_live(slot) and @entries[slot].generation > old @entries[slot].generation
  claim @entries.size == old @entries.size
  claim every other in 0..@entries.size {
    other == slot or is_same_node(old @entries[other], @entries[other])
  }

  prove every other in 1..@entries.size {
    if @is_live(other) { @entries[other].parent != slot }
  } by {
    if @is_live(other) { parent_has_first_child(@entries, @ranks.turns, other) }
  }

  unlink(edit @entries, @ranks, slot)
  generation = @entries[slot].generation + 1
  @entries[slot] = Entry { generation }
  if generation < last_generation { @vacant.push(slot) }
}

// Returns `top` and its descendants, each before its children.
pub fn Tree.branch(self, top: Slot) -> List<Slot> {
  proved require @is_live(top)
  claim every slot: Slot {
    result.count_of(slot) == if @descends(slot, top) { 1 } else { 0 }
  }

  var slots = List<Slot>(), walk = Walk(top)
  while walk.at is some(slot) {
    invariant every other: Slot {
      slots.count_of(other) == if walk.has_passed(self, other) { 1 } else { 0 }
    }

    slots.push(slot)
    walk.advance(self, :into_branch)
  }

  slots
}

pub fn Tree.children(self, parent: Slot) -> List<Slot> {
  proved require @is_live(parent)
  claim every slot: Slot {
    result.count_of(slot) == if @is_child(slot, parent) { 1 } else { 0 }
  }

  claim @are_in_order(result)

  var slots = List<Slot>(), at = @entries[parent].first_child
  prove every other: Slot { not @is_child_before(other, parent, at) } by {
    if @is_child(other, parent) {
      parent_has_first_child(@entries, @ranks.turns, other)
      turns_order_siblings(self, other, at)
    }
  }

  while at != no_link {
    invariant at == no_link or @is_child(at, parent)
    invariant every other: Slot {
      slots.count_of(other) == if @is_child_before(other, parent, at) { 1 } else { 0 }
    }

    prove every other: Slot {
      @is_child_before(other, parent, @entries[at].next)
        == (other == at or @is_child_before(other, parent, at))
    } by {
      if @is_child(other, parent) { turns_order_siblings(self, at, other) }
    }

    slots.push(at)
    at = @entries[at].next
  }

  slots
}

fn linked(slot: Slot) -> Slot? {
  if slot == no_link { none } else { slot }
}

fn link(edit entries: [Entry], edit ranks: ProofOnly<Ranks>, slot: Slot, place: Place) {
  proved require slot != root, slot != place.parent
  proved require is_live(entries, slot), is_live(entries, place.parent)
  proved require if place.previous is some(sibling) {
    is_listed(entries, sibling, place.parent, slot)
  }

  proved require lists_are_sound(entries, ranks.turns, slot)
  claim lists_are_sound(entries, ranks.turns, root)
  claim ranks.levels == old ranks.levels
  claim ranks.turns == with_turn_after(old ranks.turns, slot, place.previous else no_link)
  claim entries[slot].parent == place.parent and linked(entries[slot].previous) == place.previous
  claim only_links_changed(old entries, entries, slot)

  (parent, previous) = (place.parent, place.previous else no_link)
  ranks = proof_only(Ranks { ..ranks, turns: with_turn_after(ranks.turns, slot, previous) })
  next = if previous == no_link {
    replace(edit entries[parent].first_child, slot)
  } else {
    replace(edit entries[previous].next, slot)
  }

  if next == no_link { entries[parent].last_child = slot } else { entries[next].previous = slot }

  entries[slot] = Entry { ..entries[slot], parent, previous, next }
}

fn unlink(edit entries: [Entry], ranks: ProofOnly<Ranks>, slot: Slot) {
  proved require slot != root, is_live(entries, slot), lists_are_sound(entries, ranks.turns, root)
  claim lists_are_sound(entries, ranks.turns, slot)
  claim only_links_changed(old entries, entries, slot)

  Entry { parent, previous, next, .. } = entries[slot]
  if previous == no_link {
    entries[parent].first_child = next
  } else {
    entries[previous].next = next
  }

  if next == no_link {
    entries[parent].last_child = previous
  } else {
    entries[next].previous = previous
  }
}
