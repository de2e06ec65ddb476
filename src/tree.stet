// What is attached to what, and which handles are still good.
//
// Each node has a slot, and other modules keep their data about it at the same index. A node's
// children form a doubly linked list, so that any of them can leave in constant time. Nothing here
// recurses, since a branch may be deeper than the C caller's stack allows.

// Refers to a node of the scene that made it. Once the node is deleted, the handle is refused for
// good. A handle that's all zeros never refers to anything.
pub data Node { slot: u32, generation: u32 }

pub type Slot = u32

pub const root: Slot = 0

// The root is nobody's child or sibling, so its slot also marks the end of a list.
const no_link: Slot = 0

// A slot that reaches this generation is never used again, as starting over would revive handles.
const last_generation: u32 = 0xffff_ffff

type Entry {
  generation: u32 = 1,
  is_live: Bool = false,
  parent: Slot = root,
  first_child: Slot = no_link,
  last_child: Slot = no_link,
  previous: Slot = no_link,
  next: Slot = no_link,
}

pub type Tree { entries: List<Entry>, vacant: List<Slot> }

pub fn Tree.new() -> Tree { Tree { entries: [Entry { is_live: true }], vacant: [] } }

pub fn Tree.has(self, node: Node) -> Bool {
  @entries.get(node.slot) is some(entry) and entry.is_live and entry.generation == node.generation
}

pub fn Tree.handle(self, slot: Slot) -> Node {
  Node { slot, generation: @entries[slot].generation }
}

// The root counts as its own parent here.
pub fn Tree.parent(self, slot: Slot) -> Slot { @entries[slot].parent }

// How many more nodes there are slots for.
pub fn Tree.room(self) -> Int { (1 << 32) - @entries.size + @vacant.size }

// Adds a node as the parent's last child. Its slot is a vacant one, or else the next new one.
pub fn Tree.add(edit self, parent: Slot) -> Slot {
  require @room() > 0

  if @vacant.is_empty() {
    @vacant.push(u32(@entries.size))
    @entries.push(Entry {})
  }

  slot = @vacant.remove(@vacant.size - 1)
  @entries[slot].is_live = true
  link(edit @entries, slot, parent)
  slot
}

// Makes a node the parent's last child.
pub fn Tree.move(edit self, slot: Slot, parent: Slot) {
  proved require not @is_within(parent, slot)

  unlink(edit @entries, slot)
  link(edit @entries, slot, parent)
}

// True if `slot` is `top` or one of its descendants.
pub fn Tree.is_within(self, slot: Slot, top: Slot) -> Bool {
  var at = slot
  while at != top and at != root { at = @entries[at].parent }
  at == top
}

// Removes a node and all its descendants, leaves first.
pub fn Tree.remove(edit self, top: Slot) {
  require top != root

  var at = top
  loop {
    while @entries[at].first_child != no_link { at = @entries[at].first_child }
    parent = @entries[at].parent
    @remove_leaf(at)
    if at == top { return }
    at = parent
  }
}

fn Tree.remove_leaf(edit self, slot: Slot) {
  unlink(edit @entries, slot)
  generation = @entries[slot].generation + 1
  @entries[slot] = Entry { generation }
  if generation < last_generation { @vacant.push(slot) }
}

// Visits `top` and its descendants, each before its children. If `visit` returns false, that node's
// descendants are skipped.
pub fn Tree.walk(self, top: Slot, visit: fn(Slot) -> Bool) {
  var at = top
  loop {
    if visit(at) and @entries[at].first_child != no_link {
      at = @entries[at].first_child
      continue
    }

    while at != top and @entries[at].next == no_link { at = @entries[at].parent }
    if at == top { return }
    at = @entries[at].next
  }
}

// Returns `top` and its descendants, each before its children.
pub fn Tree.branch(self, top: Slot) -> List<Slot> {
  var slots = List<Slot>()
  @walk(top, slot => {
    slots.push(slot)
    true
  })

  slots
}

pub fn Tree.children(self, parent: Slot) -> List<Slot> {
  var slots = List<Slot>(), at = @entries[parent].first_child
  while at != no_link {
    slots.push(at)
    at = @entries[at].next
  }

  slots
}

fn link(edit entries: [Entry], slot: Slot, parent: Slot) {
  previous = entries[parent].last_child
  if previous == no_link {
    entries[parent].first_child = slot
  } else {
    entries[previous].next = slot
  }

  entries[parent].last_child = slot
  entries[slot] = Entry { ..entries[slot], parent, previous, next: no_link }
}

fn unlink(edit entries: [Entry], slot: Slot) {
  Entry { parent, previous, next, .. } = entries[slot]
  if previous == no_link {
    entries[parent].first_child = next
  } else {
    entries[previous].next = next
  }

  if next == no_link {
    entries[parent].last_child = previous
  } else {
    entries[next].previous = previous
  }
}
