// What makes a Tree sound, for its proofs. None of this is in a build.

part of tree

// Two numbers for each slot, which show that no chain of links goes around in a circle.
spec data Ranks {
  // A node's is greater than its parent's.
  levels: List<Int>,
  // A node's is greater than its previous sibling's.
  turns: List<Int>,
}

spec fn is_live(entries: [Entry], slot: Int) -> Bool {
  0 <= slot < entries.size and entries[slot].is_live
}

spec fn parents_are_sound(entries: [Entry], levels: [Int]) -> Bool {
  levels.size == entries.size
    and is_live(entries, root)
    and entries[root].parent == root
    and (every level in levels { level >= 0 })
    and every slot in 1..entries.size {
      if entries[slot].is_live {
        is_live(entries, entries[slot].parent) and levels[entries[slot].parent] < levels[slot]
      }
    }
}

// True if the node is one of the parent's children, and isn't the loose one.
spec fn is_listed(entries: [Entry], slot: Int, parent: Int, loose: Int) -> Bool {
  slot != root and slot != loose and is_live(entries, slot) and entries[slot].parent == parent
}

// Every node is in its parent's list, except for a `loose` one that's on its way in or out.
spec fn lists_are_sound(entries: [Entry], turns: [Int], loose: Int) -> Bool {
  turns.size == entries.size
    and (every turn in turns { turn >= 0 })
    and (every slot in 0..entries.size {
      if entries[slot].is_live { ends_are_sound(entries, slot, loose) }
    })
    and every slot in 1..entries.size {
      if entries[slot].is_live and slot != loose {
        neighbors_are_sound(entries, turns, slot, loose)
      }
    }
}

spec fn ends_are_sound(entries: [Entry], parent: Int, loose: Int) -> Bool {
  require 0 <= parent < entries.size

  first = entries[parent].first_child
  last = entries[parent].last_child
  if first == no_link { return last == no_link }
  is_listed(entries, first, parent, loose)
    and entries[first].previous == no_link
    and is_listed(entries, last, parent, loose)
    and entries[last].next == no_link
}

spec fn neighbors_are_sound(entries: [Entry], turns: [Int], slot: Int, loose: Int) -> Bool {
  require 0 <= slot < entries.size, turns.size == entries.size

  Entry { parent, previous, next, .. } = entries[slot]
  if not is_live(entries, parent) { return false }
  follows = if previous == no_link {
    entries[parent].first_child == slot
  } else {
    is_listed(entries, previous, parent, loose)
      and entries[previous].next == slot
      and turns[previous] < turns[slot]
  }

  precedes = if next == no_link {
    entries[parent].last_child == slot
  } else {
    is_listed(entries, next, parent, loose) and entries[next].previous == slot
  }

  follows and precedes
}

spec fn vacancies_are_sound(entries: [Entry], vacant: [Slot]) -> Bool {
  (every slot in vacant { slot < entries.size and not entries[slot].is_live })
    and every later in 0..vacant.size {
      every earlier in 0..later { vacant[earlier] != vacant[later] }
    }
}

// No node came or went, and only the one at `moved` may have a new parent.
spec fn only_links_changed(before: [Entry], after: [Entry], moved: Int) -> Bool {
  after.size == before.size and every slot in 0..before.size {
    after[slot].is_live == before[slot].is_live
      and after[slot].generation == before[slot].generation
      and (slot == moved or after[slot].parent == before[slot].parent)
  }
}

// Follows the parents from `slot` in search of `top`.
spec fn reaches(entries: [Entry], levels: [Int], slot: Int, top: Int) -> Bool {
  require parents_are_sound(entries, levels)
  decreases if is_live(entries, slot) { levels[slot] } else { 0 }
  claim if result {
    is_live(entries, slot) and is_live(entries, top) and levels[top] <= levels[slot]
  }

  is_live(entries, slot)
    and (slot == top or (slot != root and reaches(entries, levels, entries[slot].parent, top)))
}

// The levels after the branch at `top` has been moved under `parent`.
spec fn lowered(entries: [Entry], levels: [Int], top: Int, parent: Int) -> List<Int> {
  require parents_are_sound(entries, levels), is_live(entries, parent)

  range_list(0, levels.size).map(slot => {
    levels[slot] + if reaches(entries, levels, slot, top) { levels[parent] + 1 } else { 0 }
  })
}

// The turns after `slot` has taken the one that follows `previous`, and the later ones have made
// way.
spec fn with_turn_after(turns: [Int], slot: Int, previous: Int) -> List<Int> {
  require 0 <= previous < turns.size

  taken = if previous == no_link { 0 } else { turns[previous] + 1 }
  range_list(0, turns.size).map(other => {
    if other == slot {
      taken
    } else if turns[other] >= taken {
      turns[other] + 1
    } else {
      turns[other]
    }
  })
}

// A child's previous siblings lead back to a first one.
proof fn parent_has_first_child(entries: [Entry], turns: [Int], slot: Int) {
  require lists_are_sound(entries, turns, root), slot != root, is_live(entries, slot)
  decreases turns[slot]
  claim is_live(entries, entries[slot].parent)
    and entries[entries[slot].parent].first_child != no_link

  if entries[slot].previous != no_link {
    parent_has_first_child(entries, turns, entries[slot].previous)
  }
}

proof fn everything_reaches_root(entries: [Entry], levels: [Int], slot: Int) {
  require parents_are_sound(entries, levels), is_live(entries, slot)
  decreases levels[slot]
  claim reaches(entries, levels, slot, root)

  if slot != root {
    everything_reaches_root(entries, levels, entries[slot].parent)
  }
}

spec fn is_same_node(before: Entry, after: Entry) -> Bool {
  after.is_live == before.is_live
    and after.generation == before.generation
    and after.parent == before.parent
}

// True if the only difference from `before` is that some of the branch at `top` has been removed.
spec fn Tree.is_pruned_from(self, before: Tree, top: Slot) -> Bool {
  @entries.size == before.entries.size and every slot in 0..@entries.size {
    is_same_node(before.entries[slot], @entries[slot])
      or (before.descends(slot, top)
        and not @is_live(slot)
        and @entries[slot].generation > before.entries[slot].generation)
  }
}

// A node's parent is always live, so once the top of a branch is gone, all of it is.
proof fn no_orphan_is_left(after: Tree, before: Tree, top: Slot, slot: Int) {
  require after.is_pruned_from(before, top), not after.is_live(top), before.is_live(slot)
  decreases before.ranks.levels[slot]
  claim if before.descends(slot, top) { not after.is_live(slot) }

  if slot != root {
    no_orphan_is_left(after, before, top, before.entries[slot].parent)
  }
}

pub proof fn Tree.parent_is_ancestor(self, slot: Int, top: Int) {
  require @descends(slot, top)
  decreases @level(slot)
  claim @descends(slot, @parent_of(top))

  if slot != top { @parent_is_ancestor(@parent_of(slot), top) }
}

// True if each node's children have the flag whenever it does.
pub spec fn Tree.is_inherited(self, flags: [Bool]) -> Bool {
  flags.size == @size() and every slot in 0..@size() {
    if @is_live(slot) and flags[@parent_of(slot)] { flags[slot] }
  }
}

pub proof fn Tree.flag_runs_down(self, flags: [Bool]) {
  require @is_inherited(flags)
  claim every top in 0..@size() {
    every slot in 0..@size() {
      if flags[top] and @descends(slot, top) { flags[slot] }
    }
  } by {
    @flag_reaches(flags, slot, top)
  }
}

pub proof fn Tree.flag_reaches(self, flags: [Bool], slot: Int, top: Int) {
  require @is_inherited(flags)
  decreases @level(slot)
  claim if @descends(slot, top) and flags[top] { flags[slot] }

  if slot != root and @is_live(slot) { @flag_reaches(flags, @parent_of(slot), top) }
}

// True if each node's parent has the flag whenever the node does, except perhaps for one node's.
pub spec fn Tree.rises(self, flags: [Bool], exception: Int) -> Bool {
  flags.size == @size() and every slot in 0..@size() {
    if slot != exception and @is_live(slot) and flags[slot] { flags[@parent_of(slot)] }
  }
}

pub proof fn Tree.flag_rises(self, flags: [Bool], slot: Int, top: Int) {
  require @rises(flags, root)
  decreases @level(slot)
  claim if @descends(slot, top) and flags[slot] { flags[top] }

  if slot != root and @is_live(slot) { @flag_rises(flags, @parent_of(slot), top) }
}

pub proof fn Tree.ancestors_are_in_line(self, slot: Int, a: Int, b: Int) {
  decreases @level(slot)
  claim if @descends(slot, a) and @descends(slot, b) { @are_in_line(a, b) }

  if slot != root and @is_live(slot) { @ancestors_are_in_line(@parent_of(slot), a, b) }
}

spec fn greatest(levels: [Int]) -> Int {
  claim result >= 0 and every level in levels { level <= result }

  last = levels.last() else return 0
  max(greatest(levels[..levels.size - 1]), last)
}

pub proof fn Tree.descent_is_transitive(self, slot: Int, middle: Int, top: Int) {
  decreases @level(slot)
  claim if @descends(slot, middle) and @descends(middle, top) { @descends(slot, top) }

  if slot != root and @is_live(slot) { @descent_is_transitive(@parent_of(slot), middle, top) }
}

pub proof fn Tree.adding_keeps_descent(self, before: Tree, added: Slot, slot: Int, top: Int) {
  require @was_added_to(before, added), before.is_live(slot)
  decreases before.level(slot)
  claim @descends(slot, top) == before.descends(slot, top)

  if slot != root {
    @adding_keeps_descent(before, added, before.parent_of(slot), top)
  }
}
