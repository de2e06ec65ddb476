// Why a cached extent is right. None of this is in a build.
//
// A box is known by the boxes that hold it, since the union of some boxes is held by just those
// that hold them all. That way, the order in which they were added doesn't matter.

part of boxes

// A box to hold up against one of an extent's two.
pub spec data Probe { box: Bounds<F64>, counted: Counted }

pub spec fn Probe.holds(self, extent: Extent) -> Bool {
  holds(@box, if @counted == :visible { extent.shown } else { extent.all })
}

spec fn Probe.holds_child(self, extent: Extent, is_hidden: Bool) -> Bool {
  (@counted == :visible and is_hidden) or @holds(extent)
}

// It has no NaN, which a union could drop, and if it's empty, it adds nothing to a union.
pub spec fn is_proper(box: Bounds<F64>) -> Bool {
  opaque
  box == Bounds.empty() or is_ordered(box.low, box.high)
}

// Only a NaN differs from itself.
pub proof fn proper_box_has_no_nan(box: Bounds<F64>) {
  require is_proper(box)
  claim box == box
}

proof fn union_holds_both(a: Bounds<F64>, b: Bounds<F64>) {
  claim if is_proper(a) and is_proper(b) { is_proper(a.union(b)) }
  claim if is_proper(a) and is_proper(b) {
    every box: Bounds<F64> { holds(box, a.union(b)) == (holds(box, a) and holds(box, b)) }
  }
}

spec fn is_merged(merged: Extent, parent: Extent, child: Extent, is_hidden: Bool) -> Bool {
  every probe: Probe {
    probe.holds(merged) == (probe.holds(parent) and probe.holds_child(child, is_hidden))
  }
}

// True if one of the node's two boxes is the union of its own box and its children's.
pub spec fn is_union(
  tree: Tree,
  hidden: [Bool],
  extents: [Extent],
  slot: Int,
  own: Bounds<F64>,
  counted: Counted,
) -> Bool {
  opaque

  require hidden.size == tree.size(), extents.size == tree.size(), tree.is_live(slot)

  every probe: Probe {
    if probe.counted == counted {
      probe.holds(extents[slot])
        == (holds(probe.box, own) and every child in 0..tree.size() {
          if tree.is_child(child, slot) { probe.holds_child(extents[child], hidden[child]) }
        })
    }
  }
}

spec fn are_alike(a: Extent, b: Extent, counted: Counted) -> Bool {
  opaque

  claim if identical(a, b) { result }

  every probe: Probe {
    if probe.counted == counted { probe.holds(a) == probe.holds(b) }
  }
}

proof fn union_is_unchanged(
  tree: Tree,
  hidden: [Bool],
  extents: [Extent],
  new_tree: Tree,
  new_hidden: [Bool],
  new_extents: [Extent],
  slot: Int,
  own: Bounds<F64>,
  counted: Counted,
) {
  require hidden.size == tree.size(), extents.size == tree.size(), tree.is_live(slot)
  require new_hidden.size == new_tree.size(),
    new_extents.size == new_tree.size(),
    new_tree.is_live(slot)
  require is_union(tree, hidden, extents, slot, own, counted)
  require every child in 0..max(tree.size(), new_tree.size()) {
    if tree.is_child(child, slot) or new_tree.is_child(child, slot) {
      tree.is_child(child, slot)
        and new_tree.is_child(child, slot)
        and new_hidden[child] == hidden[child]
        and ((counted == :visible and hidden[child])
          or are_alike(new_extents[child], extents[child], counted))
    }
  }

  claim is_union(new_tree, new_hidden, new_extents, slot, own, counted)
    == are_alike(new_extents[slot], extents[slot], counted)
}

// All that an extent depends on.
pub spec data Inputs { tree: Tree, placements: Placements, visibility: Visibility }

spec fn Boxes.flags(self, counted: Counted) -> List<Bool> {
  if counted == :all { @stale } else { @shown_stale }
}

pub spec fn Boxes.flags_rise(self, tree: Tree, visibility: Visibility) -> Bool {
  tree.rises(@stale, root)
    and visibility.hidden.size == tree.size()
    and every slot in 0..tree.size() {
      if tree.is_live(slot) and @shown_stale[slot] and not visibility.hidden[slot] {
        @shown_stale[tree.parent_of(slot)]
      }
    }
}

pub spec fn Boxes.has_same_flags(self, before: Boxes, slot: Int) -> Bool {
  require 0 <= slot < min(@own.size, before.own.size)

  @stale[slot] == before.stale[slot] and @shown_stale[slot] == before.shown_stale[slot]
}

pub spec fn Boxes.is_marked_with_parent(self, tree: Tree, slot: Int) -> Bool {
  require @own.size == tree.size(), 0 <= slot < tree.size()

  @shown_stale[slot] and @shown_stale[tree.parent_of(slot)]
}

// An edit may do anything to the nodes that have both flags, and to which children they have.
pub proof fn Boxes.stays_sound(
  self,
  tree: Tree,
  placements: Placements,
  visibility: Visibility,
  before: Boxes,
  then: Inputs,
) {
  require before.is_sound(then.tree, then.placements, then.visibility)
  require @flags_rise(tree, visibility), placements.stale.size == tree.size()
  require every slot in 0..tree.size() {
    if tree.is_live(slot) and not @shown_stale[slot] {
      then.tree.is_live(slot)
        and @has_same_flags(before, slot)
        and not placements.stale[slot]
        and identical(@own[slot], before.own[slot])
        and identical(@extents[slot], before.extents[slot])
        and identical(placements.worlds[slot], then.placements.worlds[slot])
    }
  }

  require every child in 1..max(tree.size(), then.tree.size()) {
    if @has_fresh_parent(tree, child, tree) or @has_fresh_parent(tree, child, then.tree) {
      tree.agrees_on(then.tree, child) and visibility.hidden[child] == then.visibility.hidden[child]
    }
  }

  claim @is_sound(tree, placements, visibility)

  spec now = Inputs { tree, placements, visibility }
  prove every slot in 0..tree.size() {
    @is_sound_at(now, :all, slot) and @is_sound_at(now, :visible, slot)
  } by {
    if tree.is_live(slot) and not @shown_stale[slot] {
      own = placed(@own[slot], placements.worlds[slot])
      union_is_unchanged(
        then.tree, then.visibility.hidden, before.extents, tree, visibility.hidden, @extents, slot,
        own, :visible,
      )
      if not @stale[slot] {
        union_is_unchanged(
          then.tree, then.visibility.hidden, before.extents, tree, visibility.hidden, @extents,
          slot, own, :all,
        )
      }
    }
  }
}

// True unless the box is out of date without being flagged.
spec fn Boxes.is_sound_at(self, inputs: Inputs, counted: Counted, slot: Int) -> Bool {
  require @own.size == inputs.tree.size(), inputs.placements.stale.size == @own.size
  require inputs.visibility.hidden.size == @own.size

  Inputs { tree, placements, visibility } = inputs
  if not tree.is_live(slot) or @flags(counted)[slot] { return true }
  own = placed(@own[slot], placements.worlds[slot])
  is_union(tree, visibility.hidden, @extents, slot, own, counted)
}

spec fn Boxes.has_both_unions(
  self,
  tree: Tree,
  placements: Placements,
  visibility: Visibility,
  slot: Int,
) -> Bool {
  require @own.size == tree.size(), placements.stale.size == tree.size()
  require visibility.hidden.size == tree.size(), tree.is_live(slot)

  own = placed(@own[slot], placements.worlds[slot])
  not placements.stale[slot]
    and is_union(tree, visibility.hidden, @extents, slot, own, :all)
    and is_union(tree, visibility.hidden, @extents, slot, own, :visible)
}

// True if the parent that the child has in `of` is in the tree, and has a box that isn't stale.
spec fn Boxes.has_fresh_parent(self, tree: Tree, child: Int, of: Tree) -> Bool {
  require @stale.size == tree.size()

  of.is_live(child) and tree.is_live(of.parent_of(child)) and not @shown_stale[of.parent_of(child)]
}

// For each slot, whether a query that came to it would refresh it.
pub spec fn Boxes.due(self, visibility: Visibility, counted: Counted) -> List<Bool> {
  opaque

  claim result.size == @own.size
  claim every slot in 0..@own.size {
    result[slot]
      == (@flags(counted)[slot]
        and (counted == :all or (slot < visibility.visible.size and visibility.visible[slot])))
  }

  range_list(0, @own.size).map(slot => {
    @flags(counted)[slot]
      and (counted == :all or (slot < visibility.visible.size and visibility.visible[slot]))
  })
}

// True if the nodes that were due in the branch have been refreshed, and no other has changed.
pub spec fn Boxes.has_refreshed(
  self,
  before: Boxes,
  due: [Bool],
  tree: Tree,
  counted: Counted,
  top: Slot,
) -> Bool {
  @own.size == tree.size()
    and due.size == tree.size()
    and identical(@own, before.own)
    and every slot in 0..tree.size() {
      if tree.descends(slot, top) and due[slot] {
        not @flags(counted)[slot]
      } else {
        @has_same_flags(before, slot) and identical(@extents[slot], before.extents[slot])
      }
    }
}

// True if no world transform was refreshed for a node that isn't visible.
pub spec fn leaves_unseen(
  placements: Placements,
  before: Placements,
  visibility: Visibility,
) -> Bool {
  placements.stale.size == visibility.visible.size
    and before.stale.size == visibility.visible.size
    and every slot in 0..before.stale.size {
      visibility.visible[slot] or placements.stale[slot] == before.stale[slot]
    }
}

// True if the branch has been refreshed from a sound state, and its new extents are right.
spec fn Boxes.follows_from(
  self,
  now: Inputs,
  before: Boxes,
  earlier: Placements,
  counted: Counted,
  top: Slot,
) -> Bool {
  Inputs { tree, placements, visibility } = now
  due = before.due(visibility, counted)
  before.is_sound(tree, earlier, visibility)
    and placements.was_refreshed_from(earlier)
    and @has_refreshed(before, due, tree, counted, top)
    and every slot in 0..tree.size() {
      if tree.descends(slot, top) and due[slot] {
        @has_both_unions(tree, placements, visibility, slot)
      }
    }
}

// `bounds` may work out a `shown` that wasn't stale, which the node's ancestors rely on. It comes
// out as it was.
proof fn Boxes.shown_is_kept(
  self,
  now: Inputs,
  before: Boxes,
  earlier: Placements,
  counted: Counted,
  top: Slot,
  slot: Int,
) {
  spec tree = now.tree
  spec hidden = now.visibility.hidden

  require @follows_from(now, before, earlier, counted, top)
  require tree.is_live(slot), not before.shown_stale[slot]
  decreases tree.height(slot)

  claim are_alike(@extents[slot], before.extents[slot], :visible)
    and @is_sound_at(now, :visible, slot)

  prove every child in 0..tree.size() {
    if tree.is_child(child, slot) and not hidden[child] {
      are_alike(@extents[child], before.extents[child], :visible)
    }
  } by {
    if tree.is_child(child, slot) and not hidden[child] {
      @shown_is_kept(now, before, earlier, counted, top, child)
    }
  }

  own = placed(@own[slot], earlier.worlds[slot])
  union_is_unchanged(tree, hidden, before.extents, tree, hidden, @extents, slot, own, :visible)
}

proof fn Boxes.refresh_is_sound(
  self,
  now: Inputs,
  before: Boxes,
  earlier: Placements,
  counted: Counted,
  top: Slot,
) {
  spec tree = now.tree
  spec hidden = now.visibility.hidden

  require @follows_from(now, before, earlier, counted, top), @flags_rise(tree, now.visibility)

  claim @is_sound(tree, now.placements, now.visibility)

  prove every slot in 0..tree.size() { @is_sound_at(now, :visible, slot) } by {
    if tree.is_live(slot) and not before.shown_stale[slot] {
      @shown_is_kept(now, before, earlier, counted, top, slot)
    }
  }

  prove every slot in 0..tree.size() { @is_sound_at(now, :all, slot) } by {
    if tree.is_live(slot) and not before.stale[slot] {
      own = placed(@own[slot], earlier.worlds[slot])
      union_is_unchanged(tree, hidden, before.extents, tree, hidden, @extents, slot, own, :all)
    }
  }
}

// True if the due nodes that the walk has passed have just their own boxes, and no other changed.
spec fn Boxes.has_started(
  self,
  before: Boxes,
  due: [Bool],
  tree: Tree,
  placements: Placements,
  walk: Walk,
) -> Bool {
  identical(@own, before.own)
    and @own.size == tree.size()
    and due.size == tree.size()
    and placements.stale.size == tree.size()
    and every slot in 0..tree.size() {
      if due[slot] and walk.has_passed(tree, slot) {
        own = placed(@own[slot], placements.worlds[slot])
        not @stale[slot]
          and not placements.stale[slot]
          and identical(@extents[slot], Extent { all: own, shown: own })
      } else {
        @has_same_flags(before, slot) and identical(@extents[slot], before.extents[slot])
      }
    }
}

// True if each stale node in `visited[from..]` has a stale parent, and only parents were marked.
spec fn Boxes.has_passed_up(self, before: [Bool], tree: Tree, from: Int) -> Bool {
  @own.size == tree.size()
    and before.size == tree.size()
    and 0 <= from
    and lists_parents_first(tree, @visited)
    and (every i in from..@visited.size {
      if @stale[@visited[i]] { @stale[tree.parent_of(@visited[i])] }
    })
    and every slot in 0..tree.size() {
      @stale[slot] == before[slot]
        or (@stale[slot] and any child in @visited { tree.parent_of(child) == slot })
    }
}

// True if `visited` has just those children of due nodes that the walk has passed.
spec fn Boxes.lists_children(self, due: [Bool], tree: Tree, walk: Walk) -> Bool {
  due.size == tree.size()
    and lists_parents_first(tree, @visited)
    and (every slot in @visited {
      parent = tree.parent_of(slot)
      walk.has_passed(tree, slot) and walk.has_passed(tree, parent) and due[parent]
    })
    and every slot in 1..tree.size() {
      parent = tree.parent_of(slot)
      if walk.has_passed(tree, slot) and slot != walk.top and due[parent] {
        any listed in @visited { listed == slot }
      }
    }
}

spec fn lists_parents_first(tree: Tree, slots: [Slot]) -> Bool {
  (every slot in slots { slot != root and tree.is_live(slot) }) and every later in 0..slots.size {
    every earlier in 0..later { tree.parent_of(slots[earlier]) != slots[later] }
  }
}

// True if the extents of `children[from..]` have been added to their parents'.
spec fn has_gathered(
  tree: Tree,
  hidden: [Bool],
  start: [Extent],
  extents: [Extent],
  children: [Slot],
  from: Int,
) -> Bool {
  hidden.size == tree.size()
    and start.size == tree.size()
    and extents.size == tree.size()
    and 0 <= from <= children.size
    and lists_parents_first(tree, children)
    and every slot in 0..tree.size() {
      has_gathered_at(tree, hidden, start, extents, children, from, slot)
        and (identical(extents[slot], start[slot])
          or any child in children { tree.parent_of(child) == slot })
    }
}

spec fn has_gathered_at(
  tree: Tree,
  hidden: [Bool],
  start: [Extent],
  extents: [Extent],
  children: [Slot],
  from: Int,
  slot: Int,
) -> Bool {
  opaque

  require hidden.size == tree.size(), start.size == tree.size(), extents.size == tree.size()
  require 0 <= from, 0 <= slot < tree.size(), every child in children { tree.is_live(child) }

  every probe: Probe {
    probe.holds(extents[slot])
      == (probe.holds(start[slot]) and every i in from..children.size {
        child = children[i]
        if tree.parent_of(child) == slot { probe.holds_child(extents[child], hidden[child]) }
      })
  }
}

proof fn gathers_one_more(
  tree: Tree,
  hidden: [Bool],
  start: [Extent],
  before: [Extent],
  after: [Extent],
  children: [Slot],
  at: Int,
) {
  require 0 <= at < children.size, has_gathered(tree, hidden, start, before, children, at + 1)

  spec child = children[at]
  spec parent = tree.parent_of(child)

  require after.size == before.size,
    is_merged(after[parent], before[parent], before[child], hidden[child])
  require every slot in 0..tree.size() { slot == parent or identical(after[slot], before[slot]) }

  claim has_gathered(tree, hidden, start, after, children, at)

  prove every i in at..children.size { identical(after[children[i]], before[children[i]]) }
}

proof fn gathering_makes_union(
  tree: Tree,
  hidden: [Bool],
  start: [Extent],
  extents: [Extent],
  children: [Slot],
  slot: Int,
  own: Bounds<F64>,
) {
  require tree.is_live(slot), has_gathered(tree, hidden, start, extents, children, 0)
  require identical(start[slot], Extent { all: own, shown: own })
  require every child in 0..tree.size() {
    if tree.is_child(child, slot) {
      any listed in children { listed == child }
    }
  }

  claim is_union(tree, hidden, extents, slot, own, :all)
  claim is_union(tree, hidden, extents, slot, own, :visible)
}

// No box is left out of the extent of a node that's above it.
proof fn Boxes.extent_holds_descendant(self, inputs: Inputs, probe: Probe, slot: Int, top: Int) {
  spec tree = inputs.tree

  require @is_sound(tree, inputs.placements, inputs.visibility), inputs.visibility.is_sound(tree)
  require tree.descends(slot, top), not @flags(probe.counted)[top], probe.holds(@extents[top])
  require probe.counted == :all or inputs.visibility.visible[slot]
  decreases tree.level(slot)

  claim not @flags(probe.counted)[slot] and probe.holds(@extents[slot])
  claim holds(probe.box, placed(@own[slot], inputs.placements.worlds[slot]))

  parent = tree.parent_of(slot)
  if slot != top { @extent_holds_descendant(inputs, probe, parent, top) }
}

// An extent is no larger than the boxes below it make it.
proof fn Boxes.extent_is_tight(self, inputs: Inputs, probe: Probe, slot: Int, top: Int) {
  spec tree = inputs.tree

  require @is_sound(tree, inputs.placements, inputs.visibility), inputs.visibility.is_sound(tree)
  require inputs.placements.is_sound(tree), @branch_fits(inputs, probe, top)
  require tree.descends(slot, top), not @flags(probe.counted)[slot]
  require probe.counted == :all or inputs.visibility.visible[slot]
  decreases tree.height(slot)

  claim probe.holds(@extents[slot])

  fresh_world_is_true(inputs.placements, tree, slot)
  prove every child in 0..tree.size() {
    if tree.is_child(child, slot) {
      probe.holds_child(@extents[child], inputs.visibility.hidden[child])
    }
  } by {
    if tree.is_child(child, slot)
        and (probe.counted == :all or not inputs.visibility.hidden[child]) {
      @extent_is_tight(inputs, probe, child, top)
    }
  }
}

// True if the probe holds the box of each node in the branch, or of each that's visible.
pub spec fn Boxes.branch_fits(self, inputs: Inputs, probe: Probe, top: Int) -> Bool {
  Inputs { tree, placements, visibility } = inputs
  if @own.size != tree.size()
      or placements.locals.size != tree.size()
      or visibility.visible.size != tree.size() {
    return false
  }

  every slot in 0..tree.size() {
    if tree.descends(slot, top) and (probe.counted == :all or visibility.visible[slot]) {
      holds(probe.box, placed(@own[slot], true_world(tree, placements.locals, slot)))
    }
  }
}

pub proof fn Boxes.fresh_extent_is_true(self, inputs: Inputs, probe: Probe, top: Int) {
  spec tree = inputs.tree

  require @is_sound(tree, inputs.placements, inputs.visibility), inputs.visibility.is_sound(tree)
  require inputs.placements.is_sound(tree), tree.is_live(top), not @flags(probe.counted)[top]
  require probe.counted == :all or inputs.visibility.visible[top]

  claim probe.holds(@extents[top]) == @branch_fits(inputs, probe, top)

  if @branch_fits(inputs, probe, top) { @extent_is_tight(inputs, probe, top, top) }
  if probe.holds(@extents[top]) {
    prove every slot in 0..tree.size() {
      if tree.descends(slot, top) and (probe.counted == :all or inputs.visibility.visible[slot]) {
        holds(probe.box, placed(@own[slot], true_world(tree, inputs.placements.locals, slot)))
      }
    } by {
      if tree.descends(slot, top) and (probe.counted == :all or inputs.visibility.visible[slot]) {
        @extent_holds_descendant(inputs, probe, slot, top)
        fresh_world_is_true(inputs.placements, tree, slot)
      }
    }
  }
}

// True if all that has changed is that some ancestors or descendants of `top` were marked stale.
pub spec fn Boxes.was_marked_from(self, before: Boxes, tree: Tree, top: Slot) -> Bool {
  identical(@own, before.own)
    and identical(@extents, before.extents)
    and @own.size == tree.size()
    and every slot in 0..tree.size() {
      @has_same_flags(before, slot)
        or (@is_marked_with_parent(tree, slot) and tree.are_in_line(slot, top))
    }
}

// True if the count has gone up by one for each node whose counted box is no longer stale.
pub spec fn Boxes.has_counted_since(self, before: Boxes, counted: Counted) -> Bool {
  @refresh_count - before.refresh_count
    == before.flags(counted).count_of(true) - @flags(counted).count_of(true)
}
