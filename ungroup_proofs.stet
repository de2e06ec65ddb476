// Why lifting a group's children one by one adds up to ungrouping it. None of this is in a build.

part of scene

spec fn Scene.flags_no_world(self, before: Scene) -> Bool {
  @tree.size() == before.tree.size() and every slot in 0..@tree.size() {
    before.placements.stale[slot] or not @placements.stale[slot]
  }
}

spec fn Scene.is_good_lift(self, group: Slot, lift: Lift) -> Bool {
  @has(lift.child) and @tree.is_child(lift.child.slot, group) and @is_still_lift(group, lift)
}

spec fn Scene.is_still_lift(self, group: Slot, lift: Lift) -> Bool {
  opaque
  if not (@has(lift.child) and @tree.is_live(group) and lift.local.is_valid()) { return false }
  parent = @true_world(@parent_handle(group))
  @would_stay_still(lift.child.slot, parent.times(lift.local.matrix()), parent)
}

// True if there's a good lift for each of the group's children, in their order.
spec fn Scene.is_plan(self, group: Slot, lifts: [Lift]) -> Bool {
  opaque
  (every lift in lifts { @is_good_lift(group, lift) })
    and (every slot in 0..@tree.size() {
      if @tree.is_child(slot, group) {
        any lift in lifts { lift.child.slot == slot }
      }
    })
    and every later in 0..lifts.size {
      every earlier in 0..later {
        @tree.is_before(lifts[earlier].child.slot, lifts[later].child.slot)
      }
    }
}

// True if all that has happened is that the first few lifts were made.
spec fn Scene.is_lifting_from(self, before: Scene, group: Slot, lifts: [Lift], done: Int) -> Bool {
  opaque
  @has_lifted_some(before, group)
    and @has_followed(group, lifts, done)
    and @tree.keeps_order_around(before.tree, group)
    and @records_changes_since(before)
    and @marks_only_around(before, before.tree.handle(group))
}

spec fn Scene.has_lifted_some(self, before: Scene, group: Slot) -> Bool {
  @tree.was_lifted_from(before.tree, group)
    and identical(@boxes.own, before.boxes.own)
    and @visibility.hidden == before.visibility.hidden
    and every slot in 0..@tree.size() {
      @tree.parent_of(slot) != before.tree.parent_of(slot)
        or identical(@placements.locals[slot], before.placements.locals[slot])
    }
}

spec fn Scene.has_followed(self, group: Slot, lifts: [Lift], done: Int) -> Bool {
  every at, lift in lifts {
    @has(lift.child)
      and @tree.is_child(lift.child.slot, group) == (at >= done)
      and (at >= done or identical(@placements.locals[lift.child.slot], lift.local))
  }
}

proof fn Scene.next_lift_fits(self, before: Scene, group: Slot, lifts: [Lift], done: Int) {
  require 0 <= done < lifts.size,
    before.is_plan(group, lifts),
    @is_lifting_from(before, group, lifts, done)
  claim @has(lifts[done].child) and lifts[done].local.is_valid()
  claim @tree.is_child(lifts[done].child.slot, group) and @tree.has_place(@tree.place_of(group))
}

proof fn Scene.lifting_goes_on(
  self,
  middle: Scene,
  before: Scene,
  group: Slot,
  lifts: [Lift],
  done: Int,
) {
  require 0 <= done < lifts.size,
    before.is_plan(group, lifts),
    middle.is_lifting_from(before, group, lifts, done)
  require @was_attached_from(
    middle,
    lifts[done].child,
    middle.tree.place_of(group),
    lifts[done].local,
  )
  claim @is_lifting_from(before, group, lifts, done + 1)

  child = lifts[done].child
  prove middle.has_lifted_some(before, group) and middle.tree.is_child(child.slot, group)
  prove @has_lifted_some(middle, group)
  prove @has_lifted_some(before, group)
  prove @has_followed(group, lifts, done + 1)
  @tree.lifting_keeps_order(middle.tree, before.tree, group, child.slot)
  @lifts_add_up(middle, before, group, child)
}

// The frame stays exact, since a lift never undoes what an earlier one did.
proof fn Scene.lifts_add_up(self, middle: Scene, before: Scene, group: Slot, child: Node) {
  require @has_lifted_some(middle, group), middle.has_lifted_some(before, group)
  require middle.tree.is_child(child.slot, group), not @tree.is_child(child.slot, group)
  require @records_changes_since(middle), middle.records_changes_since(before)
  require @marks_only_around(middle, child),
    middle.marks_only_around(before, before.tree.handle(group))
  claim @records_changes_since(before)
  claim @marks_only_around(before, before.tree.handle(group))

  middle.tree.lifting_keeps_descent(before.tree, group)
  @tree.lifting_keeps_descent(middle.tree, group)
  prove every slot in 0..@tree.size() {
    @has_moved_since(before, slot)
      == (@has_moved_since(middle, slot) or middle.has_moved_since(before, slot))
  }

  prove every slot in 0..@tree.size() {
    @is_still_seen(middle, slot) and middle.is_still_seen(before, slot)
  } by {
    @lifting_hides_nothing(middle, group, slot)
    middle.lifting_hides_nothing(before, group, slot)
  }
}

spec fn Scene.is_still_seen(self, before: Scene, slot: Int) -> Bool {
  if @tree.is_live(slot) and before.tree.is_live(slot) and before.visibility.visible[slot] {
    @visibility.visible[slot]
  } else {
    true
  }
}

proof fn Scene.lifting_hides_nothing(self, before: Scene, group: Slot, slot: Int) {
  require @has_lifted_some(before, group)
  decreases @tree.level(slot)
  claim @is_still_seen(before, slot)

  if slot != tree.root and @tree.is_live(slot) {
    @lifting_hides_nothing(before, group, @tree.parent_of(slot))
  }
}

proof fn Scene.lifting_ends(self, middle: Scene, before: Scene, node: Node, lifts: [Lift]) {
  require before.has(node),
    before.is_plan(node.slot, lifts),
    middle.is_lifting_from(before, node.slot, lifts, lifts.size)
  require @was_deleted_from(middle, node)
  claim @root() == before.root() and @deletes_for_good(before)
  claim every other: Node { @has(other) == (before.has(other) and other != node) }
  claim @only_lifts_children(before, node.slot)
  claim @tree.keeps_order_around(before.tree, node.slot)
  claim @keeps_children_still(before, node.slot)
  claim @records_changes_since(before)
  claim @marks_only_around(before, node)

  group = node.slot
  prove middle.has_lifted_some(before, group)
  prove every slot in 0..middle.tree.size() { not middle.tree.is_child(slot, group) }
  prove every slot in 0..middle.tree.size() {
    middle.tree.descends(slot, group) == (slot == group)
  } by {
    if slot != group and middle.tree.descends(slot, group) {
      prove middle.tree.is_child(middle.tree.child_toward(slot, group), group)
    }
  }

  prove every other: Node { @has(other) == (before.has(other) and other != node) }
  prove @only_lifts_children(before, group)
  @deletion_adds_up(middle, before, node)
  prove every lift in lifts { @keeps_child_still(before, group, lift.child) } by {
    @lift_keeps_still(before, group, lift)
  }
}

proof fn Scene.deletion_adds_up(self, middle: Scene, before: Scene, node: Node) {
  require before.has(node),
    middle.has_lifted_some(before, node.slot),
    @was_deleted_from(middle, node)
  require every slot in 0..middle.tree.size() {
    middle.tree.descends(slot, node.slot) == (slot == node.slot)
  }

  require middle.records_changes_since(before), middle.marks_only_around(before, node)
  claim @records_changes_since(before)
  claim @marks_only_around(before, node)

  group = node.slot
  middle.tree.lifting_keeps_descent(before.tree, group)
  prove every slot in 0..@tree.size() { slot == group or not @has_moved_since(middle, slot) }
  prove every slot in 0..@tree.size() {
    slot == group or @has_moved_since(before, slot) == middle.has_moved_since(before, slot)
  } by {
    if slot != group and before.tree.descends(slot, group) {
      child = before.tree.child_toward(slot, group)
      prove not middle.tree.descends(child, group)
      prove middle.tree.parent_of(child) != group
    }
  }
}

proof fn Scene.lift_keeps_still(self, before: Scene, group: Slot, lift: Lift) {
  require group != tree.root, before.is_good_lift(group, lift), @only_lifts_children(before, group)
  require @has(lift.child), identical(@placements.locals[lift.child.slot], lift.local)
  claim @keeps_child_still(before, group, lift.child)

  parent = before.parent_handle(group)
  placements.world_is_unchanged(
    before.tree, before.placements.locals, @tree, @placements.locals, parent.slot,
  )
  placements.child_follows(
    @tree,
    @placements.locals,
    lift.child.slot,
    before.true_world(parent),
    lift.local,
  )
}
