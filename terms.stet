// The terms that the exports' claims are written in, by subject. Those that only a proof needs are
// in scene_proofs.stet and ungroup_proofs.stet. None of this is in a build.

part of scene

// ---- Handles ----

// True of a deleted node's handle.
pub spec fn Scene.has_expired(self, node: Node) -> Bool {
  claim if result { not @has(node) }

  @tree.has_expired(node)
}

// Every handle that had been deleted still is.
//
// Each export claims this for itself. A `claim every method` on Scene would be proved too, but the
// generated header lists that kind of claim as not proved.
spec fn Scene.revives_nothing(self, before: Scene) -> Bool {
  every node: Node {
    if before.has_expired(node) { @has_expired(node) }
  }
}

// Every handle that had been deleted still is, and any that's gone since then is gone for good.
pub spec fn Scene.deletes_for_good(self, before: Scene) -> Bool {
  @revives_nothing(before) and every node: Node {
    if before.has(node) { @has(node) or @has_expired(node) }
  }
}

// No node was deleted, and none came back.
spec fn Scene.keeps_handles(self, before: Scene) -> Bool {
  @revives_nothing(before) and every node: Node {
    if before.has(node) { @has(node) }
  }
}

// True if the pairs' new handles are just those of the nodes that have appeared.
spec fn Scene.pairs_new_nodes(self, before: Scene, revivals: [Revival]) -> Bool {
  (every revival in revivals { @has(revival.now) and not before.has(revival.now) })
    and every node: Node {
      if @has(node) and not before.has(node) {
        any revival in revivals { revival.now == node }
      }
    }
}

// ---- The tree ----

// True if both exist, and `node` is `top` or one of its descendants.
pub spec fn Scene.descends(self, node: Node, top: Node) -> Bool {
  @has(node) and @has(top) and @tree.descends(node.slot, top.slot)
}

spec fn Scene.has_children(self, parent: Slot) -> Bool {
  any slot: Slot { @tree.is_child(slot, parent) }
}

spec fn Scene.parent_handle(self, slot: Slot) -> Node {
  require @tree.is_live(slot)

  @tree.handle(@tree.parent(slot))
}

// ---- What an edit changes ----

// All that the caller has said about a node. Everything else is worked out from these.
spec data Settings { parent: Int, local: Transform, box: Bounds<F64>, is_hidden: Bool }

spec fn Scene.settings(self, slot: Int) -> Settings {
  require @tree.is_live(slot)

  Settings {
    parent: @tree.parent_of(slot),
    local: @placements.locals[slot],
    box: @boxes.own[slot],
    is_hidden: @visibility.hidden[slot],
  }
}

// True if each node that's in both scenes has the same settings.
spec fn Scene.keeps_settings(self, before: Scene) -> Bool { @keeps_other_settings(before, -1) }

spec fn Scene.keeps_other_settings(self, before: Scene, edited: Int) -> Bool {
  every slot in 0..@tree.size() {
    if slot != edited and @tree.is_live(slot) and before.tree.is_live(slot) {
      identical(@settings(slot), before.settings(slot))
    }
  }
}

// True if the node has these settings, and no other node's have changed.
spec fn Scene.only_sets(self, before: Scene, node: Node, settings: Settings) -> Bool {
  @has(node) and @settings(node.slot) == settings and @keeps_other_settings(before, node.slot)
}

spec fn Scene.has_changed(self, before: Scene, node: Node) -> Bool {
  @has(node)
    and before.has(node)
    and not identical(@settings(node.slot), before.settings(node.slot))
}

// True if the group's children have its parent, and nothing else has changed about any node but
// the group, apart from those children's local transforms.
spec fn Scene.only_lifts_children(self, before: Scene, group: Slot) -> Bool {
  opaque
  @tree.size() == before.tree.size() and every slot in 0..@tree.size() {
    if slot != group and before.tree.is_live(slot) {
      then = before.settings(slot)
      lifted = Settings {
        ..then,
        parent: before.tree.parent_of(group),
        local: @placements.locals[slot],
      }

      @tree.is_live(slot)
        and identical(
          @settings(slot),
          if before.tree.is_child(slot, group) { lifted } else { then },
        )
    }
  }
}

spec fn Scene.differs_only_in_caches(self, before: Scene) -> Bool {
  identical(self, Scene { ..before, placements: @placements })
    and @placements.has_same_locals(before.placements)
}

// True if a call that changed something is in an open step, and any other left the history alone.
spec fn Scene.records_edit_if(self, before: Scene, is_change: Bool) -> Bool {
  if is_change {
    @history.has_recorded_since(before.history)
  } else {
    identical(@history, before.history)
  }
}

// ---- The right answers to queries ----

// The product of the local transforms from the root down to the node, with no cache.
pub spec fn Scene.true_world(self, node: Node) -> Affine<F64> {
  require @has(node)

  placements.true_world(@tree, @placements.locals, node.slot)
}

spec fn is_finite(world: Affine<F64>) -> Bool {
  world.linear.x.is_finite()
    and world.linear.y.is_finite()
    and world.linear.z.is_finite()
    and world.at.is_finite()
}

// True if neither the node nor any of its ancestors is hidden, with no cache.
pub spec fn Scene.can_be_seen(self, node: Node) -> Bool {
  every ancestor in 0..@tree.size() {
    not (@tree.descends(node.slot, ancestor) and @visibility.hidden[ancestor])
  }
}

// True if the box holds that of each counted node in the branch, as that truly lies in the world.
// The branch's bounds are the one box that's held by just the boxes that this is true of.
spec fn Scene.branch_fits(self, top: Node, counted: Counted, box: Bounds<F64>) -> Bool {
  every slot in 0..@tree.size() {
    if @tree.descends(slot, top.slot) and (counted == :all or @visibility.visible[slot]) {
      holds(box, placed(@boxes.own[slot], placements.true_world(@tree, @placements.locals, slot)))
    }
  }
}

const farthest = vec3(F64.max_value(), F64.max_value(), F64.max_value())
const finite_space = Bounds { low: -farthest, high: farthest }

// ---- Moves in place ----

// True if the node or one of its ancestors has a scale of zero.
spec fn Scene.has_flat_ancestor(self, node: Node) -> Bool {
  @has(node) and @placements.has_flat_ancestor(@tree, node.slot)
}

spec fn Scene.has_flat_parent(self, slot: Slot) -> Bool {
  @tree.is_live(slot) and @has_flat_ancestor(@parent_handle(slot))
}

// True if it wouldn't be a jump for the node to be at `after`, under a parent that's at `parent`.
// Under a flat ancestor, an axis that's short enough to be rounding error may become zero.
spec fn Scene.would_stay_still(self, slot: Slot, after: Affine<F64>, parent: Affine<F64>) -> Bool {
  opaque
  if not @tree.is_live(slot) { return false }
  before = @true_world(@tree.handle(slot))
  stays_still(before, after, parent, Vec3.zero())
    or (@placements.has_flat_ancestor(@tree, @tree.parent_of(slot))
      and stays_still(before, after, parent, error_limits_of(@tree, @placements.locals, slot)))
}

// True if each node that was the group's child is where it was in the world, within rounding.
spec fn Scene.keeps_children_still(self, before: Scene, group: Slot) -> Bool {
  opaque
  every child: Node {
    if before.has(child) and before.tree.is_child(child.slot, group) {
      @keeps_child_still(before, group, child)
    }
  }
}

spec fn Scene.keeps_child_still(self, before: Scene, group: Slot, child: Node) -> Bool {
  opaque
  @has(child)
    and before.has(child)
    and before.tree.is_live(group)
    and before.would_stay_still(
      child.slot,
      @true_world(child),
      before.true_world(before.parent_handle(group)),
    )
}

// ---- Frames ----

// What the frame would say about the node if it ended now.
pub spec fn Scene.news(self, node: Node) -> Change { @journal.news(node) }

// The nodes that the frame would list as deleted if it ended now.
pub spec fn Scene.deleted(self) -> [Node] { @journal.frame.deleted }

// True if the frame has gained exactly the differences between the two scenes.
pub spec fn Scene.records_changes_since(self, before: Scene) -> Bool {
  (every node: Node {
    if @has(node) {
      @news(node)
        == if before.has(node) {
          both(before.news(node), @difference(before, node))
        } else {
          all_new(node)
        }
    }
  }) and @records_deletions_since(before)
}

spec fn Scene.records_deletions_since(self, before: Scene) -> Bool {
  every node: Node {
    has_gone = before.has(node) and not @has(node) and not before.news(node).created
    @deleted().has(node) == (before.deleted().has(node) or has_gone)
  }
}

// True if the frame has gained at least the differences between the two scenes. This holds across
// several edits, which may also list a node that they changed and changed back.
pub spec fn Scene.misses_no_change_since(self, before: Scene) -> Bool {
  @records_deletions_since(before) and every node: Node {
    if @has(node) {
      if before.has(node) { @lists_changes_to(node, before) } else { @news(node) == all_new(node) }
    }
  }
}

// A frame lists whole branches as moved, so it's enough to look at the node's own settings.
spec fn Scene.lists_changes_to(self, node: Node, before: Scene) -> Bool {
  require @has(node), before.has(node)

  (now, then, news) = (@settings(node.slot), before.settings(node.slot), @news(node))
  looks_the_same = now.is_hidden == then.is_hidden
    and @visibility.visible[node.slot] == before.visibility.visible[node.slot]
  news == both(before.news(node), news)
    and news.created == before.news(node).created
    and (news.moved or (now.parent == then.parent and identical(now.local, then.local)))
    and (news.reparented or now.parent == then.parent)
    and (news.shown_or_hidden or looks_the_same)
    and (news.resized or identical(now.box, then.box))
}

spec fn both(a: Change, b: Change) -> Change {
  Change {
    node: a.node,
    created: a.created or b.created,
    moved: a.moved or b.moved,
    reparented: a.reparented or b.reparented,
    shown_or_hidden: a.shown_or_hidden or b.shown_or_hidden,
    resized: a.resized or b.resized,
  }
}

spec fn all_new(node: Node) -> Change {
  Change {
    node,
    created: true,
    moved: true,
    reparented: true,
    shown_or_hidden: true,
    resized: true,
  }
}

spec fn Scene.difference(self, before: Scene, node: Node) -> Change {
  require @has(node), before.has(node)

  (now, then) = (@settings(node.slot), before.settings(node.slot))
  is_visible = @visibility.visible[node.slot]
  Change {
    node,
    moved: @has_moved_since(before, node.slot),
    reparented: now.parent != then.parent,
    shown_or_hidden: now.is_hidden != then.is_hidden
      or is_visible != before.visibility.visible[node.slot],
    resized: not identical(now.box, then.box),
  }
}

// True if the node or one of the ancestors that it had has another parent or local transform.
spec fn Scene.has_moved_since(self, before: Scene, slot: Int) -> Bool {
  any ancestor in 0..min(@tree.size(), before.tree.size()) {
    before.tree.descends(slot, ancestor)
      and (@tree.parent_of(ancestor) != before.tree.parent_of(ancestor)
        or not identical(@placements.locals[ancestor], before.placements.locals[ancestor]))
  }
}

// ---- Laziness ----

// True if an edit of `node` has left every cached answer usable, except for those of the nodes that
// it moved, and the bounds of the node and of its old and new ancestors.
spec fn Scene.marks_only_around(self, before: Scene, node: Node) -> Bool {
  every slot in 0..@tree.size() {
    if @tree.is_live(slot) and before.tree.is_live(slot) and not @has_moved_since(before, slot) {
      is_above = before.tree.descends(node.slot, slot) or @tree.descends(node.slot, slot)
      (before.placements.stale[slot] or not @placements.stale[slot])
        and (@boxes.has_same_flags(before.boxes, slot) or is_above)
    }
  }
}

// True if a query has refreshed only stale answers, once each: the world transforms of the node's
// ancestors and descendants, and the bounds of its descendants. Both count the node itself.
spec fn Scene.refreshes_only_around(self, before: Scene, node: Node, counted: Counted) -> Bool {
  @tree.size() == before.tree.size()
    and @placements.has_counted_since(before.placements)
    and @boxes.has_counted_since(before.boxes, counted)
    and every slot in 0..@tree.size() {
      (@placements.stale[slot] == before.placements.stale[slot]
          or (not @placements.stale[slot] and @tree.are_in_line(slot, node.slot)))
        and (@boxes.stale[slot] == before.boxes.stale[slot]
          or (not @boxes.stale[slot] and @tree.descends(slot, node.slot)))
        and (@boxes.shown_stale[slot] == before.boxes.shown_stale[slot]
          or (not @boxes.shown_stale[slot] and @tree.descends(slot, node.slot)))
    }
}

// True if each node that isn't visible has the cached answers that it had, stale or not.
spec fn Scene.refreshes_nothing_unseen(self, before: Scene) -> Bool {
  @tree.size() == before.tree.size() and every slot in 0..@tree.size() {
    @visibility.visible[slot]
      or (@placements.stale[slot] == before.placements.stale[slot]
        and @boxes.has_same_flags(before.boxes, slot)
        and identical(@boxes.extents[slot], before.boxes.extents[slot]))
  }
}

// True if the only world transforms that were refreshed are the node's and its ancestors'.
spec fn Scene.refreshes_only_above(self, before: Scene, node: Int) -> Bool {
  @tree.size() == before.tree.size() and every slot in 0..@tree.size() {
    @placements.stale[slot] == before.placements.stale[slot]
      or (not @placements.stale[slot] and @tree.descends(node, slot))
  }
}
