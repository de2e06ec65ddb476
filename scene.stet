// A tree of positioned objects, for a level editor written in C.
//
// Every call checks its handles and numbers before it changes anything, so one that's refused
// leaves the scene as it was.

part route, scene_proofs, terms, undo, ungroup, ungroup_proofs

import vectors { Vec3, vec3 }
import extra/space { Affine, Bounds }
import ./src/boxes { Boxes, Counted, Extent, Inputs, Probe, holds, is_proper, is_valid_box, placed }
import ./src/history { Direction, Edit, History, SavedNode, SavedPlace }
import ./src/in_place { can_be_inverted, transform_under }
import ./src/in_place/stance { Ancestry, Stance, is_ancestry }
import ./src/in_place/stillness { error_limits_of, stays_still }
import ./src/journal { Change, Frame, Journal, has_no_repeats }
import ./src/placements { Placements }
import ./src/roster { Id }
import ./src/transform { Transform }
import ./src/tree { Node, Place, Slot, Tree, Walk }
import ./src/visibility { Visibility }

// Why a call was refused.
pub table Problem   | message: Str {
  no_such_node      | "the node was deleted, or never existed"
  is_root           | "the root can't be deleted, cloned or ungrouped"
  cycle             | "a node can't be attached to itself or to one of its descendants"
  not_invertible    | "the new parent's transform can't be inverted"
  invalid_transform | "a transform needs finite numbers, and a rotation that isn't zero"
  invalid_box       | "a box needs finite corners, with low at or below high on each axis"
  overflow          | "the transforms multiply out to more than a double can hold"
  full              | "the scene has no slots left"
  nothing_to_undo   | "there's no step to undo"
  nothing_to_redo   | "there's no step to redo"
}

// Describes a problem in English. The text is a constant, and has no zero byte after it.
export fn explain(problem: Problem) -> Str { problem.message }

// The transform that leaves a node where its parent is.
export fn identity() -> Transform { Transform {} }

// Queries refresh the scene's caches, so only one thread may use it at a time.
pub type Scene {
  tree: Tree,
  placements: Placements,
  visibility: Visibility,
  boxes: Boxes,
  journal: Journal,
  history: History,
}
  claim @placements.is_sound(@tree)
  claim @visibility.is_sound(@tree)
  claim @boxes.is_sound(@tree, @placements, @visibility)
  claim @journal.is_sound(@tree) and @journal.moves_whole_branches(@tree)

// A Tree keeps the rules about handles in all its methods, so these extend them to any new export.
claim never uses Tree.remove except [Scene.delete]
claim never uses Tree.new except [Scene.new]
claim never uses Random except [Scene.new]

// Makes a scene that has only a root. It draws 64 random bits, to tell its handles from others'.
export fn Scene.new() -> Scene {
  claim every node: Node { result.has(node) == (node == result.root()) }
  claim result.news(result.root()) == all_new(result.root()) and result.deleted().is_empty()

  // `Random.below` draws ahead of time, so it would give a forked editor its parent's ids.
  scene_id = Random.bytes(8).le64(0) else panic("eight bytes were drawn")
  bare = Tree.new(scene_id)
  Scene {
    journal: Journal.new(bare),
    tree: bare,
    placements: Placements.new(),
    visibility: Visibility.new(),
    boxes: Boxes.new(),
    history: History.new(0),
  }
}

// The node that all the others descend from.
export fn Scene.root(self) -> Node { @tree.handle(tree.root) }

// True if the handle refers to a node of this scene that hasn't been deleted.
export fn Scene.has(self, node: Node) -> Bool {
  claim if result { node.scene_id == @root().scene_id and node.generation != 0 }

  @tree.has(node)
}

// Adds a node as the parent's last child.
export fn Scene.create(edit self, parent: Node, local: Transform) -> Node fails Problem {
  claim @keeps_handles(old self)
  claim (fails :no_such_node) == not (old self).has(parent)
  claim if fails { identical(self, old self) }
  claim if (old self).has(parent) and local.is_valid() { succeeds or fails :full }
  claim if fails :full { old @tree.size() >= 1 << 32 }
  claim if succeeds { @has(result) and not (old self).has(result) }
  claim @keeps_settings(old self)
  claim if succeeds {
    @settings(result.slot)
      == Settings { parent: parent.slot, local, box: Bounds.empty(), is_hidden: false }
  }

  claim @records_edit_if(old self, succeeds)
  claim @records_changes_since(old self)
  claim @marks_only_around(old self, parent) and @refreshes() == (old self).refreshes()

  parent_slot = @slot_of(parent)
  if not local.is_valid() { fail :invalid_transform }
  if @tree.room() < 1 { fail :full }

  slot = @add_node(@tree.last_place(parent_slot), local, none, false)
  if @history.is_kept() { @history.record_creation(@tree.handle(slot)) }
  @tree.handle(slot)
}

// Copies a node and its descendants, with their transforms, boxes and hidden settings. The copy
// becomes the last child of the node's parent. `branch` lists the two in matching order.
export fn Scene.clone(edit self, node: Node) -> Node fails Problem {
  claim @keeps_handles(old self)
  claim (fails :no_such_node) == not (old self).has(node)
  claim if fails { identical(self, old self) }
  claim if (old self).has(node) and node != (old self).root() { succeeds or fails :full }
  claim if fails :full { old @tree.size() + (old self).branch(node).size > 1 << 32 }
  claim if succeeds { @has(result) and not (old self).has(result) }
  claim if succeeds { @settings(result.slot) == (old self).settings(node.slot) }
  claim @keeps_settings(old self)
  claim @records_edit_if(old self, succeeds)
  claim @records_changes_since(old self)
  claim @marks_only_around(old self, node) and @refreshes() == (old self).refreshes()

  top = @slot_of(node)
  if top == tree.root { fail :is_root }
  originals = @tree.branch(top)
  if @tree.room() < originals.size { fail :full }

  first = @clone_one(top, @tree.parent(top))

  // This leads from the top down to the latest node that was copied.
  var path: List<Cloned> = [first]
  for original in originals[1..] {
    invariant @settings(first.clone) == (old self).settings(top)
    invariant every cloned in path { @tree.is_live(cloned.clone) }
    invariant @keeps_handles(old self) and @keeps_settings(old self) and @only_adds_to(old self)
    invariant @only_marks_bounds_above(old self, top) and @refreshes() == (old self).refreshes()
    invariant every cloned in path { @boxes.shown_stale[cloned.clone] }
    invariant every slot in 0..old @tree.size() {
      if old @tree.is_live(slot) { @tree.agrees_on(old @tree, slot) }
    }

    while path[path.size - 1].original != @tree.parent(original) { _ = path.pop() }
    path.push(@clone_one(original, path[path.size - 1].clone))
  }

  if @history.is_kept() { @history.record_creation(@tree.handle(first.clone)) }
  prove every slot in 0..@tree.size() { not @has_moved_since(old self, slot) }
  @tree.handle(first.clone)
}

// Deletes a node and all its descendants.
export fn Scene.delete(edit self, node: Node) fails Problem {
  claim (fails :no_such_node) == not (old self).has(node)
  claim if fails { identical(self, old self) }
  claim succeeds == ((old self).has(node) and node != (old self).root())
  claim @revives_nothing(old self)
  claim if succeeds {
    @has_expired(node) and @tree.was_removed_from(old @tree, node.slot)
  }

  claim if succeeds {
    every other: Node {
      if (old self).has(other) {
        if (old self).descends(other, node) { @has_expired(other) } else { @has(other) }
      }
    }
  }

  claim @keeps_settings(old self)
  claim @records_edit_if(old self, succeeds)
  claim @records_changes_since(old self)
  claim @marks_only_around(old self, node) and @refreshes() == (old self).refreshes()

  slot = @slot_of(node)
  if slot == tree.root { fail :is_root }

  if @history.is_kept() { @record_deletion(slot) }
  @boxes.mark_ancestors_stale(@tree, slot)
  @journal.remove_branch(@tree, slot)
  prove every other in 0..@tree.size() {
    every above in 0..@tree.size() {
      if @tree.descends(other, above) and @tree.descends(above, slot) {
        @tree.descends(other, slot)
      }
    }
  } by {
    @tree.descent_is_transitive(other, above, slot)
  }

  @tree.remove(slot)
  proof @boxes.stays_sound(@tree, @placements, @visibility, old @boxes, (old self).inputs())
}

// Replaces a node's transform relative to its parent. Its descendants move with it.
export fn Scene.set_local(edit self, node: Node, local: Transform) fails Problem {
  claim @keeps_handles(old self)
  claim (fails :no_such_node) == not (old self).has(node)
  claim if fails { identical(self, old self) }
  claim if succeeds {
    @only_sets(old self, node, Settings { ..(old self).settings(node.slot), local })
  }

  claim @records_edit_if(old self, succeeds and @has_changed(old self, node))
  claim @records_changes_since(old self)
  claim @marks_only_around(old self, node) and @refreshes() == (old self).refreshes()
  claim succeeds == ((old self).has(node) and local.is_valid())

  slot = @slot_of(node)
  if not local.is_valid() { fail :invalid_transform }
  if local != @placements.local(slot) { @replace_local(node, local) }
}

// Makes a node the last child of another parent. It keeps its local transform, so it may jump.
export fn Scene.reparent(edit self, node: Node, parent: Node) fails Problem {
  claim @keeps_handles(old self)
  claim (fails :no_such_node) == not ((old self).has(node) and (old self).has(parent))
  claim (fails :cycle) == (old self).descends(parent, node)
  claim if fails { identical(self, old self) }
  claim if fails { fails :no_such_node | :cycle }
  claim if succeeds { @parent(node) == parent }
  claim if succeeds {
    @only_sets(old self, node, Settings { ..(old self).settings(node.slot), parent: parent.slot })
  }

  claim @records_edit_if(old self, succeeds and @has_changed(old self, node))
  claim @records_changes_since(old self)
  claim @marks_only_around(old self, node) and @refreshes() == (old self).refreshes()

  @check_reparent(node, parent)
  if @tree.parent(node.slot) != parent.slot { @attach(node.slot, @tree.last_place(parent.slot)) }
}

// Makes a node the last child of another parent, and changes its local transform so that it keeps
// its position, rotation and shape in the world.
export fn Scene.reparent_in_place(edit self, node: Node, parent: Node) fails Problem {
  claim @keeps_handles(old self)
  claim (fails :no_such_node) == not ((old self).has(node) and (old self).has(parent))
  claim (fails :cycle) == (old self).descends(parent, node)
  claim if fails { @differs_only_in_caches(old self) }
  claim if succeeds { @parent(node) == parent }
  claim if succeeds {
    (from, to) = ((old self).true_world(node), @true_world(node))
    identical(to, from) or (old self).would_stay_still(node.slot, to, (old self).true_world(parent))
  }

  claim if (old self).has_flat_ancestor(parent) { fails }
  claim if fails { fails :no_such_node | :cycle | :overflow | :not_invertible }
  claim if fails :overflow {
    not (is_finite((old self).true_world(node)) and is_finite((old self).true_world(parent)))
  }

  claim if succeeds {
    @only_sets(old self, node, Settings {
      ..(old self).settings(node.slot),
      parent: parent.slot,
      local: @local(node),
    })
  }

  claim @records_edit_if(old self, succeeds and @has_changed(old self, node))
  claim @records_changes_since(old self)
  claim @marks_only_around(old self, node)

  @check_reparent(node, parent)
  world = @world_of(node.slot)
  var route = @route_to(parent.slot)
  local = @local_after(edit route, node.slot, world)
  if @tree.parent(node.slot) == parent.slot { return }

  spec before = self
  @attach_with_local(node, @tree.last_place(parent.slot), local)
  prove identical(@settings(node.slot), Settings {
    ..(old self).settings(node.slot),
    parent: parent.slot,
    local,
  })

  // The claim compares settings with `==`, which even an unchanged box would fail if it had a NaN.
  proof boxes.proper_box_has_no_nan(@boxes.own[node.slot])
  proof placements.world_is_unchanged(
    before.tree, before.placements.locals, @tree, @placements.locals, parent.slot,
  )

  proof placements.child_follows(@tree, @placements.locals, node.slot, route.parent_world, local)
}

// Hides or shows a node. Its descendants keep their own settings, but can't be seen while it's
// hidden.
export inline fn Scene.set_hidden(edit self, node: Node, is_hidden: Bool) fails Problem {
  claim @keeps_handles(old self)
  claim (fails :no_such_node) == not (old self).has(node)
  claim if fails { identical(self, old self) }
  claim if succeeds {
    @only_sets(old self, node, Settings { ..(old self).settings(node.slot), is_hidden })
  }

  claim @records_edit_if(old self, succeeds and @has_changed(old self, node))
  claim @records_changes_since(old self)
  claim @marks_only_around(old self, node) and @refreshes() == (old self).refreshes()
  claim succeeds == (old self).has(node)

  slot = @slot_of(node)
  if is_hidden == @visibility.is_hidden(slot) { return }

  if @history.is_kept() { @history.record_hidden(node, @visibility.is_hidden(slot)) }
  @visibility.set_hidden(slot, is_hidden)
  @boxes.mark_ancestors_stale(@tree, slot)
  @journal.record(Change { node, shown_or_hidden: true })
  @visibility.update(@tree, slot, edit @journal)
  proof @boxes.stays_sound(@tree, @placements, @visibility, old @boxes, (old self).inputs())
}

// Says what space the node itself takes up, in its own coordinates. A new node takes up none.
export fn Scene.set_box(edit self, node: Node, box: Bounds<F64>?) fails Problem {
  claim @keeps_handles(old self)
  claim (fails :no_such_node) == not (old self).has(node)
  claim if fails { identical(self, old self) }
  claim if succeeds {
    @only_sets(old self, node, Settings {
      ..(old self).settings(node.slot),
      box: box else Bounds.empty(),
    })
  }

  claim @records_edit_if(old self, succeeds and @has_changed(old self, node))
  claim @records_changes_since(old self)
  claim @marks_only_around(old self, node) and @refreshes() == (old self).refreshes()
  claim succeeds
    == ((old self).has(node) and (box is none or (box is some(corners) and is_valid_box(corners))))

  slot = @slot_of(node)
  if box is some(corners) and not is_valid_box(corners) { fail :invalid_box }
  if box != @boxes.box(slot) { @replace_box(node, box) }
}

// The box that the node was given, in its own coordinates.
export fn Scene.box(self, node: Node) -> Bounds<F64>? fails Problem {
  claim if @has(node) { succeeds } else { fails :no_such_node }
  claim if succeeds { (result else Bounds.empty()) == @settings(node.slot).box }

  @boxes.box(@slot_of(node))
}

// True if the node itself was hidden, whatever its ancestors are.
export fn Scene.is_hidden(self, node: Node) -> Bool fails Problem {
  claim if @has(node) { succeeds } else { fails :no_such_node }
  claim if succeeds { result == @settings(node.slot).is_hidden }

  @visibility.is_hidden(@slot_of(node))
}

// True if neither the node nor any of its ancestors is hidden.
export fn Scene.is_visible(self, node: Node) -> Bool fails Problem {
  claim if @has(node) { succeeds } else { fails :no_such_node }
  claim if succeeds { result == @can_be_seen(node) }

  slot = @slot_of(node)
  proof @visibility.goes_by_ancestors(@tree, slot)
  @visibility.is_visible(slot)
}

// A node's transform relative to its parent.
export fn Scene.local(self, node: Node) -> Transform fails Problem {
  claim if @has(node) { succeeds } else { fails :no_such_node }
  claim if succeeds { result == @settings(node.slot).local }

  @placements.local(@slot_of(node))
}

// A node's place in the world: `at` is its position, and the columns of `linear` are its axes.
export fn Scene.world(edit self, node: Node) -> Affine<F64> fails Problem {
  claim @keeps_handles(old self)
  claim (fails :no_such_node) == not (old self).has(node)
  claim if @has(node) {
    if is_finite(@true_world(node)) {
      succeeds and identical(result, @true_world(node))
    } else {
      fails :overflow
    }
  }

  claim @keeps_settings(old self)
  claim identical(@history, old @history)
  claim @records_changes_since(old self)
  claim @refreshes_only_around(old self, node, :all)
  claim identical(@boxes, old @boxes) and @refreshes_only_above(old self, node.slot)

  @world_of(@slot_of(node))
}

// The box around a node and all its descendants, along the world's axes. It's none if none of them
// has a box.
export fn Scene.bounds(edit self, node: Node) -> Bounds<F64>? fails Problem {
  claim @keeps_handles(old self)
  claim (fails :no_such_node) == not (old self).has(node)
  claim if @has(node) { succeeds or fails :overflow }
  claim if @has(node) { succeeds == @branch_fits(node, :all, finite_space) }
  claim if succeeds { (result is none) == @branch_fits(node, :all, Bounds.empty()) }

  // It's the smallest box that holds every node's.
  claim if succeeds {
    every box: Bounds<F64> {
      holds(box, result else Bounds.empty()) == @branch_fits(node, :all, box)
    }
  }

  claim @keeps_settings(old self)
  claim identical(@history, old @history)
  claim @records_changes_since(old self)
  claim @refreshes_only_around(old self, node, :all)

  checked_bounds(@extent_of(@slot_of(node), :all).all)
}

// Like `bounds`, but it only counts the nodes that are visible, and refreshes no others.
export fn Scene.visible_bounds(edit self, node: Node) -> Bounds<F64>? fails Problem {
  claim @keeps_handles(old self)
  claim (fails :no_such_node) == not (old self).has(node)
  claim if @has(node) { succeeds or fails :overflow }
  claim if @has(node) { succeeds == @branch_fits(node, :visible, finite_space) }
  claim if succeeds {
    (result is none) == @branch_fits(node, :visible, Bounds.empty())
  }

  claim if succeeds {
    every box: Bounds<F64> {
      holds(box, result else Bounds.empty()) == @branch_fits(node, :visible, box)
    }
  }

  claim @keeps_settings(old self)
  claim identical(@history, old @history)
  claim @records_changes_since(old self)
  claim @refreshes_only_around(old self, node, :visible)
  claim @refreshes_nothing_unseen(old self)

  slot = @slot_of(node)
  proof @visibility.hides_branch(@tree, slot)
  if @visibility.is_visible(slot) { checked_bounds(@extent_of(slot, :visible).shown) } else { none }
}

// A node's parent, or none for the root.
export fn Scene.parent(self, node: Node) -> Node? fails Problem {
  claim if @has(node) { succeeds } else { fails :no_such_node }

  slot = @slot_of(node)
  if slot == tree.root { none } else { @tree.handle(@tree.parent(slot)) }
}

// A node's children, in the order that they were attached, except that those of an ungrouped node
// are where it was.
export fn Scene.children(self, node: Node) -> List<Node> fails Problem {
  claim if @has(node) { succeeds } else { fails :no_such_node }
  claim if succeeds {
    every other: Node {
      result.has(other) == (@has(other) and @parent(other) == node)
    }
  }

  claim if succeeds { @tree.are_in_order(result.map(child => child.slot)) }

  @tree.children(@slot_of(node)).map(slot => @tree.handle(slot))
}

// A node and all its descendants, in the order that an outline would show them.
export fn Scene.branch(self, node: Node) -> List<Node> fails Problem {
  claim if @has(node) { succeeds } else { fails :no_such_node }
  claim if succeeds {
    every other: Node { result.has(other) == @descends(other, node) }
  }

  @tree.branch(@slot_of(node)).map(slot => @tree.handle(slot))
}

// Returns what has changed since the last call, and starts a new frame. The first frame lists the
// root as a new node.
export fn Scene.end_frame(edit self) -> Frame {
  claim @keeps_handles(old self)
  claim @keeps_settings(old self)
  claim every change: Change {
    result.changed.has(change)
      == (@has(change.node) and change == (old self).news(change.node) and not change.is_blank())
  }

  claim result.deleted == (old self).deleted()
  claim has_no_repeats(result.changed.map(change => change.node)) and has_no_repeats(result.deleted)
  claim @deleted().is_empty() and every node: Node { @news(node) == Change { node } }
  claim identical(self, Scene { ..old self, journal: @journal })

  @journal.end_frame()
}

// How many answers a scene has had to work out since it was made.
pub data Refreshes { worlds: Int, bounds: Int }

// Shows what the queries have cost, for a profiler or a test.
export fn Scene.refreshes(self) -> Refreshes {
  Refreshes { worlds: @placements.refresh_count, bounds: @boxes.refresh_count }
}

fn Scene.slot_of(self, node: Node) -> Slot fails Problem {
  if @tree.has(node) { node.slot } else { fail :no_such_node }
}

// This and `replace_box` don't skip an equal value, since undo has to put back the sign of a zero.
inline fn Scene.replace_local(edit self, node: Node, local: Transform) {
  proved require @has(node), local.is_valid()
  claim identical(@placements.locals, (old @placements.locals).with_item_at(node.slot, local))

  if @history.is_kept() { @history.record_local(node, @placements.local(node.slot)) }
  @mark_moved(node.slot)
  @placements.set_local(node.slot, local)
}

inline fn Scene.replace_box(edit self, node: Node, box: Bounds<F64>?) {
  proved require @has(node), is_proper(box else Bounds.empty())

  if @history.is_kept() { @history.record_box(node, @boxes.box(node.slot)) }
  @boxes.set_box(@tree, node.slot, box)
  @journal.record(Change { node, resized: true })
}

// Takes a slot, and overwrites whatever a deleted node left in it.
fn Scene.add_node(
  edit self,
  place: Place,
  local: Transform,
  box: Bounds<F64>?,
  is_hidden: Bool,
) -> Slot {
  spec parent = place.parent

  proved require @tree.has_place(place), local.is_valid(), is_proper(box else Bounds.empty())
  claim @tree.was_added_to(old @tree, result) and @keeps_settings(old self)
  claim identical(@settings(result), Settings {
    parent,
    local,
    box: box else Bounds.empty(),
    is_hidden,
  })

  claim @only_adds_to(old self)
  claim @boxes.shown_stale[result] and @refreshes() == (old self).refreshes()
  claim @only_marks_bounds_above(old self, parent)
  claim every slot in 0..old @tree.size() {
    @boxes.has_same_flags(old @boxes, slot) or slot == result or not old @boxes.shown_stale[parent]
  }

  slot = @tree.add(place)
  prove every other in 0..@tree.size() {
    @tree.descends(parent, other) == (old @tree).descends(parent, other)
  } by {
    @tree.adding_keeps_descent(old @tree, slot, parent, other)
  }

  @placements.add(slot, local)
  @visibility.add(@tree, slot, is_hidden)
  @boxes.add(@tree, slot, box)
  @journal.add(@tree.handle(slot))
  proof @boxes.stays_sound(@tree, @placements, @visibility, old @boxes, (old self).inputs())
  slot
}

data Cloned { original: Slot, clone: Slot }

fn Scene.clone_one(edit self, original: Slot, parent: Slot) -> Cloned {
  proved require @tree.is_live(parent)

  is_hidden = @visibility.is_hidden(original)
  place = @tree.last_place(parent)
  clone = @add_node(place, @placements.local(original), @boxes.box(original), is_hidden)
  Cloned { original, clone }
}

fn Scene.check_reparent(self, node: Node, parent: Node) fails Problem {
  if @tree.is_within(@slot_of(parent), @slot_of(node)) { fail :cycle }
}

fn Scene.attach(edit self, slot: Slot, place: Place) {
  spec parent = place.parent

  proved require @tree.is_live(slot), @tree.has_place(place), not @tree.descends(parent, slot)
  proved require @tree.parent_of(slot) != parent
  claim @history.has_recorded_since(old @history)
  claim @tree.was_moved_from(old @tree, slot, parent) and @placements.stale[slot]
  claim @tree.was_reordered_from(old @tree, slot, place)
  claim identical(@placements.locals, old @placements.locals)
  claim identical(@boxes.own, old @boxes.own) and @visibility.hidden == old @visibility.hidden
  claim @deleted() == (old self).deleted() and every node: Node {
    if @has(node) {
      @news(node) == (old self).news(node).merged(Change {
        node,
        moved: (old @tree).descends(node.slot, slot),
        reparented: node.slot == slot,
        shown_or_hidden: @visibility.visible[node.slot] != old @visibility.visible[node.slot],
      })
    }
  }

  claim @marks_only_around(old self, @tree.handle(slot)) and @refreshes() == (old self).refreshes()

  if @history.is_kept() { @history.record_place(@tree, @tree.handle(slot)) }
  @mark_moved(slot)
  @tree.move(slot, place)
  @boxes.mark_ancestors_stale(@tree, slot)
  @journal.record(Change { node: @tree.handle(slot), reparented: true })
  @visibility.update(@tree, slot, edit @journal)
  proof @boxes.stays_sound(@tree, @placements, @visibility, old @boxes, (old self).inputs())
}

fn Scene.world_of(edit self, slot: Slot) -> Affine<F64> fails Problem {
  spec wanted = placements.true_world(old @tree, old @placements.locals, slot)

  proved require @tree.is_live(slot)
  claim @differs_only_in_caches(old self) and not @placements.stale[slot]
  claim if is_finite(wanted) { succeeds and identical(result, wanted) } else { fails :overflow }
  claim @refreshes_only_above(old self, slot) and @placements.has_counted_since(old @placements)

  world = @placements.world(@tree, slot)
  parts = [world.linear.x, world.linear.y, world.linear.z, world.at]
  if parts.all(part => part.is_finite()) { world } else { fail :overflow }
}

fn Scene.extent_of(edit self, slot: Slot, counted: Counted) -> Extent {
  proved require @tree.is_live(slot), counted == :all or @visibility.visible[slot]
  claim identical(self, Scene { ..old self, placements: @placements, boxes: @boxes })
  claim identical(@placements.locals, old @placements.locals)
    and identical(@boxes.own, old @boxes.own)
  claim is_proper(result.all) and is_proper(result.shown)
  claim every box: Bounds<F64> {
    Probe { box, counted }.holds(result)
      == @boxes.branch_fits(@inputs(), Probe { box, counted }, slot)
  } by {
    @boxes.fresh_extent_is_true(@inputs(), Probe { box, counted }, slot)
  }

  claim @refreshes_only_around(old self, @tree.handle(slot), counted)
  claim counted == :all or @refreshes_nothing_unseen(old self)

  @boxes.extent(@tree, edit @placements, @visibility, slot, counted)
}

fn checked_bounds(box: Bounds<F64>) -> Bounds<F64>? fails Problem {
  claim if is_proper(box) {
    if holds(finite_space, box) { succeeds } else { fails :overflow }
  }

  claim if is_proper(box) and succeeds { (result is none) == holds(Bounds.empty(), box) }
  claim if is_proper(box) and succeeds {
    every outer: Bounds<F64> {
      holds(outer, result else Bounds.empty()) == holds(outer, box)
    }
  }

  if box.is_empty() { return none }
  if boxes.is_finite(box) { box } else { fail :overflow }
}

// Call this before a node's parent or local transform changes.
//
// A node that's stale and has moved in this frame has only such descendants, so it's skipped. Both
// are needed, since a query clears just the one, and the end of a frame just the other.
fn Scene.mark_moved(edit self, top: Slot) {
  proved require @tree.is_live(top)
  claim identical(@tree, old @tree) and identical(@placements.locals, old @placements.locals)
  claim every slot in 0..@tree.size() {
    @placements.stale[slot] == (old @placements.stale[slot] or @tree.descends(slot, top))
  }

  claim identical(@placements.worlds, old @placements.worlds)
    and identical(@visibility, old @visibility)
  claim @boxes.was_marked_from(old @boxes, @tree, top) and @boxes.shown_stale[@tree.parent_of(top)]
  claim @journal.has_marked(old @journal, @tree, Walk.over(top))
  claim @refreshes() == (old self).refreshes()

  proof @tree.flag_runs_down(@placements.stale)
  @boxes.mark_ancestors_stale(@tree, top)
  var walk = Walk(top)
  while walk.at is some(slot) {
    invariant walk.is_in(@tree, top)
    invariant identical(@placements.locals, old @placements.locals)
      and identical(@placements.worlds, old @placements.worlds)
    invariant every other in 0..@tree.size() {
      @placements.stale[other] == (old @placements.stale[other] or walk.has_passed(@tree, other))
    }

    invariant @placements.refresh_count == old @placements.refresh_count
      and @boxes.refresh_count == old @boxes.refresh_count
    invariant @journal.has_marked(old @journal, @tree, walk)
    invariant @tree.rises(@boxes.stale, tree.root)
      and @boxes.was_marked_from(old @boxes, @tree, top)
      and @boxes.shown_stale[@tree.parent_of(top)]
    invariant every other in 0..@tree.size() {
      if @tree.is_live(other) and @placements.stale[other] { @boxes.shown_stale[other] }
    }

    if @placements.is_stale(slot) and @journal.has_moved(slot) {
      prove every other in 0..@tree.size() {
        if @tree.descends(other, slot) { (old @journal).lists_move(other) }
      } by {
        (old @journal).move_runs_down(@tree, other, slot)
      }

      walk.advance(@tree, :past_branch)
      continue
    }

    @journal.record(Change { node: @tree.handle(slot), moved: true })
    @placements.mark_stale(slot)
    prove every other in 0..@tree.size() {
      if @tree.descends(slot, other) { @tree.are_in_line(other, top) }
    } by {
      @tree.ancestors_are_in_line(slot, other, top)
    }

    @boxes.mark_stale(@tree, slot)
    walk.advance(@tree, :into_branch)
  }

  proof @boxes.stays_sound(@tree, @placements, @visibility, old @boxes, (old self).inputs())
}
