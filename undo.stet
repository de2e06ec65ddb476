// Undo and redo. They make the same edits as any caller, so the caches and the frame follow along.

part of scene

// Sets how many steps the scene keeps, and forgets all that it has. A new scene keeps none.
export fn Scene.set_history_limit(edit self, steps: u64) {
  claim identical(self, Scene { ..old self, history: @history })
  claim @history.limit == steps and @undo_count() == 0 and @redo_count() == 0

  @history = History.new(steps)
}

// Ends the open step, if there is one, so that the next edit begins another.
export fn Scene.close_step(edit self) {
  claim identical(self, Scene { ..old self, history: @history })
  claim @history.has_same_counts(old @history) and not @history.is_open()

  @history.close_step()
}

// How many steps can be undone, counting an open one.
export fn Scene.undo_count(self) -> Int { @history.count(:undo) }

// How many steps can be redone.
export fn Scene.redo_count(self) -> Int { @history.count(:redo) }

// A node that undo or redo brought back: the handle that it last had, which stays refused, and the
// one that it has now. Their slots may differ.
pub data Revival { was: Node, now: Node }

// Closes any open step, and takes back the latest step that's in effect. It returns the nodes that
// it brought back, in no particular order.
export fn Scene.undo(edit self) -> List<Revival> fails Problem {
  claim (fails :nothing_to_undo) == ((old self).undo_count() == 0)
  claim if fails {
    (fails :nothing_to_undo | :full) and identical(self, old self)
  }

  claim @root() == (old self).root() and @deletes_for_good(old self)
  claim @misses_no_change_since(old self)
  claim @refreshes() == (old self).refreshes()
  claim if succeeds {
    @history.has_shifted(old @history, -1) and not @history.is_open()
  }

  claim if succeeds { @pairs_new_nodes(old self, result) }

  if @undo_count() == 0 { fail :nothing_to_undo }
  @replay(:undo)
}

// Makes the last step that was undone again, and leaves it closed. It returns the nodes that it
// brought back, in no particular order.
export fn Scene.redo(edit self) -> List<Revival> fails Problem {
  claim (fails :nothing_to_redo) == ((old self).redo_count() == 0)
  claim if fails {
    (fails :nothing_to_redo | :full) and identical(self, old self)
  }

  claim @root() == (old self).root() and @deletes_for_good(old self)
  claim @misses_no_change_since(old self)
  claim @refreshes() == (old self).refreshes()
  claim if succeeds {
    @history.has_shifted(old @history, 1) and not @history.is_open()
  }

  claim if succeeds { @pairs_new_nodes(old self, result) }

  if @redo_count() == 0 { fail :nothing_to_redo }
  @replay(:redo)
}

fn Scene.record_deletion(edit self, top: Slot) {
  proved require @tree.is_live(top)
  claim identical(self, Scene { ..old self, history: @history })
  claim @history.has_recorded_since(old @history)

  doomed = @tree.branch(top)
  for left, slot in reverse doomed {
    invariant if left == doomed.size {
      identical(@history, old @history)
    } else {
      @history.has_recorded_since(old @history)
    }

    is_hidden = @visibility.is_hidden(slot)

    // allow(slow-guard): it only loops over a transform's few numbers.
    @history.record_deletion(@tree, slot, @placements.local(slot), @boxes.box(slot), is_hidden)
  }
}

fn Scene.replay(edit self, direction: Direction) -> List<Revival> fails Problem {
  claim if succeeds {
    @was_edited_from(old self)
  } else {
    (fails :full) and identical(self, old self)
  }

  claim if succeeds {
    @history.has_shifted(old @history, if direction == :undo { -1 } else { 1 })
      and not @history.is_open()
      and @pairs_new_nodes(old self, result)
  }

  if @tree.room() < @history.room_needed(direction) { fail :full }

  step = @history.begin_replay(direction)
  spec begun = @history
  var revivals = List<Revival>()
  for recorded in reverse step {
    // Each edit keeps the rules about handles and frames, and those add up over the step.
    invariant @was_edited_from(old self)
    invariant @history.is_open() and @history.has_same_counts(begun)
    invariant every revival in revivals { not (old self).has(revival.now) }
    invariant every node: Node {
      if @has(node) and not (old self).has(node) {
        any revival in revivals { revival.now == node }
      }
    }

    spec earlier = self
    revived = @apply(recorded) catch _ { panic("an edit fits the scene that it was recorded in") }

    if revived is some(revival) { revivals.push(revival) }
    proof @edits_add_up(earlier, old self)
  }

  @history.end_replay(direction, step)
  revivals.retain(revival => @has(revival.now))
  revivals
}

fn Scene.apply(edit self, recorded: Edit) -> Revival? fails Problem {
  proved require @history.is_open()
  claim if succeeds { @history.has_recorded_since(old @history) }
  claim if succeeds {
    every node: Node {
      (@has(node) and not (old self).has(node)) == (result is some(revival) and revival.now == node)
    }
  }

  claim if succeeds { @was_edited_from(old self) }

  match recorded {
    :create(id, saved) => return @revive(id, saved)
    :delete(id) => @delete(@recorded_node(id))
    :set_local(id, local) => @replace_local(@recorded_node(id), local)
    :set_box(id, box) => @replace_box(@recorded_node(id), box)
    :set_hidden(id, is_hidden) => @set_hidden(@recorded_node(id), is_hidden)
    :reparent(id, place) => @put_back(@recorded_node(id), @recorded_place(place))
  }

  none
}

fn Scene.revive(edit self, id: Id, saved: SavedNode) -> Revival fails Problem {
  claim if succeeds { @was_edited_from(old self) }

  slot = @add_node(@recorded_place(saved.place), saved.local, saved.box, saved.is_hidden)
  now = @tree.handle(slot)
  was = @history.renew(id, now)
  @history.record_creation(now)
  Revival { was, now }
}

fn Scene.put_back(edit self, node: Node, place: Place) fails Problem {
  proved require @has(node), @tree.has_place(place)
  require @tree.parent(node.slot) != place.parent
  claim if succeeds { @was_edited_from(old self) }

  if @tree.branch_has(node.slot, place.parent) { fail :cycle }
  @attach(node.slot, place)
}

fn Scene.recorded_node(self, id: Id) -> Node fails Problem {
  node = @history.node(id)
  if @has(node) { node } else { fail :no_such_node }
}

fn Scene.recorded_place(self, saved: SavedPlace) -> Place fails Problem {
  claim if succeeds { @tree.has_place(result) }

  parent = @recorded_node(saved.parent).slot
  sibling = saved.previous else return Place { parent, previous: none }
  previous = @recorded_node(sibling).slot
  if previous == tree.root or @tree.parent(previous) != parent { fail :no_such_node }
  Place { parent, previous }
}
