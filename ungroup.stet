// Ungrouping. It works out every child's new transform first, so that it moves all of them or none.

part of scene

// Reparents each of a node's children in place to the node's parent, and deletes the node. The
// children take its place among its siblings, in the order that they had. It's refused if any of
// them couldn't be reparented in place.
export fn Scene.ungroup(edit self, node: Node) fails Problem {
  spec given = old self

  claim (fails :no_such_node) == not given.has(node)
  claim (fails :is_root) == (node == given.root())
  claim if fails { fails :no_such_node | :is_root | :overflow | :not_invertible }
  claim if fails :overflow | :not_invertible { given.has_children(node.slot) }
  claim if given.has_children(node.slot) and given.has_flat_parent(node.slot) { fails }
  claim if fails { @differs_only_in_caches(given) }
  claim @root() == given.root() and @deletes_for_good(given)
  claim if succeeds {
    every other: Node { @has(other) == (given.has(other) and other != node) }
  }

  claim if succeeds { @only_lifts_children(given, node.slot) }
  claim if succeeds { @tree.keeps_order_around(given.tree, node.slot) }
  claim if succeeds { @keeps_children_still(given, node.slot) }
  claim @records_edit_if(given, succeeds)
  claim @records_changes_since(given)
  claim @marks_only_around(given, node)

  group = @slot_of(node)
  if group == tree.root { fail :is_root }

  lifts = @plan_lifts(group)
  for done, lift in lifts {
    // Each child goes just ahead of the group, and so behind those that have already left.
    invariant @is_lifting_from(given, group, lifts, done)
    invariant @tree.was_lifted_from(given.tree, group) and @records_edit_if(given, done > 0)

    spec earlier = self

    // The next child is still in the group, so it can be moved.
    proof @next_lift_fits(given, group, lifts, done)
    @attach_with_local(lift.child, @tree.place_of(group), lift.local)
    proof @lifting_goes_on(earlier, given, group, lifts, done)
  }

  spec emptied = self
  @delete(node)
  proof @lifting_ends(emptied, given, node, lifts)
}

// A group's child, and the local transform that keeps it still under the group's parent.
data Lift { child: Node, local: Transform }

fn Scene.plan_lifts(edit self, group: Slot) -> List<Lift> fails Problem {
  proved require @tree.is_live(group)
  claim @differs_only_in_caches(old self) and @flags_no_world(old self)
  claim if succeeds { (old self).is_plan(group, result) }
  claim if fails {
    (fails :overflow | :not_invertible) and (old self).has_children(group)
  }

  claim if (old self).has_children(group) and (old self).has_flat_parent(group) { fails }

  children = @tree.children(group)
  prove every child in children { @tree.is_child(child, group) }
  prove every slot: Slot {
    if @tree.is_child(slot, group) { children.has(slot) }
  }

  if children.is_empty() { return [] }

  prove @tree.is_child(children[0], group)
  var route = @route_to(@tree.parent(group)), lifts = List<Lift>()
  spec found = route
  for done, child in children {
    invariant @differs_only_in_caches(old self) and @flags_no_world(old self)
    invariant lifts.size == done and (done == 0 or route.is_invertible)
    invariant identical(route, Route { ..found, ancestry: route.ancestry })
    invariant is_ancestry(route.ancestry, @placements, @tree, group)
    invariant every at, lift in lifts {
      lift.child.slot == children[at] and (old self).is_good_lift(group, lift)
    }

    world = @world_of(child)
    local = @local_after(edit route, child, world)
    lift = Lift { child: @tree.handle(child), local }
    prove (old self).is_good_lift(group, lift)
    lifts.push(lift)
  }

  lifts
}
