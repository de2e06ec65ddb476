// Ungrouping. It works out every child's new transform first, so that it moves all of them or none.

part of scene

// Reparents each of a node's children in place to the node's parent, and deletes the node. The
// children take its place among its siblings, in the order that they had. It's refused if any of
// them couldn't be reparented in place.
export fn Scene.ungroup(edit self, node: Node) fails Problem {
  group = @slot_of(node)
  if group == tree.root { fail :is_root }

  for lift in @plan_lifts(group) {
    @attach_with_local(lift.child, @tree.place_of(group), lift.local)
  }

  @delete(node)
}

// A group's child, and the local transform that keeps it still under the group's parent.
data Lift { child: Node, local: Transform }

fn Scene.plan_lifts(edit self, group: Slot) -> List<Lift> fails Problem {
  proved require @tree.is_live(group)

  children = @tree.children(group)
  if children.is_empty() { return [] }

  parent = @tree.parent(group)
  parent_world = @world_of(parent)
  is_flattened = @placements.is_flattened(@tree, parent)
  var lifts = List<Lift>()
  for child in children {
    world = @world_of(child)
    if is_flattened { fail :not_invertible }  // An overflow comes first, as in `reparent_in_place`.
    lifts.push(Lift { child: @tree.handle(child), local: @local_under(child, world, parent_world) })
  }

  lifts
}
