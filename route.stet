// The steps that reparenting in place and ungrouping share.
//
// Finding a route or a node's world transform can only be refused as `overflow`, and `local_after`
// needs both. So for any one node, an overflow comes ahead of `not_invertible`.

part of scene

// The way from one parent to another. Siblings share one, so that each walk to the root is made at
// most once.
type Route {
  // These are about the new parent.
  parent_world: Affine<F64>,
  is_invertible: Bool,
  // This is about the old one, and is only found if a node needs it.
  ancestry: Ancestry? = none,
}

fn Scene.route_to(edit self, parent: Slot) -> Route fails Problem {
  proved require @tree.is_live(parent)

  parent_world = @world_of(parent)
  Route { parent_world, is_invertible: can_be_inverted(@placements, @tree, parent) }
}

// The local transform that would keep a node still if it took the route. `world` is its world
// transform, which has to be up to date.
fn Scene.local_after(self, edit route: Route, slot: Slot, world: Affine<F64>) -> Transform
    fails Problem {
  spec parent = (old route).parent_world

  proved require @tree.is_live(slot), not @placements.stale[slot]
  proved require identical(world, @true_world(@tree.handle(slot)))
  proved require is_ancestry(route.ancestry, @placements, @tree, @tree.parent_of(slot))
  claim is_ancestry(route.ancestry, @placements, @tree, @tree.parent_of(slot))
  claim identical(route, Route { ..old route, ancestry: route.ancestry })
  claim if succeeds { route.is_invertible } else { fails :not_invertible }
  claim if succeeds {
    result.is_valid() and @would_stay_still(slot, parent.times(result.matrix()), parent)
  }

  if not route.is_invertible { fail :not_invertible }
  stance = Stance.of(@placements, @tree, slot, edit route.ancestry)
  transform_under(route.parent_world, world, stance) else fail :not_invertible
}

fn Scene.attach_with_local(edit self, node: Node, place: Place, local: Transform) {
  proved require @has(node), @tree.has_place(place), local.is_valid()
  proved require not @tree.descends(place.parent, node.slot),
    @tree.parent_of(node.slot) != place.parent
  claim @was_attached_from(old self, node, place, local)
  claim @history.has_recorded_since(old @history)

  if @history.is_kept() { @history.record_local(node, @placements.local(node.slot)) }
  @attach(node.slot, place)
  @placements.set_local(node.slot, local)
}
