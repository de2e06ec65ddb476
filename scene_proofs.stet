// The terms and lemmas that only private helpers and proof steps use. No export's claim depends on
// what these say, and none of this is in a build.

part of scene

// A number that's greater for a node than for its parent.
pub spec fn Scene.level(self, node: Node) -> Int { @tree.level(node.slot) }

spec fn Scene.inputs(self) -> Inputs {
  Inputs { tree: @tree, placements: @placements, visibility: @visibility }
}

// True if the frame has gained just some new nodes, and no other node has appeared or disappeared.
spec fn Scene.only_adds_to(self, before: Scene) -> Bool {
  @deleted() == before.deleted() and every node: Node {
    if before.has(node) {
      @has(node)
        and @news(node) == before.news(node)
        and @visibility.visible[node.slot] == before.visibility.visible[node.slot]
    } else {
      not @has(node) or @news(node) == all_new(node)
    }
  }
}

// True if the only old answers that were marked stale are the bounds of the node and its ancestors.
spec fn Scene.only_marks_bounds_above(self, before: Scene, node: Int) -> Bool {
  @tree.size() >= before.tree.size() and every slot in 0..before.tree.size() {
    if before.tree.is_live(slot) {
      @placements.stale[slot] == before.placements.stale[slot]
        and (@boxes.has_same_flags(before.boxes, slot) or before.tree.descends(node, slot))
    }
  }
}

// What `attach_with_local` does.
spec fn Scene.was_attached_from(
  self,
  before: Scene,
  node: Node,
  place: Place,
  local: Transform,
) -> Bool {
  before.has(node)
    and @root() == before.root()
    and @tree.was_moved_from(before.tree, node.slot, place.parent)
    and @tree.was_reordered_from(before.tree, node.slot, place)
    and identical(@placements.locals, before.placements.locals.with_item_at(node.slot, local))
    and identical(@boxes.own, before.boxes.own)
    and @visibility.hidden == before.visibility.hidden
    and @records_changes_since(before)
    and @marks_only_around(before, node)
}

// What `delete` does.
spec fn Scene.was_deleted_from(self, before: Scene, node: Node) -> Bool {
  @root() == before.root()
    and @deletes_for_good(before)
    and @tree.was_removed_from(before.tree, node.slot)
    and @keeps_settings(before)
    and @records_changes_since(before)
    and @marks_only_around(before, node)
    and identical(@visibility, before.visibility)
}

// What holds of any series of edits that undo or redo makes.
spec fn Scene.was_edited_from(self, before: Scene) -> Bool {
  opaque
  @root() == before.root()
    and @deletes_for_good(before)
    and @misses_no_change_since(before)
    and @refreshes() == before.refreshes()
}

proof fn Scene.edits_add_up(self, middle: Scene, before: Scene) {
  require @was_edited_from(middle), middle.was_edited_from(before)
  claim @was_edited_from(before)
}

pub proof fn Scene.exact_frame_misses_nothing(self, before: Scene) {
  require @records_changes_since(before)
  claim @misses_no_change_since(before)
}

pub proof fn Scene.moves_are_recorded(self, before: Scene, node: Node) {
  require @has(node), before.has(node), @misses_no_change_since(before)
  decreases @level(node)
  claim @news(node).moved
    or (not before.news(node).moved and identical(@true_world(node), before.true_world(node)))

  if not @news(node).moved and node.slot != tree.root {
    parent = @tree.handle(@tree.parent(node.slot))
    @moves_are_recorded(before, parent)
  }
}
