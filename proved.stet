// Laws about several calls, stated with the same exports that C uses. No build includes them.

import extra/space { Affine, Bounds }
import ./scene { Scene }
import ./src/journal { Frame }
import ./src/transform { Transform }
import ./src/tree { Node }

// No number of steps from parent to parent leads back to the node that they started from.
pub fn is_own_ancestor(scene: Scene, node: Node, steps: Size) -> Bool {
  claim if scene.has(node) { succeeds and not result }

  var at = node
  for _ in 0..steps {
    invariant if scene.has(node) { scene.has(at) and scene.level(at) <= scene.level(node) }

    at = scene.parent(at) else return false
    if at == node { return true }
  }

  false
}

// Whatever is cached, a node is where its parent and its local transform put it.
pub fn follows_parent(edit scene: Scene, node: Node) -> ProofOnly<Bool> {
  claim if succeeds { result }

  world = scene.world(node)
  local = scene.local(node).matrix()
  parent = scene.parent(node) else return proof_only(identical(world, local))
  wanted = scene.world(parent).times(local)
  proof_only(identical(world, wanted))
}

pub type Call =
  | create(Node, Transform)
  | clone(Node)
  | delete(Node)
  | set_local(Node, Transform)
  | reparent(Node, Node)
  | reparent_in_place(Node, Node)
  | ungroup(Node)
  | set_hidden(Node, Bool)
  | set_box(Node, Bounds<F64>?)
  | world(Node)
  | bounds(Node)
  | visible_bounds(Node)
  | end_frame
  | set_history_limit(u64)
  | close_step
  | undo
  | redo

// A deleted node never comes back, and nor do its descendants, whatever is called afterward.
pub fn delete_then_call(edit scene: Scene, top: Node, node: Node, calls: [Call]) {
  claim if (old scene).descends(node, top) and top != (old scene).root() { not scene.has(node) }

  spec is_doomed = scene.descends(node, top)
  scene.delete(top) catch _ { return }
  for call in calls {
    invariant if is_doomed { scene.has_expired(node) }

    make(edit scene, call) catch _ { continue }
  }
}

// A scene that drew another id never takes a node of `maker` for its own, whatever is called.
pub fn call_with_stranger(edit scene: Scene, maker: Scene, node: Node, calls: [Call]) {
  claim if maker.has(node) and maker.root().scene_id != (old scene).root().scene_id {
    not scene.has(node)
  }

  for call in calls {
    make(edit scene, call) catch _ { continue }
  }
}

pub data Redrawn { before: Affine<F64>, frame: Frame, after: Affine<F64> }

// An editor that only redraws the nodes that a frame lists as moved never leaves one out of place.
pub fn call_then_redraw(edit scene: Scene, node: Node, calls: [Call]) -> Redrawn {
  claim if succeeds {
    identical(result.after, result.before)
      or any change in result.frame.changed { change.node == node and change.moved }
  }

  before = scene.world(node)
  for call in calls {
    invariant scene.has_expired(node)
      or (scene.has(node) and (scene.news(node).moved or identical(scene.true_world(node), before)))

    if call is :end_frame { continue }
    spec earlier = scene
    make(edit scene, call) catch _ {}
    proof if call is not :undo | :redo { scene.exact_frame_misses_nothing(earlier) }
    proof if scene.has(node) { scene.moves_are_recorded(earlier, node) }
  }

  spec news = scene.news(node)
  frame = scene.end_frame()
  after = scene.world(node)
  prove if news.moved { news.node == node and frame.changed.has(news) }
  Redrawn { before, frame, after }
}

fn make(edit scene: Scene, call: Call) {
  claim scene.root() == (old scene).root()
  claim call is :end_frame | :undo | :redo or scene.records_changes_since(old scene)
  claim if call is :undo | :redo { scene.misses_no_change_since(old scene) }
  claim every node: Node {
    if (old scene).has_expired(node) { scene.has_expired(node) }
  }

  claim every node: Node {
    if (old scene).has(node) { scene.has(node) or scene.has_expired(node) }
  }

  match call {
    :create(parent, local) => _ = scene.create(parent, local)
    :clone(node) => _ = scene.clone(node)
    :delete(node) => scene.delete(node)
    :set_local(node, local) => scene.set_local(node, local)
    :reparent(node, parent) => scene.reparent(node, parent)
    :reparent_in_place(node, parent) => scene.reparent_in_place(node, parent)
    :ungroup(node) => scene.ungroup(node)
    :set_hidden(node, is_hidden) => scene.set_hidden(node, is_hidden)
    :set_box(node, box) => scene.set_box(node, box)
    :world(node) => _ = scene.world(node)
    :bounds(node) => _ = scene.bounds(node)
    :visible_bounds(node) => _ = scene.visible_bounds(node)
    :end_frame => _ = scene.end_frame()
    :set_history_limit(steps) => scene.set_history_limit(steps)
    :close_step => scene.close_step()
    :undo => _ = scene.undo()
    :redo => _ = scene.redo()
  }
}
