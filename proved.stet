// Laws about several calls, stated with the same exports that C uses. No build includes them.

import extra/space { Bounds }
import ./scene { Scene }
import ./src/transform { Transform }
import ./src/tree { Node }

// No number of steps from parent to parent leads back to the node that they started from.
pub fn is_own_ancestor(scene: Scene, node: Node, steps: Size) -> Bool {
  claim if scene.has(node) { succeeds and not result }

  var at = node
  for _ in 0..steps {
    invariant if scene.has(node) { scene.has(at) and scene.level(at) <= scene.level(node) }

    at = scene.parent(at) else return false
    if at == node { return true }
  }

  false
}

pub type Call =
  | create(Node, Transform)
  | clone(Node)
  | delete(Node)
  | set_local(Node, Transform)
  | reparent(Node, Node)
  | reparent_in_place(Node, Node)
  | set_hidden(Node, Bool)
  | set_box(Node, Bounds<F64>?)
  | world(Node)
  | bounds(Node)
  | visible_bounds(Node)
  | end_frame

// A deleted node never comes back, and nor do its descendants, whatever is called afterward.
pub fn delete_then_call(edit scene: Scene, top: Node, node: Node, calls: [Call]) {
  claim if (old scene).descends(node, top) and top != (old scene).root() { not scene.has(node) }

  spec is_doomed = scene.descends(node, top)
  scene.delete(top) catch _ { return }
  for call in calls {
    invariant if is_doomed { scene.has_expired(node) }

    make(edit scene, call) catch _ { continue }
  }
}

fn make(edit scene: Scene, call: Call) {
  match call {
    :create(parent, local) => _ = scene.create(parent, local)
    :clone(node) => _ = scene.clone(node)
    :delete(node) => scene.delete(node)
    :set_local(node, local) => scene.set_local(node, local)
    :reparent(node, parent) => scene.reparent(node, parent)
    :reparent_in_place(node, parent) => scene.reparent_in_place(node, parent)
    :set_hidden(node, is_hidden) => scene.set_hidden(node, is_hidden)
    :set_box(node, box) => scene.set_box(node, box)
    :world(node) => _ = scene.world(node)
    :bounds(node) => _ = scene.bounds(node)
    :visible_bounds(node) => _ = scene.visible_bounds(node)
    :end_frame => _ = scene.end_frame()
  }
}
