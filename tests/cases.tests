// Helpers for the tests that go case by case.

import vectors { Vec3, vec3 }
import extra/space { Bounds }
import /scene { Revival, Scene }
import /src/journal { Change }
import /src/transform { Transform }
import /src/tree { Node }

pub const unit_box = Bounds { low: vec3(0.0, 0.0, 0.0), high: vec3(1.0, 1.0, 1.0) }

pub fn cube_around(x: F64, y: F64, z: F64) -> Bounds<F64> {
  Bounds { low: vec3(x - 1.0, y - 1.0, z - 1.0), high: vec3(x + 1.0, y + 1.0, z + 1.0) }
}

pub fn at(x: F64, y: F64, z: F64) -> Transform { Transform { position: vec3(x, y, z) } }

pub fn scaled(x: F64, y: F64, z: F64) -> Transform { Transform { scale: vec3(x, y, z) } }

pub fn position(edit scene: Scene, node: Node) -> Vec3<F64> { scene.world(node).at }

pub fn counts(scene: Scene) -> (Int, Int) { (scene.undo_count(), scene.redo_count()) }

pub fn start(edit scene: Scene) {
  _ = scene.end_frame()
  scene.set_history_limit(10)
}

pub fn expect_frame(edit scene: Scene, changed: [Change], deleted: [Node] = []) {
  frame = scene.end_frame()
  expect frame.changed.size == changed.size and Set.of(frame.changed) == Set.of(changed)
  expect frame.deleted.size == deleted.size and Set.of(frame.deleted) == Set.of(deleted)
}

// The new handles of these nodes, which have to be just the ones that were brought back.
pub fn renewed<n>(revivals: [Revival], nodes: [Node; n]) -> [Node; n] {
  expect revivals.size == n
  var handles = nodes
  for index, node in nodes {
    pair = revivals.first_where(revival => revival.was == node) else panic("a node has no pair")
    handles[index] = pair.now
  }

  handles
}
