// Helpers for the tests of moves in place.

import vectors { Vec3 }
import /scene { Scene }
import /src/samples { gap }
import /src/transform { Rotation, Shear, Transform }
import /src/tree { Node }

pub type Way = ungroup | reparent

// Makes a node in a group under the root, and takes it out to the root.
pub fn leave(way: Way, group: Transform, local: Transform) -> (Scene, Node) {
  var scene = Scene.new()
  parent = scene.create(scene.root(), group)
  node = scene.create(parent, local)
  match way {
    :ungroup => scene.ungroup(parent)
    :reparent => scene.reparent_in_place(node, scene.root())
  }

  (scene, node)
}

pub fn after_leaving(way: Way, group: Transform, local: Transform) -> Transform {
  (scene, node) = leave(way, group, local)
  scene.local(node)
}

// Makes a node at the end of a chain, and reparents it in place to a new child of the root.
pub fn after_move(chain: [Transform], local: Transform, to: Transform) -> Transform {
  var scene = Scene.new()
  var parent = scene.root()
  for ancestor in chain { parent = scene.create(parent, ancestor) }
  node = scene.create(parent, local)
  scene.reparent_in_place(node, scene.create(scene.root(), to))
  scene.local(node)
}

// The 24 rotations that take each axis to an axis.
pub fn right_angles() -> List<Rotation> {
  var rotations = List<Rotation>()
  for code in 0..40 {  // The codes above these have the opposite signs, and so the same turns.
    parts = [1, 3, 9, 27].map(place => F64(code / place % 3 - 1))
    if parts.count(part => part != 0.0) != 3 {
      rotations.push(Rotation { x: parts[0], y: parts[1], z: parts[2], w: parts[3] })
    }
  }

  expect rotations.size == 24
  rotations
}

// How far apart two rotations put the axes, whatever their lengths and signs.
pub fn turn_gap(a: Rotation, b: Rotation) -> F64 {
  gap(Transform { rotation: a }.matrix(), Transform { rotation: b }.matrix())
}

pub fn expect_unsheared(found: Transform, rotation: Rotation, scale: Vec3<F64>) {
  expect turn_gap(found.rotation, rotation) < 1e-11 and found.shear == Shear {}
  error = (found.scale - scale).abs()
  limit = scale.abs() * 1e-11  // So a zero has to be exact.
  expect error.x <= limit.x and error.y <= limit.y and error.z <= limit.z
}

pub fn is_within_a_billionth(found: Vec3<F64>, wanted: Vec3<F64>) -> Bool {
  (found - wanted).max_abs_component() <= 1e-9 * wanted.max_abs_component()
}
