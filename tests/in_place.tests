// Reparenting in place keeps a node still, or refuses the parent.

import random
import vectors { Vec3, vec3 }
import /scene { Scene }
import /src/samples { gap, random_rotation, random_transform }
import /src/transform { Rotation, Transform }
import /src/tree { Node }
import ./cases { at, expect_frame, position, scaled, start }
import ./moves { is_within_a_billionth }
import ./scenes { furnished }

test "a branch that's reparented in place stays still, and then follows its new parent" {
  var (scene, room) = furnished()
  scene.reparent_in_place(room.lamp, room.chair)
  expect scene.local(room.lamp) == at(2.0, 1.0, 0.0)
  expect position(edit scene, room.bulb) == vec3(10.0, 1.5, 0.0)
  scene.set_local(room.chair, at(0.0, 0.0, 0.0))
  expect position(edit scene, room.bulb) == vec3(2.0, 1.5, 0.0)
}

test "a branch doesn't drift as it's passed between turned and stretched parents" (seed: u64) {
  var (scene, room) = furnished(), rng = random.new(seed)
  for node in scene.branch(scene.root()) { scene.set_local(node, random_transform(edit rng)) }
  before = scene.world(room.bulb)
  for _ in 0..20 {
    for parent in [room.chair, scene.root(), room.desk] {
      scene.reparent_in_place(room.lamp, parent)
      expect gap(scene.world(room.bulb), before) < 1e-9
    }
  }
}

test "a node that's reparented in place keeps the signs of its own x and y scales" {
  var (scene, room) = furnished()
  own = vec3(each(2.0, -2.0), each(3.0, -3.0), each(4.0, -4.0))
  mirror = vec3(each(1.0, -1.0), each(1.0, -1.0), 1.0)
  scene.set_local(room.lamp, Transform { scale: own })
  scene.set_local(room.chair, Transform { scale: mirror })
  scene.reparent_in_place(room.lamp, room.chair)
  wanted = vec3(own.x, own.y, own.z * mirror.x * mirror.y)
  expect (scene.local(room.lamp).scale - wanted).length() < 1e-14
}

// The limit is the one in NOTES.md, and the parents run from well inside it to well outside.
test "however thin a parent is, a node moves by at most one part in a billion" (seed: u64) {
  var rng = random.new(seed)
  for digits in 0..16 {
    var (scene, room) = furnished()
    scale = vec3(1.0, 0.1.powi(digits), 1.0)
    scene.set_local(room.desk, Transform { rotation: random_rotation(edit rng), scale })
    scene.set_local(room.lamp, Transform { rotation: random_rotation(edit rng) })
    scene.set_local(room.chair, random_transform(edit rng))
    before = scene.world(room.chair)
    scene.reparent_in_place(room.chair, room.lamp) catch :not_invertible {
      expect digits > 5
      continue
    }

    after = scene.world(room.chair)
    expect digits < 9
    expect is_within_a_billionth(after.at, before.at)
    expect is_within_a_billionth(after.linear.x, before.linear.x)
    expect is_within_a_billionth(after.linear.y, before.linear.y)
    expect is_within_a_billionth(after.linear.z, before.linear.z)
  }
}

test "a flat parent is refused in place, even if it's an ancestor that flattens it" {
  var (scene, room) = furnished()
  scene.set_local(room.desk, scaled(1.0, 0.0, 1.0))
  parent = each(room.desk, room.bulb)
  expect scene.reparent_in_place(room.chair, parent) fails :not_invertible
  expect scene.parent(room.chair) == scene.root() and scene.local(room.chair) == at(8.0, 0.0, 0.0)
  expect scene.reparent(room.chair, parent) succeeds
}

test "a flat parent is refused in place even by its own child, and neither call changes anything" {
  var scene = Scene.new()
  layer = scene.create(scene.root(), scaled(1.0, 1.0, 0.0))
  tiles = List.filled_by(2, _ => scene.create(layer, Transform {}))
  start(edit scene)

  expect scene.reparent_in_place(tiles[0], layer) fails :not_invertible
  expect scene.reparent(tiles[0], layer) succeeds
  expect scene.children(layer) == tiles and scene.undo_count() == 0
  expect_frame(edit scene, [])
}

// The third node's x axis should be as short as the first's, but rounding leaves about 1e-16 of it.
fn squeezed_and_turned_back(outer: Transform, turn: Rotation) -> (Scene, Node) {
  var scene = Scene.new()
  squeezed = scene.create(scene.root(), outer)
  turned = scene.create(squeezed, Transform { rotation: turn })
  back = Rotation { x: -turn.x, y: -turn.y, z: -turn.z, w: turn.w }
  turned_back = scene.create(turned, Transform { rotation: back })
  (scene, turned_back)
}

test "a flat parent is refused in place, even if rounding has given it some thickness" {
  rotation = Rotation { y: 1.0, w: 2.0 }
  outer = Transform { rotation, scale: vec3(0.0, 1.0, 1.0) }
  var (scene, parent) = squeezed_and_turned_back(outer, rotation)
  node = scene.create(scene.root(), at(1.0, 2.0, 3.0))
  expect scene.reparent_in_place(node, parent) fails :not_invertible
  expect scene.parent(node) == scene.root() and scene.local(node) == at(1.0, 2.0, 3.0)
}

test "a parent is refused in place if one of its axes is mostly rounding error" (seed: u64) {
  var rng = random.new(seed)
  for thickness in [0.0, 1e-300, 1e-30, 1e-13, 1e-4] {
    for scale in [vec3(thickness, 1.0, 1.0), vec3(1.0, thickness, 1.0), vec3(1.0, 1.0, thickness)] {
      outer = Transform { rotation: random_rotation(edit rng), scale }
      var (scene, parent) = squeezed_and_turned_back(outer, random_rotation(edit rng))
      node = scene.create(scene.root(), at(1.0, 2.0, 3.0))
      if thickness < 1e-4 {
        expect scene.reparent_in_place(node, parent) fails :not_invertible
      } else {
        expect scene.reparent_in_place(node, parent) succeeds
      }
    }
  }
}

test "a parent is accepted in place if its ancestors' extreme scales lose no digits" {
  var (scene, room) = furnished()
  scale = each(vec3(1e-12, 1.0, 1.0), vec3(1e-200, 1e-200, 1e-200), vec3(1e200, 1e200, 1e200))
  scene.set_local(room.desk, Transform { scale })
  scene.set_local(room.lamp, Transform { scale: vec3(1.0, 1.0, 1.0).over(scale) })
  scene.reparent_in_place(room.chair, room.bulb)
  expect (scene.local(room.chair).position - vec3(8.0, -0.5, 0.0)).length() < 1e-14
}
