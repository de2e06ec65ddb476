// The rotation, scale and shear that a node gets when it's kept in place.

import random { Rng }
import vectors { Vec3, vec3 }
import /scene { Scene }
import /src/samples { gap, random_rotation, random_transform }
import /src/transform { Rotation, Shear, Transform }
import /src/tree { Node }

type Way = ungroup | reparent

fn scaled(x: F64, y: F64, z: F64) -> Transform { Transform { scale: vec3(x, y, z) } }

// The eight scales that are made of zeros and ones. Only the last has no zero.
fn zeros_and_ones(index: Int) -> Vec3<F64> {
  vec3(F64(index % 2), F64(index / 2 % 2), F64(index / 4))
}

// Makes a node in a group under the root, and takes it out to the root.
fn leave(way: Way, group: Transform, local: Transform) -> (Scene, Node) {
  var scene = Scene.new()
  parent = scene.create(scene.root(), group)
  node = scene.create(parent, local)
  match way {
    :ungroup => scene.ungroup(parent)
    :reparent => scene.reparent_in_place(node, scene.root())
  }

  (scene, node)
}

fn after_leaving(way: Way, group: Transform, local: Transform) -> Transform {
  (scene, node) = leave(way, group, local)
  scene.local(node)
}

// How far apart two rotations put the axes, whatever their lengths and signs.
fn turn_gap(a: Rotation, b: Rotation) -> F64 {
  gap(Transform { rotation: a }.matrix(), Transform { rotation: b }.matrix())
}

test "a flat tile that leaves a flat layer still lies in it" {
  (way, layer) = (each(Way.all), scaled(1.0, 1.0, 0.0))
  rotation = Rotation { x: 1.0, y: 1.0, w: 2.0 }
  tiles = [5, 6, 4, 0].map(index => {
    after_leaving(way, layer, Transform { rotation, scale: zeros_and_ones(index) })
  })

  for tile in tiles {
    expect turn_gap(tile.rotation, Rotation { z: 0.2298, w: 0.9732 }) < 3e-4
  }

  Transform { scale, shear, .. } = tiles[0]
  expect (scale.x - 0.7454).abs() < 5e-5 and scale.y == 0.0 and scale.z == 0.0
  expect shear.xy == 0.0 and (shear.xz - 0.2981).abs() < 5e-5 and (shear.yz + 0.8944).abs() < 5e-5
}
