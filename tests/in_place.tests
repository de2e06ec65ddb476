// The rotation, scale and shear that a node gets when it's kept in place.

import random { Rng }
import vectors { Vec3, vec3 }
import /scene { Scene }
import /src/samples { gap, random_rotation, random_transform }
import /src/transform { Rotation, Shear, Transform }
import /src/tree { Node }

type Way = ungroup | reparent

fn scaled(x: F64, y: F64, z: F64) -> Transform { Transform { scale: vec3(x, y, z) } }

// The eight scales that are made of zeros and ones. Only the last has no zero.
fn zeros_and_ones(index: Int) -> Vec3<F64> {
  vec3(F64(index % 2), F64(index / 2 % 2), F64(index / 4))
}

// Makes a node in a group under the root, and takes it out to the root.
fn leave(way: Way, group: Transform, local: Transform) -> (Scene, Node) {
  var scene = Scene.new()
  parent = scene.create(scene.root(), group)
  node = scene.create(parent, local)
  match way {
    :ungroup => scene.ungroup(parent)
    :reparent => scene.reparent_in_place(node, scene.root())
  }

  (scene, node)
}

fn after_leaving(way: Way, group: Transform, local: Transform) -> Transform {
  (scene, node) = leave(way, group, local)
  scene.local(node)
}

// Makes a node at the end of a chain, and reparents it in place to a new child of the root.
fn after_move(chain: [Transform], local: Transform, to: Transform) -> Transform {
  var scene = Scene.new()
  var parent = scene.root()
  for ancestor in chain { parent = scene.create(parent, ancestor) }
  node = scene.create(parent, local)
  scene.reparent_in_place(node, scene.create(scene.root(), to))
  scene.local(node)
}

// The 24 rotations that take each axis to an axis.
fn right_angles() -> List<Rotation> {
  var rotations = List<Rotation>()
  for code in 0..40 {  // The codes above these have the opposite signs, and so the same turns.
    parts = [1, 3, 9, 27].map(place => F64(code / place % 3 - 1))
    if parts.count(part => part != 0.0) != 3 {
      rotations.push(Rotation { x: parts[0], y: parts[1], z: parts[2], w: parts[3] })
    }
  }

  expect rotations.size == 24
  rotations
}

// It may be turned by right angles, sheared, or flat on any axes.
fn awkward_transform(edit rng: Rng) -> Transform {
  var local = random_transform(edit rng)
  if rng.chance(0.5) { local.rotation = right_angles()[rng.below(24)] }
  if rng.chance(0.3) {
    local.shear = Shear { xy: rng.normal(), xz: rng.normal(), yz: rng.normal() }
  }

  if rng.chance(0.5) {
    local.scale = local.scale.times(zeros_and_ones(rng.below(7)))
  }

  local
}

// How far apart two rotations put the axes, whatever their lengths and signs.
fn turn_gap(a: Rotation, b: Rotation) -> F64 {
  gap(Transform { rotation: a }.matrix(), Transform { rotation: b }.matrix())
}

test "a flat tile that leaves a flat layer still lies in it" {
  (way, layer) = (each(Way.all), scaled(1.0, 1.0, 0.0))
  rotation = Rotation { x: 1.0, y: 1.0, w: 2.0 }
  tiles = [5, 6, 4, 0].map(index => {
    after_leaving(way, layer, Transform { rotation, scale: zeros_and_ones(index) })
  })

  for tile in tiles {
    expect turn_gap(tile.rotation, Rotation { z: 0.2298, w: 0.9732 }) < 3e-4
  }

  Transform { scale, shear, .. } = tiles[0]
  expect (scale.x - 0.7454).abs() < 5e-5 and scale.y == 0.0 and scale.z == 0.0
  expect shear.xy == 0.0 and (shear.xz - 0.2981).abs() < 5e-5 and (shear.yz + 0.8944).abs() < 5e-5
}

test "zeros in a node's own scale stay, and don't change its rotation, whatever is above it" (
  seed: u64,
) {
  var rng = random.new(seed)
  for depth in 1..=4 {
    chain = List.filled_by(depth, _ => awkward_transform(edit rng))
    to = if rng.chance(0.5) { random_transform(edit rng) } else { Transform {} }
    drawn = awkward_transform(edit rng)
    for index in 0..7 {
      scale = drawn.scale.times(zeros_and_ones(index))
      found = after_move(chain, Transform { ..drawn, scale }, to)
      ones = scale.map(factor => if factor == 0.0 { 1.0 } else { factor })
      expect found.rotation == after_move(chain, Transform { ..drawn, scale: ones }, to).rotation
      expect found.scale.times(zeros_and_ones(index)) == found.scale
    }
  }
}
