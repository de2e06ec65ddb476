// The rotation, scale and shear that a node gets when it's kept in place.

import random { Rng }
import vectors { Vec3, vec3 }
import /scene { Scene }
import /src/samples { gap, random_rotation, random_transform }
import /src/transform { Rotation, Shear, Transform }
import /src/tree { Node }

type Way = ungroup | reparent

fn scaled(x: F64, y: F64, z: F64) -> Transform { Transform { scale: vec3(x, y, z) } }

// The eight scales that are made of zeros and ones. Only the last has no zero.
fn zeros_and_ones(index: Int) -> Vec3<F64> {
  vec3(F64(index % 2), F64(index / 2 % 2), F64(index / 4))
}

// Makes a node in a group under the root, and takes it out to the root.
fn leave(way: Way, group: Transform, local: Transform) -> (Scene, Node) {
  var scene = Scene.new()
  parent = scene.create(scene.root(), group)
  node = scene.create(parent, local)
  match way {
    :ungroup => scene.ungroup(parent)
    :reparent => scene.reparent_in_place(node, scene.root())
  }

  (scene, node)
}

fn after_leaving(way: Way, group: Transform, local: Transform) -> Transform {
  (scene, node) = leave(way, group, local)
  scene.local(node)
}

// Makes a node at the end of a chain, and reparents it in place to a new child of the root.
fn after_move(chain: [Transform], local: Transform, to: Transform) -> Transform {
  var scene = Scene.new()
  var parent = scene.root()
  for ancestor in chain { parent = scene.create(parent, ancestor) }
  node = scene.create(parent, local)
  scene.reparent_in_place(node, scene.create(scene.root(), to))
  scene.local(node)
}

// The 24 rotations that take each axis to an axis.
fn right_angles() -> List<Rotation> {
  var rotations = List<Rotation>()
  for code in 0..40 {  // The codes above these have the opposite signs, and so the same turns.
    parts = [1, 3, 9, 27].map(place => F64(code / place % 3 - 1))
    if parts.count(part => part != 0.0) != 3 {
      rotations.push(Rotation { x: parts[0], y: parts[1], z: parts[2], w: parts[3] })
    }
  }

  expect rotations.size == 24
  rotations
}

// It may be turned by right angles, sheared, or flat on any axes.
fn awkward_transform(edit rng: Rng) -> Transform {
  var local = random_transform(edit rng)
  if rng.chance(0.5) { local.rotation = right_angles()[rng.below(24)] }
  if rng.chance(0.3) {
    local.shear = Shear { xy: rng.normal(), xz: rng.normal(), yz: rng.normal() }
  }

  if rng.chance(0.5) {
    local.scale = local.scale.times(zeros_and_ones(rng.below(7)))
  }

  local
}

// How far apart two rotations put the axes, whatever their lengths and signs.
fn turn_gap(a: Rotation, b: Rotation) -> F64 {
  gap(Transform { rotation: a }.matrix(), Transform { rotation: b }.matrix())
}

fn expect_unsheared(found: Transform, rotation: Rotation, scale: Vec3<F64>) {
  expect turn_gap(found.rotation, rotation) < 1e-11 and found.shear == Shear {}
  error = (found.scale - scale).abs()
  limit = scale.abs() * 1e-11  // So a zero has to be exact.
  expect error.x <= limit.x and error.y <= limit.y and error.z <= limit.z
}

fn sin_and_cos(degrees: Int) -> (F64, F64) {
  angle = F64(degrees).to_radians()
  (angle.sin(), angle.cos())
}

test "a crate keeps its quarter turn as it leaves a flat group" {
  (sin, cos) = sin_and_cos(45)
  rotation = each(Rotation { z: 1.0, w: 1.0 }, Rotation { z: sin, w: cos })
  var (scene, crate) = leave(each(Way.all), scaled(1.0, 0.0, 1.0), Transform { rotation })
  expect_unsheared(scene.local(crate), rotation, vec3(0.0, 1.0, 1.0))

  scene.set_local(crate, Transform { ..scene.local(crate), scale: vec3(1.0, 1.0, 1.0) })
  axes = scene.world(crate).linear
  expect (axes.x - vec3(0.0, 1.0, 0.0)).length() < 1e-14
  expect (axes.y - vec3(-1.0, 0.0, 0.0)).length() < 1e-14
}

test "a crate keeps any right-angle turn as it leaves any flat group" {
  (way, scale) = (each(Way.all), zeros_and_ones(each(0..7)))
  for rotation in right_angles() {
    crate = Transform { rotation }
    kept = crate.matrix().linear.transpose().apply(scale).map(part => part.abs().round())
    expect_unsheared(after_leaving(way, Transform { scale }, crate), rotation, kept)
  }
}

test "a crate on its side keeps its heading as it leaves a flat group" {
  way = each(Way.all)
  for degrees in 0..360 {
    ((sin, cos), (sin_45, cos_45)) = (sin_and_cos(degrees), sin_and_cos(45))
    rotation = Rotation { x: sin * sin_45, y: sin * cos_45, z: cos * sin_45, w: cos * cos_45 }
    found = after_leaving(way, scaled(1.0, 0.0, 1.0), Transform { rotation })
    expect_unsheared(found, rotation, vec3(0.0, 1.0, 1.0))
  }
}

test "a small scale or shear that's real is kept" {
  way = each(Way.all)
  found = after_leaving(way, scaled(1.0, 0.0, 1.0), scaled(1e-12, 1.0, 1.0))
  expect_unsheared(found, Rotation {}, vec3(1e-12, 0.0, 1.0))

  shear = Shear { xy: 1e-8 }
  expect after_leaving(way, Transform { position: vec3(1.0, 0.0, 0.0) }, Transform { shear }).shear
    == shear
}

test "a flat tile that leaves a flat layer still lies in it" {
  (way, layer) = (each(Way.all), scaled(1.0, 1.0, 0.0))
  rotation = Rotation { x: 1.0, y: 1.0, w: 2.0 }
  tiles = [5, 6, 4, 0].map(index => {
    after_leaving(way, layer, Transform { rotation, scale: zeros_and_ones(index) })
  })

  for tile in tiles {
    expect turn_gap(tile.rotation, Rotation { z: 0.2298, w: 0.9732 }) < 3e-4
  }

  Transform { scale, shear, .. } = tiles[0]
  expect (scale.x - 0.7454).abs() < 5e-5 and scale.y == 0.0 and scale.z == 0.0
  expect shear.xy == 0.0 and (shear.xz - 0.2981).abs() < 5e-5 and (shear.yz + 0.8944).abs() < 5e-5
}

test "zeros in a node's own scale stay, and don't change its rotation, whatever is above it" (
  seed: u64,
) {
  var rng = random.new(seed)
  for depth in 1..=4 {
    chain = List.filled_by(depth, _ => awkward_transform(edit rng))
    to = if rng.chance(0.5) { random_transform(edit rng) } else { Transform {} }
    drawn = awkward_transform(edit rng)
    for index in 0..7 {
      scale = drawn.scale.times(zeros_and_ones(index))
      found = after_move(chain, Transform { ..drawn, scale }, to)
      ones = scale.map(factor => if factor == 0.0 { 1.0 } else { factor })
      expect found.rotation == after_move(chain, Transform { ..drawn, scale: ones }, to).rotation
      expect found.scale.times(zeros_and_ones(index)) == found.scale
    }
  }
}
