// Moves in place of a node that has a scale of zero, and then of one whose ancestor has.

import random { Rng }
import vectors { Vec3, vec3 }
import /scene { Scene }
import /src/samples { gap, random_rotation, random_transform, zeros_and_ones }
import /src/transform { Rotation, Shear, Transform }
import ./cases { renewed, scaled }
import ./moves {
  Way, after_leaving, after_move, expect_unsheared, is_within_a_billionth, leave, right_angles,
  turn_gap,
}
import ./scenes { furnished }

test "a card that's reparented in place comes back upright when it's given some thickness" {
  var (scene, room) = furnished()
  upright = Transform { rotation: Rotation { x: 0.5, y: 0.5, z: 0.5, w: 0.5 } }
  scene.set_local(room.lamp, upright)
  before = scene.world(room.lamp)

  scene.set_local(room.lamp, Transform { ..upright, scale: vec3(1.0, 0.0, 1.0) })
  scene.reparent_in_place(room.lamp, room.chair)
  scene.set_local(room.lamp, Transform { ..scene.local(room.lamp), scale: vec3(1.0, 1.0, 1.0) })
  expect gap(scene.world(room.lamp), before) < 1e-14
}

test "zero scales stay zero, and make no other difference to a move in place" (seed: u64) {
  var rng = random.new(seed)
  (from, to) = (random_transform(edit rng), random_transform(edit rng))
  chain = [from, Transform {}]
  plain = random_transform(edit rng)
  for shear in [Shear {}, Shear { xy: rng.normal(), xz: rng.normal(), yz: rng.normal() }] {
    solid = Transform { ..plain, shear }
    wanted = after_move(chain, solid, to)
    for axes in 0..7 {
      kept = zeros_and_ones(axes)
      found = after_move(chain, Transform { ..solid, scale: solid.scale.times(kept) }, to)
      expect turn_gap(found.rotation, wanted.rotation) < 1e-11
      expect (found.scale - wanted.scale.times(kept)).length() < 1e-11
      expect found.scale.times(kept) == found.scale
    }
  }
}

test "a flat tile that leaves a flat layer still lies in it" {
  (way, layer) = (each(Way.all), scaled(1.0, 1.0, 0.0))
  rotation = Rotation { x: 1.0, y: 1.0, w: 2.0 }
  tiles = [5, 6, 4, 0].map(index => {
    after_leaving(way, layer, Transform { rotation, scale: zeros_and_ones(index) })
  })

  for tile in tiles {
    expect turn_gap(tile.rotation, Rotation { z: 0.2298, w: 0.9732 }) < 3e-4
  }

  Transform { scale, shear, .. } = tiles[0]
  expect (scale.x - 0.7454).abs() < 5e-5 and scale.y == 0.0 and scale.z == 0.0
  expect shear.xy == 0.0 and (shear.xz - 0.2981).abs() < 5e-5 and (shear.yz + 0.8944).abs() < 5e-5
}

// It may be turned by right angles, sheared, or flat on any axes.
fn awkward_transform(edit rng: Rng) -> Transform {
  var local = random_transform(edit rng)
  if rng.chance(0.5) { local.rotation = right_angles()[rng.below(24)] }
  if rng.chance(0.3) {
    local.shear = Shear { xy: rng.normal(), xz: rng.normal(), yz: rng.normal() }
  }

  if rng.chance(0.5) {
    local.scale = local.scale.times(zeros_and_ones(rng.below(7)))
  }

  local
}

test "zeros in a node's own scale stay, and don't change its rotation, whatever is above it" (
  seed: u64,
) {
  var rng = random.new(seed)
  for depth in 1..=4 {
    chain = List.filled_by(depth, _ => awkward_transform(edit rng))
    to = if rng.chance(0.5) { random_transform(edit rng) } else { Transform {} }
    drawn = awkward_transform(edit rng)
    for index in 0..7 {
      scale = drawn.scale.times(zeros_and_ones(index))
      found = after_move(chain, Transform { ..drawn, scale }, to)
      ones = scale.map(factor => if factor == 0.0 { 1.0 } else { factor })
      expect found.rotation == after_move(chain, Transform { ..drawn, scale: ones }, to).rotation
      expect found.scale.times(zeros_and_ones(index)) == found.scale
    }
  }
}

test "a flat node keeps its rotation when it has to keep a tiny shear" {
  rotation = Rotation { x: 1.0, w: 2.0 }
  tile = Transform { rotation, scale: vec3(1e-6, 0.0, 1.0), shear: Shear { xz: 1e-19 } }
  found = after_move([scaled(1e12, 1.0, 1.0)], tile, scaled(1e6, 1.0, 1.0))
  expect turn_gap(found.rotation, rotation) < 1e-14 and found.shear.xz != 0.0
}

test "a node can leave a flat parent in place" {
  var (scene, room) = furnished()
  scene.set_local(room.desk, scaled(1.0, 0.0, 1.0))
  before = scene.world(room.lamp)
  scene.reparent_in_place(room.lamp, room.chair)
  expect gap(scene.world(room.lamp), before) < 1e-14
}

test "a node keeps its rotation as it leaves a group that's shrunk to nothing" (seed: u64) {
  var rng = random.new(seed)
  (local, to) = (random_transform(edit rng), random_transform(edit rng))
  group = Transform { rotation: random_rotation(edit rng) }
  found = after_move([Transform { ..group, scale: Vec3.zero() }, Transform {}], local, to)
  wanted = after_move([group, Transform {}], local, to)
  expect turn_gap(found.rotation, wanted.rotation) < 1e-11
}

fn sin_and_cos(degrees: Int) -> (F64, F64) {
  angle = F64(degrees).to_radians()
  (angle.sin(), angle.cos())
}

test "a crate keeps its quarter turn as it leaves a flat group" {
  (sin, cos) = sin_and_cos(45)
  rotation = each(Rotation { z: 1.0, w: 1.0 }, Rotation { z: sin, w: cos })
  var (scene, crate) = leave(each(Way.all), scaled(1.0, 0.0, 1.0), Transform { rotation })
  expect_unsheared(scene.local(crate), rotation, vec3(0.0, 1.0, 1.0))

  scene.set_local(crate, Transform { ..scene.local(crate), scale: vec3(1.0, 1.0, 1.0) })
  axes = scene.world(crate).linear
  expect (axes.x - vec3(0.0, 1.0, 0.0)).length() < 1e-14
  expect (axes.y - vec3(-1.0, 0.0, 0.0)).length() < 1e-14
}

test "a crate keeps any right-angle turn as it leaves any flat group" {
  (way, scale) = (each(Way.all), zeros_and_ones(each(0..7)))
  for rotation in right_angles() {
    crate = Transform { rotation }
    kept = crate.matrix().linear.transpose().apply(scale).map(part => part.abs().round())
    expect_unsheared(after_leaving(way, Transform { scale }, crate), rotation, kept)
  }
}

test "a crate on its side keeps its heading as it leaves a flat group" {
  way = each(Way.all)
  for degrees in 0..360 {
    ((sin, cos), (sin_45, cos_45)) = (sin_and_cos(degrees), sin_and_cos(45))
    rotation = Rotation { x: sin * sin_45, y: sin * cos_45, z: cos * sin_45, w: cos * cos_45 }
    found = after_leaving(way, scaled(1.0, 0.0, 1.0), Transform { rotation })
    expect_unsheared(found, rotation, vec3(0.0, 1.0, 1.0))
  }
}

test "each of a flat group's children keeps its own turn, and is flattened on its own axis" {
  var scene = Scene.new()
  group = scene.create(scene.root(), scaled(1.0, 0.0, 1.0))
  rotations = [Rotation {}, Rotation { z: 1.0, w: 1.0 }, Rotation { x: 1.0, w: 1.0 }]
  children = rotations.map(rotation => scene.create(group, Transform { rotation }))
  scene.ungroup(group)

  scales = [vec3(1.0, 0.0, 1.0), vec3(0.0, 1.0, 1.0), vec3(1.0, 1.0, 0.0)]
  for index, child in children {
    expect_unsheared(scene.local(child), rotations[index], scales[index])
  }
}

test "a crate goes by whether its group is flat now, after an edit or an undo" {
  var scene = Scene.new()
  group = scene.create(scene.root(), scaled(1.0, 0.0, 1.0))
  rotation = Rotation { z: 1.0, w: 1.0 }
  crate = scene.create(group, Transform { rotation })
  _ = scene.world(crate)
  scene.set_history_limit(10)

  scene.set_local(group, scaled(1.0, 2.0, 1.0))
  scene.ungroup(group)
  expect_unsheared(scene.local(crate), rotation, vec3(2.0, 1.0, 1.0))

  [flat_again] = renewed(scene.undo(), [group])
  scene.ungroup(flat_again)
  expect_unsheared(scene.local(crate), rotation, vec3(0.0, 1.0, 1.0))
}

test "a small scale or shear that's real is kept" {
  way = each(Way.all)
  found = after_leaving(way, scaled(1.0, 0.0, 1.0), scaled(1e-12, 1.0, 1.0))
  expect_unsheared(found, Rotation {}, vec3(1e-12, 0.0, 1.0))

  shear = Shear { xy: 1e-8 }
  expect after_leaving(way, Transform { position: vec3(1.0, 0.0, 0.0) }, Transform { shear }).shear
    == shear
}

fn opposite(turn: Rotation) -> Rotation { Rotation { ..turn, w: -turn.w } }

// A turned node, and below it others that stretch, mirror, resize and flatten along axes that line
// up. So a node at its end needs no shear if it's turned by right angles, whatever the zeros
// become.
fn square_chain(edit rng: Rng) -> List<Transform> {
  var chain: List<Transform> = [Transform { rotation: random_rotation(edit rng) }]
  for _ in 0..=rng.below(3) {
    kept = zeros_and_ones(if rng.chance(0.3) { 7 } else { rng.below(7) })
    scale = random_transform(edit rng).scale.times(kept) * 10.0.powi(rng.below(17) - 8)
    chain.push(Transform { rotation: right_angles()[rng.below(24)], scale })
    if rng.chance(0.3) {
      turn = random_rotation(edit rng)
      chain.extend([Transform { rotation: turn }, Transform { rotation: opposite(turn) }])
    }
  }

  chain
}

// Puts a fraction of each transform's largest scale in place of its zeros.
fn thickened(chain: [Transform], fraction: F64) -> List<Transform> {
  chain.map(local => {
    size = if local.scale == Vec3.zero() { 1.0 } else { local.scale.max_abs_component() }
    Transform {
      ..local,
      scale: local.scale.map(factor => if factor == 0.0 { fraction * size } else { factor }),
    }
  })
}

// An axis was flattened if its scale depends on what's put in place of the zeros.
fn expect_as_if_thin(chain: [Transform], local: Transform, to: Transform) {
  thin = after_move(thickened(chain, 0.5), local, to)
  thinner = after_move(thickened(chain, 0.25), local, to)
  expect thin.shear == Shear {} and thinner.shear == Shear {}
  kept = thinner.scale.over(thin.scale).map(ratio => if ratio > 0.75 { 1.0 } else { 0.0 })
  expect_unsheared(after_move(chain, local, to), thin.rotation, thin.scale.times(kept))
}

test "a node that needs no shear under thin ancestors gets the same turn, and none, under flat ones" (
  seed: u64,
) {
  var rng = random.new(seed)
  chain = square_chain(edit rng)
  to = Transform { rotation: random_rotation(edit rng), scale: vec3(2.0, -2.0, 2.0) }
  for rotation in right_angles() {
    local = Transform { ..random_transform(edit rng), rotation }
    expect_as_if_thin(chain, local, to)

    // This one is sheared, but only to make up for its parent.
    parent = random_transform(edit rng)
    expect_as_if_thin(chain + [parent], after_move([], local, parent), to)
  }
}

test "under a flat group, an axis that a scale or a slight turn has made short is kept" {
  (way, short) = (each(Way.all), each(1e-6, 1e-12, 1e-20, 1e-200))
  wanted = vec3(short, 0.0, 1.0)
  expect_unsheared(
    after_leaving(way, Transform { scale: wanted }, Transform {}),
    Rotation {},
    wanted,
  )
  expect_unsheared(
    after_leaving(way, scaled(1.0, 0.0, 1.0), scaled(short, 1.0, 1.0)),
    Rotation {},
    wanted,
  )

  tilted = Transform { rotation: Rotation { z: 1e-12 } }
  expect (after_leaving(way, scaled(0.0, 1.0, 1.0), tilted).scale.x - 2e-12).abs() < 1e-20
}

test "with no flat ancestor, even an axis that's mostly rounding error is kept" {
  crate = Transform { rotation: Rotation { z: 1.0, w: 1.0 } }
  expect after_leaving(each(Way.all), scaled(1.0, 1e-20, 1.0), crate).scale.x > 0.0
}

test "where the rotation for a zero can't keep a node still, not jumping wins" {
  child = Transform {
    rotation: Rotation { x: -1.0, y: 2.0, z: -2.0, w: 1.0 },
    scale: vec3(0.0, 1.0, 0.0),
    shear: Shear { xy: 10000.0, yz: 1.0 },
  }

  group = scaled(10000.0, 0.0, 1.0)
  var before = Scene.new(), (after, moved) = leave(each(Way.all), group, child)
  unmoved = before.create(before.create(before.root(), group), child)
  for axes in [before.world(unmoved).linear, after.world(moved).linear] {
    expect axes.x == Vec3.zero()
    expect is_within_a_billionth(axes.y, vec3(-6e7, 0.0, -1.0))
    expect is_within_a_billionth(axes.z, vec3(0.0, 0.0, -1.0))
  }
}
