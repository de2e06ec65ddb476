// The rotation, scale and shear that a node gets when it's kept in place.

import random { Rng }
import vectors { Vec3, vec3 }
import /scene { Scene }
import /src/samples { gap, random_rotation, random_transform, random_vector }
import /src/transform { Rotation, Shear, Transform }
import /src/tree { Node }
import ./cases { scaled }

type Way = ungroup | reparent

// The eight scales that are made of zeros and ones. Only the last has no zero.
fn zeros_and_ones(index: Int) -> Vec3<F64> {
  vec3(F64(index % 2), F64(index / 2 % 2), F64(index / 4))
}

// Makes a node in a group under the root, and takes it out to the root.
fn leave(way: Way, group: Transform, local: Transform) -> (Scene, Node) {
  var scene = Scene.new()
  parent = scene.create(scene.root(), group)
  node = scene.create(parent, local)
  match way {
    :ungroup => scene.ungroup(parent)
    :reparent => scene.reparent_in_place(node, scene.root())
  }

  (scene, node)
}

fn after_leaving(way: Way, group: Transform, local: Transform) -> Transform {
  (scene, node) = leave(way, group, local)
  scene.local(node)
}

// Makes a node at the end of a chain, and reparents it in place to a new child of the root.
fn after_move(chain: [Transform], local: Transform, to: Transform) -> Transform {
  var scene = Scene.new()
  var parent = scene.root()
  for ancestor in chain { parent = scene.create(parent, ancestor) }
  node = scene.create(parent, local)
  scene.reparent_in_place(node, scene.create(scene.root(), to))
  scene.local(node)
}

// The 24 rotations that take each axis to an axis.
fn right_angles() -> List<Rotation> {
  var rotations = List<Rotation>()
  for code in 0..40 {  // The codes above these have the opposite signs, and so the same turns.
    parts = [1, 3, 9, 27].map(place => F64(code / place % 3 - 1))
    if parts.count(part => part != 0.0) != 3 {
      rotations.push(Rotation { x: parts[0], y: parts[1], z: parts[2], w: parts[3] })
    }
  }

  expect rotations.size == 24
  rotations
}

// It may be turned by right angles, sheared, or flat on any axes.
fn awkward_transform(edit rng: Rng) -> Transform {
  var local = random_transform(edit rng)
  if rng.chance(0.5) { local.rotation = right_angles()[rng.below(24)] }
  if rng.chance(0.3) {
    local.shear = Shear { xy: rng.normal(), xz: rng.normal(), yz: rng.normal() }
  }

  if rng.chance(0.5) {
    local.scale = local.scale.times(zeros_and_ones(rng.below(7)))
  }

  local
}

// How far apart two rotations put the axes, whatever their lengths and signs.
fn turn_gap(a: Rotation, b: Rotation) -> F64 {
  gap(Transform { rotation: a }.matrix(), Transform { rotation: b }.matrix())
}

fn expect_unsheared(found: Transform, rotation: Rotation, scale: Vec3<F64>) {
  expect turn_gap(found.rotation, rotation) < 1e-11 and found.shear == Shear {}
  error = (found.scale - scale).abs()
  limit = scale.abs() * 1e-11  // So a zero has to be exact.
  expect error.x <= limit.x and error.y <= limit.y and error.z <= limit.z
}

fn sin_and_cos(degrees: Int) -> (F64, F64) {
  angle = F64(degrees).to_radians()
  (angle.sin(), angle.cos())
}

test "a crate keeps its quarter turn as it leaves a flat group" {
  (sin, cos) = sin_and_cos(45)
  rotation = each(Rotation { z: 1.0, w: 1.0 }, Rotation { z: sin, w: cos })
  var (scene, crate) = leave(each(Way.all), scaled(1.0, 0.0, 1.0), Transform { rotation })
  expect_unsheared(scene.local(crate), rotation, vec3(0.0, 1.0, 1.0))

  scene.set_local(crate, Transform { ..scene.local(crate), scale: vec3(1.0, 1.0, 1.0) })
  axes = scene.world(crate).linear
  expect (axes.x - vec3(0.0, 1.0, 0.0)).length() < 1e-14
  expect (axes.y - vec3(-1.0, 0.0, 0.0)).length() < 1e-14
}

test "a crate keeps any right-angle turn as it leaves any flat group" {
  (way, scale) = (each(Way.all), zeros_and_ones(each(0..7)))
  for rotation in right_angles() {
    crate = Transform { rotation }
    kept = crate.matrix().linear.transpose().apply(scale).map(part => part.abs().round())
    expect_unsheared(after_leaving(way, Transform { scale }, crate), rotation, kept)
  }
}

test "a crate on its side keeps its heading as it leaves a flat group" {
  way = each(Way.all)
  for degrees in 0..360 {
    ((sin, cos), (sin_45, cos_45)) = (sin_and_cos(degrees), sin_and_cos(45))
    rotation = Rotation { x: sin * sin_45, y: sin * cos_45, z: cos * sin_45, w: cos * cos_45 }
    found = after_leaving(way, scaled(1.0, 0.0, 1.0), Transform { rotation })
    expect_unsheared(found, rotation, vec3(0.0, 1.0, 1.0))
  }
}

test "a small scale or shear that's real is kept" {
  way = each(Way.all)
  found = after_leaving(way, scaled(1.0, 0.0, 1.0), scaled(1e-12, 1.0, 1.0))
  expect_unsheared(found, Rotation {}, vec3(1e-12, 0.0, 1.0))

  shear = Shear { xy: 1e-8 }
  expect after_leaving(way, Transform { position: vec3(1.0, 0.0, 0.0) }, Transform { shear }).shear
    == shear
}

test "a flat tile that leaves a flat layer still lies in it" {
  (way, layer) = (each(Way.all), scaled(1.0, 1.0, 0.0))
  rotation = Rotation { x: 1.0, y: 1.0, w: 2.0 }
  tiles = [5, 6, 4, 0].map(index => {
    after_leaving(way, layer, Transform { rotation, scale: zeros_and_ones(index) })
  })

  for tile in tiles {
    expect turn_gap(tile.rotation, Rotation { z: 0.2298, w: 0.9732 }) < 3e-4
  }

  Transform { scale, shear, .. } = tiles[0]
  expect (scale.x - 0.7454).abs() < 5e-5 and scale.y == 0.0 and scale.z == 0.0
  expect shear.xy == 0.0 and (shear.xz - 0.2981).abs() < 5e-5 and (shear.yz + 0.8944).abs() < 5e-5
}

test "zeros in a node's own scale stay, and don't change its rotation, whatever is above it" (
  seed: u64,
) {
  var rng = random.new(seed)
  for depth in 1..=4 {
    chain = List.filled_by(depth, _ => awkward_transform(edit rng))
    to = if rng.chance(0.5) { random_transform(edit rng) } else { Transform {} }
    drawn = awkward_transform(edit rng)
    for index in 0..7 {
      scale = drawn.scale.times(zeros_and_ones(index))
      found = after_move(chain, Transform { ..drawn, scale }, to)
      ones = scale.map(factor => if factor == 0.0 { 1.0 } else { factor })
      expect found.rotation == after_move(chain, Transform { ..drawn, scale: ones }, to).rotation
      expect found.scale.times(zeros_and_ones(index)) == found.scale
    }
  }
}

fn opposite(turn: Rotation) -> Rotation { Rotation { ..turn, w: -turn.w } }

// A turned node, and below it others that stretch, mirror, resize and flatten along axes that line
// up. So a node at its end needs no shear if it's turned by right angles, whatever the zeros
// become.
fn square_chain(edit rng: Rng) -> List<Transform> {
  var chain: List<Transform> = [Transform { rotation: random_rotation(edit rng) }]
  for _ in 0..=rng.below(3) {
    kept = zeros_and_ones(if rng.chance(0.3) { 7 } else { rng.below(7) })
    scale = random_transform(edit rng).scale.times(kept) * 10.0.powi(rng.below(17) - 8)
    chain.push(Transform { rotation: right_angles()[rng.below(24)], scale })
    if rng.chance(0.3) {
      turn = random_rotation(edit rng)
      chain.extend([Transform { rotation: turn }, Transform { rotation: opposite(turn) }])
    }
  }

  chain
}

// Puts a fraction of each transform's largest scale in place of its zeros.
fn thickened(chain: [Transform], fraction: F64) -> List<Transform> {
  chain.map(local => {
    size = if local.scale == Vec3.zero() { 1.0 } else { local.scale.max_abs_component() }
    Transform {
      ..local,
      scale: local.scale.map(factor => if factor == 0.0 { fraction * size } else { factor }),
    }
  })
}

// An axis was flattened if its scale depends on what's put in place of the zeros.
fn expect_as_if_thin(chain: [Transform], local: Transform, to: Transform) {
  thin = after_move(thickened(chain, 0.5), local, to)
  thinner = after_move(thickened(chain, 0.25), local, to)
  expect thin.shear == Shear {} and thinner.shear == Shear {}
  kept = thinner.scale.over(thin.scale).map(ratio => if ratio > 0.75 { 1.0 } else { 0.0 })
  expect_unsheared(after_move(chain, local, to), thin.rotation, thin.scale.times(kept))
}

test "a node that needs no shear under thin ancestors gets the same turn, and none, under flat ones" (
  seed: u64,
) {
  var rng = random.new(seed)
  chain = square_chain(edit rng)
  to = Transform { rotation: random_rotation(edit rng), scale: vec3(2.0, -2.0, 2.0) }
  for rotation in right_angles() {
    local = Transform { ..random_transform(edit rng), rotation }
    expect_as_if_thin(chain, local, to)

    // This one is sheared, but only to make up for its parent.
    parent = random_transform(edit rng)
    expect_as_if_thin(chain + [parent], after_move([], local, parent), to)
  }
}

test "under a flat group, an axis that a scale or a slight turn has made short is kept" {
  (way, short) = (each(Way.all), each(1e-6, 1e-12, 1e-20, 1e-200))
  wanted = vec3(short, 0.0, 1.0)
  expect_unsheared(
    after_leaving(way, Transform { scale: wanted }, Transform {}),
    Rotation {},
    wanted,
  )
  expect_unsheared(
    after_leaving(way, scaled(1.0, 0.0, 1.0), scaled(short, 1.0, 1.0)),
    Rotation {},
    wanted,
  )

  tilted = Transform { rotation: Rotation { z: 1e-12 } }
  expect (after_leaving(way, scaled(0.0, 1.0, 1.0), tilted).scale.x - 2e-12).abs() < 1e-20
}

test "with no flat ancestor, even an axis that's mostly rounding error is kept" {
  crate = Transform { rotation: Rotation { z: 1.0, w: 1.0 } }
  expect after_leaving(each(Way.all), scaled(1.0, 1e-20, 1.0), crate).scale.x > 0.0
}

// Takes a node to a floor, and back to its own parent. Returns its transform in each place.
fn visit(edit scene: Scene, node: Node, floor: Node) -> (Transform, Transform) {
  home = scene.parent(node) else panic("the root can't go visiting")
  scene.reparent_in_place(node, floor)
  away = scene.local(node)
  scene.reparent_in_place(node, home)
  (away, scene.local(node))
}

test "a crate that's turned by right angles gets no shear from a floor" {
  (width, thin) = (each(70.0, 100.0, 500.0), zeros_and_ones(each(1, 2, 4)))
  scale = thin.map(is_thin => if is_thin == 1.0 { 1.0 } else { width })
  for rotation in right_angles() {
    var scene = Scene.new()
    floor = scene.create(scene.root(), Transform { scale })
    crate = scene.create(scene.root(), Transform { rotation })
    (away, back) = visit(edit scene, crate, floor)
    expect away.shear == Shear {}
    expect_unsheared(back, rotation, vec3(1.0, 1.0, 1.0))

    scene.reparent_in_place(crate, floor)
    scene.ungroup(floor)
    expect_unsheared(scene.local(crate), rotation, vec3(1.0, 1.0, 1.0))
  }
}

// Its factors differ by up to `ratio` times, and often by just that.
fn uneven_scale(edit rng: Rng, ratio: F64) -> Vec3<F64> {
  Vec3<F64>.zero().map(_ => [1.0, ratio, ratio.pow(rng.float())][rng.below(3)])
}

// The hard case is a node that nearly lines up with the floor, so that it has a tiny shear there.
test "an unsheared node comes back unsheared from parents whose scales differ by up to 500 times" (
  seed: u64,
) {
  var rng = random.new(seed)
  for digits in 0..=17 {
    var scene = Scene.new()
    room = scene.create(scene.root(), Transform { rotation: random_rotation(edit rng) })
    home_scale = uneven_scale(edit rng, [1.0, 4.0, 500.0][rng.below(3)])
    home = scene.create(room, Transform { scale: home_scale })
    square = right_angles()[rng.below(24)]
    off = random_vector(edit rng) * 0.1.powi(digits)
    rotation = Rotation { ..square, x: square.x + off.x, y: square.y + off.y, z: square.z + off.z }
    node = scene.create(home, Transform { ..random_transform(edit rng), rotation })
    for _ in 0..4 {
      scale = uneven_scale(edit rng, 500.0)
      turn = if rng.chance(0.3) { random_rotation(edit rng) } else { right_angles()[rng.below(24)] }
      floor = scene.create(room, Transform { rotation: turn, scale })
      (_, back) = visit(edit scene, node, floor)
      expect back.shear == Shear {}
    }
  }
}

test "a shear is taken for rounding up to 3e-10 of its axis, and no further" {
  (lean, is_kept) = each((2.9e-10, false), (3.1e-10, true))
  shear = each(Shear { xy: lean }, Shear { xz: lean }, Shear { yz: lean })
  found = after_leaving(each(Way.all), Transform {}, Transform { shear })
  expect found.shear == if is_kept { shear } else { Shear {} }
}

test "a flat node keeps its rotation when it has to keep a tiny shear" {
  rotation = Rotation { x: 1.0, w: 2.0 }
  tile = Transform { rotation, scale: vec3(1e-6, 0.0, 1.0), shear: Shear { xz: 1e-19 } }
  found = after_move([scaled(1e12, 1.0, 1.0)], tile, scaled(1e6, 1.0, 1.0))
  expect turn_gap(found.rotation, rotation) < 1e-14 and found.shear.xz != 0.0
}
