import random { Rng }
import extra/space { Mat3 }
import ./samples { gap, random_rotation, random_transform, zeros_and_ones }
import ./transform { Rotation, Shear }

const unscaled = vec3(1.0, 1.0, 1.0)

fn sheared(edit rng: Rng) -> Affine<F64> {
  random_transform(edit rng).matrix().times(random_transform(edit rng).matrix())
}

// Scales along three random directions, as a scaled node between two turned ones does.
fn squeezed(edit rng: Rng, scale: Vec3<F64>) -> Affine<F64> {
  outer = Transform { rotation: random_rotation(edit rng), scale }
  outer.matrix().times(Transform { rotation: random_rotation(edit rng) }.matrix())
}

fn moved_under(parent: Affine<F64>, world: Affine<F64>) -> Transform? {
  transform_under(parent, world, Stance { local: Transform {}, directions: world.linear })
}

fn expect_still(parent: Affine<F64>, world: Affine<F64>, limit: F64) {
  local = moved_under(parent, world) else panic("the parent was refused")
  expect gap(parent.times(local.matrix()), world) < limit
}

test "a sheared or mirrored node stays still under such a parent" (seed: u64) {
  var rng = random.new(seed)
  expect_still(sheared(edit rng), sheared(edit rng), 1e-11)
}

test "a flat node stays still" (seed: u64) {
  var rng = random.new(seed)
  for kept in 0..7 {
    scale = zeros_and_ones(kept)
    expect_still(sheared(edit rng), squeezed(edit rng, scale), 1e-11)
    expect_still(sheared(edit rng), Transform { scale }.matrix(), 1e-11)
  }
}

test "directions that don't fit a node can't move it, or get a parent refused" (seed: u64) {
  var rng = random.new(seed)
  (parent, world) = (sheared(edit rng), sheared(edit rng))
  overflowed = Mat3.from_scale(unscaled * F64.infinity())
  for directions in [sheared(edit rng).linear, overflowed] {
    local = transform_under(parent, world, Stance { local: Transform {}, directions })
      else panic("it was refused")
    expect gap(parent.times(local.matrix()), world) < 1e-11
  }
}

test "a node whose x axis points along z stays still" {
  offset = each(0.0, 1e-16, 1e-12, 1e-8)
  rotation = Rotation { x: offset, y: each(1.0, -1.0), z: each(0.0, 1e-9) }
  expect_still(Affine.identity(), Transform { rotation }.matrix(), 1e-14)
}

test "a scale keeps its signs, and gains no shear that it doesn't need" (seed: u64) {
  var rng = random.new(seed)
  node = random_transform(edit rng)
  parent = Transform { rotation: random_rotation(edit rng), scale: unscaled * 2.0 }
  world = node.matrix()
  stance = Stance { local: node, directions: world.linear }
  local = transform_under(parent.matrix(), world, stance) else panic("it was refused")
  expect (local.scale * 2.0 - node.scale).length() < 1e-13
  expect local.shear == Shear {}
}

test "a tiny shear that the parent magnifies becomes a turn, unless the old parent magnifies that" {
  parent = Transform { scale: vec3(1e6, 1.0, 1.0) }.matrix()
  local = Transform { shear: Shear { xy: 1e-13 } }
  world = parent.times(local.matrix())
  expect moved_under(parent, world) == Transform { rotation: Rotation { z: -5e-14 } }
  expect_still(parent, world, 1e-12)

  stance = Stance { local: Transform { scale: vec3(1e-6, 1.0, 1.0) }, directions: world.linear }
  expect transform_under(parent, world, stance) == local
}

test "a tiny, huge or thin parent is accepted" (seed: u64) {
  var rng = random.new(seed)
  for scale in [unscaled * 1e-200, unscaled * 1e200] {
    parent = Transform { rotation: random_rotation(edit rng), scale }
    expect_still(parent.matrix(), sheared(edit rng), 1e-11)
  }

  expect_still(squeezed(edit rng, vec3(1.0, 1e-5, 1.0)), sheared(edit rng), 1e-7)
  expect_still(squeezed(edit rng, vec3(1.0, 1e-5, 1e-5)), sheared(edit rng), 1e-7)
}

test "a flat parent is refused, even by a node that lies in its plane" (seed: u64) {
  expect_flat_parents_refused(seed)
}

// With this seed, one of the parents times its supposed inverse rounds to exactly the identity.
test "a flat parent is refused when its rounding errors cancel out" {
  expect_flat_parents_refused(5650440081250544127)
}

fn expect_flat_parents_refused(seed: u64) {
  var rng = random.new(seed)
  for kept in 0..7 {
    scale = zeros_and_ones(kept)
    for parent in [Transform { scale }.matrix(), squeezed(edit rng, scale)] {
      expect moved_under(parent, sheared(edit rng)) is none
      expect moved_under(parent, parent) is none
    }
  }
}

// It has an inverse on paper, but it magnifies the rounding in a child's transform into a jump.
test "a parent that's nearly flat is refused" (seed: u64) {
  var rng = random.new(seed)
  parent = squeezed(edit rng, vec3(1.0, 1.0, 1e-13))
  expect moved_under(parent, sheared(edit rng)) is none
}

// Whether this one is refused depends on how the child's rotation happens to round.
test "a needle of a parent never makes a node jump" (seed: u64) {
  var rng = random.new(seed)
  needle = Transform { rotation: random_rotation(edit rng), scale: vec3(1e-100, 1.0, 1e100) }
  world = sheared(edit rng)
  if moved_under(needle.matrix(), world) is some(local) {
    expect gap(needle.matrix().times(local.matrix()), world) < 1e-7
  }
}

test "a transform that would overflow or vanish is refused" {
  (parent_scale, node_scale) = each((1e-200, 1e200), (1e200, 1e-200))
  parent = Transform { scale: unscaled * parent_scale }.matrix()
  node = Transform { scale: unscaled * node_scale }.matrix()
  expect moved_under(parent, node) is none
}
