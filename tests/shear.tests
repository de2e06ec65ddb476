// When a move in place gives a node a shear, and when it drops one.

import random { Rng }
import vectors { Vec3, vec3 }
import /scene { Scene }
import /src/samples { random_rotation, random_transform, random_vector, zeros_and_ones }
import /src/transform { Rotation, Shear, Transform }
import /src/tree { Node }
import ./cases { scaled }
import ./moves { Way, after_leaving, expect_unsheared, right_angles }
import ./scenes { furnished }

test "a turned node gains no shear under a parent that's only moved" {
  var (scene, room) = furnished()
  scene.set_local(room.lamp, Transform { rotation: Rotation { x: 0.5, y: 0.5, z: 0.5, w: 0.5 } })
  scene.reparent_in_place(room.lamp, room.chair)
  expect scene.local(room.lamp).shear == Shear {}
}

// Adds a chain of turned nodes that may resize or mirror, but keep all angles. Returns the last.
fn add_even_chain(edit scene: Scene, edit rng: Rng) -> Node {
  var node = scene.root()
  for _ in 0..=rng.below(20) {
    local = random_transform(edit rng)
    size = local.scale.z.abs()
    scale = local.scale.map(factor => if factor < 0.0 { -size } else { size })
    node = scene.create(node, Transform { ..local, scale })
  }

  node
}

test "a node is sheared just while it's under a parent that calls for it" (seed: u64) {
  var scene = Scene.new(), rng = random.new(seed)
  for stretch in [1e-6, 1e-3, 1.0, 100.0] {
    node = scene.create(add_even_chain(edit scene, edit rng), random_transform(edit rng))
    scene.reparent_in_place(node, add_even_chain(edit scene, edit rng))
    expect scene.local(node).shear == Shear {}

    uneven = scene.create(add_even_chain(edit scene, edit rng), scaled(1.0, 1.0 + stretch, 1.0))
    scene.reparent_in_place(node, uneven)
    expect scene.local(node).shear != Shear {}

    scene.reparent_in_place(node, add_even_chain(edit scene, edit rng))
    expect scene.local(node).shear == Shear {}
  }
}

// Takes a node to a floor, and back to its own parent. Returns its transform in each place.
fn visit(edit scene: Scene, node: Node, floor: Node) -> (Transform, Transform) {
  home = scene.parent(node) else panic("the root can't go visiting")
  scene.reparent_in_place(node, floor)
  away = scene.local(node)
  scene.reparent_in_place(node, home)
  (away, scene.local(node))
}

test "a crate that's turned by right angles gets no shear from a floor" {
  (width, thin) = (each(70.0, 100.0, 500.0), zeros_and_ones(each(1, 2, 4)))
  scale = thin.map(is_thin => if is_thin == 1.0 { 1.0 } else { width })
  for rotation in right_angles() {
    var scene = Scene.new()
    floor = scene.create(scene.root(), Transform { scale })
    crate = scene.create(scene.root(), Transform { rotation })
    (away, back) = visit(edit scene, crate, floor)
    expect away.shear == Shear {}
    expect_unsheared(back, rotation, vec3(1.0, 1.0, 1.0))

    scene.reparent_in_place(crate, floor)
    scene.ungroup(floor)
    expect_unsheared(scene.local(crate), rotation, vec3(1.0, 1.0, 1.0))
  }
}

// Its factors differ by up to `ratio` times, and often by just that.
fn uneven_scale(edit rng: Rng, ratio: F64) -> Vec3<F64> {
  Vec3<F64>.zero().map(_ => [1.0, ratio, ratio.pow(rng.float())][rng.below(3)])
}

// The hard case is a node that nearly lines up with the floor, so that it has a tiny shear there.
test "an unsheared node comes back unsheared from parents whose scales differ by up to 500 times" (
  seed: u64,
) {
  var rng = random.new(seed)
  for digits in 0..=17 {
    var scene = Scene.new()
    room = scene.create(scene.root(), Transform { rotation: random_rotation(edit rng) })
    home_scale = uneven_scale(edit rng, [1.0, 4.0, 500.0][rng.below(3)])
    home = scene.create(room, Transform { scale: home_scale })
    square = right_angles()[rng.below(24)]
    off = random_vector(edit rng) * 0.1.powi(digits)
    rotation = Rotation { ..square, x: square.x + off.x, y: square.y + off.y, z: square.z + off.z }
    node = scene.create(home, Transform { ..random_transform(edit rng), rotation })
    for _ in 0..4 {
      scale = uneven_scale(edit rng, 500.0)
      turn = if rng.chance(0.3) { random_rotation(edit rng) } else { right_angles()[rng.below(24)] }
      floor = scene.create(room, Transform { rotation: turn, scale })
      (_, back) = visit(edit scene, node, floor)
      expect back.shear == Shear {}
    }
  }
}

test "a shear is taken for rounding up to 3e-10 of its axis, and no further" {
  (lean, is_kept) = each((2.9e-10, false), (3.1e-10, true))
  shear = each(Shear { xy: lean }, Shear { xz: lean }, Shear { yz: lean })
  found = after_leaving(each(Way.all), Transform {}, Transform { shear })
  expect found.shear == if is_kept { shear } else { Shear {} }
}
