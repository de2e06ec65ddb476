// Ungrouping, case by case.

import random { Rng }
import vectors { Vec3, vec3 }
import extra/space { Bounds }
import /scene { Problem, Scene, explain }
import /src/journal { Change }
import /src/samples { bits, random_transform }
import /src/transform { Rotation, Shear, Transform }
import /src/tree { Node }
import ./cases { at, counts, unit_box, expect_frame, position, renewed, scaled, start }
import ./refusals { expect_refused }
import ./scenes { Office, new_office }

fn is_near(found: Vec3<F64>, x: F64, y: F64, z: F64) -> Bool {
  (found - vec3(x, y, z)).length() < 1e-12
}

fn lifted(node: Node) -> Change { Change { node, moved: true, reparented: true } }

test "a group's children take its place, and stay still" {
  var (scene, office) = new_office()
  _ = scene.end_frame()
  scene.ungroup(office.desk)

  expect scene.children(office.root) == [office.door, office.lamp, office.phone, office.chair]
  expect scene.local(office.lamp) == at(10.0, 2.0, 0.0)
  expect scene.local(office.phone) == at(11.0, 0.0, 0.0)
  expect scene.parent(office.bulb) == office.lamp and scene.local(office.bulb) == at(0.0, 1.0, 0.0)
  expect position(edit scene, office.bulb) == vec3(10.0, 3.0, 0.0)
  changed = [lifted(office.lamp), lifted(office.phone), Change { node: office.bulb, moved: true }]
  expect_frame(edit scene, changed, deleted: [office.desk])
}

test "a child takes on its group's turn and scale" {
  var scene = Scene.new()
  room = scene.create(scene.root(), Transform { ..at(100.0, 0.0, 0.0), scale: vec3(2.0, 2.0, 2.0) })
  rotation = Rotation { z: 1.0, w: 1.0 }
  group =
    scene.create(room, Transform { ..at(1.0, 0.0, 0.0), rotation, scale: vec3(3.0, 3.0, 3.0) })
  crate = scene.create(group, at(1.0, 0.0, 0.0))
  scene.ungroup(group)

  expect scene.children(room) == [crate] and is_near(position(edit scene, crate), 102.0, 6.0, 0.0)
  local = scene.local(crate)
  expect is_near(local.position, 1.0, 3.0, 0.0) and is_near(local.scale, 3.0, 3.0, 3.0)
  Rotation { x, y, z, w } = local.rotation
  expect is_near(vec3(x, y, z) / w, 0.0, 0.0, 1.0) and local.shear == Shear {}
}

test "a turned child keeps the shape that its group stretched it to, until that's undone" {
  var scene = Scene.new()
  group = scene.create(scene.root(), Transform { scale: vec3(2.0, 1.0, 1.0) })
  given = Transform { rotation: Rotation { z: 1.0, w: 2.0 } }
  plank = scene.create(group, given)
  scene.set_box(plank, unit_box)
  scene.set_history_limit(10)
  scene.ungroup(group)

  axes = scene.world(plank).linear
  expect is_near(axes.x, 1.2, 0.8, 0.0) and is_near(axes.y, -1.6, 0.6, 0.0)
  expect scene.bounds(plank) is some(box)
    and is_near(box.low, -1.6, 0.0, 0.0)
    and is_near(box.high, 1.2, 1.4, 1.0)
  _ = renewed(scene.undo(), [group])
  expect scene.local(plank) == given
}

test "a group's box and hidden setting go with it" {
  var (scene, office) = new_office()
  scene.set_box(office.desk, unit_box)
  for node in [office.desk, office.phone] { scene.set_hidden(node, true) }
  _ = scene.end_frame()
  high = vec3(11.0, 3.0, 1.0)
  expect scene.bounds(office.root) == Bounds { low: vec3(10.0, 0.0, 0.0), high }
  expect scene.visible_bounds(office.root) is none
  scene.ungroup(office.desk)

  lamp_box = Bounds { low: vec3(10.0, 2.0, 0.0), high }
  expect scene.bounds(office.root) == lamp_box and scene.visible_bounds(office.root) == lamp_box
  expect scene.is_hidden(office.phone)
  changed = [
    Change { ..lifted(office.lamp), shown_or_hidden: true },
    lifted(office.phone),
    Change { node: office.bulb, moved: true, shown_or_hidden: true },
  ]
  expect_frame(edit scene, changed, deleted: [office.desk])
}

test "one step can ungroup a group and then its child" {
  var (scene, office) = new_office()
  Office { root, door, chair, phone, bulb, .. } = office
  built = scene.branch(root).map(node => (scene.local(node), scene.box(node)))
  scene.set_history_limit(10)
  scene.ungroup(office.desk)
  scene.ungroup(office.lamp)
  expect scene.children(root) == [door, bulb, phone, chair] and counts(scene) == (1, 0)

  [desk, lamp] = renewed(scene.undo(), [office.desk, office.lamp])
  expect scene.children(root) == [door, desk, chair]
  expect scene.children(desk) == [lamp, phone] and scene.children(lamp) == [bulb]
  expect scene.branch(root).map(node => (scene.local(node), scene.box(node))) == built
  for node in [office.desk, office.lamp] { expect_refused(edit scene, node, door) }

  expect scene.redo().is_empty()
  expect scene.children(root) == [door, bulb, phone, chair]
}

test "a node with no children is simply deleted, and the root is refused" {
  var (scene, office) = new_office()
  _ = scene.end_frame()
  scene.ungroup(office.door)
  expect scene.children(office.root) == [office.desk, office.chair]
  expect_frame(edit scene, [], deleted: [office.door])

  expect scene.ungroup(office.door) fails :no_such_node
  expect scene.ungroup(Scene.new().root()) fails :no_such_node
  expect scene.ungroup(office.root) fails :is_root
  expect explain(:is_root) == "the root can't be deleted, cloned or ungrouped"
}

test "under a parent that's flat or overflows, only a node with no children can be ungrouped" {
  var (scene, office) = new_office()
  is_flat = each(true, false)
  scale = vec3(if is_flat { 0.0 } else { 1e200 }, 1.0, 1.0)
  for node in [office.root, office.desk] { scene.set_local(node, Transform { scale }) }
  if is_flat {
    expect scene.ungroup(office.lamp) fails :not_invertible
  } else {
    expect scene.ungroup(office.lamp) fails :overflow
  }

  scene.ungroup(office.phone)
  expect scene.branch(office.desk) == [office.desk, office.lamp, office.bulb]
}

test "under a flat parent, ungrouping is refused as its first child would be" {
  var scene = Scene.new()
  layer = scene.create(scene.root(), scaled(1.0, 1.0, 0.0))
  far = at(1e308, 0.0, 0.0)
  group = scene.create(layer, far)
  is_far_first = each(false, true)
  given = if is_far_first { [far, Transform {}] } else { [Transform {}, far] }
  children = given.map(local => scene.create(group, local))

  problem: Problem = if is_far_first { :overflow } else { :not_invertible }
  expect scene.ungroup(group) fails problem
  expect scene.reparent_in_place(children[if is_far_first { 0 } else { 1 }], layer) fails :overflow
}

test "a group that's flat itself can be ungrouped" {
  var (scene, office) = new_office()
  scene.set_local(office.desk, Transform { ..at(10.0, 0.0, 0.0), scale: vec3(1.0, 0.0, 1.0) })
  before = scene.world(office.bulb)
  scene.ungroup(office.desk)
  expect scene.world(office.bulb) == before
}

test "if the last child can't be moved, nothing changes, not even what can be redone" {
  var (scene, office) = new_office()
  for node in [office.desk, office.phone] { scene.set_local(node, at(1e308, 0.0, 0.0)) }
  start(edit scene)
  scene.reparent_in_place(office.lamp, office.root)
  _ = (scene.undo(), scene.end_frame())

  expect scene.ungroup(office.desk) fails :overflow
  expect scene.children(office.desk) == [office.lamp, office.phone]
  expect scene.local(office.lamp) == at(0.0, 2.0, 0.0) and counts(scene) == (0, 1)
  expect_frame(edit scene, [])
}

test "a parent that's too thin for one child gets none of them" {
  var scene = Scene.new()
  floor = scene.create(scene.root(), Transform { scale: vec3(1e-200, 1.0, 1.0) })
  stretched = Transform { scale: vec3(1e200, 1.0, 1.0) }
  group = scene.create(floor, stretched)
  (fits, too_long) = (scene.create(group, Transform {}), scene.create(group, stretched))
  start(edit scene)

  expect scene.ungroup(group) fails :not_invertible
  expect scene.branch(floor) == [floor, group, fits, too_long] and counts(scene) == (0, 0)
  expect_frame(edit scene, [])

  scene.delete(too_long)
  scene.ungroup(group)
  expect scene.children(floor) == [fits]
}

// Some of its nodes are flat, thin or huge, so that moves in place are refused for every reason.
fn awkward_scene(edit rng: Rng) -> Scene {
  var scene = Scene.new()
  for _ in 0..12 {
    var local = random_transform(edit rng)
    match rng.below(8) {
      0 => local.scale.y = 0.0
      1 => local.scale.y = 1e-7
      2 | 3 => local.scale = local.scale * 1e200
      else => local.position.x = -0.0
    }

    nodes = scene.branch(scene.root())
    node = scene.create(nodes[rng.below(nodes.size)], local)
    scene.set_hidden(node, rng.chance(0.3))
  }

  start(edit scene)
  scene
}

fn ungroup_by_hand(edit scene: Scene, group: Node) fails Problem {
  parent = scene.parent(group) else fail :is_root
  for child in scene.children(group) { scene.reparent_in_place(child, parent) }
  scene.delete(group)
}

fn locals(scene: Scene, nodes: [Node]) -> List<List<u64>> {
  nodes.map(node => bits(scene.local(node)))
}

test "apart from order, ungrouping is reparenting in place and deleting, and undo is exact" (
  seed: u64,
) {
  var rng = random.new(seed)
  built = awkward_scene(edit rng)
  root = built.root()
  outline = built.branch(root)
  for group in outline {
    var scene = copy built, by_hand = copy built
    ungroup_by_hand(edit by_hand, group) catch problem {
      expect scene.ungroup(group) fails problem
      expect scene.branch(root) == outline and locals(scene, outline) == locals(built, outline)
      expect counts(scene) == (0, 0)
      expect_frame(edit scene, [])
      continue
    }

    scene.ungroup(group)
    rest = outline.filter(node => node != group)
    expect scene.branch(root) == rest and locals(scene, rest) == locals(by_hand, rest)
    expect scene.refreshes() == by_hand.refreshes()
    frame = by_hand.end_frame()
    expect_frame(edit scene, frame.changed, frame.deleted)

    [revived] = renewed(scene.undo(), [group])
    expect scene.children(revived) == built.children(group)
    expect locals(scene, scene.branch(root)) == locals(built, outline)
    expect scene.redo().is_empty()
    expect scene.branch(root) == rest and locals(scene, rest) == locals(by_hand, rest)
  }
}
