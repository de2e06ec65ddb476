// The scene's calls, case by case. Moves in place, ungrouping and undo have their files in tests/.

import vectors { Vec3, vec3 }
import ./src/journal { Change }
import ./src/transform { Rotation }
import ./tests/cases { at, cube_around, position, scaled }
import ./tests/refusals { expect_refused }
import ./tests/scenes { furnished }

fn Scene.changes(edit self) -> List<Change> {
  @end_frame().changed.sorted_by(change => change.node.slot)
}

test "a node follows its ancestors" {
  var (scene, room) = furnished()
  expect position(edit scene, room.bulb) == vec3(10.0, 1.5, 0.0)

  upside_down = Transform { rotation: Rotation { z: 1.0, w: 0.0 }, scale: vec3(1.0, 2.0, 1.0) }
  scene.set_local(room.desk, upside_down)
  expect scene.local(room.desk) == upside_down
  expect position(edit scene, room.bulb) == vec3(0.0, -3.0, 0.0)

  scene.set_local(scene.root(), at(0.0, 0.0, 7.0))
  expect position(edit scene, room.bulb) == vec3(0.0, -3.0, 7.0)
}

test "the tree can be read back" {
  (scene, room) = furnished()
  expect scene.parent(room.lamp) == room.desk and scene.parent(scene.root()) is none
  expect scene.children(scene.root()) == [room.desk, room.chair]
  expect scene.branch(room.desk) == [room.desk, room.lamp, room.bulb]
}

test "only the stale ancestors of the node that's asked about are refreshed" {
  var (scene, room) = furnished()
  expect scene.refreshes().worlds == 0
  for node in [room.bulb, room.chair, room.bulb] { _ = scene.world(node) }
  expect scene.refreshes().worlds == 5

  for step in 0..10 { scene.set_local(room.desk, at(F64(step), 0.0, 0.0)) }
  _ = scene.world(room.chair)
  expect scene.refreshes().worlds == 5
  _ = scene.world(room.lamp)
  expect scene.refreshes().worlds == 7
}

test "deleting a node deletes its branch, and its slots start afresh" {
  var (scene, room) = furnished()
  _ = scene.world(room.bulb)
  scene.delete(room.lamp)
  cushion = scene.create(room.chair, at(0.0, 0.25, 0.0))
  expect cushion.slot == room.lamp.slot
  expect position(edit scene, cushion) == vec3(8.0, 0.25, 0.0)
  expect scene.branch(scene.root()) == [scene.root(), room.desk, room.chair, cushion]
  expect scene.world(each(room.lamp, room.bulb)) fails :no_such_node
}

// A scene with one node under the root, and another under that.
fn stacked() -> (Scene, Node, Node) {
  var scene = Scene.new()
  base = scene.create(scene.root(), identity())
  top = scene.create(base, identity())
  _ = scene.end_frame()
  (scene, base, top)
}

fn handles_of_a_closed_level() -> [Node; 3] {
  (scene, desk, lamp) = stacked()
  [scene.root(), desk, lamp]
}

test "a handle from a closed level deletes nothing in the next" {
  [root, desk, lamp] = handles_of_a_closed_level()
  var (scene, tower, flag) = stacked()
  expect scene.delete(desk) fails :no_such_node
  expect scene.has(tower) and scene.has(flag)
  expect not scene.has(root) and not scene.has(desk) and not scene.has(lamp)
}

test "an open scene's handles are refused by another, ahead of any other reason" {
  var (prefab, desk, lamp) = stacked()
  var (level, _, flag) = stacked()
  expect level.create(prefab.root(), identity()) fails :no_such_node
  expect level.clone(prefab.root()) fails :no_such_node
  expect level.delete(prefab.root()) fails :no_such_node
  for (node, parent) in [(flag, desk), (desk, flag)] {
    expect level.reparent(node, parent) fails :no_such_node
    expect level.reparent_in_place(node, parent) fails :no_such_node
  }

  expect_refused(edit level, lamp, flag)
  expect level.end_frame() == Frame {} and prefab.end_frame() == Frame {}
  expect prefab.branch(prefab.root()) == [prefab.root(), desk, lamp]
}

fn scene_that_drew(bits: u64) -> Scene {
  Random.bytes.answer_next(copy bits.le_bytes()[..])
  Scene.new()
}

// README.md's odds rest on this.
test "scenes whose draws differ in any one of 64 bits refuse each other's handles" {
  (first, second) = (scene_that_drew(0), scene_that_drew(u64(1) << each(0..64)))
  expect not first.has(second.root()) and not second.has(first.root())
}

test "a scene that draws all zeros works, and still refuses the handle that's all zeros" {
  var scene = scene_that_drew(0)
  desk = scene.create(scene.root(), identity())
  expect_refused(edit scene, Node { slot: 0, generation: 0, scene_id: 0 }, desk)
}

test "the root can't be deleted or cloned" {
  var scene = Scene.new()
  expect scene.delete(scene.root()) fails :is_root
  expect scene.clone(scene.root()) fails :is_root
}

test "a transform that isn't finite is refused" {
  var (scene, room) = furnished()
  expect scene.create(room.desk, at(F64.nan(), 0.0, 0.0)) fails :invalid_transform
  expect scene.set_local(room.desk, scaled(F64.infinity(), 1.0, 1.0)) fails :invalid_transform
}

test "a world transform that overflows is reported, until it's mended" {
  var (scene, room) = furnished()
  for node in [room.desk, room.lamp] { scene.set_local(node, scaled(1e200, 1.0, 1.0)) }
  expect scene.world(room.bulb) fails :overflow
  scene.set_local(room.desk, at(0.0, 0.0, 0.0))
  expect position(edit scene, room.bulb) == vec3(0.0, 0.5, 0.0)
}

test "an overflow in any one axis, or in the position, is reported" {
  var (scene, room) = furnished()
  big = each(vec3(1e200, 1.0, 1.0), vec3(1.0, 1e200, 1.0), vec3(1.0, 1.0, 1e200))
  scene.set_local(room.desk, Transform { scale: big })
  scene.set_local(room.lamp, each(Transform { scale: big }, Transform { position: big }))
  expect scene.world(room.desk) succeeds
  expect scene.world(room.lamp) fails :overflow
  expect scene.reparent_in_place(room.lamp, room.chair) fails :overflow
  expect scene.reparent_in_place(room.chair, room.lamp) fails :overflow
}

// Zero times infinity is a NaN, which a minimum or a maximum can drop.
test "a point that overflows along any one axis isn't left out of the bounds" {
  var (scene, room) = furnished()
  big = each(vec3(1e200, 1.0, 1.0), vec3(1.0, 1e200, 1.0), vec3(1.0, 1.0, 1e200))
  for node in [room.desk, room.lamp] { scene.set_local(node, Transform { scale: big }) }
  scene.set_box(room.bulb, none)
  scene.set_box(room.lamp, Bounds { low: Vec3.zero(), high: Vec3.zero() })
  expect scene.bounds(scene.root()) fails :overflow
}

test "a reparented branch keeps its local transforms" {
  var (scene, room) = furnished()
  _ = scene.world(room.bulb)
  scene.reparent(room.lamp, room.chair)
  expect scene.children(room.desk).is_empty() and scene.children(room.chair) == [room.lamp]
  expect position(edit scene, room.bulb) == vec3(8.0, 1.5, 0.0)
}

test "a node can't be attached to itself or a descendant" {
  var (scene, room) = furnished()
  node = each(scene.root(), room.desk)
  parent = each(room.desk, room.lamp, room.bulb)
  expect scene.reparent(node, parent) fails :cycle
  expect scene.reparent_in_place(node, parent) fails :cycle
}

test "naming a node's own parent changes nothing" {
  var (scene, room) = furnished()
  scene.reparent(room.desk, scene.root())
  scene.reparent_in_place(room.desk, scene.root())
  expect scene.children(scene.root()) == [room.desk, room.chair]
}

test "hiding a node hides its branch, and showing it doesn't show what was hidden inside" {
  var (scene, room) = furnished()
  scene.set_hidden(room.bulb, true)
  scene.set_hidden(room.desk, true)
  expect not scene.is_visible(room.lamp) and not scene.is_hidden(room.lamp)
  expect scene.is_visible(room.chair)
  scene.set_hidden(room.desk, false)
  expect scene.is_visible(room.lamp) and not scene.is_visible(room.bulb)
}

test "a node can't be seen while it's under a hidden one, however it got there" {
  var (scene, room) = furnished()
  scene.set_hidden(room.chair, true)
  cushion = scene.create(room.chair, identity())
  scene.reparent(room.lamp, room.chair)
  expect not scene.is_visible(cushion) and not scene.is_visible(room.bulb)
  scene.reparent_in_place(room.lamp, room.desk)
  expect scene.is_visible(room.bulb)
}

test "bounds hold every box in the branch, and no other" {
  var (scene, room) = furnished()
  expect scene.bounds(room.desk) == cube_around(10.0, 1.5, 0.0)
  expect scene.bounds(scene.root())
    == Bounds { low: vec3(7.0, -1.0, -1.0), high: vec3(11.0, 2.5, 1.0) }
  scene.set_box(room.bulb, none)
  expect scene.box(room.bulb) is none and scene.bounds(room.desk) is none
  expect scene.bounds(scene.root()) == cube_around(8.0, 0.0, 0.0)
}

test "bounds follow a move, a reparenting and a deletion" {
  var (scene, room) = furnished()
  _ = scene.bounds(scene.root())
  scene.set_local(room.desk, at(8.0, -1.5, 0.0))
  expect scene.bounds(scene.root()) == cube_around(8.0, 0.0, 0.0)
  scene.reparent(room.lamp, room.chair)
  expect scene.bounds(room.desk) is none
  expect scene.bounds(room.chair)?.high == vec3(9.0, 2.5, 1.0)
  scene.delete(room.bulb)
  expect scene.bounds(room.chair) == cube_around(8.0, 0.0, 0.0)
}

test "visible bounds leave out what can't be seen" {
  var (scene, room) = furnished()
  everything = scene.visible_bounds(scene.root())
  scene.set_hidden(room.lamp, true)
  expect scene.visible_bounds(scene.root()) == cube_around(8.0, 0.0, 0.0)
  expect scene.visible_bounds(each(room.desk, room.lamp, room.bulb)) is none
  expect scene.bounds(scene.root()) == everything
}

test "only the bounds in and above a moved branch are refreshed" {
  var (scene, room) = furnished()
  for _ in 0..2 { _ = scene.bounds(scene.root()) }
  expect scene.refreshes() == Refreshes { worlds: 5, bounds: 5 }

  scene.set_local(room.lamp, at(0.0, 2.0, 0.0))
  _ = scene.bounds(room.chair)
  expect scene.refreshes() == Refreshes { worlds: 5, bounds: 5 }
  _ = scene.bounds(scene.root())
  expect scene.refreshes() == Refreshes { worlds: 7, bounds: 9 }
}

// The box that's 1 high and 1 deep, and runs along x.
fn span(from: F64, to: F64) -> Bounds<F64> {
  Bounds { low: vec3(from, 0.0, 0.0), high: vec3(to, 1.0, 1.0) }
}

test "dragging an island doesn't refresh its hidden trees, which are right when they're needed" {
  var scene = Scene.new()
  root = scene.root()
  island = scene.create(root, identity())
  group = scene.create(island, identity())
  scene.set_hidden(group, true)
  trees = List.filled_by(1000, x => scene.create(group, at(F64(x), 0.0, 0.0)))
  for node in trees + [island] { scene.set_box(node, span(0.0, 1.0)) }
  _ = (scene.bounds(root), scene.visible_bounds(root), scene.end_frame())

  scene.set_local(island, at(5.0, 0.0, 0.0))
  var spent = scene.refreshes()
  expect scene.visible_bounds(root) == span(5.0, 6.0)
  expect scene.refreshes() == Refreshes { worlds: spent.worlds + 1, bounds: spent.bounds + 2 }
  expect scene.changes().count(change => change.moved) == 1002

  expect scene.bounds(root) == span(5.0, 1005.0)
  scene.set_local(island, at(7.0, 0.0, 0.0))
  expect scene.visible_bounds(root) == span(7.0, 8.0)
  scene.set_hidden(group, false)
  expect scene.visible_bounds(root) == span(7.0, 1007.0)

  scene.set_hidden(group, true)
  _ = scene.visible_bounds(root)
  scene.set_local(trees[999], at(2000.0, 0.0, 0.0))
  spent = scene.refreshes()
  expect scene.visible_bounds(root) == span(7.0, 8.0) and scene.refreshes().worlds == spent.worlds
  scene.reparent(trees[999], root)
  expect scene.visible_bounds(root) == span(7.0, 2001.0)
  expect scene.bounds(island) == span(7.0, 1006.0)
}

test "a move in a hidden group costs the visible bounds one refresh, and the bounds the rest" {
  var scene = Scene.new()
  root = scene.root()
  group = scene.create(root, identity())
  scene.set_hidden(group, true)
  oak = scene.create(group, identity())
  scene.set_box(oak, span(0.0, 1.0))
  _ = scene.bounds(root)
  scene.set_local(oak, at(5.0, 0.0, 0.0))

  var spent = scene.refreshes()
  expect scene.visible_bounds(root) is none
  expect scene.refreshes() == Refreshes { worlds: spent.worlds, bounds: spent.bounds + 1 }

  spent = scene.refreshes()
  expect scene.bounds(root) == span(5.0, 6.0)
  expect scene.refreshes() == Refreshes { worlds: spent.worlds + 1, bounds: spent.bounds + 3 }
}

// A walk that refreshes nothing changes no answer, so this looks at what it listed on the way.
test "visible bounds don't walk through a hidden branch" {
  var (scene, room) = furnished()
  scene.set_hidden(room.desk, true)
  _ = scene.visible_bounds(scene.root())
  expect scene.boxes.visited == [room.desk.slot, room.chair.slot]
}

test "a box has to be finite and the right way out, but may be a point" {
  var (scene, room) = furnished()
  high = vec3(0.0, each(-1.0, F64.nan(), F64.infinity()), 0.0)
  expect scene.set_box(room.desk, Bounds { low: Vec3.zero(), high }) fails :invalid_box
  scene.set_box(room.chair, Bounds { low: Vec3.zero(), high: Vec3.zero() })
  expect scene.bounds(room.chair) == Bounds { low: vec3(8.0, 0.0, 0.0), high: vec3(8.0, 0.0, 0.0) }
}

test "each of a box's numbers is checked" {
  var (scene, room) = furnished(), n = [-1.0, -1.0, -1.0, 1.0, 1.0, 1.0]
  wrong = each(0..6)
  n[wrong] *= each(F64.nan(), F64.infinity(), -2.0)
  box = Bounds { low: vec3(n[0], n[1], n[2]), high: vec3(n[3], n[4], n[5]) }
  expect scene.set_box(room.desk, box) fails :invalid_box
}

test "a box that's huge, or far more long than wide, keeps its corners" {
  var scene = Scene.new()
  far = F64.max_value()
  (low, high) = each((-far, far), (far, far), (1.0, 1e20), (5e-324, 5e-324))
  box = Bounds { low: vec3(low, 0.0, 0.0), high: vec3(high, 1.0, 1.0) }
  scene.set_box(scene.root(), box)
  expect scene.bounds(scene.root()) == box
}

test "a box that overflows isn't left out of the bounds" {
  var (scene, room) = furnished()
  for node in [room.desk, room.lamp] { scene.set_local(node, scaled(1e200, 1.0, 1.0)) }
  expect scene.bounds(scene.root()) fails :overflow
  expect scene.visible_bounds(scene.root()) fails :overflow
  scene.set_hidden(room.desk, true)
  expect scene.visible_bounds(scene.root()) == cube_around(8.0, 0.0, 0.0)
}

test "a clone is a copy of the whole branch, which then goes its own way" {
  var (scene, room) = furnished()
  _ = scene.create(room.desk, at(1.0, 0.0, 0.0))
  scene.set_hidden(room.lamp, true)
  desk = scene.clone(room.desk)
  [_, lamp, bulb, drawer] = scene.branch(desk) else panic("the clone has the wrong size")
  expect scene.children(scene.root()) == [room.desk, room.chair, desk]
  expect scene.children(desk) == [lamp, drawer]
  expect scene.is_hidden(lamp) and not scene.is_hidden(bulb) and not scene.is_visible(bulb)

  scene.set_local(desk, at(20.0, 0.0, 0.0))
  expect scene.bounds(room.desk) == cube_around(10.0, 1.5, 0.0)
  scene.delete(room.desk)
  expect scene.bounds(desk) == cube_around(20.0, 1.5, 0.0)
}

test "a moved branch is reported once in each frame that it moves in, queried or not" {
  var (scene, room) = furnished()
  moves = [room.lamp, room.bulb].map(node => Change { node, moved: true })
  for frame in 0..3 {
    for step in 0..3 { scene.set_local(room.lamp, at(F64(frame), F64(step), 1.0)) }
    expect scene.changes() == moves
    expect scene.end_frame() == Frame {}
  }
}

// Skipping a branch changes no answer. So this takes the bulb out of the frame behind the scene's
// back, and a second move would put it back only by visiting it.
test "moving a branch again, with no query in between, doesn't visit its descendants" {
  var (scene, room) = furnished()
  scene.set_local(room.desk, at(1.0, 0.0, 0.0))
  scene.journal.remove(room.bulb)
  scene.set_local(each(room.desk, room.lamp), at(2.0, 0.0, 0.0))
  expect scene.changes().map(change => change.node) == [room.desk, room.lamp]
}

test "a frame says how each node changed" {
  var (scene, room) = furnished()
  scene.set_box(room.desk, cube_around(0.0, 0.0, 0.0))
  scene.set_hidden(room.chair, true)
  scene.reparent(room.lamp, room.chair)
  expect scene.changes() == [
    Change { node: room.desk, resized: true },
    Change { node: room.lamp, moved: true, reparented: true, shown_or_hidden: true },
    Change { node: room.bulb, moved: true, shown_or_hidden: true },
    Change { node: room.chair, shown_or_hidden: true },
  ]
}

test "a deleted node is reported beside the new one that has its slot" {
  var (scene, room) = furnished()
  scene.set_local(room.chair, identity())
  scene.delete(room.chair)
  stool = scene.create(scene.root(), identity())
  frame = scene.end_frame()
  expect stool.slot == room.chair.slot and frame.deleted == [room.chair]
  expect frame.changed is [change] and change.node == stool and change.created
}

test "calls that leave things as they were aren't reported" {
  var (scene, room) = furnished()
  scene.set_local(room.desk, scene.local(room.desk))
  scene.set_box(room.chair, scene.box(room.chair))
  scene.set_hidden(room.lamp, false)
  scene.reparent_in_place(room.lamp, room.desk)
  scene.delete(scene.clone(room.desk))
  expect scene.end_frame() == Frame {}
}
