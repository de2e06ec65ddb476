// Undo and redo, case by case.

import vectors { vec3 }
import extra/space { Bounds }
import /scene { Scene }
import /src/journal { Change }
import /src/transform { Rotation, Transform }
import ./cases { at, counts, unit_box, expect_frame, position, renewed, start }
import ./refusals { expect_refused }
import ./scenes { Office, new_office }

// The lamp is hidden, and the frame and the history are empty.
fn started_office() -> (Scene, Office) {
  var (scene, office) = new_office()
  scene.set_hidden(office.lamp, true)
  start(edit scene)
  (scene, office)
}

test "a drag over many frames is one step, and only a real edit discards the redo" {
  var (scene, office) = started_office()
  for x in 11..=110 {
    scene.set_local(office.desk, at(F64(x), 0.0, 0.0))
    _ = (scene.bounds(office.root), scene.end_frame())
  }

  expect counts(scene) == (1, 0)
  spent = scene.refreshes()
  expect scene.undo().is_empty()
  expect scene.refreshes() == spent
  expect position(edit scene, office.lamp) == vec3(10.0, 2.0, 0.0)
  dragged = [office.desk, office.lamp, office.bulb, office.phone]
  expect_frame(edit scene, dragged.map(node => Change { node, moved: true }))

  expect scene.delete(office.root) fails :is_root
  scene.set_hidden(office.lamp, true)
  scene.reparent(office.desk, office.root)
  scene.close_step()
  expect counts(scene) == (0, 1)
  expect scene.redo().is_empty()
  expect position(edit scene, office.lamp) == vec3(110.0, 2.0, 0.0)

  expect scene.undo().is_empty()
  scene.set_hidden(office.lamp, false)
  expect counts(scene) == (1, 0)
  expect scene.redo() fails :nothing_to_redo
}

test "a scene keeps as many steps as its limit, and setting that forgets them" {
  var scene = Scene.new()
  node = scene.create(scene.root(), Transform {})
  scene.close_step()
  expect scene.undo() fails :nothing_to_undo

  scene.set_history_limit(2)
  for x in [1.0, 2.0, 3.0] {
    scene.close_step()
    scene.set_local(node, at(x, 0.0, 0.0))
  }

  expect counts(scene) == (2, 0)
  for _ in 0..2 { expect scene.undo().is_empty() }
  expect position(edit scene, node) == vec3(1.0, 0.0, 0.0)
  expect scene.undo() fails :nothing_to_undo

  expect scene.redo().is_empty()
  scene.set_history_limit(2)
  expect position(edit scene, node) == vec3(2.0, 0.0, 0.0) and counts(scene) == (0, 0)
}

test "a refused redo leaves the step open, and a redone step is closed" {
  var (scene, office) = started_office()
  scene.set_hidden(office.door, true)
  expect scene.redo() fails :nothing_to_redo
  scene.set_box(office.door, unit_box)
  expect counts(scene) == (1, 0)

  expect scene.undo().is_empty()
  expect not scene.is_hidden(office.door) and scene.box(office.door) is none
  expect scene.redo().is_empty()
  scene.set_box(office.door, none)
  expect counts(scene) == (2, 0)
}

test "undo and redo put back the sign of a zero, and list what was changed and changed back" {
  var (scene, office) = started_office()
  for x in [-1.0, -0.0] {
    scene.set_local(office.lamp, at(x, 2.0, 0.0))
    scene.set_box(office.lamp, Bounds { ..unit_box, low: vec3(x, 0.0, 0.0) })
  }

  for is_undo in [true, false] {
    _ = scene.end_frame()
    _ = if is_undo { scene.undo() } else { scene.redo() }
    zero = if is_undo { 0.0 } else { -0.0 }
    expect scene.local(office.lamp).position.x.bits() == zero.bits()
    expect scene.box(office.lamp) is some(box) and box.low.x.bits() == zero.bits()
    lamp = Change { node: office.lamp, moved: true, resized: true }
    expect_frame(edit scene, [lamp, Change { node: office.bulb, moved: true }])
  }
}

test "undo puts a node back among its siblings, exactly, even under a flat parent" {
  var scene = Scene.new()
  group = scene.create(scene.root(), Transform { scale: vec3(0.0, 1.0, 1.0) })
  uneven = Transform { rotation: Rotation { y: 1.0, w: 2.0 }, scale: vec3(1.0, 2.0, 3.0) }
  shelf = scene.create(scene.root(), uneven)
  given = Transform { position: vec3(1.0, 2.0, 3.0), rotation: Rotation { z: 1.0, w: 2.0 } }
  p = scene.create(group, Transform {})
  q = scene.create(group, given)
  r = scene.create(group, Transform {})
  start(edit scene)
  scene.reparent_in_place(q, shelf)
  shelved = scene.local(q)

  expect scene.undo().is_empty()
  expect scene.children(group) == [p, q, r] and scene.local(q) == given
  expect scene.redo().is_empty()
  expect scene.children(shelf) == [q] and scene.local(q) == shelved
}

test "a frame lists a descendant only if the step's edits, in their order, let it be seen" {
  var (scene, office) = started_office()
  is_ever_seen = each(true, false)
  toggled = if is_ever_seen { [office.lamp, office.desk] } else { [office.desk, office.lamp] }
  for node in toggled { scene.set_hidden(node, not scene.is_hidden(node)) }

  nodes = [office.desk, office.lamp, office.phone, office.bulb][..3 + Int(is_ever_seen)]
  listed = nodes.map(node => Change { node, shown_or_hidden: true })
  _ = scene.end_frame()
  expect scene.undo().is_empty()
  expect_frame(edit scene, listed)
  expect scene.redo().is_empty()
  expect_frame(edit scene, listed)
}

test "a deleted branch comes back in its place, with new handles each time" {
  var (scene, office) = started_office()
  scene.delete(office.desk)
  scene.close_step()
  _ = scene.end_frame()

  first = [office.desk, office.lamp, office.bulb, office.phone]
  second = renewed(scene.undo(), first)
  for node in first { expect_refused(edit scene, node, office.door) }
  expect scene.children(office.root) == [office.door, second[0], office.chair]
  expect scene.bounds(office.root)
    == Bounds { low: vec3(10.0, 2.0, 0.0), high: vec3(11.0, 3.0, 1.0) }
  expect scene.visible_bounds(office.root) is none
  expect_frame(edit scene, second.map(node => Change.creation(node)))

  expect scene.redo().is_empty()
  expect_frame(edit scene, [], deleted: second)
  expect renewed(scene.undo(), second).all(node => scene.has(node))
  for nodes in [first, second] {
    for node in nodes { expect_refused(edit scene, node, office.door) }
  }
}

test "earlier and later steps apply to a node that was brought back" {
  var scene = Scene.new()
  start(edit scene)
  first_crate = scene.create(scene.root(), at(1.0, 0.0, 0.0))
  scene.close_step()
  scene.set_local(first_crate, at(2.0, 0.0, 0.0))
  scene.close_step()
  first_lid = scene.create(first_crate, at(0.0, 1.0, 0.0))
  scene.close_step()
  scene.delete(first_crate)

  [crate, lid] = renewed(scene.undo(), [first_crate, first_lid])
  expect position(edit scene, lid) == vec3(2.0, 1.0, 0.0)
  expect scene.undo().is_empty() and not scene.has(lid)
  expect scene.undo().is_empty() and position(edit scene, crate) == vec3(1.0, 0.0, 0.0)
  expect scene.undo().is_empty() and scene.branch(scene.root()) == [scene.root()]
  expect scene.undo() fails :nothing_to_undo

  _ = renewed(scene.redo(), [crate])
  expect scene.redo().is_empty()
  [last_lid] = renewed(scene.redo(), [lid])
  expect position(edit scene, last_lid) == vec3(2.0, 1.0, 0.0) and counts(scene) == (3, 1)
}

test "a step can swap a parent and its child, and a node that came and went in it has no pair" {
  var scene = Scene.new()
  root = scene.root()
  a = scene.create(root, Transform {})
  b = scene.create(a, Transform {})
  start(edit scene)
  scene.reparent(b, root)
  scene.reparent(a, b)
  scene.delete(scene.create(a, Transform {}))
  _ = scene.end_frame()

  expect scene.undo().is_empty() and scene.parent(b) == a and scene.parent(a) == root
  expect_frame(edit scene, [a, b].map(node => Change { node, moved: true, reparented: true }))
  expect scene.redo().is_empty() and scene.parent(a) == b and scene.parent(b) == root
  expect scene.branch(root) == [root, b, a]
}

test "one step gathers edits of every kind" {
  var (scene, office) = started_office()
  twin = scene.clone(office.desk)
  [_, lamp, bulb, phone] = scene.branch(twin) else panic("the clone has the wrong size")
  scene.set_local(twin, at(20.0, 0.0, 0.0))
  scene.set_box(twin, unit_box)
  scene.set_hidden(office.lamp, false)
  scene.delete(office.door)
  view = Bounds { low: vec3(10.0, 0.0, 0.0), high: vec3(21.0, 3.0, 1.0) }
  expect scene.visible_bounds(office.root) == view

  [door] = renewed(scene.undo(), [office.door])
  expect scene.children(office.root) == [door, office.desk, office.chair]
  expect scene.visible_bounds(office.root) is none

  [new_twin, new_lamp, _, new_phone] = renewed(scene.redo(), [twin, lamp, bulb, phone])
  expect scene.children(office.root) == [office.desk, office.chair, new_twin]
  expect scene.children(new_twin) == [new_lamp, new_phone] and scene.is_hidden(new_lamp)
  expect scene.visible_bounds(office.root) == view
}

test "an edit that counts as no change begins no step" {
  var (scene, office) = started_office()
  scene.set_local(office.lamp, at(-0.0, 2.0, 0.0))
  scene.set_box(office.lamp, unit_box)
  scene.set_box(office.door, none)
  scene.reparent_in_place(office.lamp, office.desk)
  expect counts(scene) == (0, 0)
}
