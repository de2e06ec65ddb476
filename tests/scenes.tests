// The small scenes that many tests begin with.

import /scene { Scene }
import /src/transform { Transform }
import /src/tree { Node }
import ./cases { at, cube_around, unit_box }

// A desk with a lamp on it, which has a bulb, and a chair beside it. Only the bulb and the
// chair have boxes.
pub data Room { desk: Node, lamp: Node, bulb: Node, chair: Node }

pub fn furnished() -> (Scene, Room) {
  var scene = Scene.new()
  desk = scene.create(scene.root(), at(10.0, 0.0, 0.0))
  lamp = scene.create(desk, at(0.0, 1.0, 0.0))
  bulb = scene.create(lamp, at(0.0, 0.5, 0.0))
  chair = scene.create(scene.root(), at(8.0, 0.0, 0.0))
  for node in [bulb, chair] { scene.set_box(node, cube_around(0.0, 0.0, 0.0)) }
  _ = scene.end_frame()
  (scene, Room { desk, lamp, bulb, chair })
}

// A desk between a door and a chair. It has a lamp with a bulb, and then a phone. Only the lamp has
// a box.
pub data Office {
  root: Node,
  door: Node,
  desk: Node,
  chair: Node,
  lamp: Node,
  phone: Node,
  bulb: Node,
}

pub fn new_office() -> (Scene, Office) {
  var scene = Scene.new()
  root = scene.root()
  door = scene.create(root, Transform {})
  desk = scene.create(root, at(10.0, 0.0, 0.0))
  chair = scene.create(root, Transform {})
  lamp = scene.create(desk, at(0.0, 2.0, 0.0))
  phone = scene.create(desk, at(1.0, 0.0, 0.0))
  bulb = scene.create(lamp, at(0.0, 1.0, 0.0))
  scene.set_box(lamp, unit_box)
  (scene, Office { root, door, desk, chair, lamp, phone, bulb })
}
