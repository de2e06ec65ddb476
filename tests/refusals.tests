// Tries a bad handle in every call that takes one.

import vectors { vec3 }
import extra/space { Bounds }
import /scene { Scene }
import /src/transform { Transform }
import /src/tree { Node }

// `own` is one of the scene's nodes, for the calls that take two.
pub fn expect_refused(edit scene: Scene, bad: Node, own: Node) {
  expect not scene.has(bad)
  expect scene.clone(bad) fails :no_such_node
  expect scene.delete(bad) fails :no_such_node
  expect scene.ungroup(bad) fails :no_such_node
  expect scene.set_hidden(bad, true) fails :no_such_node
  for (node, parent) in [(bad, own), (own, bad), (bad, bad)] {
    expect scene.reparent(node, parent) fails :no_such_node
    expect scene.reparent_in_place(node, parent) fails :no_such_node
  }

  // The handle is the reason that's given, whether or not the numbers are valid.
  for x in [1.0, F64.nan()] {
    point = vec3(x, 0.0, 0.0)
    expect scene.create(bad, Transform { position: point }) fails :no_such_node
    expect scene.set_local(bad, Transform { position: point }) fails :no_such_node
    expect scene.set_box(bad, Bounds { low: point, high: point }) fails :no_such_node
  }

  expect scene.local(bad) fails :no_such_node
  expect scene.box(bad) fails :no_such_node
  expect scene.is_hidden(bad) fails :no_such_node
  expect scene.is_visible(bad) fails :no_such_node
  expect scene.world(bad) fails :no_such_node
  expect scene.bounds(bad) fails :no_such_node
  expect scene.visible_bounds(bad) fails :no_such_node
  expect scene.parent(bad) fails :no_such_node
  expect scene.children(bad) fails :no_such_node
  expect scene.branch(bad) fails :no_such_node
}
