// A slow, plain scene for the real one to agree with. It has no caches, links or slots. It works
// out each answer from the root, and finds what changed by comparing itself before and after.

import vectors { vec3 }
import extra/space { Affine, Bounds }
import /src/journal { Change }
import /src/transform { Transform }
import /src/tree { Node }

pub data Object {
  node: Node,
  parent: Node?,
  local: Transform,
  box: Bounds<F64>? = none,
  is_hidden: Bool = false,
}

// Siblings are in the order that an outline shows them.
pub data Model { objects: List<Object> }

pub fn Model.has(self, node: Node) -> Bool { @objects.any(object => object.node == node) }

pub fn Model.object(self, node: Node) -> edit Object {
  @objects.first_where(object => object.node == node) else panic("the model has no such node")
}

// A node and its ancestors.
pub fn Model.lineage(self, node: Node) -> List<Node> {
  parent = @object(node).parent else return [node]
  @lineage(parent) + [node]
}

pub fn Model.children(self, node: Node) -> List<Node> {
  @objects.filter(object => object.parent == node).map(object => object.node)
}

pub fn Model.branch(self, node: Node) -> List<Node> {
  var nodes: List<Node> = [node]
  for child in @children(node) { nodes.append(@branch(child)) }
  nodes
}

pub fn Model.world(self, node: Node) -> Affine<F64> {
  object = @object(node)
  parent = object.parent else return object.local.matrix()
  @world(parent).times(object.local.matrix())
}

pub fn Model.is_visible(self, node: Node) -> Bool {
  @lineage(node).all(ancestor => not @object(ancestor).is_hidden)
}

// The box around the eight corners of each node's box.
pub fn Model.bounds(self, nodes: [Node]) -> Bounds<F64>? {
  corners = nodes.flat_map(node => {
    box = @object(node).box else return []
    world = @world(node)
    List.filled_by(8, corner => {
      x = if corner % 2 == 0 { box.low.x } else { box.high.x }
      y = if corner % 4 < 2 { box.low.y } else { box.high.y }
      world.transform_point(vec3(x, y, if corner < 4 { box.low.z } else { box.high.z }))
    })
  })

  if corners.is_empty() { none } else { Bounds.from_points(corners) }
}

// True if the axes of the node or of an ancestor enclose no volume, apart from rounding.
pub fn Model.is_flat(self, node: Node) -> Bool {
  @lineage(node).any(ancestor => {
    axes = @world(ancestor).linear
    axes.determinant().abs() <= 1e-13 * axes.x.length() * axes.y.length() * axes.z.length()
  })
}

pub fn Model.attach(edit self, node: Node, parent: Node) {
  if @object(node).parent == parent { return }
  moved = Object { ..@object(node), parent }
  @objects.retain(object => object.node != node)
  @objects.push(moved)
}

// Puts the group's children where it was. The caller gives them their new transforms.
pub fn Model.ungroup(edit self, group: Node) {
  parent = @object(group).parent
  lifted = @children(group).map(child => Object { ..@object(child), parent })
  @objects.retain(object => object.parent != group)
  @objects = @objects.flat_map(object => if object.node == group { lifted } else { [object] })
}

pub fn Model.change_since(self, before: Model, node: Node) -> Change {
  if not before.has(node) {
    return Change {
      node,
      created: true,
      moved: true,
      reparented: true,
      shown_or_hidden: true,
      resized: true,
    }
  }

  (now, then) = (@object(node), before.object(node))
  Change {
    node,
    moved: @lineage(node) != before.lineage(node)
      or @lineage(node).any(ancestor => @object(ancestor).local != before.object(ancestor).local),
    reparented: now.parent != then.parent,
    shown_or_hidden: now.is_hidden != then.is_hidden
      or @is_visible(node) != before.is_visible(node),
    resized: now.box != then.box,
  }
}
