import vectors { vec3 }
import ./tree { root }

// The root has children 1 and 2.
fn two_children() -> Tree {
  var tree = Tree.new(7)
  for _ in 0..2 { _ = tree.add(tree.last_place(root)) }
  tree
}

fn History.record_every_kind(edit self, tree: Tree) {
  node = tree.handle(2)
  @record_creation(node)
  @record_local(node, Transform {})
  @record_box(node, none)
  @record_hidden(node, true)
  @record_place(tree, node)
  @record_deletion(tree, 2, Transform {}, none, false)
}

test "a step keeps only the first transform and box of each node" {
  tree = two_children()
  var history = History.new(1)
  for frame in 0..100 {
    point = vec3(F64(frame), 0.0, 0.0)
    for node in [tree.handle(1), tree.handle(2)] {
      history.record_local(node, Transform { position: point })
      history.record_box(node, Bounds { low: point, high: point })
    }
  }

  expect history.begin_replay(:undo).size == 4
}

test "a step that's discarded leaves no node in the roster, whether or not it was undone" {
  tree = two_children()
  var history = History.new(1)
  history.record_every_kind(tree)
  if each(true, false) {
    step = history.begin_replay(:undo)
    history.record_every_kind(tree)
    history.end_replay(:undo, step)
  }

  history.close_step()
  _ = history.open_step()
  expect history.roster.is_empty()
}

test "a step needs room for each node that it creates, whether it's open, done or undone" {
  tree = two_children()
  var history = History.new(1)
  history.record_every_kind(tree)
  expect history.room_needed(:undo) == 1
  history.close_step()
  expect history.room_needed(:undo) == 1

  step = history.begin_replay(:undo)
  for _ in 0..2 { history.record_every_kind(tree) }
  history.end_replay(:undo, step)
  expect history.room_needed(:redo) == 2
}
