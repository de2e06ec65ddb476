// The root has children 1 and 2, and 1 has children 3, 4 and 5.
fn small_tree() -> Tree {
  var tree = Tree.new(7)
  for parent in [root, root, 1, 1, 1] { _ = tree.add(tree.last_place(parent)) }
  tree
}

test "a branch lists parents first, and children in the order that they came" {
  tree = small_tree()
  expect tree.branch(root) == [0, 1, 3, 4, 5, 2]
  expect tree.branch(1) == [1, 3, 4, 5]
  expect tree.branch(4) == [4]
  expect tree.children(root) == [1, 2]
}

test "a walk can skip a branch" {
  tree = small_tree()
  var seen = List<Slot>(), walk = Walk(root)
  while walk.at is some(slot) {
    seen.push(slot)
    walk.advance(tree, if slot == 1 { :past_branch } else { :into_branch })
  }

  expect seen == [0, 1, 2]
}

test "the first, a middle or the last child can move away" {
  var tree = small_tree()
  child: Slot = each(3, 4, 5)
  others = tree.children(1).filter(slot => slot != child)
  tree.move(child, tree.last_place(2))
  expect tree.children(1) == others and tree.children(2) == [child] and tree.parent(child) == 2
  tree.move(child, tree.last_place(1))
  expect tree.children(1) == others + [child] and tree.children(2).is_empty()
}

test "a child can go back to the place that it left, and a new node can take it" {
  var tree = small_tree()
  child: Slot = each(3, 4, 5)
  place = tree.place_of(child)
  tree.move(child, tree.last_place(2))
  tree.move(child, place)
  expect tree.children(1) == [3, 4, 5]

  tree.move(child, tree.last_place(2))
  expect tree.add(place) == 6 and tree.add(tree.last_place(1)) == 7
  siblings: List<Slot> = [3, 4, 5, 7]
  expect tree.children(1) == siblings.map(slot => if slot == child { 6 } else { slot })
}

test "a node is within itself and its ancestors, and nothing else" {
  tree = small_tree()
  expect tree.is_within(1, 1) and tree.is_within(4, 1) and tree.is_within(4, root)
  expect not tree.is_within(1, 4) and not tree.is_within(4, 2) and not tree.is_within(root, 1)
}

test "a branch has just the nodes that are within it" {
  tree = small_tree()
  (top, slot) = (u32(each(0..6)), u32(each(0..6)))
  expect tree.branch_has(top, slot) == tree.is_within(slot, top)
}

test "a removed branch's handles are refused after its slots are reused" {
  var tree = small_tree()
  removed = tree.branch(1).map(slot => tree.handle(slot))
  tree.remove(1)
  expect tree.branch(root) == [0, 2]
  for _ in removed { expect tree.add(tree.last_place(2)) <= 5 }
  expect removed.all(node => not tree.has(node))
}

test "a handle that was never given out is refused" {
  var tree = small_tree()
  tree.remove(2)
  expect not tree.has(Node { slot: 0, generation: 0, scene_id: 7 })
  expect not tree.has(Node { slot: 2, generation: 2, scene_id: 7 })
  expect not tree.has(Node { slot: 6, generation: 1, scene_id: 7 })
  expect not tree.has(Node { slot: 1, generation: 1, scene_id: 8 })
}

test "a slot that has run out of generations isn't used again" {
  var tree = small_tree()
  tree.entries[2].generation = last_generation - 1
  node = tree.handle(2)
  room = tree.room()
  tree.remove(2)
  expect tree.room() == room
  expect tree.add(tree.last_place(root)) == 6 and not tree.has(node)
}
