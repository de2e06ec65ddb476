// The root has child 1, which has the hidden child 2, which has child 3. A frame has just begun.
fn chain() -> (Tree, Visibility, Journal) {
  var tree = Tree.new(7), visibility = Visibility.new(), journal = Journal.new(tree)
  for parent in [root, 1, 2] {
    slot = tree.add(tree.last_place(parent))
    visibility.add(tree, slot, slot == 2)
    journal.add(tree.handle(slot))
  }

  _ = journal.end_frame()
  (tree, visibility, journal)
}

// Skipping a branch changes no answer. So this plants a wrong one, which a visit would mend.
test "an update doesn't go below a node that looks as it did" {
  var (tree, visibility, journal) = chain()
  visibility.visible[3] = true
  visibility.set_hidden(1, true)
  visibility.update(tree, 1, edit journal)
  expect journal.end_frame().changed.map(change => change.node.slot) == [1]
  expect visibility.is_visible(3)
}
