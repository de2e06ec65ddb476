// The root has child 1, which has the hidden child 2, which has child 3.
fn chain() -> (Tree, Visibility) {
  var tree = Tree.new(), visibility = Visibility.new()
  visibility.add(tree, root, false)
  for parent in [root, 1, 2] {
    slot = tree.add(parent)
    visibility.add(tree, slot, slot == 2)
  }

  (tree, visibility)
}

// Skipping a branch changes no answer. So this plants a wrong one, which a visit would mend.
test "an update doesn't go below a node that looks as it did" {
  var (tree, visibility) = chain(), changed = List<Slot>()
  visibility.visible[3] = true
  visibility.set_hidden(1, true)
  visibility.update(tree, 1, slot => changed.push(slot))
  expect changed == [1] and visibility.is_visible(3)
}
