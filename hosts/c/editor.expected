Build a level
  new level is at (0, 0, 0)
  new crane is at (0, 0, 0)
  new hook is at (4, 3, 0)
  new crate is at (4, 2, 0)
  the view spans (-0.5, -0.5, -0.5) to (4.5, 3.5, 0.5)
Hang the crate on the hook, without moving it
  crate is at (4, 2, 0)
  the view spans (-0.5, -0.5, -0.5) to (4.5, 3.5, 0.5)
Swing the crane a quarter turn
  crane is at (0, 0, 0)
  hook is at (0, 3, -4)
  crate is at (0, 2, -4)
  the view spans (-0.5, -0.5, -4.5) to (0.5, 3.5, 0.5)
Try to put the crane in the crate
  refused: a node can't be attached to itself or to one of its descendants
Leave a copy of the crate there, and hide the hook
  new spare crate is at (0, 2, -4)
  hook is at (0, 3, -4), out of sight
  crate is at (0, 2, -4), out of sight
  the view spans (-0.5, -0.5, -4.5) to (0.5, 2.5, 0.5)
Delete the crate, and add a barrel, which gets its slot
  1 deleted
  new barrel is at (-2, 0, 0)
  the view spans (-2.5, -0.5, -4.5) to (0.5, 2.5, 0.5)
Ask where the deleted crate is
  refused: the node was deleted, or never existed
Undo, which brings the crate back and removes the barrel
  1 deleted
  new crate is at (0, 2, -4), out of sight
  the view spans (-0.5, -0.5, -4.5) to (0.5, 2.5, 0.5)
Undo again, which shows the hook and removes the copy
  1 deleted
  hook is at (0, 3, -4)
  crate is at (0, 2, -4)
  the view spans (-0.5, -0.5, -4.5) to (0.5, 3.5, 0.5)
Redo both, and try one more
  refused: there's no step to redo
  1 deleted
  new spare crate is at (0, 2, -4)
  hook is at (0, 3, -4), out of sight
  new barrel is at (-2, 0, 0)
  the view spans (-2.5, -0.5, -4.5) to (0.5, 2.5, 0.5)
Add a cab to the crane
  new cab is at (0, 1, -1)
  the view spans (-2.5, -0.5, -4.5) to (0.5, 2.5, 0.5)
  | level
  |   crane
  |     hook
  |     cab
  |   spare crate
  |   barrel
Ungroup the crane, which leaves its parts where they were, in the world and the outline
  1 deleted
  hook is at (0, 3, -4), out of sight
  cab is at (0, 1, -1)
  the view spans (-2.5, -0.5, -4.5) to (0.5, 2.5, 0.5)
  | level
  |   hook
  |   cab
  |   spare crate
  |   barrel
Undo, which puts them back under the crane
  new crane is at (0, 0, 0)
  cab is at (0, 1, -1)
  hook is at (0, 3, -4), out of sight
  the view spans (-2.5, -0.5, -4.5) to (0.5, 2.5, 0.5)
  | level
  |   crane
  |     hook
  |     cab
  |   spare crate
  |   barrel
