# Notes

## Rules that must always hold
1. A node never becomes its own ancestor.
2. A handle works only in the scene that made it, and only until its node is deleted. It's then refused for good, even if its slot is reused, and whatever is undone or redone. Deleting a node deletes its descendants, and nothing else.
3. A node that's kept in place, by reparenting or ungrouping, doesn't jump. If the new parent's transform can't be inverted, the move is refused.
4. No answer is out of date, after an edit, an undo or a redo: a world transform or a box is what working out the whole scene again would give.
5. A frame's changes list every node that an edit, an undo or a redo changed, once, and no node that was left alone.
6. A call that's refused changes nothing.
7. Only the branches that need it are refreshed.
8. Asking what can be seen refreshes nothing that can't be seen, and doesn't walk through a hidden branch.
9. Undo and redo put the scene back exactly as it was, with siblings in their order and local transforms bit for bit, even after an ungrouping. Only the handles of nodes that were brought back differ.
10. Ungrouping removes the group and no other node, and the rest of the outline keeps its order.
11. A zero in a node's own scale stays zero when the node is kept in place, and doesn't change the rotation that it gets. It gets the one that it would with 1 there, whether or not an ancestor is flat. If that rotation can't keep it still, not jumping wins and the move succeeds: the node gets one that does, and a zero may become a trace. That's been seen only under a parent that's almost too thin, and for a node that's both flat and sheared, with an axis that a flat ancestor has shrunk almost to nothing.

## Other rules
### Handles and numbers
- `no_such_node` comes ahead of any other reason, for a node or a parent. A handle that's all zeros is refused that way too.
- A scene draws random numbers when it's made, and at no other time. A copy of a scene, as a fork or a caller in Stet can make, counts as the same scene.
- The root can be moved, hidden and given a box like any other node, but not deleted, cloned, reparented or ungrouped.
- A clone has its original's parent, transform, box and hidden setting. `create` and `clone` are refused as `full` only if the new nodes wouldn't fit.
- Space has three dimensions, and numbers are doubles. A scale may be negative, or zero, which makes a node flat. A rotation may have any length but zero, and reads back as it was given.
- A transform or a box with a NaN or an infinity is refused. If finite ones multiply out to more than a double holds, the queries that depend on them are refused as `overflow`, and so is reparenting in place.

### Moves in place
- "Within rounding" is one part in a billion: of each axis's length, and of the node's or the new parent's distance from the world's origin, whichever is greater.
- A descendant that undoes a thin parent's thinness magnifies the rounding. Ten units from the origin, one can move by 1e-8 when the old and new parents are both stretched a thousandfold, and by 0.01 when a millionfold.
- A floor that's ten million times as wide as it's thick refuses most turned nodes, though their positions would be exact. Thinness adds up through turned ancestors: two nested, turned nodes with scale (10000, 1, 10000) refuse most nodes.
- A node keeps the signs of its x and y scales, so a change of mirroring shows up in z.
- Reparenting a node to the parent that it already has changes nothing, not even its order among its siblings. In place, it's still refused if that parent can't be inverted.
- Ungrouping is refused as `not_invertible` or `overflow`, as the first child that couldn't be reparented in place would be. A node with no children is simply deleted, even under a parent that can't be inverted.

### Shear
- A node may be sheared, since a position, a rotation and a scale can't keep it still under a parent that's turned and unevenly scaled. Its shear is zero until it's needed.
- A move in place takes a shear of up to 3e-10 of each axis's length for rounding, and drops it if the node stays still without it, perhaps by turning as slightly instead. A descendant that undoes a thin parent's thinness magnifies what's dropped, by up to the ratio of that parent's scales.
- An unsheared node that visits a parent whose scales differ by up to 500 times comes back with a shear of exactly zero. A trace may stay from a ratio of about 300,000. If the node's own parent is uneven too, the two ratios multiply, so 500 for both is just inside that.

### Leaving a flat ancestor
- The node stays as flat as it was. An axis that's only rounding error becomes zero, and that isn't a jump. It's at most 1e-12 of its own scale times the largest scale of each ancestor, with each shear added to its axis's scale. An axis counts as such when it's turned to within about 1e-13 radians of a direction that's flattened. One that a small scale has made short is kept.
- If a node with no zero scale would need no shear with every small positive number in place of its ancestors' zeros, it gets none with the zeros. It gets the rotation that it would get then, and a scale of exactly zero on each flattened axis.
- Otherwise its axes may leave its rotation open, as when a slanted node is flattened to a line, and it may get any that obeys the other rules. So an editor that gives it back its thickness should set its rotation and its shear too.
- A node that leaves a group that's shrunk to nothing gets a scale of zero. If no other ancestor is flat, it gets the rotation that it would get if the group's scale were 1.

### Bounds and frames
- Bounds are the smallest box around each node's own box, as that lies in the world. A node has no box at first, and then adds nothing, not even its position.
- A node is visible unless it or an ancestor is hidden. `bounds` counts hidden nodes, and `visible_bounds` doesn't. Both count the node's own box as well as its descendants'.
- `refreshes` counts a node's bounds each time that they're worked out. Above a hidden branch that has changed, that's once for `visible_bounds`, and again if `bounds` follows. Where nothing is hidden, either query leaves the other nothing to do.
- `world` refreshes only the node and its ancestors. The only edits that refresh anything are moves in place, and ungrouping refreshes what reparenting each child would.
- A frame lists a node as moved if it or an ancestor got another parent or local transform, even if it's hidden or stayed still. It lists the descendants that appeared or disappeared with a node, but no node just because its bounds or its children changed.
- Setting a transform, a box or a hidden setting to what it already is doesn't count as a change. Changing it and then changing it back does.

### Steps
- A step keeps one transform and one box for a node, however often they're set. It may grow each time that it hides, shows or reparents a node, even the same one.
- Setting the history's limit, even to the same number, forgets every step, including an open one.
- An open step counts as one to undo. A step that's redone is closed, and a redo that's refused leaves an open step open.
- A step whose edits cancel out is still a step. A frame treats a redo as the step's edits made again, and an undo as their opposites in reverse order, so it lists a node that the step changed and changed back. It doesn't list siblings that only make room.
- A node that was created and deleted within a step has no pair of handles.
- Undo and redo are refused as `nothing_to_undo` or `nothing_to_redo` just when that count is zero. Their only other refusal is `full`: they need a slot ready for each node that they'd add, counting those that were created and deleted within the step.
