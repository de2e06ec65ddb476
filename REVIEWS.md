# Reviews

## 2027-01-06, at 27d5022
One bug was found.

### Bug: a turned node that leaves a flattened group loses its rotation, and gains a shear
- **Input.** Under the root, create a group with scale (1, 0, 1). Under that, create a crate with rotation (0, 0, 1, 1), a quarter turn about z. Ungroup the group, or reparent the crate in place to the root, and read the crate's `local`.
- **Right answer.** A quarter turn about z, scale (0, 1, 1) and no shear. That keeps the crate where it was, and NOTES.md says that a shear "is zero until it's needed". It also has a node that's flat, or that leaves a group that's shrunk to nothing, get the rotation that it would have got otherwise. With 0.001 in place of the 0, the library does give the quarter turn, scale (0.001, 1, 1) and no shear.
- **What it did.** Both calls succeed, with no rotation, scale (2.2e-16, 0, 1) and an xy shear of -1. The crate looks right until its scale is next set. At (1, 1, 1) it's skewed by 45 degrees and isn't turned: its x and y axes are (1, 0, 0) and (-1, 1, 0), where they should be (0, 1, 0) and (-1, 0, 0).
- **How often.** Of the 24 right-angle rotations, under a group that's flat on each of the three axes, 14 of the 72 come out with another rotation, and 12 with a large shear.

### For the owner to decide
README.md or NOTES.md names each of these gaps, and each could hurt a user.
- **A group under a flat parent can't be ungrouped.** Under a layer with scale (1, 1, 0), even a group whose transform is the identity is refused as `not_invertible`. This is NOTES.md's open question.
- **Descendants can move with no warning.** Between two parents that are stretched a millionfold, reparenting in place moved a descendant by 0.004, and at ten millionfold by 0.1. Ungrouping one such parent into the root moved it by less than 1e-7.
- **A very thin parent refuses turned nodes.** A floor that's ten million times as wide as it's thick refused 1,530 of 2,000. At a million times, it refused none.
- **Ungrouping is slow far from the root.** Ungrouping 40,000 nested groups takes 18 s from the inside out, and 0.07 s from the outside in. A group that's 1,000 deep, with 100,000 children, takes 5.4 s if their y scale is zero, and 0.1 s if not.
- **Bounds are slow among very many siblings.** Adding 40,000 siblings, and getting the level's bounds after each, takes 11 s.

### What else was tried
All of it went through the C interface of the library from `stet build`, and found no other bug.
- 12 million random steps against a new model, with scenes on four threads at once, and a short run under valgrind. They had every edit, about 880,000 ungroupings, and undo and redo with limits from 0 to 2^64 - 1. They compared the outline's order, settings bit for bit, revived handles, counts of steps, world transforms and bounds, and checked that frames miss nothing.
- 937,000 ungroupings that mix right angles with mirrored, zero and uneven scales. None was refused, and no child jumped.
- NaN and infinity in each part of a transform, the largest and smallest rotations and boxes, and forged, zeroed and deleted handles.
- Ungrouping among 10,000 siblings and among a million, which take about the same time. Cloning, ungrouping and deleting at the top of a chain that's a million deep, and undoing and redoing that as one step.
