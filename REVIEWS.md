# Reviews

## 2027-01-07, at dc9a7d7
Two small bugs were found, both in the local transform that a node gets when it's kept in place. Neither makes the node jump. The code hasn't changed since the review below, so its bug is still open too.

### Bug: a flat node that leaves a flattened group gets the wrong rotation
- **Input.** Under the root, create a layer with scale (1, 1, 0). Under that, create a tile with rotation (1, 1, 0, 2) and scale (1, 0, 1). Ungroup the layer, or reparent the tile in place to the root, and read the tile's `local`.
- **Right answer.** Rotation (0, 0, 0.230, 0.973), a turn about z. NOTES.md says that a node with a scale of zero "gets the rotation that it would have got otherwise", and the library gives that one if the tile's y scale is 1 or 0.001. With 0.001 for the layer's zero, it's within 0.2 degrees of the same.
- **What it did.** Both calls succeed, with rotation (0.458, 0.108, 0.203, 0.859). That's 56 degrees off, and 42 degrees from the rotation that the tile was given, so it isn't what an unflattened layer would give either. The tile looks right until its scale is next set.
- **How often.** For a randomly turned node whose x or y scale is zero, in a group that's flat on one or two axes, 179,998 of 180,000 got another rotation than a twin with no zero. None did if only its z scale was zero, or if the group wasn't flat, or was shrunk to nothing. Unlike the bug below, this needs no right angle, and the node itself has to be flat.

### Bug: a node keeps a trace of shear after a visit to an ordinary floor
- **Input.** Under the root, create a floor with scale (100, 1, 100), and a crate with rotation (1, 0, 0, 1), a quarter turn about x. Reparent the crate in place to the floor. Then reparent it in place to the root, or ungroup the floor, and read the crate's `local`.
- **Right answer.** No shear. NOTES.md says that a shear "is zero until it's needed", and allows a trace only after a parent "whose scales differ a thousandfold or more". The crate needs none under either parent.
- **What it did.** The crate has no shear under the floor, and a yz shear of 2.2e-12 once it's back. It's 2.2e-10 with 999 in place of 100. That's too small to see, but an editor or an exporter that asks whether the shear is zero will take the crate for a sheared node.
- **How often.** Of the 24 right-angle rotations, with a floor that's thin on each of the three axes, 12 of the 72 do this at each ratio tried from 70 to 999, and none at 60. None of 20,000 random rotations did at 999.

### For the owner to decide
- **Thinness adds up through turned parents.** NOTES.md says that a parent may be refused at a ratio of some millions, but no single scale has to be near that. Of two nested, randomly turned nodes with scale (10000, 1, 10000), the inner refused 1,545 of 2,000 nodes as `not_invertible`. At 1,000 it refused none. A chain of turned nodes with scale (2.14, 1, 0.47) begins to refuse them about 42 deep.
- **README.md's commands don't make an archive that links into a shared library,** such as an editor's plugin. It links once scene_rt.c is compiled with `-fPIC`.

### What else was tried
All of it went through the C interface of the library from `stet release`, which the review below didn't try, and found no other bug. Both bugs are also in the one from `stet build`.
- 420,000 undos and redos among 5.9 million random edits, against copies of the scene. Each frame had exactly the right nodes and flags, with none extra, each pair had the right `was`, and the next query refreshed just as many world transforms as there were nodes that moved.
- Time and leaks for each kind of edit and its undo and redo, in one step and in a step each. That used 200,000 siblings, a tree of that size and, for most edits, a chain of 50,000, in order, in reverse and shuffled. Nothing was slow, and nothing leaked.
- Reusing one slot 2^32 times, until it was retired, and undoing and redoing across that point. Its first handle stayed refused.
- 1.4 million round trips in place through three turned, mirrored and uneven parents, with every pattern of zeros in the node's scale. Each came back with its rotation and scale. A million moves in a row shifted a node's x by 5e-9.
- A host that flushes subnormals, rounds upward, traps floating-point errors or has a 32 KB stack, which all gave the same bits. Also moving a scene by `memcpy`, handing it to another thread, making scenes in forks, and building as C99, as C++, statically and with `-ffast-math`.

## 2027-01-06, at 27d5022
One bug was found.

### Bug: a turned node that leaves a flattened group loses its rotation, and gains a shear
- **Input.** Under the root, create a group with scale (1, 0, 1). Under that, create a crate with rotation (0, 0, 1, 1), a quarter turn about z. Ungroup the group, or reparent the crate in place to the root, and read the crate's `local`.
- **Right answer.** A quarter turn about z, scale (0, 1, 1) and no shear. That keeps the crate where it was, and NOTES.md says that a shear "is zero until it's needed". It also has a node that's flat, or that leaves a group that's shrunk to nothing, get the rotation that it would have got otherwise. With 0.001 in place of the 0, the library does give the quarter turn, scale (0.001, 1, 1) and no shear.
- **What it did.** Both calls succeed, with no rotation, scale (2.2e-16, 0, 1) and an xy shear of -1. The crate looks right until its scale is next set. At (1, 1, 1) it's skewed by 45 degrees and isn't turned: its x and y axes are (1, 0, 0) and (-1, 1, 0), where they should be (0, 1, 0) and (-1, 0, 0).
- **How often.** Of the 24 right-angle rotations, under a group that's flat on each of the three axes, 14 of the 72 come out with another rotation, and 12 with a large shear.

### For the owner to decide
README.md or NOTES.md names each of these gaps, and each could hurt a user.
- **A group under a flat parent can't be ungrouped.** Under a layer with scale (1, 1, 0), even a group whose transform is the identity is refused as `not_invertible`. This is NOTES.md's open question.
- **Descendants can move with no warning.** Between two parents that are stretched a millionfold, reparenting in place moved a descendant by 0.004, and at ten millionfold by 0.1. Ungrouping one such parent into the root moved it by less than 1e-7.
- **A very thin parent refuses turned nodes.** A floor that's ten million times as wide as it's thick refused 1,530 of 2,000. At a million times, it refused none.
- **Ungrouping is slow far from the root.** Ungrouping 40,000 nested groups takes 18 s from the inside out, and 0.07 s from the outside in. A group that's 1,000 deep, with 100,000 children, takes 5.4 s if their y scale is zero, and 0.1 s if not.
- **Bounds are slow among very many siblings.** Adding 40,000 siblings, and getting the level's bounds after each, takes 11 s.

### What else was tried
All of it went through the C interface of the library from `stet build`, and found no other bug.
- 12 million random steps against a new model, with scenes on four threads at once, and a short run under valgrind. They had every edit, about 880,000 ungroupings, and undo and redo with limits from 0 to 2^64 - 1. They compared the outline's order, settings bit for bit, revived handles, counts of steps, world transforms and bounds, and checked that frames miss nothing.
- 937,000 ungroupings that mix right angles with mirrored, zero and uneven scales. None was refused, and no child jumped.
- NaN and infinity in each part of a transform, the largest and smallest rotations and boxes, and forged, zeroed and deleted handles.
- Ungrouping among 10,000 siblings and among a million, which take about the same time. Cloning, ungrouping and deleting at the top of a chain that's a million deep, and undoing and redoing that as one step.
