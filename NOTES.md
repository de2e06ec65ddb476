# Notes

## Open questions
- **Does "the box around its descendants" count hidden ones?** The spec doesn't say, so there are two queries. `bounds` counts them and `visible_bounds` doesn't. Both count the node's own box too.
- **May a node be sheared?** The spec gives a node a position, a rotation and a scale, but those can't keep a node still under a parent that's turned and unevenly scaled. Refusing isn't allowed there, and a jump isn't either, so a transform also has a shear, which is zero until it's needed.
- **How much is "within rounding"?** We chose one part in a billion: of each axis's length, and of the node's or the new parent's distance from the world's origin, whichever is greater. A parent that can't be inverted that accurately counts as one that can't be inverted.

## Rules that must always hold
1. A node never becomes its own ancestor.
2. A deleted node's handle is always refused, even after its slot is reused. Deleting a node deletes its descendants, and nothing else.
3. A node that's reparented in place doesn't jump. If the new parent's transform can't be inverted, the move is refused.
4. No answer is out of date: a world transform or a box is what working out the whole scene again would give.
5. A frame's changes list every node that changed, once, and no node that was left alone.
6. A call that's refused changes nothing.
7. Only the branches that need it are refreshed.
