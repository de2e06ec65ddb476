# scene

A scene hierarchy for a level editor written in C. It keeps a tree of positioned nodes, works out world transforms and bounds only when they're asked for, reparents and ungroups without jumps, undoes and redoes edits, and refuses the handles of deleted nodes and of other scenes.

## Using it
Save this as first.c.

```c
#include "scene.h"
#include <stdio.h>

int main(void) {
  scene_Scene scene;
  scene_Scene_new(&scene);
  scene_Node root = scene_Scene_root(&scene);

  scene_Transform local = scene_identity();
  local.position.x = 10;
  scene_NodeOrProblem desk = scene_Scene_create(&scene, &root, &local);
  if (desk.kind != scene_NodeOrProblem_ok) return 1;
  scene_NodeOrProblem lamp = scene_Scene_create(&scene, &desk.ok, &local);
  if (lamp.kind != scene_NodeOrProblem_ok) return 1;

  scene_AffineF64OrProblem world = scene_Scene_world(&scene, &lamp.ok);
  if (world.kind == scene_AffineF64OrProblem_ok) printf("The lamp is at x = %g\n", world.ok.at.x);

  if (scene_Scene_delete(&scene, &desk.ok).kind != scene_NothingOrProblem_ok) return 1;
  if (!scene_Scene_has(&scene, &lamp.ok)) puts("The lamp went with the desk");

  scene_drop_Scene(&scene);
}
```

Build the library. The last two lines add the part of Stet's runtime that gets random numbers from the system. The archive links into a program, or into a shared library such as a plugin.

```sh
stet release scene.stet --lib c -o out
cc -O2 -fPIC -c out/scene_rt.c -o out/scene_rt.o
ar rs out/libscene.a out/scene_rt.o
```

Then build the example, and run it.

```sh
cc -O2 -iquote out first.c out/libscene.a -lm -o first
./first
```

It prints `The lamp is at x = 20` and `The lamp went with the desk`. hosts/c/editor.c is a longer demo, which builds the same way, and test/hosts.sh runs it and the C tests.

Each call's name begins with `scene_Scene_`, and out/scene.h describes them all.

| Call | What it does |
|-|-|
| `new`, `root`, `has` | Make a scene, get its root, and test a handle |
| `create`, `clone`, `delete` | Add a node, or copy or delete a whole branch |
| `set_local`, `local` | A node's position, rotation (a quaternion) and scale, relative to its parent |
| `reparent`, `reparent_in_place` | Change a node's parent, keeping its local transform or its place in the world |
| `ungroup` | Delete a node, and leave its children where it was, in the world and among its siblings |
| `set_hidden`, `is_hidden`, `is_visible` | Hide a branch, and ask about a node's own setting or whether it can be seen |
| `set_box`, `box` | The space that a node itself takes up, which is none at first |
| `world` | A node's position and axes in the world |
| `bounds`, `visible_bounds` | The box around a node and its descendants, or just the visible ones |
| `parent`, `children`, `branch` | Read the tree |
| `end_frame` | List the nodes that were changed or deleted since the last frame |
| `set_history_limit`, `close_step` | Say how many steps to keep, which is none at first, and end the open step |
| `undo`, `redo` | Take back a step or make it again, and list the nodes that came back |
| `undo_count`, `redo_count` | Count the steps that can be undone, including an open one, and redone |
| `refreshes` | Count the world transforms and bounds that have been worked out |

- A call that can be refused returns either `ok` or `failed`, and `scene_explain` puts the reason in words.
- Start a transform from `scene_identity()`. One that's all zeros has no rotation, and is refused.
- Free what you're given, with `scene_drop_NodeList`, `scene_drop_Frame`, `scene_drop_RevivalList` and `scene_drop_Scene`.
- Use a scene from one thread at a time, even for queries. Running out of memory ends the process.
- A handle works only in the scene that made it. Any other scene refuses it as `no_such_node`, even after the first has been dropped. For this, `new` draws a random 64-bit id, which each of the scene's handles carries. The chance of confusing two given scenes is one in 2^64, which is less than one in 10^18. No answer but the handles depends on the draw.
- A handle's `slot` is a small number that no other live node of its scene has, so it can index your own tables.

### Ungrouping
`ungroup` reparents each of a node's children in place to the node's parent, and deletes the node. The children take its place in the outline, in their order, and keep their handles. Its box and hidden setting go with it, so a hidden group's children may come into view. Undo brings the group back with a new handle.

It moves every child or none. If one couldn't be reparented in place, as when the group's parent has a scale of zero, the call is refused as `not_invertible` or `overflow`. A node with no children is simply deleted, and the root is refused as `is_root`.

### Flat nodes
A zero in a node's own scale stays zero when the node is ungrouped or reparented in place, and doesn't change the rotation that it gets, unless that would make it jump (NOTES.md says when). A node that leaves a flat ancestor stays as flat as it was. If it would need no shear with any small thickness in place of the ancestor's zeros, it gets the rotation that it would get then, no shear, and a scale of exactly zero on each flattened axis.

Otherwise its axes may leave its rotation open, as when a slanted node is flattened to a line, and it may get any rotation that keeps it still. So set its rotation and its shear too when you give it back its thickness.

### Undo and redo
Call `set_history_limit` once the level is loaded, since it forgets all history. An edit then begins a step, which gathers every edit until you call `close_step` or `undo`, however many frames that takes. Beginning a step discards whatever could be redone, and the oldest step if there are too many.

A node that `undo` or `redo` brings back gets a new handle, and its old ones stay refused. Both return a `scene_Revival` for each such node, where `was` is the handle that it last had and `now` is its new one. Keep a deleted node's data by its whole handle, since another node may take its slot meanwhile. hosts/c/editor.c does that for names. The two calls are refused as `nothing_to_undo` or `nothing_to_redo`, or as `full`, and for no other reason.

## What it costs
A node takes about 400 bytes. Moving one flags its descendants and its ancestors, without any arithmetic, and a later query refreshes the flagged nodes that it depends on. Refreshing a node's bounds reads all of its children, so put very many siblings in groups. `visible_bounds` stops at the top of a hidden branch, so it's cheaper to hide a group than each of its nodes. Reparenting walks up from the new parent to rule out a cycle, and in place, a flat ancestor too. If an ancestor has flattened one of a node's axes, moving it in place may also walk up from the old parent. Ungrouping costs about what reparenting each child in place does, however many siblings the group has, but makes each of those walks at most once, whichever nodes are flat. Depth has no limit.

These times are from hosts/c/large.c, with a million nodes that have up to 8 children each.

| Job | Time |
|-|-|
| Move a leaf, and get the whole level's bounds | 0.02 ms, or 16 ms if all the nodes are siblings |
| Move every node, and get the whole level's bounds | 100 ms |
| Move a node whose descendants are all hidden, end the frame, and get the visible bounds | 10 ms, nearly all of it to list them as moved |
| Read a world transform that's up to date | 15 ns |
| Reparent a node in place | 0.8 µs |

A scene with no history takes nothing extra for a node. With one, a step keeps a node's first transform and box, however often they're set, so a drag doesn't grow. It keeps some tens of bytes each time that it creates, clones, hides, shows or reparents a node, and about 300 for each node that it deletes, or that undoing it deletes. Ungrouping keeps about 250 for each child. Undo and redo cost about what the step's edits did, with a drag counted once, plus a search of a sorted index for each node that they name. The edit that begins a step pays for freeing those that it discards. These times are from hosts/c/large_history.c and large_groups.c, which need glibc to measure memory.

| Job | Time |
|-|-|
| Undo or redo the deletion of one of a million siblings, and end the frame | 0.3 µs |
| Move one of 100 nodes in a drag | 50 ns |
| Delete a million nodes with a history, or undo or redo that | 300 to 600 ms |
| Ungroup one of a million siblings, which has two children | 3 µs, or 5 µs with a history |
| Ungroup a node that has a million children, with a history | 1.2 s, and 0.6 s to undo |

hosts/c/flat_groups.c checks that ungrouping far from the root takes about as long when the group or its children are flat.

## What's proved
These hold for every call that returns, after any series of calls. The claims are on the exports in scene.stet, undo.stet and ungroup.stet, in terms that terms.stet defines, and those about several calls are in proved.stet. The header from `stet release` lists them as proved. The one from `stet build` says "not proved", since that command proves nothing.

**The tree**
- Following a node's parents never leads back to it. Reparenting is refused as a cycle exactly when the new parent is the node or one of its descendants.
- Deleting a node deletes its descendants and no other node, and no other call deletes anything, apart from `ungroup`, `undo` and `redo`.
- A deleted node's handle is refused by every call, whatever is done, undone or redone later. A live node's handle is never refused as a missing one.
- A scene keeps its id for good, and every call refuses a handle that has another id, or that's all zeros. It's only tested that the id is 64 random bits, that no other answer depends on it, and that no call but `new` draws random numbers.
- An edit changes just the parent, transform, box or hidden setting that it was asked to.
- A clone is a new node with its original's parent, transform, box and hidden setting. Copying the descendants is only tested.
- `children` lists exactly a node's children, and `branch` exactly the node and its descendants.
- `create` and `clone` are refused as `full` only if the new nodes wouldn't fit in 2^32 slots.
- An edit that's refused changes nothing, except that `reparent_in_place` and `ungroup` may have refreshed cached world transforms.

**No answer is out of date**
- `world` gives, bit for bit, the product of the local transforms from the root down. It's refused as an overflow exactly when that isn't finite.
- `is_visible` is true exactly when neither the node nor any ancestor is hidden.
- `bounds` gives the smallest box that holds the box of each node in the branch, as that lies under such a product. `visible_bounds` does the same for the visible ones. Each is refused as an overflow exactly when one of those boxes isn't finite.
- The arithmetic itself is only tested: turning one transform into a matrix, multiplying two matrices and placing one box.

**Frames**
- Each call but `undo` and `redo` adds to the frame exactly the nodes that it created, deleted, moved, reparented, showed, hid or resized. A node counts as moved if it or an ancestor got another parent or local transform, even if it stayed still.
- `end_frame` returns those nodes, once each, and starts an empty frame. It leaves out a node that was created and deleted in the same frame.
- A node that a frame doesn't list as moved has the same world transform as at any earlier point in that frame.

**Undo and redo**
- It's only tested that they put the scene back exactly, since no claim says what a step holds.
- No answer is out of date after either, and neither refreshes anything.
- The frame gains every node that they created, deleted, moved, showed, hid or resized, and keeps what it already said of each node that still exists. Which other nodes it lists, and which it calls reparented, is only tested.
- They're refused as `nothing_to_undo` or `nothing_to_redo` exactly when that count is zero. The only other refusal is `full`, and it's only tested that they aren't refused while there's room. A refusal changes nothing, history included.
- The `now` handles that they return are exactly those of the nodes that came back. The `was` handles are only tested.
- With a limit above zero, an edit that changes something joins the open step, or else opens one. Opening a step leaves none to redo and one more to undo, up to the limit. Undo and redo move one step from one count to the other, and leave none open. Queries, refused calls and edits that change nothing leave the history alone.

**Reparenting in place**
- It's refused if the new parent or any of its ancestors has a scale of zero, however the rounding falls. Accepting an ordinary parent is only tested, and keeping the node still is checked on every call (see below).

**Ungrouping**
- It removes the group and no other node. The group's children get its parent and new local transforms, and no node's parent, transform, box or hidden setting changes otherwise.
- In the order that `children` lists, the children stand where the group did, and any two nodes that were siblings keep their order. That `branch` follows that order is only tested.
- The root, and no other node, is refused as `is_root`. Any other node with no children is always accepted.
- A group with children is refused if any of its ancestors has a scale of zero. Accepting an ordinary group is only tested, and keeping its children still is checked on every call.

**Laziness**

These are about which cached answers are flagged as out of date, and what `refreshes` counts. How long a call takes is only tested.
- An edit flags only the nodes that it moved, and the bounds of the edited node and of its old and new ancestors. Apart from `reparent_in_place` and `ungroup`, it refreshes nothing.
- A query only refreshes flagged nodes, once each. `world` refreshes just the node and its ancestors. The two bounds queries refresh just the branch, and its ancestors' world transforms.
- `visible_bounds` refreshes no world transform and no bounds of a node that isn't visible.

## What's checked on every call
Reparenting in place multiplies out the new local transform, and is refused unless that puts the node's position and axes where they were, within one part in a billion (NOTES.md says of what). Under a flat ancestor, an axis may become zero instead, if it's at most 1e-12 of its own scale times the largest scale of each ancestor. It's proved that this check is that strict, and that it's about what `world` gives before and after the call. It isn't proved that any move passes it. The node's descendants aren't checked, and between two very thin parents they can move by more (NOTES.md). All of this goes for each child of a node that's ungrouped, too.

Undo and redo check that each recorded edit still fits the scene: that its nodes exist, and that it makes no cycle. Only a bug could fail that check, and it would end the process.

## What's only tested
- That undo and redo restore the nodes, their order and their settings, bit for bit, flag no branch that the step left alone, and aren't refused as `full` while there's room. The model for this keeps a copy of the whole scene at every edit.
- That undoing an ungrouping gives the children back their order and their local transforms, bit for bit.
- That ungrouping a node with children gives the same transforms, refusals and number of refreshes as reparenting each in place and deleting it.
- That a history's memory doesn't grow with a drag, with forgotten steps, or with undoing and redoing.
- That reparenting in place accepts the parents that it should, refuses those that are nearly flat, keeps the signs of a scale, gives a flat or flattened node the rotation above, keeps a short axis that's real, adds no needless shear, leaves none behind after a visit to an uneven parent, keeps descendants still under ordinary parents, and refreshes no more than it needs to.
- The arithmetic above, adding up an axis's scale and shears, and which transforms and boxes count as valid.
- That a clone's descendants are faithful copies, the order of `branch`, and what calls other than `ungroup` do to the order of `children`.
- That an edit doesn't walk through a branch that it has no need to, nor `visible_bounds` through a hidden one.
- That where nothing is hidden, either bounds query leaves the other nothing to refresh.

tests/ also compares every answer with a plain model, in random editing sessions. It isn't proved that every call returns: array indexes are checked at run time, and a bug there would end the process. The refusal when all 2^32 slots are in use has never been run.
