# scene

This library tracks what is attached to what, for a level editor written in C. It keeps a tree of positioned nodes, and works out their world transforms and bounds only when you ask. It reparents and ungroups nodes without a jump, lists what changed in each frame, undoes edits, and refuses the handles of deleted nodes.

## A first program
This attaches a lamp to a desk without moving it, and then moves the desk. Save it as first.c.

```c
#include "scene.h"
#include <stdio.h>

static void print_lamp(scene_Scene *scene, scene_Node lamp) {
  scene_AffineF64OrProblem world = scene_Scene_world(scene, &lamp);
  if (world.kind == scene_AffineF64OrProblem_ok) printf("The lamp is at x = %g\n", world.ok.at.x);
}

int main(void) {
  scene_Scene scene;
  scene_Scene_new(&scene);
  scene_Node root = scene_Scene_root(&scene);

  scene_Transform local = scene_identity();
  local.position.x = 10;
  scene_NodeOrProblem desk = scene_Scene_create(&scene, &root, &local);
  local.position.x = 12;
  scene_NodeOrProblem lamp = scene_Scene_create(&scene, &root, &local);
  if (desk.kind != scene_NodeOrProblem_ok || lamp.kind != scene_NodeOrProblem_ok) return 1;

  if (scene_Scene_reparent_in_place(&scene, &lamp.ok, &desk.ok).kind != scene_NothingOrProblem_ok) return 1;
  print_lamp(&scene, lamp.ok);

  local.position.x = 20;
  if (scene_Scene_set_local(&scene, &desk.ok, &local).kind != scene_NothingOrProblem_ok) return 1;
  print_lamp(&scene, lamp.ok);

  scene_drop_Scene(&scene);
}
```

Build the library, and add Stet's runtime to its archive. That links into a program or a plugin.

```sh
stet release scene.stet --lib c -o out
cc -O2 -fPIC -c out/scene_rt.c -o out/scene_rt.o
ar rs out/libscene.a out/scene_rt.o
```

Then build the example, and run it.

```sh
cc -O2 -iquote out first.c out/libscene.a -lm -o first
./first
```

```text
The lamp is at x = 12
The lamp is at x = 22
```

out/scene.h describes every call, and hosts/c/editor.c is a longer demo. NOTES.md has the finer rules, such as those for shears and scales of zero.

## What a caller has to know
- A call that can be refused returns either `ok` or `failed`, and `scene_explain` puts the reason in words.
- Start a transform from `scene_identity()`, since one that's all zeros is refused.
- Free what you're given, with `scene_drop_NodeList`, `scene_drop_Frame`, `scene_drop_RevivalList` and `scene_drop_Scene`.
- Use a scene from one thread at a time, even for queries. Running out of memory ends the process.
- A handle's `slot` is a small number that no other live node of its scene has, so it can index your own tables.
- Each handle carries its scene's random 64-bit id. Another scene refuses it as `no_such_node`, even after the first is dropped, but for a chance of one in 2^64.

**Reparenting.** `reparent` keeps a node's local transform, and `reparent_in_place` keeps its place in the world. The second is refused as `not_invertible` if the new parent or one of its ancestors has a scale of zero, or is too thin to invert. That may happen once its scales are some millions of times apart.

**Ungrouping.** `ungroup` reparents a node's children in place to its parent, and deletes it, with its box and its hidden setting. It moves every child or none.

**Undo.** A new scene keeps no history, so call `set_history_limit` once the level is loaded. An edit then begins a step, which gathers edits across frames until you call `close_step` or `undo`. Beginning a step discards whatever could be redone, and then the oldest step if there are too many.

A node that `undo` or `redo` brings back gets a new handle, `now`, which they return beside the one that it last had, `was`. So keep a deleted node's data by its whole handle, since another node may take its slot.

## Limits and costs
A scene has 2^32 slots, and no limit on depth. A node takes about 400 bytes. A history takes about 300 for each node that's deleted, 250 for each ungrouped child, and some tens for creating, hiding or reparenting one. A drag doesn't make a step grow.

Refreshing a node's bounds reads all of its children, so put very many siblings in groups. It's cheaper to hide a group than each of its nodes. Reparenting and ungrouping walk up to the root, so they're slower in a deep tree. Undo and redo cost about what the step's edits did. These times are from the checks in hosts/c, which need glibc.

| Job, among a million nodes | Time |
|-|-|
| Read a world transform that's up to date | 15 ns |
| Move a leaf, and get the whole level's bounds | 0.02 ms, or 16 ms if all are siblings |
| Move every node, and get the whole level's bounds | 100 ms |
| Reparent a node in place | 0.8 µs |
| Ungroup a node that has two children | 3 µs |
| Ungroup a node that has a million, with a history | 1.2 s |
| Delete every node with a history, or undo that | 300 to 600 ms |

## What's proved
These hold for every call that returns, after any series of calls. The header from `stet release` lists the exact claims, terms.stet defines their terms, and proved.stet has those about several calls.

- A node never becomes its own ancestor, and reparenting is refused as a cycle only if it would.
- Every call refuses a handle whose node was deleted, whatever is undone later, and one that has another scene's id. A live node's handle is never refused as missing.
- An edit changes just the parent, transform, box or hidden setting that it was asked to, and deleting removes just the branch. A refused edit changes nothing but cached world transforms.
- No answer is out of date, even after an undo or a redo. `world`, `is_visible` and both bounds queries give what working out the whole scene again would, and `children` and `branch` list just the right nodes.
- A frame lists, once each, exactly the nodes that edits changed, apart from any that came and went within it. It misses none that an undo or a redo changed.
- An edit flags only the nodes that it moved, and the bounds of the edited node and of its old and new ancestors. A query refreshes only flagged nodes in its branch or above it, once each, and `visible_bounds` refreshes none that can't be seen.
- No node is moved in place to a parent that has a scale of zero, or whose ancestor has.
- Ungrouping removes only the group. Its children stand where it did in `children`, and siblings keep their order.
- Undo and redo refresh nothing, and move one step from one count to the other. Their `now` handles are just those of the nodes that came back. Queries, refused calls and edits that change nothing leave the history alone.

## What's checked on every call
A move in place is refused unless the node's position and axes stay within one part in a billion, except that under an ancestor with a scale of zero, an axis that's only rounding error may become zero. NOTES.md gives the exact limits, and the check is proved to be that strict. The node's descendants aren't checked, and between two very thin parents they can move by more.

Array indexes are checked, and undo and redo check that each recorded edit still fits the scene. Only a bug could fail those checks, and it would end the process.

## What's only tested
- Undo and redo put the scene back exactly, give the right `was` handles, list and flag nothing that the step left alone, and aren't refused as `full` while there's room.
- Moves in place accept ordinary parents, refuse nearly flat ones, and give the rotation, scale and shear that NOTES.md describes. Ungrouping gives the same transforms and refusals as reparenting each child.
- The arithmetic on transforms and boxes is right, and so is the choice of which ones are valid.
- A clone's descendants are faithful copies, and `branch` and `children` are otherwise in the right order.
- A scene's id is random, and no answer but the handles depends on it.
- Calls return, skip the branches that they don't need, and keep a history from growing needlessly.

tests/ also compares every answer with a plain model, in random editing sessions. The refusal when every slot is in use has never been run. `stet prove` runs the proofs, and `stet test --scripts` runs all the tests.
