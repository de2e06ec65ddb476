// Checks what ungrouping costs in scenes of a million nodes, with a history and without.
#include "check.h"
#include "cost.h"
#include "run.h"

enum { node_count = 1000000 };

static scene_Node nodes[node_count];

static void ungroup_among_a_million_siblings(scene_Scene *scene, scene_Node root) {
  enum { spacing = 100, group_count = node_count / spacing };
  static scene_Node wanted[node_count + group_count];
  size_t count = 0;
  for (int i = 0; i < node_count; i++) {
    nodes[i] = create(scene, root, at(i, 0, 0));
    if (i % spacing == 0) {
      for (int y = 1; y <= 2; y++) wanted[count++] = create(scene, nodes[i], at(0, y, 0));
    } else {
      wanted[count++] = nodes[i];
    }
  }
  end_frame(scene, 1 + node_count + 2 * group_count, 0);
  scene_Scene_close_step(scene);

  start_lap();
  for (int i = 0; i < node_count; i += spacing) CHECK(SUCCEEDED(scene_Scene_ungroup(scene, &nodes[i])));
  CHECK(lap("ungroup 10,000 of a million siblings").seconds < 1);
  end_frame(scene, 2 * group_count, group_count);

  scene_NodeList children = OK(scene_Scene_children(scene, &root));
  CHECK(children.size == 1010000);
  for (size_t i = 0; i < children.size; i++) CHECK(same_node(children.data[i], wanted[i]));
  scene_drop_NodeList(&children);
}

static void try_small_groups(scene_Scene *scene, scene_Node root) {
  puts("Small groups");
  ungroup_among_a_million_siblings(scene, root);
}

static void try_small_groups_with_history(scene_Scene *scene, scene_Node root) {
  puts("A history of small groups");
  scene_Scene_set_history_limit(scene, 10);
  ungroup_among_a_million_siblings(scene, root);
  start_lap();
  follow(scene_Scene_undo(scene), 10000, root);
  follow(scene_Scene_redo(scene), 0, root);
  CHECK(lap("undo and redo that").seconds < 1);
}

// The group is deep, so that walking its ancestors once for each child would take over a minute.
static void try_huge_group(scene_Scene *scene, scene_Node root) {
  enum { depth = 10000 };
  puts("A history of a huge group");
  scene_Node group = root;
  for (int i = 0; i < depth; i++) group = create(scene, group, at(1, 0, 0));
  for (int i = 0; i < node_count; i++) nodes[i] = create(scene, group, at(0, i, 0));
  end_frame(scene, 1 + depth + node_count, 0);
  scene_Scene_set_history_limit(scene, 10);

  start_lap();
  CHECK(SUCCEEDED(scene_Scene_ungroup(scene, &group)));
  end_frame(scene, node_count, 1);
  CHECK(lap("ungroup a million children").seconds < 20);
  CHECK(is_at(position(scene, nodes[7]), depth, 7, 0));

  group = follow(scene_Scene_undo(scene), 1, group);
  end_frame(scene, node_count + 1, 0);
  lap("undo that");
  scene_NodeList children = OK(scene_Scene_children(scene, &group));
  CHECK(children.size == node_count);
  for (int i = 0; i < node_count; i++) CHECK(same_node(children.data[i], nodes[i]));
  scene_drop_NodeList(&children);
}

int main(void) {
  run(try_small_groups);
  run(try_small_groups_with_history);
  run(try_huge_group);
}
