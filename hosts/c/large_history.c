// Checks what a history and ungrouping cost in scenes of a million nodes. It asks glibc what memory
// is in use.
#include "check.h"
#include <malloc.h>
#include <string.h>
#include <time.h>

enum { node_count = 1000000 };

static scene_Node nodes[node_count];

// This stands in for the system's random numbers, to count the draws.
static int draws;

int getentropy(void *bytes, size_t size) {
  memset(bytes, ++draws, size);
  return 0;
}

static double seconds(void) { return (double)clock() / CLOCKS_PER_SEC; }

static double megabytes(void) {
  struct mallinfo2 info = mallinfo2();
  return (double)(info.uordblks + info.hblkhd) / 1e6;
}

typedef struct { double seconds, megabytes; } Cost;

// Prints and returns the time and memory that have been taken since the last call.
static Cost lap(const char *what) {
  static Cost start;
  Cost now = {seconds(), megabytes()}, cost = {now.seconds - start.seconds, now.megabytes - start.megabytes};
  if (what) printf("  %-44s %8.2f ms %8.2f MB\n", what, 1000 * cost.seconds, cost.megabytes);
  start = now;
  return cost;
}

// Checks how many nodes an undo or a redo brought back, and returns the handle that `node` now has.
static scene_Node follow(scene_RevivalListOrProblem replayed, size_t count, scene_Node node) {
  scene_RevivalList revivals = OK(replayed);
  CHECK(revivals.size == count);
  for (size_t i = 0; i < count; i++) {
    if (same_node(revivals.data[i].was, node)) node = revivals.data[i].now;
  }
  scene_drop_RevivalList(&revivals);
  return node;
}

static void one_of_a_million_siblings_comes_and_goes(scene_Scene *scene, scene_Node root) {
  scene_Node node = nodes[499999];
  CHECK(SUCCEEDED(scene_Scene_delete(scene, &node)));
  for (int i = 0; i < 10000; i++) {
    node = follow(scene_Scene_undo(scene), 1, node);
    end_frame(scene, 1, i == 0);
    follow(scene_Scene_redo(scene), 0, node);
    end_frame(scene, 0, 1);
  }
  Cost cost = lap("undo and redo a deletion 10,000 times");
  CHECK(cost.seconds < 1 && cost.megabytes < 0.1);

  node = follow(scene_Scene_undo(scene), 1, node);
  end_frame(scene, 1, 0);
  scene_NodeList children = OK(scene_Scene_children(scene, &root));
  CHECK(children.size == node_count && same_node(children.data[499999], node));
  scene_drop_NodeList(&children);
}

static void a_long_drag_keeps_no_more_than_a_short_one(scene_Scene *scene, scene_Node root) {
  for (int frame = 1; frame <= 20000; frame++) {
    for (int i = 0; i < 100; i++) set_local(scene, nodes[i], at(i, frame, 0));
    end_frame(scene, 100, 0);
    if (frame == 1) lap(NULL);
  }
  CHECK(lap("drag 100 nodes for 20,000 frames").megabytes < 0.1);

  follow(scene_Scene_undo(scene), 0, root);
  end_frame(scene, 100, 0);
  for (int i = 0; i < 100; i++) CHECK(is_at(position(scene, nodes[i]), i, 0, 0));
}

static void forgotten_steps_leave_nothing_behind(scene_Scene *scene) {
  for (int i = 0; i < 200000; i++) {
    CHECK(SUCCEEDED(scene_Scene_delete(scene, &nodes[i])));
    set_local(scene, follow(scene_Scene_undo(scene), 1, nodes[i]), at(i, 1, 0));
    scene_Scene_close_step(scene);
    end_frame(scene, 1, 1);
  }
  CHECK(lap("delete, bring back and move 200,000 nodes").megabytes < 0.1);
  CHECK(scene_Scene_undo_count(scene) == 10 && scene_Scene_redo_count(scene) == 0);
}

static void try_siblings(scene_Scene *scene, scene_Node root) {
  puts("A history of siblings");
  for (int i = 0; i < node_count; i++) nodes[i] = create(scene, root, at(i, 0, 0));
  end_frame(scene, node_count + 1, 0);
  lap(NULL);
  scene_Scene_set_history_limit(scene, 10);
  one_of_a_million_siblings_comes_and_goes(scene, root);
  a_long_drag_keeps_no_more_than_a_short_one(scene, root);
  forgotten_steps_leave_nothing_behind(scene);
}

static void try_chain(scene_Scene *scene, scene_Node root) {
  puts("A history of a chain");
  for (int i = 0; i < node_count; i++) nodes[i] = create(scene, i == 0 ? root : nodes[i - 1], at(1, 0, 0));
  end_frame(scene, node_count + 1, 0);
  lap(NULL);
  scene_Scene_set_history_limit(scene, UINT64_MAX);

  scene_Node leaf = nodes[node_count - 1];
  CHECK(SUCCEEDED(scene_Scene_reparent(scene, &leaf, &nodes[node_count - 3])));
  for (int i = 0; i < 20001; i++) {
    follow(i % 2 == 0 ? scene_Scene_undo(scene) : scene_Scene_redo(scene), 0, leaf);
    end_frame(scene, 1, 0);
  }
  CHECK(lap("undo and redo a deep reparenting as often").seconds < 1);

  CHECK(SUCCEEDED(scene_Scene_delete(scene, &nodes[0])));
  end_frame(scene, 0, node_count);
  lap("delete every node");

  leaf = follow(scene_Scene_undo(scene), node_count, leaf);
  end_frame(scene, node_count, 0);
  lap("undo that");
  CHECK(is_at(position(scene, leaf), node_count, 0, 0));

  lap(NULL);
  follow(scene_Scene_redo(scene), 0, leaf);
  end_frame(scene, 0, node_count);
  lap("redo it");
}

static void ungroup_among_a_million_siblings(scene_Scene *scene, scene_Node root) {
  enum { spacing = 100, group_count = node_count / spacing };
  static scene_Node wanted[node_count + group_count];
  size_t count = 0;
  for (int i = 0; i < node_count; i++) {
    nodes[i] = create(scene, root, at(i, 0, 0));
    if (i % spacing == 0) {
      for (int y = 1; y <= 2; y++) wanted[count++] = create(scene, nodes[i], at(0, y, 0));
    } else {
      wanted[count++] = nodes[i];
    }
  }
  end_frame(scene, 1 + node_count + 2 * group_count, 0);
  scene_Scene_close_step(scene);

  lap(NULL);
  for (int i = 0; i < node_count; i += spacing) CHECK(SUCCEEDED(scene_Scene_ungroup(scene, &nodes[i])));
  CHECK(lap("ungroup 10,000 of a million siblings").seconds < 1);
  end_frame(scene, 2 * group_count, group_count);

  scene_NodeList children = OK(scene_Scene_children(scene, &root));
  CHECK(children.size == 1010000);
  for (size_t i = 0; i < children.size; i++) CHECK(same_node(children.data[i], wanted[i]));
  scene_drop_NodeList(&children);
}

static void try_small_groups(scene_Scene *scene, scene_Node root) {
  puts("Small groups");
  ungroup_among_a_million_siblings(scene, root);
}

static void try_small_groups_with_history(scene_Scene *scene, scene_Node root) {
  puts("A history of small groups");
  scene_Scene_set_history_limit(scene, 10);
  ungroup_among_a_million_siblings(scene, root);
  lap(NULL);
  follow(scene_Scene_undo(scene), 10000, root);
  follow(scene_Scene_redo(scene), 0, root);
  CHECK(lap("undo and redo that").seconds < 1);
}

// The group is deep, so that walking its ancestors once for each child would take over a minute.
static void try_huge_group(scene_Scene *scene, scene_Node root) {
  enum { depth = 10000 };
  puts("A history of a huge group");
  scene_Node group = root;
  for (int i = 0; i < depth; i++) group = create(scene, group, at(1, 0, 0));
  for (int i = 0; i < node_count; i++) nodes[i] = create(scene, group, at(0, i, 0));
  end_frame(scene, 1 + depth + node_count, 0);
  scene_Scene_set_history_limit(scene, 10);

  lap(NULL);
  CHECK(SUCCEEDED(scene_Scene_ungroup(scene, &group)));
  end_frame(scene, node_count, 1);
  CHECK(lap("ungroup a million children").seconds < 20);
  CHECK(is_at(position(scene, nodes[7]), depth, 7, 0));

  group = follow(scene_Scene_undo(scene), 1, group);
  end_frame(scene, node_count + 1, 0);
  lap("undo that");
  scene_NodeList children = OK(scene_Scene_children(scene, &group));
  CHECK(children.size == node_count);
  for (int i = 0; i < node_count; i++) CHECK(same_node(children.data[i], nodes[i]));
  scene_drop_NodeList(&children);
}

static void run(void (*test)(scene_Scene *scene, scene_Node root)) {
  scene_Scene scene;
  draws = 0;
  scene_Scene_new(&scene);
  CHECK(draws == 1);
  test(&scene, scene_Scene_root(&scene));
  CHECK(draws == 1);
  scene_drop_Scene(&scene);
}

int main(void) {
  run(try_siblings);
  run(try_chain);
  run(try_small_groups);
  run(try_small_groups_with_history);
  run(try_huge_group);
}
