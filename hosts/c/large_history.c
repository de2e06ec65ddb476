// Checks what undo and redo cost in scenes of a million nodes.
#include "check.h"
#include "cost.h"
#include "run.h"

enum { node_count = 1000000 };

static scene_Node nodes[node_count];

static void one_of_a_million_siblings_comes_and_goes(scene_Scene *scene, scene_Node root) {
  scene_Node node = nodes[499999];
  CHECK(SUCCEEDED(scene_Scene_delete(scene, &node)));
  for (int i = 0; i < 10000; i++) {
    node = follow(scene_Scene_undo(scene), 1, node);
    end_frame(scene, 1, i == 0);
    follow(scene_Scene_redo(scene), 0, node);
    end_frame(scene, 0, 1);
  }
  Cost cost = lap("undo and redo a deletion 10,000 times");
  CHECK(cost.seconds < 1 && cost.megabytes < 0.1);

  node = follow(scene_Scene_undo(scene), 1, node);
  end_frame(scene, 1, 0);
  scene_NodeList children = OK(scene_Scene_children(scene, &root));
  CHECK(children.size == node_count && same_node(children.data[499999], node));
  scene_drop_NodeList(&children);
}

static void a_long_drag_keeps_no_more_than_a_short_one(scene_Scene *scene, scene_Node root) {
  for (int frame = 1; frame <= 20000; frame++) {
    for (int i = 0; i < 100; i++) set_local(scene, nodes[i], at(i, frame, 0));
    end_frame(scene, 100, 0);
    if (frame == 1) start_lap();
  }
  CHECK(lap("drag 100 nodes for 20,000 frames").megabytes < 0.1);

  follow(scene_Scene_undo(scene), 0, root);
  end_frame(scene, 100, 0);
  for (int i = 0; i < 100; i++) CHECK(is_at(position(scene, nodes[i]), i, 0, 0));
}

static void forgotten_steps_leave_nothing_behind(scene_Scene *scene) {
  for (int i = 0; i < 200000; i++) {
    CHECK(SUCCEEDED(scene_Scene_delete(scene, &nodes[i])));
    set_local(scene, follow(scene_Scene_undo(scene), 1, nodes[i]), at(i, 1, 0));
    scene_Scene_close_step(scene);
    end_frame(scene, 1, 1);
  }
  CHECK(lap("delete, bring back and move 200,000 nodes").megabytes < 0.1);
  CHECK(scene_Scene_undo_count(scene) == 10 && scene_Scene_redo_count(scene) == 0);
}

static void try_siblings(scene_Scene *scene, scene_Node root) {
  puts("A history of siblings");
  for (int i = 0; i < node_count; i++) nodes[i] = create(scene, root, at(i, 0, 0));
  end_frame(scene, node_count + 1, 0);
  start_lap();
  scene_Scene_set_history_limit(scene, 10);
  one_of_a_million_siblings_comes_and_goes(scene, root);
  a_long_drag_keeps_no_more_than_a_short_one(scene, root);
  forgotten_steps_leave_nothing_behind(scene);
}

static void try_chain(scene_Scene *scene, scene_Node root) {
  puts("A history of a chain");
  for (int i = 0; i < node_count; i++) nodes[i] = create(scene, i == 0 ? root : nodes[i - 1], at(1, 0, 0));
  end_frame(scene, node_count + 1, 0);
  start_lap();
  scene_Scene_set_history_limit(scene, UINT64_MAX);

  scene_Node leaf = nodes[node_count - 1];
  CHECK(SUCCEEDED(scene_Scene_reparent(scene, &leaf, &nodes[node_count - 3])));
  for (int i = 0; i < 20001; i++) {
    follow(i % 2 == 0 ? scene_Scene_undo(scene) : scene_Scene_redo(scene), 0, leaf);
    end_frame(scene, 1, 0);
  }
  CHECK(lap("undo and redo a deep reparenting as often").seconds < 1);

  CHECK(SUCCEEDED(scene_Scene_delete(scene, &nodes[0])));
  end_frame(scene, 0, node_count);
  lap("delete every node");

  leaf = follow(scene_Scene_undo(scene), node_count, leaf);
  end_frame(scene, node_count, 0);
  lap("undo that");
  CHECK(is_at(position(scene, leaf), node_count, 0, 0));

  start_lap();
  follow(scene_Scene_redo(scene), 0, leaf);
  end_frame(scene, 0, node_count);
  lap("redo it");
}

int main(void) {
  run(try_siblings);
  run(try_chain);
}
