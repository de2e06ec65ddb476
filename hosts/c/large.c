// Checks and times scenes of a million nodes: a bushy one, a flat one, and a single chain.
#include "check.h"
#include "cost.h"

enum { node_count = 1000000 };

static scene_Node nodes[node_count];

static scene_Vec3F64 far_corner(scene_Scene *scene, scene_Node node) {
  return OK(scene_Scene_bounds(scene, &node)).value.high;
}

static scene_Vec3F64 far_visible_corner(scene_Scene *scene, scene_Node node) {
  return OK(scene_Scene_visible_bounds(scene, &node)).value.high;
}

// Each node is one step along x from its parent, and has up to `fan_out` children.
static void try_shape(const char *shape, size_t fan_out) {
  puts(shape);
  scene_Scene storage, *scene = &storage;
  scene_Scene_new(scene);
  scene_Node root = scene_Scene_root(scene);
  size_t depth = 1;
  for (size_t i = node_count - 1; i > 0; i = (i - 1) / fan_out) depth++;

  start_lap();
  for (size_t i = 0; i < node_count; i++) {
    nodes[i] = create(scene, i == 0 ? root : nodes[(i - 1) / fan_out], at(1, 0, 0));
    give_cube(scene, nodes[i]);
  }
  end_frame(scene, node_count + 1, 0);
  lap("create every node");

  scene_Node top = nodes[0], leaf = nodes[node_count - 1];
  CHECK(is_at(position(scene, leaf), depth, 0, 0));
  CHECK(is_at(far_corner(scene, root), depth + 1, 1, 1));
  lap("the first bounds");

  scene_Refreshes before = scene_Scene_refreshes(scene);
  set_local(scene, leaf, at(1, 5, 0));
  CHECK(is_at(far_corner(scene, root), depth + 1, 6, 1));
  end_frame(scene, 1, 0);
  scene_Refreshes after = scene_Scene_refreshes(scene);
  CHECK(after.worlds - before.worlds == 1 && after.bounds - before.bounds == (int64_t)depth + 1);
  lap("move a leaf, and get the level's bounds");

  for (int step = 1; step <= 1000; step++) set_local(scene, top, at(1, 0, step));
  end_frame(scene, node_count, 0);
  CHECK(is_at(far_corner(scene, root), depth + 1, 6, 1001));
  lap("move the top 1000 times, and get the bounds");

  set_local(scene, top, at(1, 1, 1000));
  end_frame(scene, node_count, 0);
  CHECK(is_at(far_visible_corner(scene, root), depth + 1, 7, 1001));
  lap("move the top, and get the visible bounds");

  before = scene_Scene_refreshes(scene);
  CHECK(is_at(far_corner(scene, root), depth + 1, 7, 1001));
  CHECK(scene_Scene_refreshes(scene).bounds == before.bounds);
  lap("then get the bounds");

  for (size_t i = 0; i < node_count; i++) CHECK(position(scene, nodes[i]).z == 1000);
  lap("read every world transform");

  CHECK(SUCCEEDED(scene_Scene_set_hidden(scene, &top, true)));
  end_frame(scene, node_count, 0);
  lap("hide the top");

  give_cube(scene, root);
  set_local(scene, root, at(0, -1, 0));
  end_frame(scene, node_count + 1, 0);
  lap("move the hidden nodes' parent");

  before = scene_Scene_refreshes(scene);
  CHECK(is_at(far_visible_corner(scene, root), 1, 0, 1));
  after = scene_Scene_refreshes(scene);
  CHECK(after.worlds - before.worlds == 1 && after.bounds - before.bounds == 1);
  lap("then get the visible bounds");

  CHECK(is_at(far_corner(scene, root), depth + 1, 6, 1001));
  lap("then get the bounds");

  scene_Node clone = OK(scene_Scene_clone(scene, &top));
  CHECK(is_at(far_corner(scene, clone), depth + 1, 6, 1001));
  end_frame(scene, node_count, 0);
  lap("clone the top, and get its bounds");

  CHECK(SUCCEEDED(scene_Scene_delete(scene, &clone)));
  end_frame(scene, 0, node_count);
  lap("delete the clone");

  REFUSED(scene_Scene_reparent(scene, &top, &leaf), cycle);
  for (size_t i = node_count; i-- > 1;) CHECK(SUCCEEDED(scene_Scene_reparent_in_place(scene, &nodes[i], &root)));
  CHECK(is_at(position(scene, leaf), depth, 5, 1000));
  end_frame(scene, node_count - 1, 0);
  lap("reparent every node in place");

  scene_drop_Scene(scene);
}

int main(void) {
  try_shape("Bushy, with 8 children each", 8);
  try_shape("Flat", node_count);
  try_shape("A chain", 1);
}
