// Helpers for the C tests. Each ends the program at the first thing that's wrong.
#ifndef CHECK_H
#define CHECK_H

#include "scene.h"
#include <stdio.h>
#include <stdlib.h>

#define CHECK(condition)                                                      \
  do {                                                                        \
    if (!(condition)) {                                                       \
      fprintf(stderr, "%s:%d: failed: %s\n", __FILE__, __LINE__, #condition); \
      exit(1);                                                                \
    }                                                                         \
  } while (0)

// Every result type puts its `ok` case first.
#define SUCCEEDED(result) ((result).kind == scene_NothingOrProblem_ok)

// The value of a call that has to succeed.
#define OK(call) ({ __auto_type result_ = (call); CHECK(SUCCEEDED(result_)); result_.ok; })

#define REFUSED(call, problem) \
  ({ __auto_type result_ = (call); CHECK(!SUCCEEDED(result_) && result_.failed == scene_Problem_##problem); })

static inline scene_Transform at(double x, double y, double z) {
  scene_Transform local = scene_identity();
  local.position = (scene_Vec3F64){x, y, z};
  return local;
}

static inline scene_Node create(scene_Scene *scene, scene_Node parent, scene_Transform local) {
  return OK(scene_Scene_create(scene, &parent, &local));
}

static inline void set_local(scene_Scene *scene, scene_Node node, scene_Transform local) {
  CHECK(SUCCEEDED(scene_Scene_set_local(scene, &node, &local)));
}

static inline void give_cube(scene_Scene *scene, scene_Node node) {
  scene_BoundsF64OrNone cube = {true, {.low = {-1, -1, -1}, .high = {1, 1, 1}}};
  CHECK(SUCCEEDED(scene_Scene_set_box(scene, &node, cube)));
}

static inline void end_frame(scene_Scene *scene, size_t changed, size_t deleted) {
  scene_Frame frame = scene_Scene_end_frame(scene);
  CHECK(frame.changed.size == changed && frame.deleted.size == deleted);
  scene_drop_Frame(&frame);
}

static inline scene_Vec3F64 position(scene_Scene *scene, scene_Node node) {
  return OK(scene_Scene_world(scene, &node)).at;
}

static inline bool same_node(scene_Node a, scene_Node b) {
  return a.slot == b.slot && a.generation == b.generation && a.scene_id == b.scene_id;
}

static inline bool is_at(scene_Vec3F64 point, double x, double y, double z) {
  double dx = point.x - x, dy = point.y - y, dz = point.z - z;
  return dx * dx + dy * dy + dz * dz < 1e-24;
}

// Checks how many nodes an undo or a redo brought back, and returns the handle that `node` now has.
static inline scene_Node follow(scene_RevivalListOrProblem replayed, size_t count, scene_Node node) {
  scene_RevivalList revivals = OK(replayed);
  CHECK(revivals.size == count);
  for (size_t i = 0; i < count; i++) {
    if (same_node(revivals.data[i].was, node)) node = revivals.data[i].now;
  }
  scene_drop_RevivalList(&revivals);
  return node;
}

#endif
