// Checks that ungrouping far from the root doesn't take much longer when some nodes are flat.
#include "check.h"
#include "cost.h"
#include <math.h>

enum { depth = 1000, child_count = 100000 };

static scene_Node children[child_count];

static scene_Transform scaled(scene_Transform local, double x, double y, double z) {
  local.scale = (scene_Vec3F64){x, y, z};
  return local;
}

// Makes a chain that ends with the group, gives that its children, and times ungrouping it.
static double ungroup(scene_Scene *scene, scene_Transform group_local, scene_Transform child_local, int count) {
  scene_Node parent = scene_Scene_root(scene);
  for (int i = 1; i < depth; i++) parent = create(scene, parent, at(1, 0, 0));
  scene_Node group = create(scene, parent, group_local);
  for (int i = 0; i < count; i++) children[i] = create(scene, group, child_local);

  start_lap();
  CHECK(SUCCEEDED(scene_Scene_ungroup(scene, &group)));
  return lap_cost().seconds;
}

// Takes the best of three tries, since other work on the machine can only slow one down.
static double seconds_to_ungroup(scene_Transform group, scene_Transform child, int count) {
  double best = INFINITY;
  for (int i = 0; i < 3; i++) {
    scene_Scene scene;
    scene_Scene_new(&scene);
    best = fmin(best, ungroup(&scene, group, child, count));
    scene_drop_Scene(&scene);
  }
  return best;
}

static void children_end_flat_on_y(scene_Transform group, scene_Transform child) {
  scene_Scene scene;
  scene_Scene_new(&scene);
  ungroup(&scene, group, child, child_count);
  for (int i = 0; i < child_count; i++) {
    scene_Transform local = OK(scene_Scene_local(&scene, &children[i]));
    CHECK(is_at(local.position, 1, 0, 0) && is_at(local.scale, 1, 0, 1) && local.scale.y == 0);
    CHECK(local.rotation.x == 0 && local.rotation.y == 0 && local.rotation.z == 0);
    CHECK(local.shear.xy == 0 && local.shear.xz == 0 && local.shear.yz == 0);
  }
  scene_drop_Scene(&scene);
}

// Each bit of `ones` says whether an axis has a scale of one, or of zero.
static scene_Transform flattened(scene_Transform local, int ones) {
  return scaled(local, ones & 1, ones >> 1 & 1, ones >> 2);
}

// These are short runs, so their limit is looser. Paying for the depth takes 50 times as long.
static void no_zeros_are_slow(scene_Rotation rotation) {
  enum { count = 5000 };
  scene_Transform group = at(1, 0, 0), child = scene_identity();
  child.rotation = rotation;
  double solid = seconds_to_ungroup(group, child, count);
  for (int ones = 0; ones < 64; ones++) {
    CHECK(seconds_to_ungroup(flattened(group, ones / 8), flattened(child, ones % 8), count) <= 8 * solid);
  }
}

int main(void) {
  scene_Transform group = at(1, 0, 0), child = scene_identity();
  double solid = seconds_to_ungroup(group, child, child_count);
  printf("Ungrouping %d children, %d deep, takes %.0f ms\n", child_count, depth, 1000 * solid);

  CHECK(seconds_to_ungroup(group, scaled(child, 1, 0, 1), child_count) <= 3 * solid);
  CHECK(seconds_to_ungroup(scaled(group, 1, 0, 1), child, child_count) <= 3 * solid);
  children_end_flat_on_y(group, scaled(child, 1, 0, 1));
  children_end_flat_on_y(scaled(group, 1, 0, 1), child);

  no_zeros_are_slow((scene_Rotation){0, 0, 0, 1});
  no_zeros_are_slow((scene_Rotation){0, 0, 1, 1});
  no_zeros_are_slow((scene_Rotation){1, 0, 0, 1});
  no_zeros_are_slow((scene_Rotation){1, 2, 3, 4});
}
