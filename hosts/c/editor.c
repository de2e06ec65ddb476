// A few frames of a level editor, which prints what it would have to draw again.
#include "scene.h"
#include <math.h>
#include <stdio.h>
#include <stdlib.h>
#include <string.h>

// The editor's own data about each node. It goes by the whole handle, since a deleted node may come
// back after another has taken its slot. A real editor would use a hash table.
typedef struct { scene_Node node; const char *name; } Object;
static Object objects[16];
static size_t object_count;

static void report(scene_Problem problem) {
  scene_Str message = scene_explain(problem);
  printf("  refused: %.*s\n", (int)message.size, message.data);
}

// A call that can be refused returns a struct that has either `ok` or `failed`. This makes one that
// the editor doesn't expect to be refused.
#define MUST(call)                                     \
  ({                                                   \
    __auto_type result_ = (call);                      \
    if (result_.kind != scene_NothingOrProblem_ok) {   \
      report(result_.failed);                          \
      exit(1);                                         \
    }                                                  \
    result_;                                           \
  })

static scene_Node name(scene_Node node, const char *text) {
  if (object_count == sizeof objects / sizeof *objects) abort();
  objects[object_count++] = (Object){node, text};
  return node;
}

static Object *object_of(scene_Node node) {
  for (size_t i = 0; i < object_count; i++) {
    if (memcmp(&objects[i].node, &node, sizeof node) == 0) return &objects[i];
  }
  abort();
}

// Reattaches the editor's data to the nodes that an undo or a redo brought back.
static void reattach(scene_RevivalListOrProblem revivals) {
  if (revivals.kind == scene_RevivalListOrProblem_failed) {
    report(revivals.failed);
    return;
  }
  for (size_t i = 0; i < revivals.ok.size; i++) {
    object_of(revivals.ok.data[i].was)->node = revivals.ok.data[i].now;
  }
  scene_drop_RevivalList(&revivals.ok);
}

// Adds a cube with sides of 1.
static scene_Node add(scene_Scene *scene, scene_Node parent, const char *text, scene_Vec3F64 position) {
  scene_Transform local = scene_identity();
  local.position = position;
  scene_Node node = MUST(scene_Scene_create(scene, &parent, &local)).ok;
  scene_BoundsF64OrNone cube = {true, {.low = {-0.5, -0.5, -0.5}, .high = {0.5, 0.5, 0.5}}};
  MUST(scene_Scene_set_box(scene, &node, cube));
  return name(node, text);
}

// Adding 0.0 turns a negative zero into a plain one.
static double rounded(double x) { return round(x * 100) / 100 + 0.0; }

static void print_point(scene_Vec3F64 point) {
  printf("(%g, %g, %g)", rounded(point.x), rounded(point.y), rounded(point.z));
}

static void draw(scene_Scene *scene) {
  scene_Frame frame = scene_Scene_end_frame(scene);
  if (frame.deleted.size > 0) printf("  %zu deleted\n", frame.deleted.size);
  for (size_t i = 0; i < frame.changed.size; i++) {
    scene_Change change = frame.changed.data[i];
    printf("  %s%s is at ", change.created ? "new " : "", object_of(change.node)->name);
    print_point(MUST(scene_Scene_world(scene, &change.node)).ok.at);
    puts(MUST(scene_Scene_is_visible(scene, &change.node)).ok ? "" : ", out of sight");
  }
  scene_drop_Frame(&frame);

  scene_Node root = scene_Scene_root(scene);
  scene_BoundsF64OrNone bounds = MUST(scene_Scene_visible_bounds(scene, &root)).ok;
  if (!bounds.is_some) return;
  printf("  the view spans ");
  print_point(bounds.value.low);
  printf(" to ");
  print_point(bounds.value.high);
  puts("");
}

static void print_outline(scene_Scene *scene, scene_Node node, int depth) {
  printf("  | %*s%s\n", 2 * depth, "", object_of(node)->name);
  scene_NodeList children = MUST(scene_Scene_children(scene, &node)).ok;
  for (size_t i = 0; i < children.size; i++) print_outline(scene, children.data[i], depth + 1);
  scene_drop_NodeList(&children);
}

int main(void) {
  scene_Scene scene;
  scene_Scene_new(&scene);

  puts("Build a level");
  scene_Node level = name(scene_Scene_root(&scene), "level");
  scene_Node crane = add(&scene, level, "crane", (scene_Vec3F64){0, 0, 0});
  scene_Node hook = add(&scene, crane, "hook", (scene_Vec3F64){4, 3, 0});
  scene_Node crate = add(&scene, level, "crate", (scene_Vec3F64){4, 2, 0});
  draw(&scene);

  scene_Scene_set_history_limit(&scene, 100);

  puts("Hang the crate on the hook, without moving it");
  MUST(scene_Scene_reparent_in_place(&scene, &crate, &hook));
  scene_Scene_close_step(&scene);
  draw(&scene);

  puts("Swing the crane a quarter turn");
  scene_Transform swung = MUST(scene_Scene_local(&scene, &crane)).ok;
  swung.rotation = (scene_Rotation){.y = sin(M_PI / 4), .w = cos(M_PI / 4)};
  MUST(scene_Scene_set_local(&scene, &crane, &swung));
  scene_Scene_close_step(&scene);
  draw(&scene);

  puts("Try to put the crane in the crate");
  scene_NothingOrProblem attached = scene_Scene_reparent(&scene, &crane, &crate);
  if (attached.kind == scene_NothingOrProblem_failed) report(attached.failed);

  puts("Leave a copy of the crate there, and hide the hook");
  scene_Node spare = name(MUST(scene_Scene_clone(&scene, &crate)).ok, "spare crate");
  MUST(scene_Scene_reparent_in_place(&scene, &spare, &level));
  MUST(scene_Scene_set_hidden(&scene, &hook, true));
  scene_Scene_close_step(&scene);
  draw(&scene);

  puts("Delete the crate, and add a barrel, which gets its slot");
  MUST(scene_Scene_delete(&scene, &crate));
  add(&scene, level, "barrel", (scene_Vec3F64){-2, 0, 0});
  scene_Scene_close_step(&scene);
  draw(&scene);

  puts("Ask where the deleted crate is");
  scene_AffineF64OrProblem world = scene_Scene_world(&scene, &crate);
  if (world.kind == scene_AffineF64OrProblem_failed) report(world.failed);

  puts("Undo, which brings the crate back and removes the barrel");
  reattach(scene_Scene_undo(&scene));
  draw(&scene);

  puts("Undo again, which shows the hook and removes the copy");
  reattach(scene_Scene_undo(&scene));
  draw(&scene);

  puts("Redo both, and try one more");
  for (int i = 0; i < 3; i++) reattach(scene_Scene_redo(&scene));
  draw(&scene);

  puts("Add a cab to the crane");
  add(&scene, crane, "cab", (scene_Vec3F64){1, 1, 0});
  scene_Scene_close_step(&scene);
  draw(&scene);
  print_outline(&scene, level, 0);

  puts("Ungroup the crane, which leaves its parts where they were, in the world and the outline");
  MUST(scene_Scene_ungroup(&scene, &crane));
  scene_Scene_close_step(&scene);
  draw(&scene);
  print_outline(&scene, level, 0);

  puts("Undo, which puts them back under the crane");
  reattach(scene_Scene_undo(&scene));
  draw(&scene);
  print_outline(&scene, level, 0);

  scene_drop_Scene(&scene);
}
