// Calls each export from C, to check what crosses the boundary. The rules are tested in Stet.
#include "check.h"
#include "run.h"
#include <math.h>
#include <string.h>

static void nodes_follow_their_parents(scene_Scene *scene, scene_Node root) {
  scene_Node desk = create(scene, root, at(10, 0, 0));
  scene_Node lamp = create(scene, desk, at(1, 0, 0));
  CHECK(is_at(position(scene, lamp), 11, 0, 0));

  scene_Transform turned = OK(scene_Scene_local(scene, &desk));
  turned.rotation = (scene_Rotation){.z = sin(M_PI / 4), .w = cos(M_PI / 4)};
  turned.scale.x = 2;
  set_local(scene, desk, turned);
  scene_AffineF64 world = OK(scene_Scene_world(scene, &lamp));
  CHECK(is_at(world.at, 10, 2, 0) && is_at(world.linear.x, 0, 2, 0) && is_at(world.linear.y, -1, 0, 0));
  CHECK(scene_Scene_refreshes(scene).worlds == 5);

  CHECK(same_node(OK(scene_Scene_parent(scene, &lamp)).value, desk));
  CHECK(!OK(scene_Scene_parent(scene, &root)).is_some);
  scene_NodeList children = OK(scene_Scene_children(scene, &root));
  scene_NodeList branch = OK(scene_Scene_branch(scene, &root));
  CHECK(children.size == 1 && same_node(children.data[0], desk));
  CHECK(branch.size == 3 && same_node(branch.data[2], lamp));
  scene_drop_NodeList(&children);
  scene_drop_NodeList(&branch);
}

static void nodes_are_reparented(scene_Scene *scene, scene_Node root) {
  scene_Node desk = create(scene, root, at(10, 0, 0));
  scene_Node lamp = create(scene, root, at(1, 2, 3));
  CHECK(SUCCEEDED(scene_Scene_reparent_in_place(scene, &lamp, &desk)));
  CHECK(is_at(position(scene, lamp), 1, 2, 3));
  REFUSED(scene_Scene_reparent(scene, &desk, &lamp), cycle);
  CHECK(SUCCEEDED(scene_Scene_reparent(scene, &lamp, &root)));
  CHECK(is_at(position(scene, lamp), -9, 2, 3));

  scene_Transform flat = scene_identity();
  flat.scale.y = 0;
  set_local(scene, desk, flat);
  REFUSED(scene_Scene_reparent_in_place(scene, &lamp, &desk), not_invertible);
}

static void a_parent_that_is_flat_but_for_rounding_is_refused(scene_Scene *scene, scene_Node root) {
  scene_Transform turned = scene_identity(), turned_back = scene_identity();
  turned.rotation = (scene_Rotation){.y = 1, .w = 2};
  turned_back.rotation = (scene_Rotation){.y = -1, .w = 2};
  scene_Transform flat = turned;
  flat.scale.x = 0;
  scene_Node parent = create(scene, create(scene, create(scene, root, flat), turned), turned_back);
  scene_Node node = create(scene, root, at(1, 2, 3));
  REFUSED(scene_Scene_reparent_in_place(scene, &node, &parent), not_invertible);
}

static void nodes_are_ungrouped(scene_Scene *scene, scene_Node root) {
  scene_Node desk = create(scene, root, at(10, 0, 0));
  scene_Node lamp = create(scene, desk, at(0, 2, 0));
  CHECK(SUCCEEDED(scene_Scene_ungroup(scene, &desk)));
  CHECK(same_node(OK(scene_Scene_parent(scene, &lamp)).value, root));
  CHECK(is_at(position(scene, lamp), 10, 2, 0));
  REFUSED(scene_Scene_ungroup(scene, &desk), no_such_node);
  REFUSED(scene_Scene_ungroup(scene, &root), is_root);
}

static void nodes_are_hidden(scene_Scene *scene, scene_Node root) {
  scene_Node desk = create(scene, root, at(10, 0, 0));
  CHECK(OK(scene_Scene_is_visible(scene, &desk)));
  CHECK(SUCCEEDED(scene_Scene_set_hidden(scene, &root, true)));
  CHECK(OK(scene_Scene_is_hidden(scene, &root)) && !OK(scene_Scene_is_hidden(scene, &desk)));
  CHECK(!OK(scene_Scene_is_visible(scene, &desk)));
}

static void bounds_hold_the_boxes(scene_Scene *scene, scene_Node root) {
  scene_Node desk = create(scene, root, at(10, 0, 0));
  CHECK(!OK(scene_Scene_bounds(scene, &root)).is_some);
  give_cube(scene, root);
  give_cube(scene, desk);
  CHECK(SUCCEEDED(scene_Scene_set_hidden(scene, &desk, true)));
  CHECK(is_at(OK(scene_Scene_box(scene, &desk)).value.low, -1, -1, -1));
  CHECK(is_at(OK(scene_Scene_bounds(scene, &root)).value.high, 11, 1, 1));
  CHECK(is_at(OK(scene_Scene_visible_bounds(scene, &root)).value.high, 1, 1, 1));

  scene_BoundsF64OrNone inside_out = {true, {.low = {1, 1, 1}, .high = {0, 0, 0}}};
  REFUSED(scene_Scene_set_box(scene, &desk, inside_out), invalid_box);
}

static void branches_are_cloned(scene_Scene *scene, scene_Node root) {
  scene_Node desk = create(scene, root, at(10, 0, 0));
  give_cube(scene, create(scene, desk, at(0, 2, 0)));
  scene_Node clone = OK(scene_Scene_clone(scene, &desk));
  CHECK(SUCCEEDED(scene_Scene_delete(scene, &desk)));
  CHECK(is_at(OK(scene_Scene_bounds(scene, &clone)).value.high, 11, 3, 1));
  REFUSED(scene_Scene_clone(scene, &root), is_root);
}

static void frames_list_the_changes(scene_Scene *scene, scene_Node root) {
  scene_Node desk = create(scene, root, at(10, 0, 0)), chair = create(scene, root, at(8, 0, 0));
  scene_Frame frame = scene_Scene_end_frame(scene);
  CHECK(frame.deleted.size == 0 && frame.changed.size == 3 && frame.changed.data[2].created);
  scene_drop_Frame(&frame);

  set_local(scene, desk, at(11, 0, 0));
  CHECK(SUCCEEDED(scene_Scene_delete(scene, &chair)));
  frame = scene_Scene_end_frame(scene);
  CHECK(frame.deleted.size == 1 && same_node(frame.deleted.data[0], chair));
  CHECK(frame.changed.size == 1 && same_node(frame.changed.data[0].node, desk));
  CHECK(frame.changed.data[0].moved && !frame.changed.data[0].created);
  scene_drop_Frame(&frame);
}

static void a_deletion_is_undone_and_redone(scene_Scene *scene, scene_Node root) {
  scene_Node desk = create(scene, root, at(10, 0, 0));
  end_frame(scene, 2, 0);
  scene_Scene_set_history_limit(scene, 10);
  CHECK(SUCCEEDED(scene_Scene_delete(scene, &desk)));
  scene_Scene_close_step(scene);

  scene_RevivalList revivals = OK(scene_Scene_undo(scene));
  CHECK(revivals.size == 1 && same_node(revivals.data[0].was, desk));
  scene_Node revived = revivals.data[0].now;
  scene_drop_RevivalList(&revivals);
  CHECK(scene_Scene_undo_count(scene) == 0 && scene_Scene_redo_count(scene) == 1);

  scene_Frame frame = scene_Scene_end_frame(scene);
  CHECK(frame.deleted.size == 1 && same_node(frame.deleted.data[0], desk));
  CHECK(frame.changed.size == 1 && same_node(frame.changed.data[0].node, revived));
  CHECK(frame.changed.data[0].created);
  scene_drop_Frame(&frame);
  CHECK(is_at(position(scene, revived), 10, 0, 0));
  REFUSED(scene_Scene_world(scene, &desk), no_such_node);

  revivals = OK(scene_Scene_redo(scene));
  CHECK(revivals.size == 0);
  scene_drop_RevivalList(&revivals);
  REFUSED(scene_Scene_redo(scene), nothing_to_redo);
}

static void bad_handles_are_refused(scene_Scene *scene, scene_Node root) {
  scene_Node deleted = create(scene, root, at(1, 0, 0));
  CHECK(SUCCEEDED(scene_Scene_delete(scene, &deleted)));
  scene_Node reused = create(scene, root, at(2, 0, 0));
  CHECK(reused.slot == deleted.slot && scene_Scene_has(scene, &reused));

  scene_Node bad[] = {deleted, {0}, {UINT32_MAX, UINT32_MAX, root.scene_id}};
  for (size_t i = 0; i < 3; i++) {
    CHECK(!scene_Scene_has(scene, &bad[i]));
    REFUSED(scene_Scene_world(scene, &bad[i]), no_such_node);
    REFUSED(scene_Scene_delete(scene, &bad[i]), no_such_node);
  }
}

static void bad_numbers_are_refused(scene_Scene *scene, scene_Node root) {
  scene_Transform zeroed = {0}, not_a_number = at(NAN, 0, 0);
  REFUSED(scene_Scene_create(scene, &root, &zeroed), invalid_transform);
  REFUSED(scene_Scene_set_local(scene, &root, &not_a_number), invalid_transform);

  scene_Str message = scene_explain(scene_Problem_full);
  const char *expected = "the scene has no slots left";
  CHECK(message.size == strlen(expected) && memcmp(message.data, expected, message.size) == 0);
}

static void scenes_in_one_variable_share_no_handles(void) {
  scene_Scene scene;
  scene_Node zeros = {0}, first = zeros, previous = zeros;
  for (int i = 0; i < 100000; i++) {
    scene_Scene_new(&scene);
    scene_Node root = scene_Scene_root(&scene);
    CHECK(scene_Scene_has(&scene, &root) && !scene_Scene_has(&scene, &zeros));
    CHECK(!scene_Scene_has(&scene, &first) && !scene_Scene_has(&scene, &previous));
    if (i == 0) first = root;
    previous = root;
    scene_drop_Scene(&scene);
  }
}

int main(void) {
  run(nodes_follow_their_parents);
  run(nodes_are_reparented);
  run(a_parent_that_is_flat_but_for_rounding_is_refused);
  run(nodes_are_ungrouped);
  run(nodes_are_hidden);
  run(bounds_hold_the_boxes);
  run(branches_are_cloned);
  run(frames_list_the_changes);
  run(a_deletion_is_undone_and_redone);
  run(bad_handles_are_refused);
  run(bad_numbers_are_refused);
  scenes_in_one_variable_share_no_handles();
}
