// Runs a test in a scene of its own, and checks that no call but `new` draws random numbers.
#ifndef RUN_H
#define RUN_H

#include "check.h"
#include <sys/random.h>

static int draws;

// This takes the place of the C library's function, to count the draws.
int getentropy(void *bytes, size_t size) {
  draws++;
  return getrandom(bytes, size, 0) == (ssize_t)size ? 0 : -1;
}

static inline void run(void (*test)(scene_Scene *scene, scene_Node root)) {
  scene_Scene scene;
  draws = 0;
  scene_Scene_new(&scene);
  CHECK(draws == 1);
  test(&scene, scene_Scene_root(&scene));
  CHECK(draws == 1);
  scene_drop_Scene(&scene);
}

#endif
