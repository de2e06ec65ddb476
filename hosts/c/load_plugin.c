// Loads the shared library that it's given, and calls that library's `run_plugin`.
#include <dlfcn.h>
#include <stdio.h>

int main(int count, char **arguments) {
  if (count != 2) return 2;
  void *plugin = dlopen(arguments[1], RTLD_NOW);
  int (*run)(void) = plugin ? (int (*)(void))dlsym(plugin, "run_plugin") : NULL;
  if (run) return run();

  fprintf(stderr, "%s\n", dlerror());
  return 1;
}
