// Packs and unpacks a brick of each side, on a thread that has just the stack that the library's
// header asks for.

#include "trip.h"
#include <pthread.h>
#include <stdio.h>
#include <stdlib.h>

_Static_assert(trip_stet_stack <= 600 * 1024, "a call has to fit in 600 KiB of stack");

static void *try_each_side(void *unused) {
  for (int side = 2; side <= 64; side *= 2) {
    if (!trip_comes_back(side)) {
      fprintf(stderr, "a brick of %d didn't come back\n", side);
      exit(1);
    }
  }

  return unused;
}

int main(void) {
  pthread_attr_t options;
  pthread_t thread;
  return pthread_attr_init(&options)
    || pthread_attr_setstacksize(&options, trip_stet_stack)
    || pthread_create(&thread, &options, try_each_side, NULL)
    || pthread_join(thread, NULL);
}
