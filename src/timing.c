// The C side of timing.stet.
// files: tapelib
// cc: -Itapelib tapelib/timing.c
#include "stet.h"
#include "timing.h"

static int64_t timing_load_time(void) { return tl_load_time(); }

static int64_t timing_unload_time(int64_t head) { return tl_unload_time(head); }

static int64_t timing_read_time(int64_t head, int64_t offset, int64_t size) {
  return tl_read_time(head, offset, size);
}
