/* timing.h: how long a tape drive takes to do things.
 *
 * Times are whole seconds.  A position is the number of bytes from the
 * start of the tape.  Nothing here keeps any state.
 */
#ifndef TL_TIMING_H
#define TL_TIMING_H

#include <stdint.h>

typedef int64_t tl_time;
typedef int64_t tl_bytes;

/* Fetch a tape from its slot and thread it into an empty drive. */
tl_time tl_load_time(void);

/* Rewind from head, eject the tape and return it to its slot. */
tl_time tl_unload_time(tl_bytes head);

/* Wind from head to offset, and read size bytes. */
tl_time tl_read_time(tl_bytes head, tl_bytes offset, tl_bytes size);

#endif
