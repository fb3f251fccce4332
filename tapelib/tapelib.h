/* tapelib.h: a model of a tape library with a staging disk.
 *
 * The caller feeds it requests and cancels in order of time, and hears
 * through its hooks what the library does.  Recalls are started first come,
 * first served.
 *
 * Within one second, reads finish first, then staged files expire, then the
 * caller's events arrive, and only then are the drives given work.
 */
#ifndef TAPELIB_H
#define TAPELIB_H

#include "timing.h"

typedef int64_t tl_id;

struct tl_file {
    tl_id id;  /* from 0 to nfiles - 1 */
    tl_id tape;  /* from 0 to ntapes - 1 */
    tl_bytes offset, size;
};

struct tl_config {
    int64_t ndrives, ntapes, nfiles;
    tl_bytes disk_size;
    tl_time keep;  /* how long a file stays on disk after its read */
};

struct tl_hooks {
    /* unloaded is the tape that the drive had, or -1 if it was empty. */
    void (*mount)(void *arg, tl_time at, tl_id drive, tl_id tape, tl_id unloaded);
    void (*read)(void *arg, tl_time at, tl_id drive, const struct tl_file *file);
    void (*served)(void *arg, tl_time at, tl_id ticket);
    void (*canceled)(void *arg, tl_time at, tl_id ticket);
    void *arg;
};

struct tl_library;

/* These abort if memory runs out. */
struct tl_library *tl_open(const struct tl_config *config, const struct tl_hooks *hooks);
void tl_close(struct tl_library *lib);

/* The file must not be larger than the disk.  The hooks get the ticket back. */
void tl_request(struct tl_library *lib, tl_time at, tl_id ticket, tl_id user,
                const struct tl_file *file);

/* Withdraw all of this user's pending requests for the file. */
void tl_cancel(struct tl_library *lib, tl_time at, tl_id user, tl_id file);

/* Run on until every pending request has been served. */
void tl_drain(struct tl_library *lib);

#endif
