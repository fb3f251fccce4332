#include <assert.h>
#include <stdlib.h>

#include "tapelib.h"

#define NONE   (-1)
#define NEVER  INT64_MAX

struct drive {
    tl_id tape;  /* or NONE */
    tl_id reading;  /* a file, or NONE */
    tl_bytes head;  /* where the current job will leave it */
    tl_time idle_at;
    tl_id unloaded;  /* the tape it had before, or NONE */
    tl_time returned_at;  /* when that one is back in its slot */
};

struct request {
    struct request *next;
    tl_id ticket, user;
    struct tl_file file;
};

/* A file's place on the staging disk. */
struct slot {
    struct slot *next;  /* the next to expire */
    int staged;
    tl_bytes size;
    tl_time expires;
};

struct tl_library {
    struct tl_config config;
    struct tl_hooks hooks;
    tl_time now;
    struct drive *drives, *drives_end;
    struct drive **holders;  /* by tape id, or NULL if it's in no drive */
    struct request *pending, **pending_end;  /* oldest first */
    struct slot *slots;  /* by file id */
    struct slot *expiring, **expiring_end;  /* soonest first */
    tl_bytes disk_free;
};

static void *xcalloc(size_t count, size_t size)
{
    void *p = calloc(count ? count : 1, size);

    if (p == NULL)
        abort();
    return p;
}

/* Take a file's requests off the pending list: one user's, or all for NONE. */
static void retire(struct tl_library *lib, tl_id file, tl_id user,
                   void (*report)(void *, tl_time, tl_id))
{
    struct request **link = &lib->pending, *r;

    while ((r = *link) != NULL) {
        if (r->file.id == file && (user == NONE || r->user == user)) {
            report(lib->hooks.arg, lib->now, r->ticket);
            *link = r->next;
            free(r);
        } else {
            link = &r->next;
        }
    }
    lib->pending_end = link;
}

/* ---- Drives and the disk ---- */

static void start_mount(struct tl_library *lib, struct drive *d, tl_id tape)
{
    tl_time fetch_at = lib->now;
    struct drive *other;

    if (d->tape != NONE) {
        fetch_at += tl_unload_time(d->head);
        lib->holders[d->tape] = NULL;
        d->unloaded = d->tape;
        d->returned_at = fetch_at;
    }
    /* Another drive may still be unloading the tape. */
    for (other = lib->drives; other < lib->drives_end; other++)
        if (other->unloaded == tape && other->returned_at > fetch_at)
            fetch_at = other->returned_at;
    d->idle_at = fetch_at + tl_load_time();
    lib->holders[tape] = d;
    d->tape = tape;
    d->head = 0;
    lib->hooks.mount(lib->hooks.arg, lib->now, d - lib->drives, tape, d->unloaded);
}

static void start_read(struct tl_library *lib, struct drive *d, const struct tl_file *file)
{
    d->idle_at = lib->now + tl_read_time(d->head, file->offset, file->size);
    d->head = file->offset + file->size;
    d->reading = file->id;
    lib->slots[file->id].size = file->size;
    lib->disk_free -= file->size;
    lib->hooks.read(lib->hooks.arg, lib->now, d - lib->drives, file);
}

static void finish_read(struct tl_library *lib, struct drive *d)
{
    struct slot *s = &lib->slots[d->reading];

    s->staged = 1;
    s->expires = lib->now + lib->config.keep;
    s->next = NULL;
    *lib->expiring_end = s;
    lib->expiring_end = &s->next;
    retire(lib, d->reading, NONE, lib->hooks.served);
    d->reading = NONE;
}

static void expire_files(struct tl_library *lib)
{
    struct slot *s;

    while ((s = lib->expiring) != NULL && s->expires <= lib->now) {
        s->staged = 0;
        lib->disk_free += s->size;
        lib->expiring = s->next;
    }
    if (lib->expiring == NULL)
        lib->expiring_end = &lib->expiring;
}

/* ---- The recall queue ---- */

/* An empty drive has been idle from the start, so those come first. */
static struct drive *longest_idle(struct tl_library *lib)
{
    struct drive *d, *best = NULL;

    for (d = lib->drives; d < lib->drives_end; d++)
        if (d->idle_at <= lib->now && (best == NULL || d->idle_at < best->idle_at))
            best = d;
    return best;
}

/* Take the requests as they came.  One whose tape is busy is passed over,
 * but nothing overtakes one that's waiting for disk space. */
static void dispatch(struct tl_library *lib)
{
    struct drive *spare = longest_idle(lib), *d;
    struct request *r;

    for (r = lib->pending; r != NULL && spare != NULL; r = r->next) {
        d = lib->holders[r->file.tape];
        if (d != NULL && d->idle_at > lib->now)
            continue;
        if (r->file.size > lib->disk_free)
            break;
        if (d != NULL)
            start_read(lib, d, &r->file);
        else
            start_mount(lib, spare, r->file.tape);
        spare = longest_idle(lib);
    }
}

/* ---- The clock ---- */

static tl_time next_change(struct tl_library *lib)
{
    tl_time next = lib->expiring != NULL ? lib->expiring->expires : NEVER;
    struct drive *d;

    for (d = lib->drives; d < lib->drives_end; d++)
        if (d->idle_at > lib->now && d->idle_at < next)
            next = d->idle_at;
    return next;
}

/* Stops short of dispatching at the last second, as more events may come. */
static void run_until(struct tl_library *lib, tl_time until)
{
    struct drive *d;
    tl_time next;

    assert(until >= lib->now);
    while (lib->now < until) {
        dispatch(lib);
        next = next_change(lib);
        lib->now = next < until ? next : until;
        for (d = lib->drives; d < lib->drives_end; d++)
            if (d->reading != NONE && d->idle_at <= lib->now)
                finish_read(lib, d);
        expire_files(lib);
    }
}

/* ---- The interface ---- */

struct tl_library *tl_open(const struct tl_config *config, const struct tl_hooks *hooks)
{
    struct tl_library *lib = xcalloc(1, sizeof *lib);
    struct drive *d;

    lib->config = *config;
    lib->hooks = *hooks;
    lib->drives = xcalloc(config->ndrives, sizeof *lib->drives);
    lib->drives_end = lib->drives + config->ndrives;
    for (d = lib->drives; d < lib->drives_end; d++)
        d->tape = d->unloaded = d->reading = NONE;
    lib->holders = xcalloc(config->ntapes, sizeof *lib->holders);
    lib->pending_end = &lib->pending;
    lib->slots = xcalloc(config->nfiles, sizeof *lib->slots);
    lib->expiring_end = &lib->expiring;
    lib->disk_free = config->disk_size;
    return lib;
}

void tl_close(struct tl_library *lib)
{
    struct request *r;

    while ((r = lib->pending) != NULL) {
        lib->pending = r->next;
        free(r);
    }
    free(lib->slots);
    free(lib->holders);
    free(lib->drives);
    free(lib);
}

void tl_request(struct tl_library *lib, tl_time at, tl_id ticket, tl_id user,
                const struct tl_file *file)
{
    struct request *r;

    assert(file->id >= 0 && file->id < lib->config.nfiles);
    assert(file->tape >= 0 && file->tape < lib->config.ntapes);
    assert(file->size > 0 && file->size <= lib->config.disk_size);
    run_until(lib, at);
    if (lib->slots[file->id].staged) {
        lib->hooks.served(lib->hooks.arg, at, ticket);
        return;
    }
    r = xcalloc(1, sizeof *r);
    r->ticket = ticket;
    r->user = user;
    r->file = *file;
    *lib->pending_end = r;
    lib->pending_end = &r->next;
}

void tl_cancel(struct tl_library *lib, tl_time at, tl_id user, tl_id file)
{
    assert(user != NONE);
    run_until(lib, at);
    retire(lib, file, user, lib->hooks.canceled);
}

void tl_drain(struct tl_library *lib)
{
    run_until(lib, NEVER);
    assert(lib->pending == NULL);
}
