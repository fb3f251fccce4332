// The C side of old_queue.stet. It feeds a history to the library, and records what the hooks hear.
// files: tapelib
// cc: -Itapelib tapelib/tapelib.c tapelib/timing.c
#include "stet.h"
#include "tapelib.h"

static void record_decision(Run *run, tl_time at, tl_id drive, Action action) {
  Decision decision = {.at = at, .drive = drive, .action = action};
  stet_push(&run->decisions, decision);
}

static void record_outcome(Run *run, tl_time at, tl_id ticket, Ending ending) {
  Outcome outcome = {.ticket = ticket, .at = at, .ending = ending};
  stet_push(&run->outcomes, outcome);
}

static void on_mount(void *run, tl_time at, tl_id drive, tl_id tape, tl_id unloaded) {
  IntOrNone had = {.is_some = unloaded >= 0, .value = unloaded};
  Action mount = {.kind = Action_mount, .mount = {.tape = tape, .unloaded = had}};
  record_decision(run, at, drive, mount);
}

static void on_read(void *run, tl_time at, tl_id drive, const struct tl_file *read) {
  File file = {.id = read->id, .tape = read->tape, .offset = read->offset, .size = read->size};
  record_decision(run, at, drive, (Action){.kind = Action_read, .read = file});
}

static void on_served(void *run, tl_time at, tl_id ticket) {
  record_outcome(run, at, ticket, Ending_served);
}

static void on_canceled(void *run, tl_time at, tl_id ticket) {
  record_outcome(run, at, ticket, Ending_canceled);
}

static int64_t tape_count(EventList events) {
  int64_t count = 0;
  for (size_t i = 0; i < events.size; i++) {
    if (events.data[i].file.tape >= count) count = events.data[i].file.tape + 1;
  }
  return count;
}

static int64_t file_count(EventList events) {
  int64_t count = 0;
  for (size_t i = 0; i < events.size; i++) {
    if (events.data[i].file.id >= count) count = events.data[i].file.id + 1;
  }
  return count;
}

static Run old_queue_replay(History history) {
  Run run = {0};
  struct tl_config config = {
    .ndrives = history.site.drive_count,
    .ntapes = tape_count(history.events),
    .nfiles = file_count(history.events),
    .disk_size = history.site.disk_size,
    .keep = history.site.keep,
  };
  struct tl_hooks hooks = {on_mount, on_read, on_served, on_canceled, &run};
  struct tl_library *library = tl_open(&config, &hooks);

  for (size_t ticket = 0; ticket < history.events.size; ticket++) {
    Event event = history.events.data[ticket];
    struct tl_file file = {event.file.id, event.file.tape, event.file.offset, event.file.size};
    switch (event.verb) {
      case Verb_request: tl_request(library, event.at, ticket, event.researcher, &file); break;
      case Verb_cancel: tl_cancel(library, event.at, event.researcher, file.id); break;
    }
  }

  tl_drain(library);
  tl_close(library);
  return run;
}
