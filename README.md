# Which Tape to Mount

Runs a history of requests for climate files through two recall queues for a tape library, and shows
the first decision on which they differ, their tape changes and each researcher's waiting time.

- **The old queue** is part of the C model in tapelib/. It takes requests as they came.
- **The new queue** (src/new_queue.stet) keeps that model's timing. It mounts the tape that serves the
  most requests with the disk space there is, and reads it in one sweep. Overdue requests get the
  next available mount, and disk space is held for the oldest.

## Running it
`stet build` writes tmp/main, and needs a C compiler. Keep the folder main.foreign beside the program.

    $ tmp/main examples/morning.txt
    The queues first differ at decision 3:
      old  0:01:30 drive 1 reads tas_1970s.nc
      new  0:01:30 drive 1 reads tas_1950s.nc

                           Old      New
    Tape changes             8        4
    Requests served         10       10
    Requests canceled        1        1
    Mean wait          0:18:03  0:09:37
    Longest wait       0:32:49  0:25:14

                              Old      New  Old mean  New mean      Old      New
    Researcher  Requests  cancels  cancels      wait      wait  longest  longest
    amara              4        1        1   0:14:41   0:04:53  0:32:49  0:09:30
    bjorn              3        0        0   0:17:37   0:05:35  0:23:57  0:08:35
    chen               3        0        0   0:22:14   0:14:47  0:31:01  0:22:15
    dalia              1        0        0   0:20:18   0:25:14  0:20:18  0:25:14

Dalia's single file paid for the others' batches. To favor long waits, at the cost of tape changes:

    tmp/main --overdue 5m --turn 5m examples/morning.txt

`--overdue` (4h by default) is how long a request waits before it's overdue. `--turn` (30m) is how long
a newly loaded tape may go on starting reads while an overdue request needs its drive. `-` reads standard
input. The exit code is 1 for a mistake in the history, 2 for a bad option or an unreadable file, and 3
if the report couldn't be written.

## A history

    drives 2
    disk 400G                  # the staging disk; G is 10^9 bytes, and GiB works too
    keep 15m                   # how long a file stays there after it's read
    file tas.nc T01 80G 40G    # name, tape, offset on the tape, size
    0:00 request amara tas.nc
    0:02:30 cancel amara tas.nc

Times are H:MM or H:MM:SS from the start, in order, and the hours go on past 24. The three settings come
before any request, and a file before its own. NOTES.md has the finer rules.

## What's proved
These hold for the new queue, whatever times the C code returns:
- A tape is never in two drives.
- A read starts only in an idle drive that has its tape, and when its file has room on disk. Freeing
  that room at the right time is only tested.
- While an overdue request needs a mount, any mount is for a request at least as old. So is any read
  that starts after its tape's turn, and a drive is left idle only if its tape has such a request.
- Once the oldest queued request is overdue, no other read takes the room that it needs.
- A cancel leaves everyone else's requests in the same order, and leaves reads under way and files on
  disk alone. Recording how each request ended is only tested.

The search for the first differing decision is proved too.

## What's only tested
The C code, reading a history and feeding its events in, the choice of batch, the reading order and the
report's figures. On random histories, an independent audit checks both queues against the rules, and
the new library must match the C one exactly when given the old queue's choices. That no request is left
queued at the end is also checked on every run.

A million requests take about 4 seconds and 250 MB. Each decision scans the backlog, so time grows with
its square: 30,000 requests that arrive at once take 1 to 3 seconds.
