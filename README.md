# Which Tape to Mount

Runs a history of requests for climate files through two recall queues for a tape library, and shows
the first decision on which they differ, their tape changes and each researcher's waiting time.

- **The old queue** is part of the C model in tapelib/. It takes requests as they came.
- **The new queue** (src/new_queue.stet) keeps that model's timing. It mounts the tape with the largest
  batch of requests that fit on the disk, taken in the order they were asked for, and reads it in one
  sweep. Overdue requests get the next available mount, and disk space is held for the oldest. A drive
  that's waiting for room gives up its tape for a batch that fits, unless an overdue request needs it.
  With `--express`, it favors people who only want a few files, and `--reserve` keeps room for them.

The drives are all alike, so it's no difference which of them does a job. Two mounts do differ if they
unload different tapes, and the report shows that, as in `0:10:00 drive 1 mounts T3 in place of T1`.

## Running it
`stet build` writes tmp/main, and needs a C compiler. Keep the folder main.foreign beside the program.

    $ tmp/main examples/morning.txt
    The queues first differ at decision 3:
      old  0:01:30 drive 1 reads tas_1970s.nc
      new  0:01:30 drive 1 reads tas_1950s.nc

                           Old      New
    Tape changes             8        4
    Requests served         10       10
    Requests canceled        1        1
    Mean wait          0:18:03  0:09:37
    Longest wait       0:32:49  0:25:14

                              Old      New  Old mean  New mean      Old      New
    Researcher  Requests  cancels  cancels      wait      wait  longest  longest
    amara              4        1        1   0:14:41   0:04:53  0:32:49  0:09:30
    bjorn              3        0        0   0:17:37   0:05:35  0:23:57  0:08:35
    chen               3        0        0   0:22:14   0:14:47  0:31:01  0:22:15
    dalia              1        0        0   0:20:18   0:25:14  0:20:18  0:25:14

Dalia's single file paid for the others' batches. To favor long waits, at the cost of tape changes:

    tmp/main --overdue 5m --turn 5m examples/morning.txt

`--overdue` (4h by default) is how long a request waits before it's overdue. `--turn` (30m) is how long
a newly loaded tape may go on starting reads for later requests while an overdue or express request needs its
drive. `-` reads standard input. The exit code is 1 for a mistake in the history, 2 for a bad option, a reserve
that's too large or an unreadable file, and 3 if the report couldn't be written.

## An express lane
With `--express N`, a request is express if its researcher made at most N requests in the hour that ends
with it. N is a whole number from 0 to 1000000, and the default of 0 means no express lane. The new queue
reads express files first, and mounts their tapes before any batch, oldest first. For that it may unload
a tape that still has files to read, once its turn is over, even if later express requests want them. The old
queue doesn't change.

Three more rows in the report show what that gains, and what it costs the others:

    $ tmp/main --express 1 examples/pull.txt
    ...
    Longest wait       0:18:04  0:18:02
    Express requests         2        2
    Express mean wait  0:16:26  0:03:48
    Other mean wait    0:08:10  0:14:42

Overdue requests still come first, so the express lane helps less once a pull is overdue.

## Keeping room for express files
The express lane is no help once a pull has filled the disk. With `--reserve SIZE`, the new queue only
starts to read an ordinary file if at least SIZE of the disk would still be free. A file that an express
request is waiting for may use that room. SIZE is written as in a history, such as `500G`. It's 0 by
default, and anything more needs `--express`. The old queue ignores it.

    $ tmp/main --express 1 --reserve 20G examples/full_disk.txt
    ...
    Express requests         1        1
    Express mean wait  0:47:27  0:03:17
    Other mean wait    0:06:23  0:26:24

**A reserve slows pulls down,** since they have less of the disk. **It may not help anyone once they're
overdue,** because they then get the mounts and keep their drives while they wait for room. So try it with
a longer `--overdue`.

**Held room can shut express files out of the reserve.** Once the oldest request is overdue, all the room that
it needs is held for it. For an ordinary file that's its size and the reserve, so an express file may wait
even though the whole reserve is free. Otherwise a trickle of them could keep a large file out for ever.

A file that's larger than the disk less the reserve could never leave SIZE free. So if any request that isn't
express wants one, the run is refused with exit code 2. The message names the largest such file, and the largest
reserve that would be accepted:

    $ tmp/main --express 1 --reserve 70G examples/full_disk.txt
    which-tape: --reserve leaves no room for a1, so it can be at most 60000000000 bytes

## A history

    drives 2
    disk 400G                  # the staging disk; G is 10^9 bytes, and GiB works too
    keep 15m                   # how long a file stays there after it's read
    file tas.nc T01 80G 40G    # name, tape, offset on the tape, size
    0:00 request amara tas.nc
    0:02:30 cancel amara tas.nc

Times are H:MM or H:MM:SS from the start, in order, and the hours go on past 24. The three settings come
before any request, and a file before its own. Names are compared byte for byte, so `Ann` and `ann` are
two researchers, and a cancel by one does nothing for the other. NOTES.md has the finer rules.

## What's proved
These rules hold all through the new queue's run, for any history and options that the program accepts,
and whatever times the C code returns.

**The proofs put no limit on a wait, and don't show that a run finishes.** They allow a run that goes on
forever, or that stops at a check made at run time, such as that a sum doesn't overflow.

Requests:
- The run never ends with someone still waiting. Each request ends just once: it's served, no sooner
  than its file has been read, or it's canceled by its own researcher's cancel of that file.
- A cancel leaves everyone else's requests in the same order, and leaves reads under way and files on
  disk alone.
- A request is express just when its researcher made at most N requests in its hour. That's those less
  than 3600 seconds earlier, and all in its own second.

The disk:
- A read starts only when its file has room on disk. The file holds that room until `keep` after the end
  of its read, and no longer.
- Reading an ordinary file, which is one that no express request is waiting for, leaves the reserve free.
- The check on `--reserve` passes just when every request that isn't express has a file that could leave it
  free. When it fails, it finds the largest reserve that would pass.
- Once the oldest queued request is overdue, no read of another file leaves less free than that request needs
  to start. That's its file's size, and the reserve too if it's an ordinary file.

Drives and tapes, where a file only "has room" if the disk's rules would let its read start:
- A tape is never in two drives, even while it's being loaded or unloaded. A read starts only in an idle
  drive that has its tape.
- While an overdue request needs a mount, any mount is for a request at least as old. So is any read
  that starts after its tape's turn. A turn begins when the tape's mount ends, and nothing else renews it.
- While an express file has room and its tape is shelved, no drive starts a mount, or a read after its
  tape's turn, unless an express or overdue request needs the tape that it mounts or reads.
- While an express request has room and needs a mount, a tape past its turn that no overdue request needs
  is only read for express requests that are ahead of it.
- A tape that an overdue request needs is only unloaded for an overdue request that's ahead of it.
- Any other needed tape may be unloaded for an overdue request too. Apart from that, it stays in while an
  idle drive is empty or has a tape that nobody needs. If there's no such drive, it only gives way:
  - To a tape with a wanted file that has room, if none of its own wanted files has room.
  - To an express request whose file has room, if its own turn is over, no earlier express request has a
    file with room on it, and no idle drive could give up its tape for lack of room.
- While anyone is waiting, the disk is never left empty with every drive idle.
- A drive is never left idle when the rules in NOTES.md give it work, even in the second that a request
  becomes overdue. So unless an overdue request needs a mount, no drive sits idle while a file on a shelved
  tape is wanted and has room, except a drive whose own tape an overdue request needs.

The comparison is proved too: it finds a difference just when one queue made a decision that the other
didn't make in any drive, and it's the earliest of those. The decision's number in the report is only tested.

## What's only tested
- That runs finish, how long they take, and that a request is served in the very second that its file is ready.
- Which batch, which drive and which file the new queue chooses, of those that the rules allow, and the
  order of overdue requests that were made in the same second. That includes reading express files first,
  and giving an express mount to the oldest express request.
- All of the C code, so every rule for the old queue, and that both queues face the same library. The C
  code also checks on every run that no request is left over.
- The message for a reserve that's refused, including which file it names.
- That a batch is sized to the room outside the reserve, and that the old queue's figures are the same
  whatever the reserve is.
- That runs with the same decisions have the same waits and the same count of tape changes.
- That a history's text and the options are read as they were meant, and the report's figures.

On random histories:
- An independent audit rebuilds the library whenever anything could have changed, and checks both queues
  against the rules. For the new queue it checks every choice, and every drive that's left idle.
- The new library must match the C one exactly when given the old queue's choices.
- The printed report must match figures that are worked out separately.

A million requests take 4 to 30 seconds and 250 to 350 MB, as long as the backlog stays small. Each
decision scans the backlog, so time grows with its square: 30,000 requests that arrive at once take
1 to 3 seconds, and 100,000 take nearly a minute. With `--express`, the times are about the same.
A reserve can double them, and more if the backlog is mostly express and the disk is full: 30,000 express
requests at once took 17 seconds. Many drives add little: 30,000 requests at once take under 3 seconds
with 64 drives, and 10,000 take 1 to 3 seconds with 1,000.
