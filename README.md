# Which Tape to Mount

A climate institute keeps its model output on tapes, which take minutes to load and wind. When a
researcher asks for a file, a *recall queue* decides which tape to mount in which drive, and when to
read the file onto a staging disk that has limited room.

This program shows what would change if the institute replaced its recall queue. It runs a history of
requests through two queues, in the same library and with the same timing, and compares their tape
changes and each researcher's waiting time.

- **The old queue** is part of the C model in tapelib/. It takes requests as they came.
- **The new queue** mounts the tape that can serve the most requests with the room that the disk has,
  and reads that batch in one sweep. A request that has waited too long goes ahead of any batch.

## Running it
Run `stet build`, which needs a C compiler. It writes the program to tmp/main, and the folder
main.foreign has to stay beside that. Then give the program a history's file, or `-` for standard input:

    $ tmp/main examples/morning.txt
    The queues first differ at decision 3:
      old  0:01:30 drive 1 reads tas_1970s.nc
      new  0:01:30 drive 1 reads tas_1950s.nc

                           Old      New
    Tape changes             8        4
    Requests served         10       10
    Requests canceled        1        1
    Mean wait          0:18:03  0:09:37
    Longest wait       0:32:49  0:25:14

                              Old      New  Old mean  New mean      Old      New
    Researcher  Requests  cancels  cancels      wait      wait  longest  longest
    amara              4        1        1   0:14:41   0:04:53  0:32:49  0:09:30
    bjorn              3        0        0   0:17:37   0:05:35  0:23:57  0:08:35
    chen               3        0        0   0:22:14   0:14:47  0:31:01  0:22:15
    dalia              1        0        0   0:20:18   0:25:14  0:20:18  0:25:14

Here the new queue halves the tape changes, and everyone waits less but Dalia, whose single file
has to wait for the others' batches.

- A **decision** is the start of a mount or a read. The report names the drive that each queue used, but
  the drives are all alike, so that alone isn't a difference. A mount that unloads a tape is shown as
  `0:10:00 drive 1 mounts T3 in place of T1`.
- Every mount counts as a **tape change**, even in an empty drive.
- A **wait** runs from a request until its file is on the disk, or until the request is canceled. A
  canceled request counts in the mean and the longest wait, so that a queue doesn't look better for making
  people give up. Means are rounded to the second, and `-` means that there were no requests.

The exit code is 1 for a mistake in the history, and 3 if the report couldn't be written. It's 2 for a
bad option, a reserve that's too large or a file that can't be read.

## Writing a history
A history describes the library, lists its files, and then says who asked for what, and when.

    drives 2
    disk 400G                  # the staging disk; G is 10^9 bytes, and GiB works too
    keep 15m                   # how long a file stays there after it's read
    file tas.nc T01 80G 40G    # name, tape, offset on the tape, size
    0:00 request amara tas.nc
    0:02:30 cancel amara tas.nc

Times are H:MM or H:MM:SS from the start. They have to be in order, and the hours go on past 24. The
three settings come before any request, and a file is listed before anyone asks for it. Names are
compared byte for byte, so `Ann` and `ann` are two researchers, and neither can cancel for the other.

## Options
The options only change the new queue. NOTES.md has the finer rules of both queues.

### Balancing batches and long waits
A request is **overdue** once it has waited for `--overdue`, which is 4h by default. Overdue requests get
the next available mount, oldest first, and disk room is held for the oldest.

Each newly loaded tape gets a **turn**, so that a backlog doesn't cost a tape change for every file.
During the turn, its drive may go on reading whatever is wanted from it. After that, it may have to make
way for an overdue or express request. `--turn` sets the turn's length, which is 30m by default.

Shorter times favor those who have waited long, at the cost of more tape changes:

    tmp/main --overdue 5m --turn 5m examples/morning.txt

### An express lane
The express lane favors people who only want a few files over those who are making a large *pull*. With
`--express N`, a request is **express** if its researcher made at most N requests in the hour that ends
with it. N is a whole number from 0 to 1000000, and the default of 0 means that no request is express.

The new queue reads express files first, and mounts their tapes before any batch, oldest first. To do
that, it may unload a tape whose turn is over, even if that still has files to read. Three more rows in
the report show what this gains, and what it costs the others:

    $ tmp/main --express 1 examples/pull.txt
    ...
    Express requests         2        2
    Express mean wait  0:16:26  0:03:48
    Other mean wait    0:08:10  0:14:42

Overdue requests still come first, so the express lane helps less once a pull is overdue.

### Keeping room for express files
The express lane is no help once a pull has filled the disk, so `--reserve SIZE` keeps some room for it.
An **express file** is one that an express request is waiting for, and it may use the reserve. Any other
file is **ordinary**, and its read only starts if at least SIZE of the disk would still be free. SIZE is
written as in a history, such as `500G`. It's 0 by default, and anything more needs `--express`.

    $ tmp/main --express 1 --reserve 20G examples/full_disk.txt
    ...
    Express requests         1        1
    Express mean wait  0:47:27  0:03:17
    Other mean wait    0:06:23  0:26:24

**A reserve slows pulls down,** since they have less of the disk. **It may not help anyone once they're
overdue,** because they then get the mounts and keep their drives while they wait for room. So try it with
a longer `--overdue`.

**Held room can shut express files out of the reserve.** Once the oldest request is overdue, all the room
that it needs is held for it. For an ordinary file that's its size and the reserve, so an express file may
wait even though the whole reserve is free. Otherwise a trickle of them could keep a large file out for ever.

**A reserve can be too large.** A file that's larger than the disk less the reserve could never leave SIZE
free. If any request that isn't express wants such a file, the run is refused. The message names the largest
of those files, and the largest reserve that would be accepted:

    $ tmp/main --express 1 --reserve 70G examples/full_disk.txt
    which-tape: --reserve leaves no room for a1, so it can be at most 60000000000 bytes

## What's proved
These rules hold all through the new queue's run, for any history and options that the program accepts,
and whatever times the C code returns.

**The proofs put no limit on a wait, and don't show that a run finishes.** They allow a run that goes on
forever, or that stops at a check made at run time, such as that a sum doesn't overflow.

### Requests
- The run never ends with someone still waiting. Each request ends just once: it's served, no sooner
  than its file has been read, or it's canceled by its own researcher's cancel of that file.
- A cancel leaves everyone else's requests in the same order, and leaves reads under way and files on
  disk alone.
- A request is express just when its researcher made at most N requests in its hour. That's those less
  than 3600 seconds earlier, and all in its own second.

### The disk
- A read starts only when its file has room on disk. The file holds that room until `keep` after the end
  of its read, and no longer.
- Reading an ordinary file leaves the reserve free.
- Once the oldest queued request is overdue, no read of another file leaves less free than that request
  needs to start. That's its file's size, and the reserve too if it's an ordinary file.
- The check on `--reserve` passes just when every request that isn't express has a file that could leave it
  free. When it fails, it finds the largest reserve that would pass.

From here on, a file only "has room" if those rules would let its read start.

### Mounts and reads
- A tape is never in two drives, even while it's being loaded or unloaded. A read starts only in an idle
  drive that has its tape.
- A turn begins when the tape's mount ends, and nothing else renews it.
- While an overdue request needs a mount, any mount is for a request at least as old. So is any read
  that starts after its tape's turn.
- While an express request has room and needs a mount, only tapes that an express or overdue request needs
  are mounted. A tape whose turn is over is then only read for earlier express requests, unless an overdue
  request needs it.

### Unloading a tape
A tape that someone is waiting for is only unloaded for one of three reasons.

1. **An overdue request** needs the drive, and is ahead of everyone who is waiting for the tape. This is the
   only way that another overdue request can lose its tape.
2. **The tape is waiting for room.** None of its wanted files has room, and one on the new tape does.
3. **An express request** needs the drive, and its file has room. The tape's turn has to be over, and it
   can't have a file with room for an earlier express request.

The second and third never happen while an idle drive is empty, or has a tape that nobody needs. Nor does the
third while an idle drive could give up its tape for lack of room.

### Idle drives
- While anyone is waiting, the disk is never left empty with every drive idle.
- A drive is never left idle when the rules in NOTES.md give it work, even in the second that a request
  becomes overdue.
- No drive sits idle while a wanted file has room and its tape needs a mount. The two exceptions are while an
  overdue request needs a mount, and a drive whose own tape an overdue request needs.

### The comparison
It finds a difference just when one queue made a decision that the other didn't make in any drive, and it
finds the earliest of those.

## What's only tested
- That runs finish, how long they take, and that a request is served in the very second that its file is ready.
- Which batch, which drive and which file the new queue chooses, of those that the rules allow. That includes
  sizing a batch to the room outside the reserve, reading express files first, giving an express mount to the
  oldest express request, and the order of overdue requests that were made in the same second.
- All of the C code, so every rule for the old queue, and that both queues face the same library. The C
  code also checks on every run that no request is left over.
- That the old queue's figures are the same whatever the reserve is.
- That runs with the same decisions have the same waits and the same count of tape changes.
- That a history's text and the options are read as they were meant.
- The report's figures, the number of the first differing decision, and the message for a refused reserve.

Besides fixed cases, the tests run these checks on random histories:
- An independent audit rebuilds the library whenever anything could have changed, and checks both queues
  against the rules. For the new queue it checks every choice, and every drive that's left idle.
- The new library must match the C one exactly when given the old queue's choices.
- The printed report must match figures that are worked out separately.

## How long it takes
Each decision scans the backlog of waiting requests, so time grows with the square of the backlog.

| History                                      | Time                              |
|----------------------------------------------|-----------------------------------|
| A million requests, with a small backlog     | 4 to 30 seconds, in 250 to 350 MB |
| 10,000 requests at once, with 1,000 drives   | 1 to 3 seconds                    |
| 30,000 requests at once, with 4 to 64 drives | 1 to 3 seconds                    |
| 100,000 requests at once                     | nearly a minute                   |

The express lane adds little. A reserve can double these times, or worse if the disk is full and the
backlog is mostly express: 30,000 such requests at once took 17 seconds.
