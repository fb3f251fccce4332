# Notes

## Open questions
None.

## Rules that must always hold
1. A tape is never in two drives.
2. A read starts only when its file has room on the staging disk.
3. Canceling my request never cancels anyone else's request for the same file.
4. If I don't cancel, I get my file, whatever `--express` and `--reserve` are, unless the run is refused.
5. Both queues face the same library and the same timing, so any difference comes from their choices.
6. If the report says that the queues made the same decisions, then every wait and the count of tape
   changes are the same in both.
7. The old queue's figures are the same whatever the reserve is.

In the new queue:

8. Overdue requests get the next available mount, oldest first, whatever `--express` is.
9. A tape that an overdue request needs is only ever unloaded for an overdue request that's ahead of it.
10. Unless an overdue request needs a mount, no drive sits idle while a file on a shelved tape is wanted
    and has room, except a drive whose own tape an overdue request needs.
11. While an express file has room and its tape is shelved, no drive starts a mount, or a read after its
    tape's turn, unless an express or overdue request needs the tape that it mounts or reads.
12. While an express request has room and needs a mount, a tape past its turn that no overdue request needs
    is only read for earlier express requests.
13. No read of an ordinary file leaves less than the reserve free.
14. Once the oldest request is overdue, no read of another file leaves less free than that request needs to
    start, reserve included.

## Other rules

### Input
- Lines end in LF or CR LF. Any other line break in the middle of a line is refused, even in a comment.
- A history is refused if files overlap on a tape, a file is empty, or a requested one is larger than the disk.
- A size, in a history or in `--reserve`, is one word. Sizes go up to 1000P and times to a million hours, so
  that the C code can't overflow.
- A request that isn't express can make a reserve too large even if it's canceled, shared with an express
  request or served at once. If every request is express, any reserve will do, even one larger than the disk.
- Mistakes in the history are reported before a reserve that's too large. If the largest files that it keeps
  out are the same size, the refusal names the first that's wanted by a request that isn't express.

### Requests and cancels
- Each request line counts as a request, in the report and toward `--express`, even if it's repeated, canceled
  or served at once. Later lines in the same second count toward a request's hour too.
- A request joins a read under way, or is served at once if its file is on the disk. That doesn't extend the
  file's stay.
- A cancel withdraws all of that researcher's waiting requests for the file, and does nothing if there are
  none, since one queue may already have served them.
- When the first to ask for a shared file cancels, the others keep their own places, and don't inherit that one.
  Nor does unloading a tape change its requests' places or ages.

### The library
- Within one second, reads finish, then files expire, then the history's lines apply, and then the drives
  get work.
- Drives start empty, and a tape stays in until its drive is needed.
- A mount or a read that has started is finished, even if everyone cancels.
- A tape that's being unloaded may be given to another drive at once. That drive unloads its own tape, and
  then waits until the new one is back in its slot.
- The old queue passes over a request whose tape is busy, but lets nothing overtake one that's waiting for
  disk room.

### Room in the new queue
- Room is held for the oldest overdue request alone, so a newer read may take what the second oldest needs.
  Every other file has to leave that request's size free. It has to leave the reserve on top of that, unless
  both are express files.
- Wherever the new queue asks whether a file has room, it allows for held room and the reserve. Express files
  on the disk take up room like any others.
- An express file has room for all who want it, express or not, and is only favored while it has room. It's
  ordinary again if its last express request is canceled before the read starts.

### The new queue's choices
Each decision is the first of these that's possible. Requests in the same second go in line order.

1. **An express read.** It goes to the lowest numbered idle drive that has an express file to read, and
   sweeps over just those files. After the tape's turn, there's none while an overdue request needs a mount,
   or wants a file with room on that tape. Where rule 12 applies, the sweep covers just the earlier requests.
2. **An express mount,** for the oldest express request whose file has room and whose tape is shelved. There's
   none while an overdue request needs a mount.
3. **A read** for any request, express or not. After a tape's turn, its overdue requests are read before its
   others, and none is read that came after an overdue request that needs a mount.
4. **A mount for the oldest overdue request** that needs one, even if its file has no room yet.
5. **A mount for the largest batch** that has room, unless an overdue request needs a mount. A tape's batch takes
   its files in the order they were asked for, and skips those that no longer fit in the room outside the
   reserve. Of equal batches, the one with the oldest request goes first.

A sweep goes forward from the head, and then back to the first file.

### Which drive a mount takes
The new queue takes an idle drive that's empty, or whose tape nobody needs. Only if there's none does it unload
a needed tape:

- An overdue request takes a drive that has nothing it may read, and whose tape nobody ahead of it needs.
- A batch or an express request takes a drive that's waiting for room, which means that none of its tape's
  wanted files has room. It doesn't matter who asked first, or whether the tape's turn is over.
- Failing that, an express request takes a drive whose turn is over and that has no express read to make,
  though later express files may be left on its tape.

Rule 9 limits all three. Among drives of one kind, it's the one idle longest, and then the lowest numbered.

### The report
- Two reads are the same decision if they start in the same second and read the same file. Two mounts are if
  they start in the same second, mount the same tape, and either unload the same tape or both use an empty drive.
- The order of the decisions in one second doesn't matter, and the report numbers the ones that both queues
  made first.
- The express rows are there whenever N is 1 or more, and both columns cover the same requests.

### Speed
- The times that README.md gives are acceptable. With 1,000 drives, 10,000 requests at once have to take 10
  seconds at most.
