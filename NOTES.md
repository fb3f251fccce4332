# Notes

## Open questions
- **When is a mount "available" to an overdue request?** If a drive had to change tapes after every
  read, a backlog would undo all batching and never clear. So a newly mounted tape gets a turn
  (`--turn`). An idle drive is available once it has nothing it may read in that turn, and nobody
  who asked earlier still needs its tape. `--turn 0s` gives the strictest reading.
- **When is a request overdue?** The spec gives no figure. It's once it has waited `--overdue`.
- **Should a drive that's waiting for disk room give up its tape?** In the new queue it only does for an
  older request that's overdue. So a 1G file that fits can wait 4 hours beside an idle drive, because
  of a later request that doesn't fit, where the old queue takes 5 minutes. Giving the tape up would
  cost more tape changes.
- **Should room be held for every overdue request?** It's only held for the oldest. A newer read can
  take the room that the second oldest needs, which then waits as long as `keep`. Holding room for
  all of them would leave more of the disk unused.
- **Should a batch be the largest that fits?** It's sized in the order of asking. With 30G free, a tape
  that's wanted for one 30G file and then three 10G files counts as one request, and loses to a tape
  with two. Counting small files first would favor them over large ones.
- **Is it a difference if the queues only swap drives?** It is now, so mounting A and B in the same second
  differs from mounting B and A, though no wait changes. That can hide a later difference that matters.
- **Are `Ann` and `ann` one researcher?** Names are compared byte for byte, so they're two, as are the
  two ways to encode the ö in Björn. A cancel under the other spelling does nothing, and only shows as
  a row with no requests. Merging them could let one person cancel for another.
- **How large can a backlog get?** README.md gives the times, which grow with its square. Much more than
  100,000 waiting requests would need a list for each tape, in both queues.

## Rules that must always hold
1. A tape is never in two drives.
2. A read starts only when its file has room on the staging disk.
3. Overdue requests get the next available mount, oldest first. (The old queue has no such rule.)
4. Canceling my request never cancels anyone else's request for the same file.
5. If I don't cancel, I get my file.
6. Both queues face the same library and the same timing, so any difference comes from their choices.

## Other rules
- A file takes up disk room from the start of its read until `keep` after the end. Asking for it in
  that time doesn't extend its stay. A request joins a read under way, or is served at once if it's over.
- Each request line counts as a request. A cancel withdraws all of that researcher's waiting requests
  for the file, and does nothing if there are none, since one queue may already have served them.
- A mount or a read that has started is finished, even if everyone cancels.
- When the first to ask for a shared file cancels, the others keep their own places, and don't inherit that one.
- A wait runs until the file is on disk or the request is canceled. Means are rounded to the second.
- Within one second, reads finish, then files expire, then the history's lines apply, and then the
  drives get work.
- Drives start empty, and a tape stays in until its drive is needed. Every mount is a tape change.
- A tape that's being unloaded may be given to another drive at once. That drive unloads its own tape,
  and then waits until the new one is back in its slot.
- Two decisions differ if their time, drive or job does. The order of those in one second doesn't
  matter, and the report numbers the ones that both queues made first.
- The old queue passes over a request whose tape is busy, but lets nothing overtake one that's waiting
  for disk room.
- The new queue sizes a tape's batch by taking its files in the order they were asked for, and skipping
  those that no longer fit on the disk. Of equal batches, the one with the oldest request goes first.
- It sweeps forward from the head, and then goes back to the first file. After a tape's turn, its
  overdue requests are read before its others.
- It unloads a tape that nobody needs before one that somebody does, and then the one idle longest.
- In the new queue, a drive that's waiting for room keeps its tape, unless an older request is overdue.
  An overdue request's tape is mounted even if its file has no room yet.
- A history is refused if files overlap on a tape, a file is empty, or a requested one is larger than
  the disk. Sizes go up to 1000P and times to a million hours, so that the C code can't overflow.
- Lines end in LF or CR LF. Any other line break in the middle of a line is refused, even in a comment.
