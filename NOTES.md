# Notes

## Open questions
None.

## Rules that must always hold
1. A tape is never in two drives.
2. A read starts only when its file has room on the staging disk.
3. Overdue requests get the next available mount, oldest first, whatever `--express` is. (The old queue
   has no such rule.)
4. Canceling my request never cancels anyone else's request for the same file.
5. If I don't cancel, I get my file, whatever `--express` and `--reserve` are, unless the run is refused.
6. Both queues face the same library and the same timing, so any difference comes from their choices.
7. In the new queue, unless an overdue request needs a mount, no drive sits idle while a file on a shelved
   tape is wanted and has room, except a drive whose own tape an overdue request needs.
8. In the new queue, a tape that an overdue request needs is only ever unloaded for an overdue request
   that's ahead of it.
9. If the report says that the queues made the same decisions, then every wait and the count of tape
   changes are the same in both.
10. In the new queue, while an express file has room and its tape is shelved, no drive starts a mount, or a
    read after its tape's turn, unless an express or overdue request needs the tape that it mounts or reads.
11. In the new queue, no read of a file that isn't an express file leaves less than the reserve free.
12. The old queue's figures are the same whatever the reserve is.
13. In the new queue, once the oldest request is overdue, no read of another file leaves less free than that
    request needs to start, reserve included.
14. In the new queue, while an express request has room and needs a mount, a tape past its turn that no overdue
    request needs is only read for earlier express requests.

## Other rules
- A request is overdue once it has waited `--overdue`, which is 4h by default.
- A newly mounted tape gets a turn (`--turn`, 30m by default), so that a backlog can't undo all batching.
  An idle drive is available to an overdue request once it has nothing it may read in that turn, and
  nobody who asked earlier still needs its tape.
- Room is held for the oldest overdue request alone. A newer read may take what the second oldest needs.
- A file takes up disk room from the start of its read until `keep` after the end. Asking for it in
  that time doesn't extend its stay. A request joins a read under way, or is served at once if it's over.
- Each request line counts as a request. A cancel withdraws all of that researcher's waiting requests
  for the file, and does nothing if there are none, since one queue may already have served them.
- A mount or a read that has started is finished, even if everyone cancels.
- When the first to ask for a shared file cancels, the others keep their own places, and don't inherit that one.
- A wait runs until the file is on disk or the request is canceled. Means are rounded to the second.
- Within one second, reads finish, then files expire, then the history's lines apply, and then the
  drives get work.
- Drives start empty, and a tape stays in until its drive is needed. Every mount is a tape change.
- A tape that's being unloaded may be given to another drive at once. That drive unloads its own tape,
  and then waits until the new one is back in its slot.
- Which drive does a job is no difference. Two reads are the same decision if they start in the same
  second and read the same file. Two mounts are if they start in the same second, mount the same tape,
  and either unload the same tape or both use an empty drive.
- The order of the decisions in one second doesn't matter, and the report numbers the ones that both
  queues made first.
- The report gives the drive that each queue used. A mount that unloads a tape is shown as
  `0:10:00 drive 1 mounts T3 in place of T1`, and one in an empty drive as `0:10:00 drive 1 mounts T3`.
- The old queue passes over a request whose tape is busy, but lets nothing overtake one that's waiting
  for disk room.
- The new queue sizes a tape's batch by taking its files in the order they were asked for, and skipping
  those that no longer fit on the disk. Of equal batches, the one with the oldest request goes first.
- It sweeps forward from the head, and then goes back to the first file. After a tape's turn, its
  overdue requests are read before its others.
- It uses a drive that's empty, or whose tape nobody needs, before one whose tape somebody does. Then it's
  the one idle longest, and then the lowest numbered.
- It only unloads a needed tape in three ways. One is for an overdue request that's ahead of all who need
  it. An overdue request's tape is mounted even if its file has no room yet.
- The second is for a batch that fits on the disk, if the tape is needed only for files that have no room
  now, and none of its requests is overdue. Room that's held counts as taken. It doesn't matter who asked
  first, or whether the tape's turn is over. The third is an express mount, below.
- The requests for an unloaded tape keep their places and their ages, and it's mounted again like any other.
- Names are compared byte for byte, so `Ann` and `ann` are two researchers, and neither cancels for the other.
- Time may grow with the square of the backlog. The times that README.md gives are acceptable.
  With 1,000 drives, 10,000 requests at once have to take 10 seconds at most.
- A history is refused if files overlap on a tape, a file is empty, or a requested one is larger than
  the disk. Sizes go up to 1000P and times to a million hours, so that the C code can't overflow.
- Lines end in LF or CR LF. Any other line break in the middle of a line is refused, even in a comment.

## Other rules, for the express lane
- `--express N` takes a whole number from 0 to 1000000. With 0, the default, no request is express.
- A request is express if its researcher made at most N requests in the hour that ends with it. That's
  those made less than 3600 seconds earlier, and all in its own second, including itself and later lines.
  Every request line counts, even if it's repeated, canceled or served at once.
- An express file is one that an express request is still waiting for, and whose read hasn't started. It's
  only favored while it has room, and room that's held for another file counts as taken.
- Each of the new queue's decisions is an express read if it can be, or else an express mount, or else its
  usual choice among all requests, express or not.
- An express read goes to the lowest numbered idle drive that has an express file on its tape, and sweeps
  over just those files. After the tape's turn, there's none while an overdue request needs a mount, or
  wants a file on that tape that has room.
- An express mount is for the oldest express request whose file has room and whose tape is shelved, with
  ties in line order. There's none while an overdue request needs a mount.
- While there's such a request, a drive whose turn is over, and whose tape no overdue request needs, only makes
  express reads for requests ahead of it, and sweeps over just their files. When none of those has room, the
  express mount may take the drive, though later express files are left on its tape.
- An express mount takes an idle drive that's empty or whose tape nobody needs, or else one whose tape is needed only for
  files that have no room, or else one whose tape's turn is over. Within a kind, it's the one idle longest,
  and then the lowest numbered. It never unloads a tape that an overdue request needs.
- An express mount is a tape change and starts a turn, and an express request becomes overdue, like any other.
- When N is 1 or more, the report has the count of express requests, their mean wait and the others' mean
  wait. Both columns cover the same requests, canceled ones included. A mean of no requests is `-`.

## Other rules, for the reserve
- `--reserve SIZE` is written like a history's sizes, so it's one word and at most 1000P. The default is
  0, and anything more is a bad option unless `--express` is 1 or more.
- A run is refused if a request that isn't express wants a file larger than the disk less the reserve, even if
  it's canceled, shared with an express request or served at once. If every request is express, any reserve will
  do, even one larger than the disk. Mistakes in the history are reported first.
- The refusal names the largest such file, or on a tie the first that such a request wants. It gives the largest
  reserve that would be accepted in bytes.
- In the new queue, a file that isn't an express file only has room if at least SIZE would still be free
  once its read starts. Express files on the disk take up room like any others.
- An express file may use the reserve, and so it has room for all who want it, express or not. It's an
  ordinary file again if its last express request is canceled before the read starts.
- That's what having room means in all of the new queue's rules. So a batch is sized to the room outside the
  reserve, and a drive whose files are kept out by the reserve is waiting for room.
- Once the oldest request is overdue, all the room that it needs is held. If its file isn't an express file,
  every other file, express or not, has to leave that file's size and the reserve free. If it is one, they have
  to leave its size free, and the reserve as well unless they're express files too.
