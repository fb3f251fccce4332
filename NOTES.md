# Notes

## Open questions
- **When is a mount "available" to an overdue request?** If a drive had to change tapes after every
  read, a backlog would undo all batching and never clear. So a newly mounted tape gets a turn
  (`--turn`). An idle drive is available once it has nothing it may read in that turn, and nobody
  who asked earlier still needs its tape. `--turn 0s` gives the strictest reading.
- **When is a request overdue?** The spec gives no figure. It's once it has waited `--overdue`.

## Rules that must always hold
1. A tape is never in two drives.
2. A read starts only when its file has room on the staging disk.
3. Overdue requests get the next available mount, oldest first. (The old queue has no such rule.)
4. Canceling my request never cancels anyone else's request for the same file.
5. If I don't cancel, I get my file.
6. Both queues face the same library and the same timing, so any difference comes from their choices.
