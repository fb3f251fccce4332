#!/bin/sh
# Runs the built program on 10,000 requests at once, with 1,000 drives. It may take 10 seconds.
set -e

# This limits processor time, so that the other scripts don't count against it.
timed() { (ulimit -t 10 && "$PROGRAM" "$@" history > report); }

# A drive for every tape.
awk 'BEGIN {
  print "drives 1000\ndisk 6T\nkeep 1h"
  for (i = 0; i < 10000; i++) printf "file f%d T%d %dG %dG\n", i, i / 10, i % 10 * 40, 1 + i % 37
  for (i = 0; i < 10000; i++) print "0:00 request r0 f" i
}' > history
timed
diff - report <<'END'
The queues first differ at decision 1317:
  old  0:01:34 drive 1 reads f1
  new  0:01:30 drive 319 reads f3182

                        Old       New
Tape changes           1000      1000
Requests served       10000     10000
Requests canceled         0         0
Mean wait          15:42:57  14:15:01
Longest wait       32:11:00  32:13:40

                          Old      New  Old mean  New mean       Old       New
Researcher  Requests  cancels  cancels      wait      wait   longest   longest
r0             10000        0        0  15:42:57  14:15:01  32:11:00  32:13:40
END

# backlog TAPES DISK EXPRESS HOT OPTIONS...
# The files are on random tapes. Of every 10 requests, EXPRESS come from people who ask just once,
# and HOT are for a tape that's the last to be asked for.
backlog() {
  echo "backlog $*"
  awk -v tapes="$1" -v disk="$2" -v express="$3" -v hot="$4" '
  function draw(n) { seed = seed * 16807 % 2147483647; return seed % n }
  BEGIN {
    print "drives 1000\ndisk " disk "\nkeep 1h"
    seed = 1
    for (i = 0; i < 10000; i++) {
      tape = i < (10 - hot) * 1000 ? draw(tapes) : tapes
      printf "file f%d T%d %dG %dG\n", i, tape, count[tape]++ * 40, 1 + draw(37)
    }
    for (i = 0; i < 10000; i++) {
      print i < (10 - hot) * 1000 ? "0:00" : "0:01", "request", draw(10) < express ? "r" i : "bulk", "f" i
    }
  }' > history
  shift 4
  timed "$@"
  grep -Eq '^Requests served +10000 +10000$' report
}

# Each kind of choice has to cope: in and after a turn, overdue or not, express or not, and with the
# drives idle for lack of room or for lack of work.
for tapes in 999 3000; do
  backlog $tapes 6T 0 0 --overdue 1000h
  backlog $tapes 6T 0 0 --overdue 0s --turn 0s
  backlog $tapes 6T 0 0 --turn 1000h
  backlog $tapes 1P 0 8
  backlog $tapes 6T 10 0 --express 1 --overdue 1000h --turn 0s
  backlog $tapes 6T 1 0 --express 1 --reserve 500G
  backlog $tapes 1P 5 8 --express 1 --reserve 500G
done
