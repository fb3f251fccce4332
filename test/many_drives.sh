#!/bin/sh
# Runs the built program on 10,000 requests at once, with 1,000 drives. It may take 10 seconds.
set -e

# This limits processor time, so that the other scripts don't count against it.
timed() { (ulimit -t 10 && "$PROGRAM" "$@" history > report); }

# A drive for every tape.
awk 'BEGIN {
  print "drives 1000\ndisk 6T\nkeep 1h"
  for (i = 0; i < 10000; i++) printf "file f%d T%d %dG %dG\n", i, i / 10, i % 10 * 40, 1 + i % 37
  for (i = 0; i < 10000; i++) print "0:00 request r0 f" i
}' > history
timed
diff - report <<'END'
The queues first differ at decision 1317:
  old  0:01:34 drive 1 reads f1
  new  0:01:30 drive 319 reads f3182

                        Old       New
Tape changes           1000      1000
Requests served       10000     10000
Requests canceled         0         0
Mean wait          15:42:57  14:15:01
Longest wait       32:11:00  32:13:40

                          Old      New  Old mean  New mean       Old       New
Researcher  Requests  cancels  cancels      wait      wait   longest   longest
r0             10000        0        0  15:42:57  14:15:01  32:11:00  32:13:40
END
