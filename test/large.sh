#!/bin/sh
# Runs the built program on long histories, and on one whose requests all arrive at once.
set -e
. "$(dirname "$0")/catalog.sh"

# compare REQUESTS SECONDS_APART [DISK]
compare() {
  print_catalog "${3:-5T}" > history
  awk -v count="$1" -v gap="$2" 'BEGIN {
    seed = 1
    for (i = 0; i < count; i++) {
      seed = seed * 16807 % 2147483647
      at = sprintf("%d:%02d:%02d", i * gap / 3600, i * gap / 60 % 60, i * gap % 60)
      if (i % 20 == 19) print at, "cancel", request
      request = "r" i % 40 " f" seed % 50000
      print at, "request", request
    }
  }' >> history
  "$PROGRAM" history > report
  head -n 10 report

  # Both queues account for every request.
  awk -v count="$1" '
    /^Requests/ { old += $3; new += $4 }
    END { exit !(old == count && new == count) }' report
}

expect_fewer_changes() {
  awk '/^Tape changes/ { saved = $3 - $4 } END { exit !(saved > 0) }' report
}

# The drives keep up with this one, so there's nothing to batch.
compare 200000 150

# The disk is often full, so drives give up their tapes while they wait for room.
compare 100000 150 500G

compare 200000 95
expect_fewer_changes

compare 20000 0
expect_fewer_changes
