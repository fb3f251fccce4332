#!/bin/sh
# Runs the built program with --express and --reserve on long histories.
set -e
. "$(dirname "$0")/catalog.sh"

# compare PULLS LIMIT [DISK RESERVE]
# Each pull is 400 files from four tapes, and 100 single requests follow it.
compare() {
  print_catalog "${3:-5T}" > history
  awk -v pulls="$1" '
  function draw(n) { seed = seed * 16807 % 2147483647; return seed % n }
  function ask(at, who, file) {
    printf "%d:%02d:%02d request %s f%d\n", at / 3600, at / 60 % 60, at % 60, who, file
  }
  BEGIN {
    seed = 1
    for (p = 0; p < pulls; p++) {
      tape = draw(497)
      for (i = 0; i < 400; i++) ask(p * 28000, "bulk", tape + i % 4 + 500 * int(i / 4))
      for (i = 0; i < 100; i++) ask(p * 28000 + i * 280, "r" i % 40, draw(50000))
    }
  }' >> history
  "$PROGRAM" --express "$2" --reserve "${4:-0}" history > report
  head -n 13 report

  # Nobody cancels, so both queues serve every request.
  grep -Eq "^Requests served +$(($1 * 500)) +$(($1 * 500))$" report
}

# A million requests. The single ones are express, and wait less than they do in the old queue.
compare 2000 10
grep -Eq '^Express requests +200000 +200000$' report
awk 'function seconds(time) { split(time, t, ":"); return t[1] * 3600 + t[2] * 60 + t[3] }
  /^Express mean wait/ { saved = seconds($4) - seconds($5) } END { exit !(saved > 0) }' report

# With the largest limit, every request is express.
compare 200 1000000
grep -Eq '^Express requests +100000 +100000$' report

# A million requests, with a disk that the pulls would fill.
compare 2000 10 3T 300G

# The largest reserve that's accepted just leaves room for a 37G file, and everyone is served.
compare 10 10 5T 4963G

# If every request is express, any reserve is accepted.
compare 10 1000000 5T 1000P
