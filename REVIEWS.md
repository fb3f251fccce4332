# Reviews
The owner has since settled all five of the questions below, and NOTES.md has the rules. Each review describes the
program as it was at that commit.

## 2027-01-09, at 1419f45 (a second look at the same code)
**I found no bug.** The four questions of 2027-01-08 are still open. I add a fifth, and more on the fourth.

### What I tried
- Changes that shouldn't alter any wait, on 4,000 random histories of up to 600 requests and cancels, with 1 to 30
  drives: a shuffled list of files, unused tapes, a later start, a stranger's cancels, doubled cancels, and requests
  canceled in their own second. None did. Nor did `--express` or `--reserve` change anyone's old figures.
- The C library alone, under the address and undefined-behavior sanitizers, on 50,000 random histories with sizes
  up to 1000P. Every request ended just once, and only its own researcher's cancel canceled it.
- A history reached through links, a named pipe or a slow pipe, with an odd file name, or overwritten during the
  run. UTF-16, gzip and trailing zeros, other spellings of units, and closed standard streams.
- The program moved, linked to, paused for 35 seconds, held to one core, and run 12 times at once. With its C
  processes killed, or main.foreign missing, it fails with a message and prints no report.
- Made-up months of pulls with 2 to 32 drives, 100,000 cancels at once (16 seconds), 100,000 requests for one
  file, a million researchers, 5 million files, and 12 million requests (38 seconds).

### For the owner to decide
**5. Should later express requests keep an earlier one from its mount, after their tape's turn?** They do, as the
express lane's ticket and NOTES.md say, since an express read comes before an express mount. Here 60 people each
ask for one file an hour, all from T1:

    awk 'BEGIN {
      print "drives 1\ndisk 6T\nkeep 1h\nfile b T2 0 1G"
      for (i = 0; i < 600; i++) print "file x" i " T1 " i * 16 "G 16G"
      for (i = 0; i < 600; i++) {
        printf "%d:%02d request r%d x%d\n", i / 60, i % 60, i % 60, i
        if (i == 0) print "0:01 request bo b"
      }
    }' | tmp/main --express 1 -

Bo's 1G express request is the second of 601, and waits 4:04:21, until it's overdue (old: 0:04:14). That's the same
with `--turn 0s`, or with no express lane. With `--overdue 48h`, it waits 10:46:21 and is served last.
If that's wanted, two sentences about `--turn` promise too much. `--help` calls it "how long a newly loaded tape
may keep overdue or express requests waiting", and README.md says the like under "Running it".

**More on 4. With a drive for every tape, time grows faster than the square of the backlog.** This takes 0.7 seconds
with `n=2500`, 9 with `n=5000` and 102 as shown. The C library alone takes 0.3. With 4, 64, 144 and 256 drives,
it's 0.3, 1, 4 and 10 seconds. I don't count it as a bug, since it takes hundreds of drives to reach minutes, and
with a drive for every tape there's no choice of tape to compare.

    awk -v n=10000 'BEGIN {
      print "drives 1000\ndisk 6T\nkeep 1h"
      for (i = 0; i < n; i++) printf "file f%d T%d %dG %dG\n", i, i / 10, i % 10 * 40, 1 + i % 37
      for (i = 0; i < n; i++) print "0:00 request r0 f" i
    }' | tmp/main -

## 2027-01-08, at 15ffb3d (after `--reserve`)
**I found no bug.** There are four things below for the owner to decide.

### What I tried
- A separate model of both queues and the report, following NOTES.md, on 20,000 random histories of up to 50
  requests and cancels. Every report matched. They had 1 to 8 drives, tight disks, ties, shared and repeated
  requests, `keep`, `--turn` and `--overdue` down to 0, and reserves from 1 byte to twice the disk.
- Odd sizes and times in the options, names that look like keywords or times, Unicode names, and mixed line
  endings. A history that's empty, doubled or cut short, a folder, the report piped back in, and a full output disk.
- The largest sizes and times all at once, 3 million requests (35 seconds), and large backlogs with 4 to 64 drives.

### For the owner to decide
**1. Should a trickle of express requests keep an overdue file waiting without limit?** This is question 2 in
NOTES.md, and it takes very little: here, one 1G request every half hour.

    awk -v n=96 'BEGIN {
      print "drives 2\ndisk 100G\nkeep 1h\nfile big T1 0 80G\nfile s T1 80G 1G"
      for (i = 0; i < n; i++) print "file x" i " T2 " i "G 1G"
      for (i = 0; i < n; i++) {
        printf "%d:%02d request r%d x%d\n", i / 2, i % 2 * 30, i % 4, i
        if (i == 0) print "0:10 request ann big\n0:10 request ann s"
      }
    }' | tmp/main --express 1 --reserve 20G -

Ann waits 48:25:31, until the trickle ends, though at least 96G is free all that time. With `n=960` she waits
480:25:31. With no reserve, or in the old queue, it's 0:06:54. Her file does fit beside the reserve, as README.md
advises.

**2. May a file that's too big for the reserve use it?** This is question 1 in NOTES.md. It breaks the ticket's
first "must hold", and the report doesn't say that it happened. With `--express 1 --reserve 20G`:

    drives 1
    disk 100G
    keep 1h
    file big T1 0 95G
    file s T1 95G 1G
    file b T2 0 10G
    0:00 request ann big
    0:00 request ann s
    4:10 request bo b

Ann waits 4:06:27 (old: 0:07:54), mostly beside an empty disk. Her read then leaves 5G free, so Bo's express
request waits 0:59:44 (old: 0:03:17).

**3. Should the room that's held for an overdue file shut express files out of the reserve?** It does, as
NOTES.md says, though the overdue file can't use the reserve itself. With `--express 1 --reserve 20G --overdue 10m`:

    drives 1
    disk 100G
    keep 1h
    file a T1 0 40G
    file b T1 40G 40G
    file c T1 80G 40G
    file x T1 120G 1G
    0:00 request ann a
    0:00 request ann b
    0:00 request ann c
    0:20 request bo x

Bo's 1G express file waits 0:46:54, with its tape in an idle drive and the whole reserve free. Letting it in
could make the waits in 1 longer, so decide the two together.

**4. Are the times acceptable with many drives?** The owner accepted 1 to 3 seconds for 30,000 requests at once,
and nearly a minute for 100,000. This takes 28 seconds, or 4 with `drives 4`. With `n=100000` it takes 170, or 56.

    awk -v n=30000 'BEGIN {
      print "drives 64\ndisk 6T\nkeep 1h"
      for (i = 0; i < n; i++) printf "file f%d T%d %dG %dG\n", i, i / 100, i % 100 * 40, 1 + i % 37
      for (i = 0; i < n; i++) print "0:00 request r0 f" i
    }' | tmp/main -
